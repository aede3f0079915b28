// The trip that the player is watching. It's no part of the plan, so it isn't undone or saved.
import ../rules/miss_report { TripId }
import ../rules/near_miss { NearMiss }
import ./planner
import ./playback

pub var trip: TripId? = none

pub live fate = @trip.map(it => planner.fates[it.resident][it.index])
pub live miss: NearMiss? = if @fate is some(:missed_by(nearest)) { nearest } else { none }

// While this holds, the rafts lie still in their outlines, and their own names serve for both.
pub live is_at_the_miss = not playback.is_playing and @miss?.tick == playback.tick

pub fn start(chosen: TripId) { @trip = chosen }

pub fn stop() { @trip = none }
