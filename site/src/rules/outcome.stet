// What comes of a plan. Everything that the page shows about the two days is read from an Outcome.
import ./clock { last_tick }
import ./drift { Frame, Mooring, Raft, chains_hold, drift, is_shipshape }
import ./harbor { Harbor }
import ./journey { Journey }
import ./logbook { Logbook, are_all_touching, decks_touch }
import ./plan { obeys_bylaws }

// These claims tie the steps together: the frames keep to the chains, the logbook is true to the
// frames, and the journeys keep to the logbook.
pub type Outcome {
  pub readonly rafts: List<Raft>,
  pub readonly frames: List<Frame>,
  pub readonly logbook: Logbook,
  pub readonly journeys: List<Journey>,
}
  claim @frames.size == last_tick + 1 and every frame in @frames { chains_hold(@rafts, frame) }
  claim @logbook.raft_count == @rafts.size and @logbook.touching.size == last_tick
  claim @logbook.has_no_repeats()
  claim every tick in 0..last_tick {
    are_all_touching(@logbook.touching[tick], @rafts, @frames[tick], @frames[tick + 1])
  }
  claim every it in @journeys { it.places.size == last_tick + 1 and it.keeps_to(@logbook) }

pub fn Outcome.of(harbor: Harbor, plan: [Mooring]) -> Outcome {
  claim result.journeys.size == harbor.residents.size and result.rafts.size == plan.size
  claim every i in 0..plan.size {
    result.rafts[i].mooring == plan[i] and result.rafts[i].radius == harbor.districts[i].radius
  }

  claim every i in 0..harbor.residents.size { result.journeys[i].belongs_to(harbor.residents[i]) }
  claim if obeys_bylaws(harbor, plan) {
    every frame in result.frames { is_shipshape(result.rafts, frame) }
  }

  rafts =
    List.filled_by(plan.size, i => Raft { mooring: plan[i], radius: harbor.districts[i].radius })
  frames = drift(rafts, harbor.tide)
  logbook = Logbook.record(rafts, frames)
  journeys = harbor.residents.map(resident => Journey.of(resident, logbook))
  Outcome { rafts, frames, logbook, journeys }
}

// The harm, in a resident's terms: whoever changes rafts has the two decks touching, both as they
// step off and as they land.
pub proof fn nobody_swims(outcome: Outcome, resident: Size, tick: Size) {
  require resident < outcome.journeys.size and tick < last_tick

  spec from = outcome.journeys[resident].places[tick]
  spec to = outcome.journeys[resident].places[tick + 1]
  claim from == to or decks_touch(outcome.rafts, outcome.frames[tick], from, to)
  claim from == to or decks_touch(outcome.rafts, outcome.frames[tick + 1], from, to)
}
