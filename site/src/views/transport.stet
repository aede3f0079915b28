// The controls for time.
import icons { Icon }
import ../rules/clock { last_tick, time_text, weekday_text }
import ../state/playback { Pace }

pub view Transport() {
  live now = "{weekday_text(playback.tick)} {time_text(playback.tick)}"

  <div class="transport">
    <button class="primary" on.click={playback.toggle()}>
      if playback.is_playing {
        <Icon name={icons.pause}/>
        "Hold the tides"
      } else {
        <Icon name={icons.play}/>
        "Run the tides"
      }
    </button>
    <span class="clock">{@now}</span>
    <input
      type="range"
      aria-label="Time"
      aria-valuetext={@now}
      min="0"
      max={last_tick}
      value={playback.tick}
      on.input={playback.stop_at(value)}
    />
    <div class="segmented" role="group" aria-label="Pace">
      for pace in Pace.all {
        <button aria-pressed={pace == playback.pace} on.click={playback.set_pace(pace)}>
          {pace.label}
        </button>
      }
    </div>
  </div>
}
