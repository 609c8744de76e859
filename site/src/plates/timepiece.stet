// The controls that play the night, or hold it at one minute.
import icons { Icon }
import ../state/clock
import ../words { time_of_day }

pub view Timepiece(length: Int) {
  <div class="timepiece">
    <button
      aria-label={if clock.is_running { "Pause" } else { "Play" }}
      on.click={clock.play_or_pause()}
    >
      <Icon name={if clock.is_running { icons.pause } else { icons.play }}/>
    </button>
    <input
      type="range"
      aria-label="Time of night"
      aria-valuetext={time_of_day(clock.minute)}
      min="0"
      max={length}
      value={clock.minute}
      on.input={clock.stop_at(value)}
    />
    <span class="time">{time_of_day(clock.minute)}</span>
    <button on.click={clock.replay()}>"Replay"</button>
  </div>
}
