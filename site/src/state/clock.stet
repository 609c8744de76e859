// The time of night that the plates are showing.
import ../drawing/motion { whole_minute }
import ./bakery

const minutes_a_second = 4.0

// The guide opens in the small hours, when there's most to see.
var elapsed = 190.0

pub var is_running = not Window.matches_media("(prefers-reduced-motion: reduce)")

live end = F64(bakery.tonight.length())

// A slider can shorten the night to less than the time that has gone by.
pub live now = min(@elapsed, @end)

pub live minute = whole_minute(@now)

pub live is_over = @now == @end

pub fn stop_at(wanted: Int) {
  @elapsed = F64(wanted)
  @is_running = false
}

pub fn play_or_pause() {
  if @is_over { replay() } else { @is_running = not @is_running }
}

pub fn replay() {
  @elapsed = 0.0
  @is_running = true
}

task tick {
  run while @is_running

  var last_frame = await Window.next_frame()
  while not @is_over {
    frame = await Window.next_frame()

    // A hidden tab gets no frames, and the night shouldn't leap ahead when it's shown again.
    @elapsed += min(frame - last_frame, 250.0) / 1000.0 * minutes_a_second
    last_frame = frame
  }

  @is_running = false
}
