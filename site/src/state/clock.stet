// The time of night that the plates are showing.
import ../drawing/motion { whole_minute }
import ./bakery

const minutes_a_second = 4.0

// The guide opens in the small hours, when there's most to see.
const small_hours = 200.0

var elapsed = small_hours

// The clock also stops at morning and to show a loaf, but this is what the reader last asked for.
var is_motion_wanted = not Window.matches_media("(prefers-reduced-motion: reduce)")

pub var is_running = @is_motion_wanted

live end = F64(bakery.tonight.length())

// A slider can shorten the night to less than the time that has gone by.
pub live now = min(@elapsed, @end)

pub live minute = whole_minute(@now)

pub live is_over = @now == @end

pub fn stop_at(wanted: Int) {
  @elapsed = F64(wanted)
  @is_running = false
}

pub fn play_or_pause() {
  if @is_over { replay() } else { set_playing(not @is_running) }
}

pub fn replay() {
  @elapsed = 0.0
  set_playing(true)
}

fn set_playing(is_wanted: Bool) {
  @is_motion_wanted = is_wanted
  @is_running = is_wanted
}

pub fn go_to_small_hours() {
  @elapsed = small_hours
  @is_running = @is_motion_wanted
}

task tick {
  run while @is_running

  var last_frame = await Window.next_frame()
  while not @is_over {
    frame = await Window.next_frame()

    // A hidden tab gets no frames, and the night shouldn't leap ahead when it's shown again.
    @elapsed += min(frame - last_frame, 250.0) / 1000.0 * minutes_a_second
    last_frame = frame
  }

  @is_running = false
}
