// The chart at the foot of Plate II, which has the queue's length at each minute.
import ../rules/night { Night }
import ../state/clock
import ../words { time_of_day }

// Every night is drawn to this one scale, so that a shorter queue looks shorter. The top of it
// holds the longest queue that the sliders can make.
const tray_height = 2.6
const most_trays = 20

// Its origin is an empty queue at ten o'clock, and `scale` is the width of a minute.
pub view QueueChart(night: Night, scale: F64) {
  live width = F64(night.length()) * scale
  live steps = outline(night.queue_lengths(), scale)
  live fullest = night.fullest_queue()
  live count = night.queue_at(clock.minute)

  <g class="queue" role="img" aria-label={description(night, clock.minute, @count, @fullest)}>
    <path class="ground" d="M0 0V{level(most_trays)}h{@width.to_fixed(1)}V0Z"/>
    // The numbers are on the right, so that they can't be read as more of the trays' own.
    for trays in 0..=most_trays by 10 {
      <path class="level" d="M0 {level(trays)}h{@width.to_fixed(1)}"/>
      <text class="level-number" x={@width + 5.0} y={level(trays) + 3.5}>"{trays} trays"</text>
    }
    <path class="lengths tint-window" d={@steps}/>
    if night.settings.room_in_use() is some(room) {
      <path class="limit" d="M0 {level(room).to_fixed(1)}h{@width.to_fixed(1)}"/>
      <text class="limit-name" x="3" y={level(room) - 3.5}>"room for {room}"</text>
    }
    <text class="queue-reading" x={@width - 4.0} y={level(most_trays) + 12.0}>
      "Queue: "
      <tspan>{@count}</tspan>
      " now, "
      <tspan>{@fullest}</tspan>
      " at its fullest"
    </text>
  </g>
}

fn level(trays: Int) -> F64 { F64(-trays) * tray_height }

// A step at each minute when the length changes.
fn outline(lengths: [Int], scale: F64) -> Text {
  var path = "M0 0", last = 0
  for minute, length in lengths {
    if length == last { continue }
    path.add("H{(F64(minute) * scale).to_fixed(1)}V{level(length).to_fixed(1)}")
    last = length
  }

  path + "Z"
}

fn description(night: Night, minute: Int, count: Int, fullest: Int) -> Text {
  trays = count.with_noun("tray", "trays")
  limit = night.settings.room_in_use().map(room => " There is room for {room}.") else ""
  "The queue by the window has {trays} at {time_of_day(minute)}, and {fullest} at its fullest.{limit}"
}
