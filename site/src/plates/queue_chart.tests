import test_tabs { BrowserTab, css }
import ../helpers {
  attribute_of, encloses, limited_night, open_each_sample_night, open_night, text_of,
}
import ../rules/settings { Settings }

with test_tabs

test "the queue is counted at the clock's minute and at its fullest, for a screen reader too" {
  (tab, _) = open_night(limited_night)
  tab.type("Time of night", "89")
  expect text_of(tab, ".queue-reading") == "Queue: 4 now, 4 at its fullest"
  tab.type("Time of night", "90")
  expect text_of(tab, ".queue-reading") == "Queue: 3 now, 4 at its fullest"
  expect attribute_of(tab, ".queue[role=img]", "aria-label")
    == "The queue by the window has 3 trays at 11:30 pm, and 4 at its fullest. There is room for 4."

  // Tray 1 is on the hoist from minute 11 to 14, and isn't in the queue until it's off.
  tab.type("Room by the window", "13")
  tab.type("Time of night", "13")
  expect text_of(tab, ".queue-reading") == "Queue: 0 now, 15 at its fullest"
  tab.type("Time of night", "14")
  expect attribute_of(tab, ".queue[role=img]", "aria-label")
    == "The queue by the window has 1 tray at 10:14 pm, and 15 at its fullest."
}

test "a limit is drawn at its height, on the same scale as a night with none" {
  (tab, _) = open_night(limited_night)

  // The first trays come at minutes 14, 24, 34 and 43, at 0.68 a minute and 2.6 a tray.
  first_four = "M0 0H9.5V-2.6H16.3V-5.2H23.1V-7.8H29.2V-10.4"
  expect attribute_of(tab, ".lengths", "d").starts_with("{first_four}H61.2V-7.8")
  expect attribute_of(tab, ".limit", "d") == "M0 -10.4h408.0"
  expect text_of(tab, ".limit-name") == "room for 4"
  tab.type("Room by the window", "13")
  expect attribute_of(tab, ".lengths", "d").starts_with("{first_four}H36.7V-13.0")
  expect tab.count(css(".limit, .limit-name")) == 0
}

test "an open lane has no queue and no line, however many trays are resting" {
  (tab, _) = open_night(Settings { room: 4, lane: each(:reopened, :rested) })
  expect attribute_of(tab, ".lengths", "d") == "M0 0Z" and tab.count(css(".limit")) == 0
  expect text_of(tab, ".queue-reading") == "Queue: 0 now, 0 at its fullest"
}

// The minutes at which the chart steps, and the number of trays that it steps to.
fn steps_drawn(tab: BrowserTab, night: Night) -> List<(F64, F64)> {
  steps = attribute_of(tab, ".lengths", "d").replace("Z", "")
  steps.split('H').list()[1..].map(step => {
    (x, y) = step.cut('V')
    across = x.to_float() else panic("that isn't a step")
    down = y?.to_float() else panic("that isn't a step")
    ((across / 408.0 * F64(night.length())).round(), (down / -2.6).round())
  })
}

test "at every minute, the chart is as high as there are trays by the window" {
  set_time_limit(120s)
  (tab, night) = open_each_sample_night()
  steps = steps_drawn(tab, night)
  for minute in 0..=night.length() {
    drawn = steps.last_where(step => step.0 <= F64(minute)).map(step => step.1) else 0.0
    expect drawn == F64(night.journeys.count(journey => journey.stay_at(minute).place == :window))
  }
}

test "the scale holds the briskest mixer and the slowest plank, with every seed" {
  set_time_limit(120s)
  for seed in 1..=999 {
    expect Night(Settings { pace: 8, hands: 1, seed }).fullest_queue() <= most_trays
  }
}

test "in a real browser, the queue is under the rows, on their hours and under the clock's line" {
  set_time_limit(120s)
  (tab, _) = open_night(Settings { pace: 8, hands: 1 })
  (queue, line) = (tab.bounding_box(css(".lengths")), tab.bounding_box(css(".now")))
  last_row = tab.bounding_box(css(".ribbon[data-tray='24'] .backing"))
  expect encloses(tab.bounding_box(css(".chart")), queue) and queue.y > last_row.y + last_row.height
  expect line.y < last_row.y and line.y + line.height >= queue.y + queue.height - 1.0

  // The queue ends when the last tray leaves the window.
  last_wait = tab.bounding_box(css(".ribbon[data-tray='24'] .tint-window"))
  expect (queue.x + queue.width - last_wait.x - last_wait.width).abs() < 1.0
}

test "the chart is set apart from the rows, and its numbers say that they count trays" {
  set_time_limit(120s)
  (tab, _) = open_night(limited_night)
  expect text_of(tab, ".level-number") == "0 trays | 10 trays | 20 trays"
  for width in [320, 1366] {
    tab.resize(width, 768)
    (chart, ground) = (tab.bounding_box(css(".chart")), tab.bounding_box(css(".ground")))
    last_row = tab.bounding_box(css(".ribbon[data-tray='24'] .backing"))
    expect ground.y > last_row.y + 2.0 * last_row.height
    numbers = tab.bounding_boxes(css(".level-number"))
    expect numbers.count(one => encloses(chart, one) and one.x > ground.x + ground.width) == 3
  }
}
