import test_tabs { BoundingBox, BrowserTab, css }
import ../helpers {
  attribute_of, encloses, limited_night, missing, open_night, open_each_sample_night,
  open_ready_first, open_steady_night, text_of, whole_loaf,
}
import ../rules/settings { Order, Room, Settings }

with test_tabs

test "the hours run from ten at night, and stretch to hold a slow night" {
  tab = open_steady_night()
  expect text_of(tab, ".hour") == "10 pm | 11 | midnight | 1 | 2 | 3 | 4 | 5 | 6 am"

  // With three bakers, the last loaf is out after 90 + 24 × 15 + 38 + 12 + 24 minutes, at 6:44.
  tab.type("Number of hands", "3")
  expect text_of(tab, ".hour").ends_with("5 | 6 am | 7")
}

test "a ribbon is as long as its stay, and thickens with the dough" {
  tab = open_steady_night()

  // Tray 1 waits from minute 17 to minute 90, at 0.85 a minute, and rises from 4% to 63%.
  expect tab.attribute(css(".ribbon[data-tray='1'] .tint-window"), "d")
    == "M14.4 1.3L76.5 2.7L76.5 -2.7L14.4 -1.3Z"
  expect tab.count(css(".ribbon")) == 24
  expect tab.count(css(".pause")) == 16 + 12
}

test "newest first leaves the average wait alone, and stretches the longest" {
  tab = open_steady_night()

  // Tray 7 comes at minute 7 × 12 + 6 + 3, and goes at 90 + 6 × 12 + 11.
  expect text_of(tab, ".waits b") == "71.8 min | 80 min"
  tab.click("Newest first")

  // Tray 1 comes at minute 17, and is the last to go, at 90 + 23 × 12 + 38.
  expect text_of(tab, ".waits b") == "71.8 min | 387 min"
}

test "the legend has just the places that tonight's trays pass through" {
  tab = open_steady_night()
  expect text_of(tab, ".legend li") == "mixer | hoist | window | plank | flue | oven | a hesitation"
  tab.click("Reopened")
  expect text_of(tab, ".legend li") == "mixer | passage | lane | hearth | oven | a hesitation"
  expect text_of(tab, ".waits b") == "0.0 min | 0 min"
  tab.click("With a rest")
  expect text_of(tab, ".legend li") == "mixer | rack | lane | hearth | oven | a hesitation"
  expect text_of(tab, ".waits b") == "0.0 min | 0 min | 60 min"
}

test "going back to a seed brings back its night" {
  tab = open_steady_night()
  first = text_of(tab, ".waits b, .flock .name")
  tab.click("Another night")
  expect tab.value("Seed") != "1" and text_of(tab, ".waits b, .flock .name") != first
  tab.type("Seed", "1")
  tab.press("enter")
  expect text_of(tab, ".waits b, .flock .name") == first
  expect tab.count(css(".pause")) == 16 + 12
}

test "ribbons and hesitations shrink to the scale of a longer night" {
  tab = open_steady_night()
  tab.type("Number of hands", "2")

  // Ten hours leave 0.68 a minute, and tray 1's yawn comes at minute 7.
  expect tab.attribute(css(".ribbon[data-tray='1'] .tint-window"), "d")
    == "M11.6 1.3L61.2 2.7L61.2 -2.7L11.6 -1.3Z"
  yawn = tab.attribute(css(".ribbon[data-tray='1'] .pause"), "cx") else ""
  expect yawn.to_float()?.to_fixed(2) == "4.76"
}

// Selectors for all that a tray's row should hold.
fn row_of(journey: Journey, order: Order, scale: F64) -> List<Text> {
  (batch, turn) = (journey.tray.batch, journey.tray.turn)
  var parts = journey.stays[1..7]
    .filter(stay => stay.from < stay.until)
    .map(stay => ".tint-{stay.place.name}[d='{band(journey, stay, scale)}']")
  for (from, until, hesitation) in [
    (batch.begun, batch.mixed, batch.hesitation),
    (turn.taken, turn.landed, turn.hesitation),
  ] {
    if hesitation == :steady { continue }
    (x, radius) = (F64(from + until) / 2.0 * scale, 1.3 + 0.25 * F64(hesitation.minutes))
    parts.push(".pause[cx='{x}'][r='{radius}']")
  }

  if batch.held > 0 {
    (from, until) = (F64(batch.begun - batch.held) * scale, F64(batch.begun) * scale)
    parts.push(".hold[d='M{from.to_fixed(1)} 0H{until.to_fixed(1)}']")
  }

  by_the_window = journey.stays.first_where(stay => stay.place == :window)
  if order == :ready_first and by_the_window is some(stay) {
    for minute in stay.from..=stay.until {
      if journey.dough_at(minute).rise() < 50 { continue }
      parts.push(".ready[d='M{(F64(minute) * scale).to_fixed(1)} -5v10']")
      break
    }
  }

  end = F64(turn.loaded + 24) * scale + 13.0
  parts.push("[transform='translate({end} 5) scale(.15)'] {whole_loaf(journey.loaf)}")
  row = ".ribbon[data-tray='{batch.number}'][transform='translate(22 {11 + 12 * batch.number})']"
  parts.map(part => "{row} {part}")
}

test "each tray's own row has its hold, stays, hesitations, tick and loaf, and nothing more" {
  set_time_limit(120s)
  (tab, night) = open_each_sample_night()
  scale = 408.0 / F64(night.length())
  parts = night.journeys.flat_map(journey => row_of(journey, night.settings.order, scale))
  expect missing(tab, parts) == []
  expect tab.count(css(".hold, .stay, .pause, .ready, .ribbon .whole")) == parts.size
  expect tab.texts(css(".tray-number")) == List.filled_by(24, i => "{i + 1}")
}

test "the hours and the clock's line shrink to that scale too" {
  tab = open_steady_night()
  tab.type("Number of hands", "2")
  tab.type("Time of night", "300")

  // Three in the morning is halfway through ten hours, at 22 + 408 / 2.
  expect attribute_of(tab, ".now", "transform") == "translate(226.0)"
  three = tab.attribute(css(".hour", text: "3"), "x") else ""
  expect three.to_float()?.to_fixed(1) == "226.0"
}

test "in a real browser, the rows run down the chart from tray 1 to tray 24" {
  set_time_limit(120s)
  tab = open_steady_night()
  tab.click("Newest first")
  (chart, rows) = (tab.bounding_box(css(".chart")), tab.bounding_boxes(css(".backing")))
  expect rows.count(row => encloses(chart, row)) == 24
  for i in 1..24 { expect rows[i - 1].y < rows[i].y }
}

test "the minutes held off are marked before their tray, named in the legend, and added up" {
  (tab, _) = open_night(limited_night)

  // Tray 4 is mixed by minute 40, and tray 5 is begun at 90, at 0.68 a minute.
  expect attribute_of(tab, ".ribbon[data-tray='5'] .hold", "d") == "M27.2 0H61.2"
  expect tab.count(css(".ribbon[data-tray='4'] .hold")) == 0
  expect tab.texts(css(".legend li"))[0] == "held off"
  expect text_of(tab, ".waits span, .totals span")
    == "Average wait 69.0 min | Longest 108 min | Last loaf 7:56 am | Held off 215 min"
}

test "nothing is marked as held with no limit, or on an open lane" {
  (tab, _) = open_night(limited_night)
  tab.type("Room by the window", "13")
  expect tab.count(css(".hold, .strokes")) == 0 and text_of(tab, ".totals") == "Last loaf 7:56 am"
  tab.type("Room by the window", "1")
  tab.click(each("Reopened", "With a rest"))
  expect tab.count(css(".hold, .strokes")) == 0 and tab.count(css(".totals span")) == 1
}

test "the hours stretch to hold a night that too little room has made longer" {
  set_time_limit(120s)
  (tab, _) = open_night(Settings { ..limited_night, pace: 18, hands: 6, room: none })
  expect text_of(tab, ".totals b") == "6:39 am"
  tab.type("Room by the window", "1")
  expect text_of(tab, ".totals b") == "8:55 am | 136 min"
  expect text_of(tab, ".hour").ends_with("7 | 8 | 9")
  chart = tab.bounding_box(css(".chart"))
  expect tab.bounding_boxes(css(".ribbon .whole")).count(loaf => encloses(chart, loaf)) == 24
}

// The time that a tray's tick marks, on a night of ten hours.
fn tick_time(tab: BrowserTab, tray: Int) -> Text {
  (x, _) = attribute_of(tab, ".ribbon[data-tray='{tray}'] .ready", "d").replace("M", "").cut(' ')
  minute = x.to_float().map(across => (across / 0.68).round()) else panic("that isn't a tick")
  time_of_day(minute.to_int() else panic("that isn't a minute"))
}

test "with ready first, each row has a tick where its tray became ready" {
  tab = open_ready_first()
  expect [1, 2, 3].map(tray => tick_time(tab, tray)) == ["11:15 pm", "11:25 pm", "11:35 pm"]
  expect tab.count(css(".ready")) == 24 and tab.is_visible("ready, at 50%")
  tab.type("Chill of the night", "4")
  expect tick_time(tab, 4) == "11:27 pm"
  tab.click(each("Oldest first", "Newest first"))
  expect tab.count(css(".ready, .tick")) == 0 and not tab.is_visible("ready, at 50%")
}

test "a tray that's ready on the very minute of a turn is taken, and one that's a minute short isn't" {
  (tab, night) = open_night(Settings { ..limited_night, room: 6, order: :ready_first })
  expect [11, 12].map(tray => tick_time(tab, tray)) == ["2:08 am", "2:27 am"]
  expect night.journeys[8..10].map(one => (one.number(), time_of_day(one.tray.turn.taken)))
    == [(11, "2:08 am"), (3, "2:26 am")]
}

test "a tray that's taken before it's ready has no tick" {
  tab = open_ready_first(caption: 2)
  expect List.filled_by(5, i => tab.count(css(".ribbon[data-tray='{i + 1}'] .ready")))
    == [0, 0, 0, 0, 1]
}

test "nor has any on an open lane, though a rest takes the dough past 50%" {
  tab = open_ready_first()
  tab.click(each("Reopened", "With a rest"))
  expect tab.count(css(".ready, .tick")) == 0
}

fn unready_line(turns: Int) -> Text {
  "No tray was ready at {turns} of the 24 turns, so the oldest went."
}

test "ready first says how often no tray was ready, whatever the clock shows" {
  tab = open_ready_first(caption: 3)
  tab.type("Room by the window", "3")
  expect tab.is_visible("No tray was ready at 21 of the 24 turns, so the oldest went.")
  expect text_of(tab, ".ribbon:has(.ready) .tray-number") == "1 | 2 | 3"
  expect text_of(tab, ".census li") == "21 hurried | 3 good"
  for minute in ["0", "95", "480"] {
    tab.type("Time of night", minute)
    expect text_of(tab, "#plate-II .unready") == unready_line(21)
  }

  tab.click(each("Oldest first", "Newest first"))
  expect text_of(tab, ".unready") == ""
}

test "in the frost that can be every turn, but an open lane has no such line" {
  tab = open_ready_first(caption: 2)
  expect text_of(tab, ".unready") == unready_line(4)
  tab.type("Pace of mixing", "-18")
  tab.type("Number of hands", "6")
  expect text_of(tab, ".unready") == unready_line(24) and tab.count(css(".ready")) == 0
  for lane in ["Reopened", "With a rest"] {
    tab.click(lane)
    expect text_of(tab, ".unready") == ""
  }
}

test "with room for four, three turns have no tray ready" {
  tab = open_ready_first(caption: 7)
  expect text_of(tab, ".unready") == unready_line(3)
  expect text_of(tab, ".census li") == "23 good | 1 overblown"
}

test "there's no such line when every tray has a tick" {
  tab = open_ready_first()
  expect tab.count(css(".ready")) == 24 and text_of(tab, ".unready") == ""
}

test "under every limit, the line counts just the trays that left the window unready" {
  set_time_limit(120s)
  (pace, hands, chill) = each((8, 1, 0), (12, 4, 10), (10, 3, 21))
  (tab, first) = open_night(Settings { pace, hands, chill, order: :ready_first, seed: pace })
  for stop in 1..=13 {
    tab.type("Room by the window", "{stop}")
    night = Night(Settings { ..first.settings, room: Room.of(stop) })
    unready = night.journeys.count(journey => journey.dough_at(journey.tray.turn.taken).rise() < 50)
    expect text_of(tab, ".unready") == if unready == 0 { "" } else { unready_line(unready) }
    expect tab.count(css(".ready")) == 24 - unready
  }
}

// The clock's slider is measured from the top of the page. A phone scrolls to keep the pressed
// button still when the loaves' names above it change.
fn slider_places(tab: BrowserTab) -> List<BoundingBox> {
  clock_slider = tab.bounding_box("Time of night")
  top = tab.bounding_box(css(".guide")).y
  tab.bounding_boxes(css(".slider input"))
    + [BoundingBox { ..clock_slider, y: clock_slider.y - top }]
}

test "the line fits its plate, and none of the five sliders moves as it comes and goes" {
  set_time_limit(180s)
  tab = open_ready_first(caption: 2)
  for (across, down) in [
    (320, 640), (390, 800), (768, 1024), (1101, 768), (1366, 768), (1440, 900),
  ] {
    tab.resize(across, down)
    for (control, key, has_line) in [
      ("Chill of the night", "home", false),
      ("Chill of the night", "end", true),
      ("Oldest first", "enter", false),
      ("Ready first", "enter", true),
    ] {
      tab.focus(control)
      sliders = slider_places(tab)
      tab.press(key)
      expect slider_places(tab) == sliders
      expect tab.is_visible(css(".unready")) == has_line
    }

    expect encloses(tab.bounding_box(css("#plate-II")), tab.bounding_box(css(".unready")))
  }
}
