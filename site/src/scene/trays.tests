import test_tabs { BoundingBox, css }
import ../drawing/geometry { Point }
import ../drawing/motion { lies_in }
import ../helpers {
  attribute_of, encloses, middle, missing, open_each_sample_night, open_steady_night, whole_loaf,
}
import ../rules/places { Place }

with test_tabs

fn tray_at(journey: Journey, minute: Int) -> Text {
  place = journey.stay_at(minute).place
  point = position(journey, F64(minute))
  tray = ".tray[data-tray='{journey.number()}'][data-place={place.name}][transform='translate({point.svg()})']"
  if minute < journey.tray.batch.mixed { return tray }
  if minute > journey.tray.turn.loaded { return "{tray} {whole_loaf(journey.loaf)}" }
  "{tray} .dough[d='{dome(journey.dough_at(minute))}']"
}

test "all night long, each tray is drawn where it is, with the dough that it has by then" {
  set_time_limit(120s)
  (tab, night) = open_each_sample_night()
  for minute in 0..=night.length() by 60 {
    tab.type("Time of night", "{minute}")
    expect tab.count(css(".tray")) == 24
    expect missing(tab, night.journeys.map(journey => tray_at(journey, minute))) == []
    expect tab.count(css(".tray .dough, .tray .whole"))
      == night.journeys.count(journey => journey.tray.batch.mixed <= minute)
  }
}

test "a tray crosses the open lane at the height of a baker's hands" {
  tab = open_steady_night()
  tab.click("Reopened")

  // Tray 1 crosses from minute 16 to 18. Once it's lifted, it goes 3/8 of the way from 256 to 550.
  tab.type("Time of night", "17")
  expect attribute_of(tab, ".tray[data-place=lane]", "transform") == "translate(366.3 398.0)"
  expect attribute_of(tab, ".carrier .baker", "transform") == "translate(349.3 429.0)"
}

test "so does one that crosses the plank" {
  tab = open_steady_night()
  tab.type("Number of hands", "1")

  // Tray 1 crosses from minute 90 to 112, so it's now 3/8 of the way from 275 to 556.
  tab.type("Time of night", "101")
  expect attribute_of(tab, ".tray[data-place=plank]", "transform") == "translate(380.4 238.0)"
  expect attribute_of(tab, ".carrier .baker", "transform") == "translate(363.4 268.0)"
}

test "in a real browser, every tray is on the plate, and ends up in a pigeonhole of its own" {
  set_time_limit(120s)
  tab = open_steady_night()
  tab.click("Newest first")
  for (lane, crossing) in [("Dug up", 140), ("Reopened", 17), ("With a rest", 75)] {
    tab.click(lane)
    tab.type("Time of night", "{crossing}")
    expect tab.count(css(".tray[data-place=plank], .tray[data-place=lane]")) == 1
    plate = tab.bounding_box(css(".scene"))
    expect tab.bounding_boxes(css(".tray")).count(tray => encloses(plate, tray)) == 24
  }

  tab.type("Time of night", "480")
  shelves = tab.bounding_boxes(css(".pigeonholes"))[1]
  holes = tab.bounding_boxes(css(".tray")).map(
    tray => (
      (6.0 * (tray.x + tray.width / 2.0 - shelves.x) / shelves.width).floor(),
      (4.0 * (tray.y + tray.height / 2.0 - shelves.y) / shelves.height).floor(),
    )
  )
  expect holes == List.filled_by(24, i => (F64(i % 6), F64(i / 6)))
}

test "a tray at the foot of the flue still has raw dough" {
  tab = open_steady_night()

  // Tray 1 is lifted into the oven between minutes 114 and 115.
  tab.type("Time of night", "114")
  expect attribute_of(tab, ".tray[data-tray='1']", "transform") == "translate(572.0 400.0)"
  expect tab.count(css(".tray[data-tray='1'] .dough")) == 1
  tab.type("Time of night", "115")
  expect tab.count(css(".tray[data-tray='1'] .whole")) == 1
}

fn translation(transform: Str) -> Point? {
  (x, y) = (try transform.strip_prefix("translate(")?.strip_suffix(")")).cut(' ')
  Point(try x.to_float(), try y?.to_float())
}

test "as a tray goes from place to place, what it holds suits the place where it's drawn" {
  set_time_limit(120s)
  (tab, night) = open_each_sample_night()
  journey = night.journeys[3]
  tray = ".tray[data-tray='{journey.number()}']"
  for minute in journey.stays[1..].flat_map(stay => [stay.from, stay.from + 1]) {
    tab.type("Time of night", "{minute}")
    point = translation(attribute_of(tab, tray, "transform")) else panic("a tray is nowhere")
    is_baked = lies_in(point, :oven) or lies_in(point, :shelf)
    has_dough = minute >= journey.tray.batch.mixed and not is_baked
    expect tab.is_visible(css("{tray} .whole")) == is_baked
    expect tab.is_visible(css("{tray} .dough")) == has_dough
  }
}

// The part of the engraving that's each place, and which of them if there are two. A tray may be
// this far above it, if it's carried or set down there.
table engraved(place: Place) -> (Str, Int, F64) {
  :stack or :passage => (".room", 0, 0.0)
  :mixer             => (".bench", 0, 5.0)
  :hoist             => (".ropes", 0, 0.0)
  :window or :rack   => (".pigeonholes", 0, 0.0)
  :plank             => (".plank", 0, 35.0)
  :doorstep or :lane => (".cobbles", 0, 35.0)
  :flue              => (".ropes", 1, 0.0)
  :hearth            => (".room", 1, 0.0)
  :oven              => (".oven", 0, 0.0)
  :shelf             => (".pigeonholes", 1, 0.0)
}

test "in a real browser, a tray is drawn where the engraving has its place" {
  set_time_limit(120s)
  (tab, night) = open_each_sample_night()
  journey = night.journeys[3]
  scale = tab.bounding_box(css(".scene")).width / 800.0
  for stay in journey.stays.filter(one => one.minutes() >= 2) {
    tab.type("Time of night", "{min((stay.from + stay.until) / 2, night.length())}")
    (selector, index, above) = engraved(stay.place)
    part = tab.bounding_boxes(css(selector))[index]
    reach = BoundingBox { ..part, y: part.y - above * scale, height: part.height + above * scale }
    tray = tab.bounding_box(css(".tray[data-tray='{journey.number()}'] > :last-child"))
    expect encloses(reach, middle(tray))
  }
}
