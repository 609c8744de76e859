import test_tabs { BoundingBox, BrowserTab, css }
import ../drawing/geometry { blend, ramp }
import ../helpers {
  attribute_of, encloses, obstacle_at, open_each_sample_night, open_night, open_steady_night,
  text_of, on_plate, sample_nights,
}
import ../rules/hesitations { Hesitation }
import ../rules/night { Night }
import ../rules/places { Place }
import ../rules/settings { Settings }

with test_tabs

fn parse_point(text: Str) -> Point? {
  (x, y) = text.cut(' ')
  Point(try x.to_float(), try y?.to_float())
}

// The straight stretches of the dotted line that's on show.
fn dotted_stretches(tab: BrowserTab) -> List<(Point, Point)> {
  var stretches = List<(Point, Point)>()
  for run in attribute_of(tab, ".trail [stroke-dasharray]", "d").split('M').list()[1..] {
    points = run.split('L').list().map(text => parse_point(text) else panic("that isn't a point"))
    for i in 1..points.size { stretches.push((points[i - 1], points[i])) }
  }

  stretches
}

test "a rested loaf's dotted line meets the ceiling only at the two hoists" {
  tab = open_steady_night()
  for _ in 0..3 { tab.click(css("#onward")) }
  tab.click(css("#loaf-10"))
  crossings = dotted_stretches(tab)
    .filter(((from, to)) => (from.y < 295.0) != (to.y < 295.0))
    .map(((from, to)) => blend(from.x, to.x, ramp(295.0, from.y, to.y)))
  expect crossings.filter(x => x != 41.0 and x != 572.0) == []
  expect crossings.has(41.0) and crossings.has(572.0)
  expect text_of(tab, ".outcome")
    == "Mixed by 12:11 am, in the oven at 1:15 am, and risen to 90% of just enough."
}

test "no tray's dotted line passes through anything solid" {
  set_time_limit(180s)
  (tab, night) = open_each_sample_night()
  for number in 1..=24 {
    tab.click(css("#loaf-{number}"))
    for (from, to) in dotted_stretches(tab) {
      for step in 0..=200 {
        expect obstacle_at(from.toward(to, F64(step) / 200.0), night.settings.lane) is none
      }
    }
  }
}

test "a tray keeps to its dotted line, from the mixer to the shelf" {
  set_time_limit(120s)
  (tab, night) = open_each_sample_night()
  journey = night.journeys[3]
  tab.click(css("#loaf-{journey.number()}"))
  stretches = dotted_stretches(tab)
  for twentieth in 20 * journey.tray.batch.mixed..=20 * (journey.baked() + 1) {
    point = position(journey, F64(twentieth) / 20.0)
    expect stretches.any(((from, to)) => distance_to_edge(point, from, to) < 2.0)
  }
}

test "in a real browser, a hatch or a ledge is engraved wherever a tray passes a floor or the flue" {
  set_time_limit(120s)
  tab = open_steady_night()
  (hatches, ledges) = (on_plate(tab, ".hatch"), on_plate(tab, ".ledge"))
  for settings in sample_nights {
    journey = Night(settings).journeys[3]
    for step in 0..=300 * (journey.baked() + 1) {
      Point { x, y } = position(journey, F64(step) / 300.0)
      tray = BoundingBox { x: x - 13.0, y, width: 26.0, height: 5.0 }
      if 291.0 < y < 294.0 { expect hatches.any(hatch => encloses(hatch, tray)) }
      if 592.0 < x < 615.0 { expect ledges.any(ledge => ledge.overlaps(tray)) }
    }
  }
}

test "the hoist's label leaves the mixer's long yawn whole" {
  set_time_limit(120s)
  tab = open_steady_night()
  tab.resize(1440, 900)
  tab.type("Number of hands", "6")
  tab.type("Chill of the night", "24")
  tab.click(css("#loaf-2"))
  expect not tab.bounding_box(css(".ring", text: "3 min"))
    .overlaps(tab.bounding_box(css(".aside", text: "a long yawn")))
}

// Where each kind of aside hangs, for the mixer and for the carriers.
fn every_aside(tab: BrowserTab, night: Night) -> List<BoundingBox> {
  var seen = List<(Place, Hesitation)>(), asides = List<BoundingBox>()
  for journey in night.journeys {
    for stay in journey.stays {
      hesitation = journey.hesitation_in(stay.place)
      if hesitation == :steady or seen.has((stay.place, hesitation)) { continue }
      seen.push((stay.place, hesitation))
      tab.type("Time of night", "{(stay.from + stay.until + 1) / 2}")
      asides.append(on_plate(tab, ".aside"))
    }
  }

  // The mixer's holding off has an aside too, and the limit has a sign.
  if night.journeys.first_where(journey => journey.tray.batch.held > 0) is some(held) {
    tab.type("Time of night", "{held.tray.batch.begun - 1}")
    asides.append(on_plate(tab, ".aside, .room-sign"))
  }

  asides
}

// The slowest nights have the widest rings, whose labels hang lowest.
test "no ring or label of any tray is where any aside can be" {
  set_time_limit(240s)
  slowest = Settings { pace: 8, hands: 1 }
  (tab, night) = open_night(
    each(
      slowest,
      Settings { ..slowest, order: :newest_first },
      Settings { ..slowest, order: :newest_first, room: 12 },
      Settings { lane: :reopened },
      Settings { lane: :rested },
    )
  )
  asides = every_aside(tab, night)
  for number in 1..=24 {
    tab.click(css("#loaf-{number}"))
    for ring in on_plate(tab, ".ring") { expect asides.filter(aside => aside.overlaps(ring)) == [] }
  }
}

test "a held tray's flag leaves the mixer's aside whole" {
  set_time_limit(120s)
  (tab, night) = open_night(Settings { room: 1 })
  for journey in night.as_mixed()[1..4] {
    tab.click(css("#loaf-{journey.number()}"))
    tab.type("Time of night", "{journey.tray.batch.begun - 1}")
    expect not tab.bounding_box(css(".flag"))
      .overlaps(tab.bounding_box(css(".aside", text: "holding off")))
  }
}
