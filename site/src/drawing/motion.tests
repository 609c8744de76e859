import ../helpers { obstacle_at, sample_nights }
import ../rules/night { Night }
import ../rules/settings { Settings }
import ./geometry { blend }

test "a job stands half done for as long as its hesitation lasts" {
  stay = Stay { place: :plank, from: 100, until: 116, warmth: 8 }
  jobs = [103.0, 106.0, 109.9, 110.0, 116.0].map(now => Job(stay, :owl, now))
  expect jobs.map(one => one.done) == [0.25, 0.5, 0.5, 0.5, 1.0]
  expect jobs.map(one => one.is_paused) == [false, true, true, false, false]
}

test "a tray never jumps from one place to the next" (settings: Settings) {
  for journey in Night(settings).journeys {
    for stay in journey.stays.filter(later => later.from > 0) {
      now = F64(stay.from)
      expect position(journey, now - 0.001).distance(position(journey, now)) < 1.0
    }
  }
}

test "a tray is always on the plate, and in its place once it has been lifted there" (
  settings: Settings,
) {
  for journey in Night(settings).journeys {
    for stay in journey.stays.filter(one => one.minutes() > 0) {
      for share in [0.0, 0.1, 0.25, 0.5, 0.75, 1.0] {
        now = blend(F64(stay.from), F64(stay.until), share)
        point = position(journey, now)
        expect 0.0 < point.x < 800.0 and 0.0 < point.y < 490.0
        place = if stay.place == :rack and share == 1.0 { Place.doorstep } else { stay.place }
        if share >= 0.25 and now >= F64(stay.from + 1) { expect lies_in(point, place) }
      }
    }
  }
}

test "a resting tray is in its pigeonhole for all but its first minute and its last" (
  settings: Settings,
) {
  for journey in Night(Settings { ..settings, lane: :rested }).journeys {
    for minute in journey.tray.batch.mixed + 1..journey.tray.batch.queued {
      expect position(journey, F64(minute)).svg() == track(:rack, journey.tray).0.svg()
    }
  }
}

// The steps are too short to pass over any obstacle unseen.
fn expect_a_clear_way(settings: Settings, number: Int) {
  journey = Night(settings).as_mixed()[number - 1]
  for minute in 0..=journey.baked() {
    var last = position(journey, F64(minute))
    if [0.5, 1.0].all(later => position(journey, F64(minute) + later) == last) { continue }
    for step in 1..=200 {
      point = position(journey, F64(minute) + F64(step) / 200.0)
      expect obstacle_at(point, settings.lane) is none
      expect point.distance(last) < 4.0
      last = point
    }
  }
}

type TrayNumber = Int where 1 <= it <= 24

test "a tray never passes through anything solid" (settings: Settings, number: TrayNumber) {
  expect_a_clear_way(settings, number)
}

test "nor does any tray of the sample nights" {
  expect_a_clear_way(sample_nights[each(0..sample_nights.size)], each(1..=24))
}

test "a tray goes up the hoist, toward the ovens, and down by the flue" {
  tray = Night(Settings {}).journeys[0].tray
  expect track(:hoist, tray).0.y > 300.0 > track(:hoist, tray).1.y
  expect track(:flue, tray).0.y < 300.0 < track(:flue, tray).1.y
  for place in [Place.plank, :passage, :lane, :hearth] {
    expect track(place, tray).0.x < track(place, tray).1.x
  }
}

test "no two trays share a place in the oven" (settings: Settings) {
  journeys = Night(settings).journeys
  for i, journey in journeys {
    for earlier in journeys[..i].filter(other => other.baked() > journey.tray.turn.loaded) {
      expect track(:oven, earlier.tray) != track(:oven, journey.tray)
    }
  }
}

test "a tray that's over the lane is in just one baker's hands" {
  (hands, across) = (each(1..=6), each(0.01, 0.37, 0.55, 0.99))
  carriers = List.filled_by(hands, hand => carrier_at(hand, hands, 0.2 + 0.8 * across))
  holders = carriers.filter(carrier => carrier.has_tray)
  expect holders.map(holder => holder.across.to_fixed(2)) == [across.to_fixed(2)]
}
