import ../rules/night { Night }
import ../rules/settings { Settings }

test "a job stands half done for as long as its hesitation lasts" {
  stay = Stay { place: :plank, from: 100, until: 116, warmth: 8 }
  jobs = [103.0, 106.0, 109.9, 110.0, 116.0].map(now => Job(stay, :owl, now))
  expect jobs.map(one => one.done) == [0.25, 0.5, 0.5, 0.5, 1.0]
  expect jobs.map(one => one.is_paused) == [false, true, true, false, false]
}

test "a tray never jumps from one place to the next" (settings: Settings) {
  for journey in Night(settings).journeys {
    for stay in journey.stays.filter(later => later.from > 0) {
      now = F64(stay.from)
      expect position(journey, now - 0.001).distance(position(journey, now)) < 1.0
    }
  }
}

test "no two trays share a place in the oven" (settings: Settings) {
  journeys = Night(settings).journeys
  for i, journey in journeys {
    for earlier in journeys[..i].filter(other => other.baked() > journey.tray.turn.loaded) {
      expect track(:oven, earlier.tray) != track(:oven, journey.tray)
    }
  }
}

test "a tray that's over the lane is in just one baker's hands" {
  (hands, across) = (each(1..=6), each(0.01, 0.37, 0.55, 0.99))
  carriers = List.filled_by(hands, hand => carrier_at(hand, hands, 0.2 + 0.8 * across))
  holders = carriers.filter(carrier => carrier.has_tray)
  expect holders.map(holder => holder.across.to_fixed(2)) == [across.to_fixed(2)]
}
