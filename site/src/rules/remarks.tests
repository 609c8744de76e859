import ./journey { Journey }
import ./settings { Room }
import ./species { identify }

test "the first remark that fits is made, whichever order is chosen" {
  steady = Settings { order: each(:oldest_first, :newest_first, :ready_first) }
  expect remark_on(steady) is none
  expect remark_on(Settings { ..steady, lane: each(:reopened, :rested) }) == :no_queue
  expect remark_on(Settings { ..steady, pace: 18, hands: 6 })
    == :no_monsters(LongestWaits { oldest_first: 67, newest_first: 126 })
  expect remark_on(Settings { ..steady, pace: 9, hands: 2, chill: 12 })
    == :monsters_already(LongestWaits { oldest_first: 283, newest_first: 528 })
}

test "a tie between the orders is remarked on too" {
  tied = Settings { pace: 8, hands: 1, chill: 19 }
  expect Night(tied).count(:monster)
    == Night(Settings { ..tied, order: :newest_first }).count(:monster)
  expect remark_on(tied) is some(:monsters_already(_))
}

test "room for one tray leaves no order to choose, unless the lane is open" (settings: Settings) {
  narrow = Settings { ..settings, room: 1, lane: :dug_up }
  expect remark_on(narrow) == :one_tray
  expect Night(Settings { ..narrow, order: :oldest_first }).journeys
    == Night(Settings { ..narrow, order: :newest_first }).journeys
  expect remark_on(Settings { ..narrow, lane: each(:reopened, :rested) }) == :no_queue
}

test "a short queue can breed just one monster, which isn't called monsters" {
  expect remark_on(Settings { pace: 8, hands: 1, chill: 0, room: 2 })
    == :a_monster_already(LongestWaits { oldest_first: 90, newest_first: 621 })
}

fn is_monster(journey: Journey) -> Bool { identify(journey.loaf).family == :monster }

// The proof leaves out this much of what the last two remarks say.
fn expect_some_spared_and_others_left(settings: Settings) {
  (waits, is_several) = match remark_on(settings) {
    some(:a_monster_already(longest)) => (longest, false)
    some(:monsters_already(longest)) => (longest, true)
    else => return
  }

  before = Night(Settings { ..settings, order: :oldest_first }).as_mixed()
  after = Night(Settings { ..settings, order: :newest_first }).as_mixed()
  expect (before.count(is_monster) >= 2) == is_several
  expect before.any(journey => is_monster(journey) and not is_monster(after[journey.number() - 1]))
  expect waits.newest_first > waits.oldest_first
}

test "where a queue bred monsters already, some are spared and others wait longer" (
  settings: Settings,
) {
  expect_some_spared_and_others_left(Settings { ..settings, lane: :dug_up })
}

test "that's so wherever the sliders stand" {
  set_time_limit(120s)
  room = Room.of(each(1..=13))
  for pace in 8..=18 {
    for hands in 1..=6 {
      for chill in 0..=24 {
        expect_some_spared_and_others_left(Settings { pace, hands, chill, room })
      }
    }
  }
}
