// A caption has to be true whichever seed the reader has chosen, so these try them all.
import ./rules/night { Night }
import ./rules/species { Family, identify }

fn waits(night: Night) -> List<Int> { night.as_mixed().map(journey => journey.tray.wait()) }

fn families(night: Night) -> List<Family> {
  night.as_mixed().map(journey => identify(journey.loaf).family)
}

test "at first each tray waits longer than the last, and the frost changes only the bread" {
  set_time_limit(120s)
  for seed in 1..=999 {
    (mild, cold) = (Night(Chapter.dug_up.settings(seed)), Night(Chapter.frost.settings(seed)))
    queue = waits(mild)
    for i in 1..24 { expect queue[i - 1] < queue[i] }
    expect waits(cold) == queue

    (before, after) = (families(mild), families(cold))
    expect after[0] == :hurried
    expect after[before.find(:monster) else panic("no monster")] == :good
  }
}

test "a steady night has no monsters until the newest tray goes first" {
  set_time_limit(120s)
  for seed in 1..=999 {
    (steady, newest) = (Night(Chapter.steady.settings(seed)), Night(Chapter.newest.settings(seed)))
    queue = waits(steady)
    for i in 1..24 { expect (queue[i] - queue[i - 1]).abs() <= 6 }
    expect steady.count(:monster) == 0
    expect newest.count(:monster) >= 3 and newest.count(:hurried) > 12
  }
}

test "in the frost, waits that were far too long before turn out very well" {
  (mild, cold) = (Night(Chapter.dug_up.settings(1)), Night(Chapter.frost.settings(1)))
  expect families(mild)[23] == :monster
  expect families(cold)[23] == :good
}
