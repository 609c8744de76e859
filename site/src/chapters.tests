// A caption has to be true whichever seed the reader has chosen, so these try them all.
import ./rules/night { Night }
import ./rules/species { Family, identify }

fn waits(night: Night) -> List<Int> { night.as_mixed().map(journey => journey.tray.wait()) }

fn steps(queue: [Int]) -> List<Int> { List.filled_by(queue.size - 1, i => queue[i + 1] - queue[i]) }

fn families(night: Night) -> List<Family> {
  night.as_mixed().map(journey => identify(journey.loaf).family)
}

// Whether the plank has a tray on it from half past eleven until the last has crossed.
fn is_never_idle(night: Night) -> Bool {
  turns = night.journeys.map(journey => journey.tray.turn)
  turns.all(turn => turn.taken == if turn.number == 1 { 90 } else { turns[turn.number - 2].landed })
}

// Each check quotes its caption, so that neither can change without the other.
fn expect_told(chapter: Chapter, words: Str, is_so: Bool) {
  expect chapter.prose().replace("\n", " ").contains(words)
  if not is_so { panic("the caption is wrong that {words}") }
}

test "at first each tray waits longer than the last, and the frost changes only the bread" {
  set_time_limit(120s)
  for seed in 1..=999 {
    (mild, cold) = (Night(Chapter.dug_up.settings(seed)), Night(Chapter.frost.settings(seed)))
    (queue, before, after) = (waits(mild), families(mild), families(cold))
    expect_told(:dug_up, "Each tray waits longer than the last", steps(queue).all(step => step > 0))
    expect_told(:dug_up, "by morning it shows", before[0] == :good and before[23] == :monster)
    expect_told(:frost, "the same queue, to the minute", waits(cold) == queue)
    expect_told(:frost, "The early trays have hardly woken", after[..3].all(one => one == :hurried))

    tamed = after[(before.find(:monster) else panic("no monster"))..]
    expect_told(:frost, "The monsters are gone", not after.has(:monster))
    expect_told(
      :frost,
      "some waits that were far too long before now turn out very well",
      tamed[..4].all(one => one == :good),
    )
  }
}

test "a steady night has no monsters until the newest tray goes first" {
  set_time_limit(120s)
  for seed in 1..=999 {
    (steady, newest) = (Night(Chapter.steady.settings(seed)), Night(Chapter.newest.settings(seed)))
    queue = waits(steady)
    expect_told(
      :steady,
      "about as long as its neighbours",
      steps(queue).all(step => step.abs() <= 6),
    )
    expect_told(:steady, "there is not a monster among them", steady.count(:monster) == 0)
    expect_told(:steady, "it is a long wait", queue.all(wait => wait >= 30))
    expect_told(:newest, "The average has not moved", waits(newest).sum() == queue.sum())
    expect_told(:newest, "Most trays now go too soon", newest.count(:hurried) > 12)
    expect_told(:newest, "a few sit forgotten", 3 <= newest.count(:monster) <= 7)
  }
}

test "the bread has something to lose when the lane reopens, and a rest brings it back" {
  set_time_limit(120s)
  for seed in 1..=999 {
    steady = Night(Chapter.steady.settings(seed))
    (open, rested) = (Night(Chapter.reopened.settings(seed)), Night(Chapter.rested.settings(seed)))
    expect_told(:reopened, "nothing waits at all", open.longest_wait() == 0)
    expect_told(:reopened, "the bread is ruined", open.count(:hurried) == 24)
    expect_told(:reopened, "The delay was doing the proving", steady.count(:good) >= 8)
    expect_told(:rested, "The bread is good", rested.count(:good) == 24)
  }
}

test "room for four ends the monsters at no cost, and room for one hurries the bread" {
  set_time_limit(120s)
  expect suggestion(:limited).contains("With one tray, nearly all the bread is hurried")
  for seed in 1..=999 {
    (first, limited) = (Night(Chapter.dug_up.settings(seed)), Night(Chapter.limited.settings(seed)))
    expect_told(
      :limited,
      "The first night again",
      limited.settings == Settings { ..first.settings, room: 4 },
    )
    expect_told(
      :limited,
      "The monsters are gone",
      first.count(:monster) > 0 and limited.count(:monster) == 0,
    )
    expect_told(:limited, "the last loaf is no later", limited.last_baked() <= first.last_baked())
    expect_told(
      :limited,
      "the plank that set the pace",
      is_never_idle(first) and is_never_idle(limited),
    )
    expect Night(Settings { ..limited.settings, room: 1 }).count(:hurried) >= 22
  }
}

test "only the last caption has a limit" {
  expect Chapter.all.filter(chapter => chapter.settings(1).room is not none) == [:limited]
}

test "the steady night is all good with 957 of the seeds, as the README says" {
  set_time_limit(120s)
  good = List.filled_by(999, i => Night(Chapter.steady.settings(i + 1)).count(:good))
  expect good.count(loaves => loaves == 24) == 957
}
