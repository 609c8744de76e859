import test_tabs { css }
import ../helpers { open_each_sample_night }
import ../rules/hesitations { hesitations }

with test_tabs

test "the mixer stops for what the chosen seed says, in the middle of that batch" {
  set_time_limit(120s)
  (tab, night) = open_each_sample_night()
  drawn = hesitations(night.settings.seed, :mixer, 24)
  job = drawn.find_where(one => one.minutes >= 2) else panic("the mixer never stops for long")
  batch = night.as_mixed()[job].tray.batch
  tab.type("Time of night", "{(batch.begun + batch.mixed) / 2}")
  expect tab.texts(css(".aside")).first() == drawn[job].cause
}

test "so do the carriers, whether they cross by the plank or the lane" {
  set_time_limit(120s)
  (tab, night) = open_each_sample_night()
  drawn = hesitations(night.settings.seed, :carriers, 24)
  job = drawn.find_where(one => one.minutes >= 2) else panic("the carriers never stop for long")
  turn = night.journeys[job].tray.turn
  tab.type("Time of night", "{(turn.taken + turn.landed) / 2}")
  expect tab.texts(css(".aside")).last() == drawn[job].cause
}
