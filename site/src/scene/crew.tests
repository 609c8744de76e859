import test_tabs { css }
import ../helpers { encloses, open_each_sample_night, open_night, open_steady_night }
import ../rules/hesitations { hesitations }
import ../rules/settings { Settings }

with test_tabs

test "the mixer stops for what the chosen seed says, in the middle of that batch" {
  set_time_limit(120s)
  (tab, night) = open_each_sample_night()
  drawn = hesitations(night.settings.seed, :mixer, 24)
  job = drawn.find_where(one => one.minutes >= 2) else panic("the mixer never stops for long")
  batch = night.as_mixed()[job].tray.batch
  tab.type("Time of night", "{(batch.begun + batch.mixed) / 2}")
  expect tab.texts(css(".aside")).first() == drawn[job].cause
}

test "so do the carriers, whether they cross by the plank or the lane" {
  set_time_limit(120s)
  (tab, night) = open_each_sample_night()
  drawn = hesitations(night.settings.seed, :carriers, 24)
  job = drawn.find_where(one => one.minutes >= 2) else panic("the carriers never stop for long")
  turn = night.journeys[job].tray.turn
  tab.type("Time of night", "{(turn.taken + turn.landed) / 2}")
  expect tab.texts(css(".aside")).last() == drawn[job].cause
}

test "on an open lane all but one of the bakers idle, and the slider says so" {
  (lane, species) = each(("Reopened", "Lesser Doorstop"), ("With a rest", "Neat Cottager"))
  tab = open_steady_night()
  tab.click("Take the newest first")
  tab.click("Reopen the lane")
  expect tab.is_visible("4 bakers, 3 idle") and tab.count(css(".idler")) == 3
  tab.click(lane)
  for (hands, reading, idlers) in [
    (6, "6 bakers, 5 idle", 5), (2, "2 bakers, 1 idle", 1), (1, "1 baker", 0),
    (4, "4 bakers, 3 idle", 3),
  ] {
    tab.type("Number of hands", "{hands}")
    expect tab.texts(css(".reading"))[1] == reading
    expect tab.attribute("Number of hands", "aria-valuetext") == reading
    expect (tab.count(css(".carrier")), tab.count(css(".idler"))) == (1, idlers)
    expect tab.count(css(".flock .title", text: species)) == 24
  }

  tab.click("Dug up")
  expect tab.is_visible("4 bakers") and tab.count(css(".idler")) == 0
  expect tab.attribute("Number of hands", "aria-valuetext") == "4 bakers"
}

test "in a real browser, the idlers are clear of each other, and of every tray's way and labels" {
  set_time_limit(180s)
  (tab, _) = open_night(Settings { hands: 6, lane: each(:reopened, :rested) })
  for number in 1..=24 {
    tab.click(css("#loaf-{number}"))
    plate = tab.bounding_box(css(".scene"))
    parts = tab.bounding_boxes(css(".idler, .tray, .trail"))
    for idler in tab.bounding_boxes(css(".idler")) {
      expect encloses(plate, idler) and parts.filter(part => part.overlaps(idler)) == [idler]
    }
  }
}
