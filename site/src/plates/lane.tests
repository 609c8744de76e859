import test_tabs { css }
import ../helpers { attribute_of, limited_night, open_night, open_steady_night, text_of }

with test_tabs

test "the trench is filled in when the lane reopens" {
  tab = open_steady_night()
  expect tab.count(css(".trench")) == 1
  tab.click(each("Reopened", "With a rest"))
  expect tab.count(css(".trench")) == 0
}

test "it snows from freezing point down" {
  tab = open_steady_night()
  tab.type("Chill of the night", "17")
  expect tab.count(css(".snow")) == 0
  tab.type("Chill of the night", "18")
  expect tab.count(css(".snow")) == 1
}

test "every tray is somewhere at twenty past midnight" {
  tab = open_steady_night()
  tab.type("Time of night", "140")

  // Tray 1 was baked at minute 138, tray 4 was taken at 133, and tray 11 was begun at 131.
  places = ["shelf", "oven", "flue", "plank", "window", "mixer", "stack"]
  expect places.map(place => tab.count(css(".tray[data-place={place}]"))) == [1, 1, 1, 1, 6, 1, 13]
  expect tab.attribute(css(".tray[data-place=plank]"), "data-tray") == "4"
  tab.click("Newest first")
  expect tab.attribute(css(".tray[data-place=plank]"), "data-tray") == "9"
}

test "dough swells in its pigeonhole" {
  tab = open_steady_night()
  tab.type("Time of night", "89")

  // By now, tray 1 has risen (3 × 900 + 72 × 529) / 640, or 63%.
  expect tab.attribute(css(".tray[data-tray='1']"), "transform") == "translate(79.0 183.0)"
  expect tab.attribute(css(".tray[data-tray='1'] .dough"), "d") == "M-9 0C-13.3-16.4 13.3-16.4 9 0Z"
}

test "by morning, even the slowest night has every loaf on the shelf" {
  tab = open_steady_night()
  tab.type("Number of hands", "1")
  tab.type("Time of night", "720")
  expect tab.count(css(".tray[data-place=shelf] .whole")) == 24
}

test "there are as many carriers as hands, before and after the road-menders go" {
  tab = open_steady_night()
  tab.type("Number of hands", "5")
  tab.type("Time of night", "89")
  expect (tab.count(css(".carrier")), tab.count(css(".mender"))) == (5, 2)
  tab.type("Time of night", "90")
  expect (tab.count(css(".carrier")), tab.count(css(".mender"))) == (5, 0)
}

test "a seed brings back the same hesitations at the same minutes" {
  tab = open_steady_night()
  for _ in 0..2 {
    for (minute, aside) in [
      (5, ""),
      (6, "a long yawn"),
      (110, "a possible owl | a word with the cat"),
      (123, "a possible owl"),
    ] {
      tab.type("Time of night", "{minute}")
      expect text_of(tab, ".aside") == aside
    }

    tab.click("Another night")
    tab.type("Seed", "1")
    tab.press("enter")
  }
}

test "a sign by the window gives the limit, while there's one in use" {
  tab = open_steady_night()
  expect tab.count(css(".room-sign")) == 0
  tab.type("Room by the window", "4")
  expect text_of(tab, ".room-sign") == "room for 4"
  tab.click(each("Reopened", "With a rest"))
  expect tab.count(css(".room-sign")) == 0
}

test "the mixer holds off until the very minute that a tray is taken onto the plank" {
  (tab, _) = open_night(limited_night)
  for (minute, first, fifth, aside) in [
    (89, "window", "stack", "holding off"),
    (90, "plank", "mixer", ""),
  ] {
    tab.type("Time of night", "{minute}")
    expect attribute_of(tab, ".tray[data-tray='1']", "data-place") == first
    expect attribute_of(tab, ".tray[data-tray='5']", "data-place") == fifth
    expect text_of(tab, ".aside") == aside
    expect tab.is_visible(css(".holding-off .baker")) == (minute == 89)
    expect tab.count(css(".tray[data-tray='5'] .dough")) == 0
  }
}

test "a mixer that has finished for the night isn't holding off" {
  (tab, night) = open_night(limited_night)
  last = night.as_mixed()[23].tray.batch
  for (minute, is_holding_off) in [(last.begun - 1, true), (last.mixed, false)] {
    tab.type("Time of night", "{minute}")
    expect tab.is_visible(css(".aside", text: "holding off")) == is_holding_off
  }
}
