import test_tabs { css, open_tab }
import ./helpers { open_steady_night, text_of }

with test_tabs

test "the captions lead through both surprises, and round to the start" {
  tab = open_steady_night()
  expect text_of(tab, ".passage h2, .census li") == "A steady night 3 of 6 | 24 good"
  tab.click("Take the newest first")
  expect text_of(tab, "tbody td") == "71.8 min | 24 | 0 | 71.8 min | 1 | 4"
  expect text_of(tab, ".census li") == "18 hurried | 1 good | 1 overblown | 4 monstrous"
  tab.click("Reopen the lane")
  expect text_of(tab, "tbody td") == "71.8 min | 24 | 0 | 0.0 min | 0 | 0"
  expect text_of(tab, ".census li") == "24 hurried"
  tab.click("Wait on purpose")
  expect text_of(tab, ".census li") == "24 good"
  tab.click("Dig it up again")
  expect text_of(tab, ".passage h2") == "The lane is up 1 of 6" and tab.is_disabled("Back")
}

test "a reader who strays is told so, still sees true figures, and can come back" {
  tab = open_steady_night()
  tab.click("Take the newest first")
  expect not tab.is_visible("Return to the caption’s night")

  // Three more minutes a turn add 3 × (0 + 1 + … + 23) / 24 = 34.5 to the average.
  tab.type("Number of hands", "3")
  expect text_of(tab, "tbody td:first-of-type") == "106.3 min | 106.3 min"
  tab.click("Return to the caption’s night")
  expect tab.value("Number of hands") == "4"
}

test "turning a page keeps the seed and a pause, and puts back the loaf" {
  tab = open_steady_night()
  tab.type("Seed", "77")
  tab.click(css("#loaf-3"))
  tab.click("Back")
  expect text_of(tab, ".reading") == "9 min a tray | 2 bakers | −5 °C"
  expect tab.value("Seed") == "77" and tab.count(css(".specimen")) == 0 and tab.is_visible("Play")
}

test "a night that was only held to look at a loaf plays on at the next page" {
  tab = open_tab("/")
  tab.click("24. Great Collapsed Bloomer")
  expect tab.is_visible("Play")
  tab.click("Let in the frost")
  expect tab.is_visible("Pause")
}

test "the reopened lane is compared with the reader's own dug-up night" {
  tab = open_steady_night()
  tab.click("Take the newest first")
  tab.click("Reopen the lane")
  tab.type("Number of hands", "3")
  expect text_of(tab, "tbody tr") == "Dug up 106.3 min 8 0 | Reopened 0.0 min 0 0"
}
