import test_tabs { css }
import ../helpers { open_steady_night }

with test_tabs

test "the trench is filled in when the lane reopens" {
  tab = open_steady_night()
  expect tab.count(css(".trench")) == 1
  tab.click(each("Reopened", "With a rest"))
  expect tab.count(css(".trench")) == 0
}

test "it snows from freezing point down" {
  tab = open_steady_night()
  tab.type("Chill of the night", "17")
  expect tab.count(css(".snow")) == 0
  tab.type("Chill of the night", "18")
  expect tab.count(css(".snow")) == 1
}
