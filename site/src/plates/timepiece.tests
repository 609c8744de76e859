import test_tabs { css, open_blank_tab, open_tab, wait }
import ../helpers { open_steady_night, text_of }

with test_tabs

test "the church clock and the line on Plate II keep the same time" {
  tab = open_steady_night()
  tab.type("Time of night", "140")
  expect text_of(tab, ".time") == "12:20 am"
  expect tab.attribute(css(".hour-hand"), "transform") == "rotate(10)"
  expect tab.attribute(css(".minute-hand"), "transform") == "rotate(120)"
  expect tab.attribute(css(".now"), "transform") == "translate(141.0)"
}

test "the night plays by itself, unless the reader has asked for less motion" {
  wants_less_motion = each(false, true)
  tab = open_blank_tab()
  tab.set_reduced_motion(wants_less_motion)
  tab.visit("/")
  expect tab.is_visible(if wants_less_motion { "Play" } else { "Pause" })
}

test "the night plays at four minutes a second, however often it's replayed, until it's paused" {
  tab = open_steady_night()
  tab.set_frame_rate(10)
  tab.double_click("Replay")
  wait(2150ms)
  tab.click("Pause")
  wait(5s)
  expect text_of(tab, ".time") == "10:08 pm"
}

test "taking hold of the time stops the clock" {
  tab = open_steady_night()
  tab.click("Play")
  tab.type("Time of night", "60")
  wait(2s)
  expect text_of(tab, ".time") == "11:00 pm"
}

test "the clock stops at morning, and then plays from the start" {
  tab = open_steady_night()
  tab.type("Time of night", "479")
  tab.click("Play")
  wait(1s)
  expect text_of(tab, ".time") == "6:00 am"
  tab.click("Play")
  expect text_of(tab, ".time") == "10:00 pm"
}

test "the clock is never past the end of a night that has been shortened" {
  tab = open_steady_night()
  tab.type("Number of hands", "1")
  tab.type("Time of night", "700")
  tab.type("Number of hands", "4")
  expect text_of(tab, ".time") == "6:00 am"
}
