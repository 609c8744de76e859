// A reader who has only a keyboard has to be able to see where they are.
import test_tabs { BrowserTab, css }
import ./helpers { open_steady_night }

with test_tabs

fn focus_is_behind(tab: BrowserTab, selector: Str) -> Bool {
  tab.bounding_box(css(":focus")).overlaps(tab.bounding_box(css(selector)))
}

test "on a phone's screen, the sliders don't hide the next species in the key" {
  set_time_limit(120s)
  tab = open_steady_night()
  tab.resize(390, 664)
  tab.press_in("Find a Lesser Doorstop", "tab")
  expect not focus_is_behind(tab, ".sliders")
}

test "in a narrow window, one loaf's card doesn't hide the loaves that come after it" {
  set_time_limit(120s)
  tab = open_steady_night()
  tab.resize(1024, 700)
  tab.press_in(css("#loaf-1"), "enter")
  for _ in 0..8 { tab.press("tab") }
  expect not focus_is_behind(tab, ".remarks")
}
