import test_tabs { css, open_tab }
import ./helpers { open_steady_night }

with test_tabs

test "the guide fits the width of a phone, a tablet and a laptop" {
  set_time_limit(120s)
  tab = open_steady_night()
  tab.click(css("#loaf-1"))
  for width in [340, 390, 800, 1120, 1440] {
    tab.resize(width, 800)
    expect not tab.overflows_horizontally(css("html"))
  }
}

test "a laptop shows all three plates at once" {
  tab = open_steady_night()
  tab.resize(1366, 768)
  plate = tab.bounding_box(css("#plate-III"))
  expect plate.y + plate.height <= 768.0
}

test "nothing that a reader does at random breaks the page, or loses a tray" {
  set_time_limit(120s)
  tab = open_tab("/")
  tab.set_frame_rate(4)
  tab.run_random_steps(60)
  expect [".tray", ".ribbon", ".figure"].map(part => tab.count(css(part))) == [24, 24, 24]
}
