// A reader who has only a keyboard has to be able to see where they are.
import test_tabs { BoundingBox, BrowserTab, css }
import ./helpers { encloses, middle, open_steady_night }

with test_tabs

fn focus_is_behind(tab: BrowserTab, selector: Str) -> Bool {
  tab.bounding_box(css(":focus")).overlaps(tab.bounding_box(css(selector)))
}

test "on a phone's screen, the sliders don't hide the next species in the key" {
  set_time_limit(120s)
  tab = open_steady_night()
  tab.resize(390, 664)
  tab.press_in("Find a Lesser Doorstop", "tab")
  expect not focus_is_behind(tab, ".sliders")
}

test "in a narrow window, one loaf's card doesn't hide the loaves that come after it" {
  set_time_limit(120s)
  tab = open_steady_night()
  tab.resize(1024, 700)
  tab.press_in(css("#loaf-1"), "enter")
  for _ in 0..8 { tab.press("tab") }
  expect not focus_is_behind(tab, ".remarks")
}

// A phone, a laptop that's zoomed to 200%, a tablet and a laptop.
fn each_window() -> (Int, Int) { each((390, 664), (683, 384), (1024, 700), (1366, 768)) }

fn expect_focus_in_sight(tab: BrowserTab, width: Int, height: Int) {
  focus = middle(tab.bounding_box(css(":focus")))
  expect encloses(BoundingBox { x: 0.0, y: 0.0, width: F64(width), height: F64(height) }, focus)

  // A loaf may be behind its own card, which has its portrait and its name.
  covers = ".sliders:not(:focus-within), .aviary:not(:has([aria-pressed=true]:focus)) .remarks:not(:focus-within)"
  expect not tab.bounding_boxes(css(covers)).any(cover => cover.overlaps(focus))
}

test "Tab goes through every control, and keeps each in sight" {
  set_time_limit(180s)
  (width, height) = each_window()
  tab = open_steady_night()
  tab.resize(width, height)
  tab.press_in(css("#loaf-1"), "enter")
  tab.focus("Back")
  var stops = 1
  while not tab.is_focused(css(".entry:last-child button")) {
    tab.press("tab")
    stops += 1
    expect_focus_in_sight(tab, width, height)
  }

  expect stops == tab.count(css("button, input"))
}

test "finding a species takes the keyboard to its loaf" {
  tab = open_steady_night()
  tab.press_in("Find a Morning Goldcrust", "enter")
  expect tab.is_focused("7. Morning Goldcrust")
}

test "Escape in a card takes the keyboard back to its loaf" {
  tab = open_steady_night()
  tab.click(css("#loaf-5"))
  tab.press_in("Put the loaf back", "escape")
  expect tab.is_focused(css("#loaf-5"))
}

test "turning back to the first caption leaves the keyboard on the way forward" {
  tab = open_steady_night()
  tab.press_in("Back", "enter")
  tab.press("enter")
  expect tab.is_focused("Let in the frost")
}

// A target for each control, from the one that has the focus to the last.
fn tab_stops(tab: BrowserTab) -> List<Text> {
  List.filled_by(tab.count(css("button, input")), i => {
    if i > 0 { tab.press("tab") }
    tab.attribute(css(":focus"), "id").map(id => css("#{id}")) else tab.name_of(css(":focus"))
  })
}

test "Enter and Escape leave the focus in sight, whichever control they're pressed on" {
  set_time_limit(240s)
  (key, width, height) = each(("enter", 390, 664), ("enter", 1366, 768), ("escape", 1366, 768))
  tab = open_steady_night()
  tab.resize(width, height)
  tab.click("Back")
  tab.type("Number of hands", "1")
  tab.press_in(css("#loaf-5"), "enter")
  tab.focus("Return to the caption’s night")
  for control in tab_stops(tab) {
    if not tab.is_visible(css(".specimen")) { tab.press_in(css("#loaf-5"), "enter") }
    tab.press_in(control, key)
    expect_focus_in_sight(tab, width, height)
  }
}
