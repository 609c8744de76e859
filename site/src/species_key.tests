import test_tabs { BoundingBox, css }
import ./helpers { encloses, open_ready_first, open_steady_night, text_of }

with test_tabs

test "the key gives each species its marks, and counts this morning's" {
  tab = open_steady_night()
  lines = tab.texts(css(".marks"))
  expect lines[1] == "Later vulgaris. Risen 20–47%."
  expect lines[6] == "Panis hibernus. Risen 80–124%, in the cold."
  expect lines[10] == "Ruina magnifica. Risen 230% or more."
  expect tab.texts(css(".seen"))[3..6] == ["None this morning", "15 this morning", "9 this morning"]
}

test "a species that's about is found in tonight's bread, however often it's asked for" {
  tab = open_steady_night()
  tab.click("Find a Morning Goldcrust")
  tab.click("Find a Morning Goldcrust")
  expect text_of(tab, ".specimen h3") == "7. Morning Goldcrust"
  expect text_of(tab, ".reading") == "12 min a tray | 4 bakers | 8 °C | no limit"
}

test "one that isn't is found on a night that suits it" {
  tab = open_steady_night()
  tab.click("Find a Sour Bittern")
  expect text_of(tab, ".specimen h3").ends_with("Sour Bittern")
  expect text_of(tab, ".reading") == "10 min a tray | 1 baker | −4 °C | no limit"
}

test "going to find a species keeps the reader's seed, and so does coming back" {
  tab = open_steady_night()
  tab.type("Seed", "77")
  tab.press("enter")
  tab.click("Find a Sour Bittern")
  expect tab.value("Seed") == "77"
  tab.click("Return to the caption’s night")
  expect tab.value("Seed") == "77"
}

test "ready first is kept for a species that's about, and left behind for one that isn't" {
  tab = open_ready_first()
  tab.click("Find a Great Collapsed Bloomer")
  expect text_of(tab, ".choice [aria-pressed=true]") == "Ready first | Dug up"
  tab.click("Find a Lesser Doorstop")
  expect text_of(tab, ".choice [aria-pressed=true]") == "Oldest first | Reopened"
  expect tab.count(css(".ready")) == 0
}

test "on a phone held sideways, a loaf that's found shows its card's name" {
  set_time_limit(120s)
  tab = open_steady_night()
  tab.resize(740, 300)
  tab.click("Find a Sour Bittern")
  above_the_sliders = BoundingBox {
    x: 0.0,
    y: 0.0,
    width: 740.0,
    height: tab.bounding_box(css(".sliders")).y,
  }

  parts = tab.bounding_boxes(css(".specimen :is(h3, .close)"))
  expect parts.count(part => encloses(above_the_sliders, part)) == 2
}
