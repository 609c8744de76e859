import test_tabs { BoundingBox, BrowserTab, css, open_tab }
import ../helpers {
  attribute_of, encloses, limited_night, open_night, open_ready_first, open_steady_night, text_of,
}

with test_tabs

// Tray 2 is mixed by minute 27, waits from 30 to 102, lands at 117 and is in the oven at 129.
test "touching a loaf tells where it lingered" {
  tab = open_steady_night()
  tab.click("2. Neat Cottager")
  expect tab.texts(css(".stays li")) == [
    "3 min on the hoist, 22 °C +4%",
    "1 h 12 min by the window, 15 °C +59%",
    "15 min on the plank, 8 °C +6%",
    "12 min beside the flue, 32 °C +30%",
  ]
  expect text_of(tab, ".outcome")
    == "Mixed by 10:27 pm, in the oven at 12:09 am, and risen to 99% of just enough."
}

test "with ready first, tray 2 crosses first, and tray 1 lingers all night" {
  tab = open_ready_first()
  tab.type("Time of night", "90")
  expect attribute_of(tab, ".tray[data-place=plank]", "data-tray") == "2"
  tab.click("2. Neat Cottager")
  expect text_of(tab, ".longest").starts_with("1 h 6 min by the window")
  expect text_of(tab, ".outcome")
    == "Mixed by 10:21 pm, in the oven at 12:00 am, and risen to 89% of just enough."
  tab.click("1. Great Collapsed Bloomer")
  expect text_of(tab, ".longest").starts_with("8 h 48 min by the window")
}

test "a held tray's card says so, apart from its stays" {
  (tab, _) = open_night(limited_night)
  tab.click("5. Neat Cottager")
  expect text_of(tab, ".held") == "Held for 50 min in the stack, still empty."
  expect text_of(tab, ".longest").starts_with("1 h 5 min by the window")
  expect tab.count(css(".stays li")) == 4
  expect text_of(tab, ".outcome")
    == "Mixed by 11:41 pm, in the oven at 1:20 am, and risen to 89% of just enough."
  tab.click(css("#loaf-4"))
  expect tab.count(css(".held")) == 0
  tab.click(css("#loaf-6"))
  expect text_of(tab, ".held") == "Held for 7 min in the stack, still empty."
}

// Tray 2 is held from minute 11 to 90, and then waits from 103 to 108.
test "a hold is never where a loaf lingered, even if it's longer than every stay" {
  (tab, _) = open_night(limited_night)
  tab.type("Room by the window", "1")
  tab.click(css("#loaf-2"))
  expect text_of(tab, ".held") == "Held for 1 h 19 min in the stack, still empty."
  expect text_of(tab, ".longest").starts_with("21 min on the plank")
  expect text_of(tab, ".ring") == "3 min | 5 min | 21 min | 12 min"
}

test "a tray that's touched on any plate is marked on all three, in the middle of its longest stay" {
  tab = open_steady_night()
  tab.click(css(each("#loaf-2", ".ribbon[data-tray='2']", ".tray[data-tray='2']")))
  expect text_of(tab, ".figure[aria-pressed=true]") == "2. Neat Cottager"
  expect tab.attribute(css(".ribbon.picked"), "data-tray") == "2"
  expect text_of(tab, ".ring") == "3 min | 1 h 12 min | 15 min | 12 min"
  expect text_of(tab, ".time") == "11:06 pm"
  expect tab.attribute(css(".flag", text: "2"), "transform") == "translate(109.0 183.0)"
}

test "the card follows its tray when the night changes" {
  tab = open_steady_night()
  tab.click("1. Neat Cottager")
  tab.click("Newest first")
  expect text_of(tab, ".specimen h3") == "1. Great Collapsed Bloomer"
  expect text_of(tab, ".longest") == "6 h 27 min by the window, 15 °C +320%"
  tab.click("With a rest")
  expect text_of(tab, ".longest") == "1 h resting on the rack, 22 °C +84%"
}

test "a loaf is put back by a second touch, by its card's button or by Escape" {
  tab = open_steady_night()
  tab.click(css("#loaf-5"))
  expect tab.count(css(".specimen, .trail, .picked, .flag")) == 4
  match each(0..3) {
    0 => tab.click(css("#loaf-5"))
    1 => tab.click("Put the loaf back")
    else => tab.press("escape")
  }

  expect tab.count(css(".specimen, .trail, .picked, .flag")) == 0
  expect tab.is_focused(css("#loaf-5"))
}

test "the card's portrait and bars, and the rings in the lane, are those of the touched loaf" {
  tab = open_steady_night()
  tab.click("2. Neat Cottager")
  expect tab.attribute(css(".specimen .face"), "d") == tab.attribute(css("#loaf-2 .face"), "d")
  expect tab.attribute(css(".stays .tint-window .bar"), "style") == "width: 100%;"
  expect tab.attribute(css(".stays .tint-plank .bar"), "style") == "width: 20%;"

  // One ring is round the second pigeonhole, and another is over the middle of the plank.
  expect tab.attribute(css(".ring", text: "1 h 12 min"), "transform") == "translate(109.0 176.0)"
  expect tab.attribute(css(".ring", text: "15 min"), "transform") == "translate(415.5 231.0)"
}

// With newest first, tray 9 takes the fourth turn, and is on the plank at minute 140.
test "a tray that crosses out of turn is still marked by its own number" {
  tab = open_steady_night()
  tab.click("Newest first")
  tab.click(css(each("#loaf-9", ".ribbon[data-tray='9']", ".tray[data-tray='9']")))
  expect attribute_of(tab, ".figure[aria-pressed=true]", "id") == "loaf-9"
  expect attribute_of(tab, ".ribbon.picked", "data-tray") == "9"
  expect text_of(tab, ".specimen h3") == text_of(tab, "#loaf-9")
  expect text_of(tab, ".flag") == "9"
  tab.type("Time of night", "140")
  expect attribute_of(tab, ".flag", "transform")
    == attribute_of(tab, ".tray[data-place=plank]", "transform")
}

test "its trail leads from the mixer to its own pigeonhole, through each place that it stayed in" {
  tab = open_steady_night()
  tab.click("Newest first")
  tab.click(css("#loaf-9"))
  legs = [
    "M163.0 395.0",
    "L41.0 400.0L41.0 270.0",
    "L139.0 215.0",
    "L275.0 238.0L556.0 238.0",
    "L572.0 238.0L572.0 400.0",
    "L626.0 400.0L643.0 376.0",
    "M626.0 400.0M572.0 400.0M572.0 279.0L620.0 279.0L685.0 215.0",
  ]

  expect attribute_of(tab, ".trail [stroke-dasharray]", "d") == legs.join("")
}

test "on a laptop, a card keeps 12:01 am on one line" {
  set_time_limit(120s)
  tab = open_steady_night()
  tab.resize(1440, 900)
  tab.type("Number of hands", "6")
  tab.type("Chill of the night", "24")
  tab.click(css("#loaf-2"))
  expect tab.bounding_box(css(".time-of-night", text: "12:01 am")).height
    == tab.bounding_box(css(".outcome b")).height
}

// The card's lines end at one word after another as the window grows.
test "every time of night on the page keeps to one line, at any width" {
  set_time_limit(180s)
  tab = open_steady_night()
  tab.click(css("#loaf-2"))
  words = text_of(tab, "main, header").replace(",", " ").split(' ').list()
  times = ".time, .time-of-night"
  expect tab.texts(css(times)).map(time => Text(time.cut(' ').0))
    == words.filter(word => word.has(':') and word[0].is_digit()).map(word => copy word)
  for width in 290..=1500 by 20 {
    tab.resize(width, 900)
    line = tab.bounding_box(css(".outcome b")).height
    expect tab.bounding_boxes(css(times)).all(time => time.height < 1.8 * line)
  }
}

// Whether each match is wholly in the window, and clear of everything that `covers` matches.
fn in_sight(tab: BrowserTab, window: BoundingBox, selector: Str, covers: Str) -> List<Bool> {
  hidden = tab.bounding_boxes(css(covers))
  tab.bounding_boxes(css(selector))
    .map(box => encloses(window, box) and not hidden.any(cover => cover.overlaps(box)))
}

test "on a phone held sideways, a card shows its name at once, and scrolling reaches every loaf" {
  set_time_limit(180s)
  (width, height) = each((667, 331), (740, 300), (568, 320))
  window = BoundingBox { x: 0.0, y: 0.0, width: F64(width), height: F64(height) }
  tab = open_tab("/")
  tab.click("Pause")
  tab.resize(width, height)
  tab.tap(css("#loaf-9"))
  expect text_of(tab, ".specimen h3, .outcome b") == "9. Portly Puffin | 156%"
  expect in_sight(tab, window, ".specimen :is(h3, .close)", ".sliders") == [true, true]

  // The wheel is turned over the docked strip, since that's always in the window.
  var seen = Set<Int>(), is_last_line_seen = false
  plate = tab.bounding_box(css("#plate-III"))
  tab.scroll_by(css(".shelf"), 0.0, plate.y)
  for _ in 0..(plate.height / 30.0).to_int_clamped(0, 100) {
    for i, is_seen in in_sight(tab, window, ".figure", ".sliders, .remarks") {
      if is_seen { seen.add(i) }
    }

    if in_sight(tab, window, ".outcome", ".sliders")[0] { is_last_line_seen = true }
    tab.scroll_by(css(".shelf"), 0.0, 30.0)
  }

  expect seen.size == 24 and is_last_line_seen
  tab.tap(css("#loaf-24"))
  expect text_of(tab, ".specimen h3") == "24. Great Collapsed Bloomer"
  expect in_sight(tab, window, ".specimen :is(h3, .close)", ".sliders") == [true, true]
}
