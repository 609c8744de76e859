import test_tabs { BrowserTab, css, open_tab }
import ./helpers { attribute_of, encloses, open_ready_first, open_steady_night, text_of }

with test_tabs

test "the captions lead through both surprises, and round to the start" {
  tab = open_steady_night()
  expect text_of(tab, ".passage h2, .census li") == "A steady night 3 of 7 | 24 good"
  tab.click("Take the newest first")
  expect text_of(tab, "tbody td") == "71.8 min | 24 | 0 | 71.8 min | 1 | 4"
  expect text_of(tab, ".census li") == "18 hurried | 1 good | 1 overblown | 4 monstrous"
  tab.click("Reopen the lane")
  expect text_of(tab, "tbody td") == "71.8 min | 24 | 0 | 0.0 min | 0 | 0"
  expect text_of(tab, ".census li") == "24 hurried"
  tab.click("Wait on purpose")
  expect text_of(tab, ".census li") == "24 good"
  tab.click("Dig it up again")
  expect text_of(tab, ".passage h2, .census li") == "Room for four 7 of 7 | 24 good"
  tab.click("Begin again")
  expect text_of(tab, ".reading") == "9 min a tray | 2 bakers | 6 °C | no limit"
  expect text_of(tab, ".passage h2") == "The lane is up 1 of 7" and tab.is_disabled("Back")
}

test "a reader who strays is told so, still sees true figures, and can come back" {
  tab = open_steady_night()
  tab.click("Take the newest first")
  expect not tab.is_visible("Return to the caption’s night")

  // Three more minutes a turn add 3 × (0 + 1 + … + 23) / 24 = 34.5 to the average.
  tab.type("Number of hands", "3")
  expect text_of(tab, "tbody td:first-of-type") == "106.3 min | 106.3 min"
  tab.click("Return to the caption’s night")
  expect tab.value("Number of hands") == "4"
}

test "turning a page keeps the seed and a pause, and puts back the loaf" {
  tab = open_steady_night()
  tab.type("Seed", "77")
  tab.click(css("#loaf-3"))
  tab.click("Back")
  expect text_of(tab, ".reading") == "9 min a tray | 2 bakers | −5 °C | no limit"
  expect tab.value("Seed") == "77" and tab.count(css(".specimen")) == 0 and tab.is_visible("Play")
}

test "a night that was only held to look at a loaf plays on at the next page" {
  tab = open_tab("/")
  tab.click("24. Great Collapsed Bloomer")
  expect tab.is_visible("Play")
  tab.click("Let in the frost")
  expect tab.is_visible("Pause")
}

test "the reopened lane is compared with the reader's own dug-up night" {
  tab = open_steady_night()
  tab.click("Take the newest first")
  tab.click("Reopen the lane")
  tab.type("Number of hands", "3")
  expect text_of(tab, "tbody tr") == "Dug up 106.3 min 8 0 | Reopened 0.0 min 0 0"
}

fn open_newest_first() -> BrowserTab {
  tab = open_steady_night()
  tab.click("Take the newest first")
  tab
}

fn slide_to_a_hopeless_queue(tab: BrowserTab) {
  tab.type("Pace of mixing", "-9")
  tab.type("Number of hands", "2")
  tab.type("Chill of the night", "12")
}

test "a queue that bred monsters already is remarked on, until newest first breeds more" {
  tab = open_newest_first()
  expect text_of(tab, "tbody td:last-child, .remark") == "0 | 4"
  slide_to_a_hopeless_queue(tab)
  tab.click(each("Newest first", "Oldest first"))
  expect text_of(tab, "tbody td:last-child") == "13 | 10"
  expect text_of(tab, ".remark")
    == "This queue bred monsters already. Newest first spares some trays only by leaving others longer. The longest wait is 283 min oldest first, and 528 min newest first."
  tab.type("Chill of the night", "23")
  expect text_of(tab, "tbody td:last-child, .remark") == "0 | 7"
}

test "so is a night with no monster under either order" {
  tab = open_newest_first()
  tab.type("Pace of mixing", "-18")
  tab.type("Number of hands", "6")
  expect text_of(tab, "tbody td:first-of-type, tbody td:last-child")
    == "11.8 min | 0 | 11.8 min | 0"
  expect text_of(tab, ".remark")
    == "Tonight even the forgotten trays do not rise far enough to become monsters. The longest wait is 67 min oldest first, and 126 min newest first."
}

test "so is an open lane, with or without a rest" {
  tab = open_newest_first()
  for lane in ["Reopened", "With a rest"] {
    tab.click(lane)
    expect text_of(tab, ".remark")
      == "The lane is open and nothing queues, so there is no order to choose."
  }
}

test "caption 4's table and remark follow the limit" {
  tab = open_newest_first()
  figures = "tbody td:first-of-type, tbody td:last-child, .remark"
  tab.type("Room by the window", "4")
  expect text_of(tab, figures) == "36.5 min | 0 | 36.5 min | 2"
  tab.type("Room by the window", "2")
  expect text_of(tab, figures)
    == "12.1 min | 0 | 12.1 min | 0 | Tonight even the forgotten trays do not rise far enough to become monsters. The longest wait is 73 min oldest first, and 85 min newest first."
  tab.type("Room by the window", "1")
  cells = tab.texts(css("tbody td"))
  expect cells[..3] == cells[3..]
  expect text_of(tab, ".remark")
    == "There is room for only one tray, and one tray leaves no order to choose."
  tab.click("Reopened")
  expect text_of(tab, ".remark")
    == "The lane is open and nothing queues, so there is no order to choose."
}

test "a queue that bred one monster is remarked on in the singular" {
  tab = open_newest_first()
  tab.type("Pace of mixing", "-8")
  tab.type("Number of hands", "1")
  tab.type("Chill of the night", "0")
  tab.type("Room by the window", "2")
  expect text_of(tab, "tbody td:last-child, .remark")
    == "1 | 1 | This queue bred a monster already. Newest first spares that tray only by leaving another longer. The longest wait is 90 min oldest first, and 621 min newest first."
}

test "an open lane leaves the limit unused, but caption 5's dug-up row follows it" {
  tab = open_newest_first()
  tab.click("Reopen the lane")
  tab.type("Room by the window", "4")
  expect tab.is_visible("4 trays, unused")
  expect tab.attribute("Room by the window", "aria-valuetext") == "4 trays, unused"
  expect tab.count(css(".flock .title", text: "Lesser Doorstop")) == 24
  expect text_of(tab, "tbody tr") == "Dug up 36.5 min 4 0 | Reopened 0.0 min 0 0"
  tab.type("Room by the window", "1")
  tab.click("With a rest")
  expect tab.is_visible("1 tray, unused")
  tab.click(css("#loaf-10"))
  expect text_of(tab, ".outcome")
    == "Mixed by 12:11 am, in the oven at 1:15 am, and risen to 90% of just enough."
}

fn open_last_caption() -> BrowserTab {
  tab = open_steady_night()
  for _ in 0..4 { tab.click(css("#onward")) }
  tab
}

const opening_rows = "No limit 178.3 min 4 13 7:56 am | Room for 4 69.0 min 24 0 7:56 am"

test "the last caption sets the first night above the same night with room for 4" {
  tab = open_last_caption()
  expect text_of(tab, ".reading") == "9 min a tray | 2 bakers | 6 °C | 4 trays"
  expect text_of(tab, ".choice [aria-pressed=true]") == "Oldest first | Dug up"
  expect text_of(tab, "thead th") == "Average wait | Good | Monsters | Last loaf"
  expect text_of(tab, "tbody tr") == opening_rows
  expect text_of(tab, ".waits b, .totals b") == "69.0 min | 108 min | 7:56 am | 215 min"
  expect text_of(tab, ".queue-reading").ends_with(" 4 at its fullest")
}

test "under a limit, newest first changes the bread, but not the queue or the holding off" {
  tab = open_last_caption()
  queue = attribute_of(tab, ".lengths", "d")
  tab.click("Newest first")
  expect text_of(tab, ".waits b, .totals b") == "69.0 min | 528 min | 7:56 am | 215 min"
  expect attribute_of(tab, ".lengths", "d") == queue
  expect text_of(tab, ".census li") == "21 hurried | 3 monstrous"
  expect text_of(tab, "tbody td:nth-of-type(3)") == "10 | 3"
}

test "with no limit, the plates show the first night, and the table keeps room for 4" {
  tab = open_last_caption()
  tab.type("Room by the window", "7")
  tab.type("Room by the window", "13")
  expect text_of(tab, ".waits b, .totals b") == "178.3 min | 283 min | 7:56 am"
  expect text_of(tab, ".queue-reading").ends_with(" 15 at its fullest")
  expect tab.count(css(".limit, .hold")) == 0
  expect text_of(tab, "tbody tr") == opening_rows
}

test "too little room hurries the bread, and can make the last loaf late" {
  tab = open_last_caption()
  tab.type("Room by the window", "1")
  expect tab.texts(css("tbody tr"))[1] == "Room for 1 8.9 min 1 0 7:56 am"
  expect text_of(tab, ".census li") == "23 hurried | 1 good"
  tab.type("Pace of mixing", "-18")
  tab.type("Number of hands", "6")
  expect text_of(tab, "tbody td:last-child") == "6:39 am | 8:55 am"
}

test "a new seed keeps the limit, and a night that's found for a species has none" {
  tab = open_last_caption()
  tab.click("Another night")
  expect tab.value("Seed") != "1" and tab.is_visible("4 trays")
  tab.type("Seed", "1")
  tab.press("enter")
  tab.click("Find a Great Collapsed Bloomer")
  expect tab.is_visible("no limit") and text_of(tab, ".specimen h3").ends_with("Bloomer")
  tab.click("Return to the caption’s night")
  expect tab.is_visible("4 trays")
}

test "the last caption's table fits its widest figures, and moves no slider" {
  set_time_limit(180s)
  tab = open_last_caption()
  for (width, height) in [(320, 640), (761, 600), (1101, 600), (1366, 768)] {
    tab.resize(width, height)
    tab.focus("Room by the window")
    boxes = tab.bounding_boxes(css("tr, .slider input"))
    tab.type("Number of hands", "1")
    tab.type("Room by the window", "12")
    expect tab.bounding_boxes(css("tr, .slider input")) == boxes
    expect not tab.overflows_horizontally(css(".caption"))
    tab.click("Return to the caption’s night")
  }
}

test "caption 4 still compares the first two orders, and a page turn leaves ready first behind" {
  tab = open_ready_first(caption: 4)
  expect text_of(tab, ".census li") == "22 good | 1 overblown | 1 monstrous"
  expect tab.is_visible("21. Portly Puffin") and tab.is_visible("1. Hollow-crowned Lingerer")
  expect text_of(tab, "tbody tr") == "Oldest first 71.8 min 24 0 | Newest first 71.8 min 1 4"
  expect tab.count(css(".remark")) == 0
  tab.click("Reopen the lane")
  expect text_of(tab, ".choice [aria-pressed=true]") == "Oldest first | Reopened"
}

test "the tables on captions 5 and 7 follow ready first" {
  expect text_of(open_ready_first(caption: 5), "tbody tr")
    == "Dug up 71.8 min 22 1 | Reopened 0.0 min 0 0"
  tab = open_last_caption()
  tab.type("Room by the window", "6")
  tab.click("Ready first")
  expect text_of(tab, "tbody th, tbody td:nth-of-type(2), tbody td:nth-of-type(3)")
    == "No limit | 14 | 9 | Room for 6 | 21 | 3"
}

test "no other caption has a remark" {
  tab = open_tab("/")
  tab.click("Pause")
  for chapter in Chapter.all {
    slide_to_a_hopeless_queue(tab)
    expect tab.is_visible(css(".remark")) == (chapter == :newest)
    tab.click(chapter.onward)
  }
}

test "every remark fits under the table, and no slider moves as it comes and goes" {
  set_time_limit(180s)
  tab = open_newest_first()
  for (width, height) in [(320, 640), (390, 800), (761, 600), (1101, 600), (1440, 900)] {
    tab.resize(width, height)
    for (control, key, has_remark) in [
      ("Number of hands", "home", true),
      ("Chill of the night", "end", false),
      ("Number of hands", "end", true),
      ("Room by the window", "home", true),
      ("Reopened", "enter", true),
    ] {
      tab.focus(control)
      sliders = tab.bounding_boxes(css(".slider input"))
      tab.press(key)
      expect tab.bounding_boxes(css(".slider input")) == sliders
      expect tab.is_visible(css(".remark")) == has_remark
      if has_remark {
        expect encloses(tab.bounding_box(css(".under-table")), tab.bounding_box(css(".remark")))
      }
    }

    tab.click("Return to the caption’s night")
  }
}

test "on a laptop, the sliders are in the same place under every caption" {
  set_time_limit(120s)
  tab = open_steady_night()
  tab.resize(1366, 768)
  sliders = tab.bounding_boxes(css(".slider input"))
  for _ in Chapter.all {
    tab.click(css("#onward"))
    expect tab.bounding_boxes(css(".slider input")) == sliders
  }
}
