import test_tabs { BoundingBox, BrowserTab, css }
import ./helpers {
  encloses, missing, open_each_sample_night, open_ready_first, open_steady_night, text_of,
  whole_loaf,
}
import ./rules/night { Night }
import ./words { average_wait }

with test_tabs

test "each slider says where it stands, and changes the bread" {
  tab = open_steady_night()
  expect text_of(tab, ".reading") == "12 min a tray | 4 bakers | 8 °C | no limit"
  tab.type("Number of hands", "3")
  expect text_of(tab, ".census li") == "8 good | 16 overblown"
  tab.type("Chill of the night", "22")
  expect text_of(tab, ".census li") == "7 hurried | 17 good"
  tab.type("Pace of mixing", "-18")
  expect text_of(tab, ".census li") == "24 hurried"
  expect text_of(tab, ".reading") == "18 min a tray | 3 bakers | −4 °C | no limit"
}

test "the count of idlers fits its slider on a phone" {
  set_time_limit(120s)
  tab = open_steady_night()
  tab.click("Reopened")
  tab.type("Number of hands", "6")
  for width in [320, 390] {
    tab.resize(width, 800)
    expect not tab.overflows_horizontally(css(".reading", text: "6 bakers, 5 idle"))
    expect not tab.overflows_horizontally(css(".sliders"))
  }
}

test "the room runs from one tray to twelve, and then to no limit" {
  tab = open_steady_night()
  expect ["min", "max"].map(end => tab.attribute("Room by the window", end)) == ["1", "13"]
  for (stop, reading) in [(1, "1 tray"), (12, "12 trays"), (13, "no limit")] {
    tab.type("Room by the window", "{stop}")
    expect tab.texts(css(".reading"))[3] == reading
    expect tab.attribute("Room by the window", "aria-valuetext") == reading
    expect tab.is_visible("Return to the caption’s night") == (stop != 13)
  }

  tab.click("Reopened")
  expect tab.texts(css(".reading"))[3] == "no limit"
}

test "on a phone, all four sliders are in reach together, and their words fit" {
  set_time_limit(120s)
  tab = open_steady_night()
  tab.click("Reopened")
  tab.type("Number of hands", "6")
  tab.type("Room by the window", "12")
  for width in [320, 390, 521] {
    tab.resize(width, 800)
    dock = tab.bounding_box(css(".sliders"))
    expect encloses(BoundingBox { x: 0.0, y: 0.0, width: F64(width), height: 800.0 }, dock)
    sliders = tab.bounding_boxes(css(".slider input"))
    expect sliders.count(one => encloses(dock, one) and one.width >= 100.0) == 4
    for i in 2..=5 {
      expect not tab.overflows_horizontally(css(".slider:nth-child({i})"))
    }
  }
}

test "a switch stays down when it's pressed twice" {
  tab = open_steady_night()
  tab.click("Newest first")
  tab.double_click("Reopened")
  expect text_of(tab, ".choice [aria-pressed=true]") == "Newest first | Reopened"
  expect tab.texts(css(".flock .name")).count(name => name.ends_with("Lesser Doorstop")) == 24
}

test "ready first is the third order, and makes caption 1's night the reader's own" {
  tab = open_ready_first()
  expect text_of(tab, "[aria-label='Which tray is taken'] button")
    == "Oldest first | Newest first | Ready first"
  expect text_of(tab, ".census li") == "14 good | 1 overblown | 9 monstrous"
  expect text_of(tab, ".suggestion").starts_with("The plates now show a night of your own.")
  tab.click("Oldest first")
  expect text_of(tab, ".census li") == "4 good | 7 overblown | 13 monstrous"
}

test "ready first follows the chill, and a new seed keeps it" {
  tab = open_ready_first()
  tab.type("Chill of the night", "4")
  expect tab.is_visible("14 °C")
  expect text_of(tab, ".census li") == "12 good | 1 overblown | 11 monstrous"
  tab.type("Chill of the night", "12")
  tab.type("Seed", "2")
  expect text_of(tab, ".choice [aria-pressed=true]") == "Ready first | Dug up"
  expect text_of(tab, ".census li") == "14 good | 2 overblown | 8 monstrous"
  tab.click("Another night")
  expect text_of(tab, ".choice [aria-pressed=true]") == "Ready first | Dug up"
}

test "the three orders fit side by side, in the narrowest margins and on a phone" {
  set_time_limit(120s)
  tab = open_ready_first()
  for width in [300, 320, 761, 1101, 1366] {
    tab.resize(width, 768)
    expect not tab.overflows_horizontally(css(".controls"))
    expect not tab.overflows_horizontally(css("html"))
  }
}

test "a seed that's out of range is refused, and the night stays as it was" {
  tab = open_steady_night()
  names = text_of(tab, ".flock .name")
  tab.type("Seed", each("0", "1000", "owl", ""))
  tab.press("tab")
  expect text_of(tab, ".flock .name") == names
  expect tab.is_visible("Seeds run from 1 to 999.") and tab.value("Seed") == "1"
}

test "a seed that has been typed holds when a finger goes straight to a slider" {
  set_time_limit(120s)
  tab = open_steady_night()
  tab.type("Seed", "77")
  tab.finger_down("Number of hands", 160.0, 10.0)
  tab.finger_move("Number of hands", 2.0, 10.0)
  tab.finger_up()
  expect tab.value("Seed") == "77" and tab.value("Number of hands") == "1"
  expect tab.texts(css(".waits b"))[0] == average_wait(Night(Settings { hands: 1, seed: 77 }))
}

test "a refusal goes when the present seed is typed again" {
  tab = open_steady_night()
  for (typed, refusals) in [("owl", 1), ("1", 0)] {
    tab.type("Seed", typed)
    tab.press("enter")
    expect tab.count(css(".refusal")) == refusals
  }
}

test "a refusal stays while 5000 is in the field, and is gone after Enter and a page turn" {
  set_time_limit(120s)
  tab = open_steady_night()
  tab.type("Seed", "5000")
  tab.finger_down("Number of hands", 160.0, 10.0)
  tab.finger_move("Number of hands", 2.0, 10.0)
  tab.finger_up()
  expect tab.value("Number of hands") == "1"
  expect tab.value("Seed") == "5000" and tab.is_visible("Seeds run from 1 to 999.")
  tab.press_in("Seed", "enter")
  tab.click("Take the newest first")
  expect tab.value("Seed") == "1" and not tab.is_visible("Seeds run from 1 to 999.")
}

type SeedStep = type_another | type_it_again | type_too_much | enter | leave | draw

test "whatever is done to the seed's field, it tells the truth about the plates" {
  set_time_limit(180s)
  tab = open_steady_night()
  steps = SeedStep.all.flat_map(first => SeedStep.all.flat_map(second => [first, second]))

  // A refusal goes back to the seed that was settled before the typing began.
  var seed: Seed = 1, settled: Seed = 1, is_refused = false
  for step in steps {
    match step {
      :type_another | :type_it_again => {
        if step == :type_another { seed = seed * 7 % 999 + 1 }
        tab.type("Seed", "{seed}")
        is_refused = false
      }
      :type_too_much => {
        tab.type("Seed", "4321")
        (seed, is_refused) = (settled, true)
      }
      :enter => tab.press_in("Seed", "enter")
      :leave => tab.press_in("Seed", "tab")
      :draw => {
        tab.click("Another night")
        seed = tab.value("Seed").to_int() else panic("no seed was drawn")
        is_refused = false
      }
    }

    if step is :enter | :leave | :draw { settled = seed }
    if step != :type_too_much { expect tab.value("Seed") == "{seed}" }
    expect tab.texts(css(".waits b"))[0] == average_wait(Night(Settings { seed }))
    expect tab.is_visible(css(".refusal")) == is_refused
  }
}

// These are taken in order from the steady night, so the page turn changes only the caption.
type Change = order | page_turn | lane | set_back | slider | page_back | find_one

// In some browsers a button takes no focus, so firing its click leaves the focus in the seed's
// field.
fn make_change(tab: BrowserTab, change: Change) {
  match change {
    :order => tab.fire_event("Newest first", "click")
    :page_turn => tab.fire_event("Take the newest first", "click")
    :lane => tab.fire_event("With a rest", "click")
    :set_back => tab.fire_event("Return to the caption’s night", "click")
    :slider => tab.type("Number of hands", "5")
    :page_back => tab.fire_event("Back", "click")
    :find_one => tab.click("Find a Sour Bittern")
  }
}

test "any change of caption or night ends a refusal, unless the refused text is still there" {
  set_time_limit(120s)
  key = each("enter", "tab", "shift")
  tab = open_steady_night()
  for change in Change.all {
    tab.type("Seed", "5000")
    tab.press(key)
    make_change(tab, change)

    // The slider and the loaf that's found take the focus, which ends the typing.
    is_still_typed = key == "shift" and change is not :slider | :find_one
    expect tab.value("Seed") == if is_still_typed { "5000" } else { "1" }
    expect tab.is_visible(css(".refusal")) == is_still_typed
  }
}

test "in a short window, the slider that ends a refusal stays where it is" {
  set_time_limit(120s)
  tab = open_steady_night()
  tab.resize(1024, 600)
  tab.type("Seed", "5000")
  tab.press("enter")
  tab.scroll_by(css(".refusal"), 0.0, 500.0)
  tab.focus("Chill of the night")
  slider = tab.bounding_box("Chill of the night")
  tab.press("right")
  expect not tab.is_visible(css(".refusal")) and tab.bounding_box("Chill of the night") == slider
}

test "the phone's strip has tonight's loaves, in the order that they were mixed" {
  set_time_limit(120s)
  (tab, night) = open_each_sample_night()
  loaves = night.journeys.map(
    journey => ".shelf [transform='translate({130 * journey.tray.batch.number})'] {whole_loaf(journey.loaf)}"
  )
  tab.resize(390, 800)
  expect missing(tab, loaves) == []
}

test "in a real browser, the strip shows only on a phone, and has room for every loaf" {
  set_time_limit(120s)
  tab = open_steady_night()
  expect not tab.is_visible(css(".shelf"))
  tab.resize(390, 800)
  strip = tab.bounding_box(css(".shelf"))
  expect tab.bounding_boxes(css(".shelf .whole")).count(loaf => encloses(strip, loaf)) == 24
}
