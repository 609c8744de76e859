import test_tabs { BoundingBox, BrowserTab, css, open_tab }
import ./chapters { Chapter }
import ./helpers { encloses, limited_night, open_night, open_ready_first, open_steady_night }
import ./rules/settings { Settings }
import ./rules/species { Species, identify }

with test_tabs

test "the guide fits the width of a phone, a tablet and a laptop" {
  set_time_limit(120s)
  tab = open_steady_night()
  tab.click(css("#loaf-1"))
  for width in [340, 390, 800, 1120, 1440] {
    tab.resize(width, 800)
    expect not tab.overflows_horizontally(css("html"))
  }
}

test "a laptop shows all three plates at once" {
  tab = open_steady_night()
  tab.resize(1366, 768)
  plate = tab.bounding_box(css("#plate-III"))
  expect plate.y + plate.height <= 768.0
}

fn expect_all_on_the_first_screen(tab: BrowserTab) {
  screen = BoundingBox { x: 0.0, y: 0.0, width: 1366.0, height: 768.0 }
  parts = tab.bounding_boxes(css(".plate, .margin :is(h1, button, input)"))
  expect parts.filter(part => not encloses(screen, part)) == []
}

test "it shows every control too, under every caption, with a limit and with ready first" {
  set_time_limit(120s)
  tab = open_steady_night()
  tab.resize(1366, 768)
  for _ in Chapter.all {
    tab.click(css("#onward"))
    expect_all_on_the_first_screen(tab)
    tab.type("Room by the window", "12")
    expect_all_on_the_first_screen(tab)
    tab.click("Ready first")
    expect_all_on_the_first_screen(tab)
  }
}

test "Plate II's line about unready trays pushes nothing off that screen" {
  set_time_limit(120s)
  tab = open_ready_first(caption: 7)
  tab.resize(1366, 768)
  expect tab.is_visible(css(".unready"))
  expect_all_on_the_first_screen(tab)
}

test "a held tray's card pushes nothing off that screen" {
  set_time_limit(120s)
  (tab, night) = open_night(Settings {
    ..limited_night,
    hands: 1,
    chill: each(0, 22),
    room: 8,
    order: each(:oldest_first, :newest_first, :ready_first),
  })

  tab.resize(1366, 768)
  held = night.journeys.filter(journey => journey.tray.batch.held > 0)
  for species in Species.all {
    journey = held.first_where(one => identify(one.loaf) == species) else continue
    tab.click(css("#loaf-{journey.number()}"))
    expect_all_on_the_first_screen(tab)
  }
}

test "nothing that a reader does at random breaks the page, or loses a tray" {
  set_time_limit(120s)
  tab = open_tab("/")
  tab.set_frame_rate(4)
  tab.run_random_steps(60)
  expect [".tray", ".ribbon", ".figure"].map(part => tab.count(css(part))) == [24, 24, 24]
}
