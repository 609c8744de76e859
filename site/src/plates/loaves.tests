import test_tabs { css, open_tab }
import ../helpers { encloses, open_steady_night }
import ../rules/species { Species }

with test_tabs

test "every loaf is drawn and named" {
  tab = open_steady_night()
  expect tab.count(css(".flock .loaf")) == 24
  expect tab.texts(css(".flock .name"))[..3]
    == ["1. Neat Cottager", "2. Neat Cottager", "3. Morning Goldcrust"]
  expect tab.texts(css(".census li")) == ["24 good"]
}

test "each loaf is cut to its own shape, and has that shape on all three plates" {
  tab = open_steady_night()
  tab.click("Newest first")
  tab.type("Time of night", "480")
  for tray in 1..=24 {
    face = tab.attribute(css("#loaf-{tray} .face"), "d")
    expect tab.attribute(css(".ribbon[data-tray='{tray}'] .whole"), "d") == face
    expect tab.attribute(css(".tray[data-tray='{tray}'] .whole"), "d") == face
    expect tab.count(css("#loaf-{tray} .cavern")) == if tray <= 4 { 1 } else { 0 }
  }

  // Tray 1 rose to 359%, which is 114/255 of the way from a base of 46 to one of 52.
  expect tab.attribute(css("#loaf-1 .face"), "d")?.starts_with("M-48.7 0.0C") == true
}

test "only loaves that met the cold have blisters" {
  tab = open_steady_night()
  expect tab.count(css(".flock .blisters[d='']")) == 24
  tab.type("Chill of the night", "24")
  expect tab.count(css(".flock .blisters[d='']")) == 0
}

test "on a phone, a Hollow-crowned Lingerer's name stays clear of the loaf below" {
  set_time_limit(120s)
  tab = open_tab("/")
  tab.click("Pause")
  tab.resize(390, 664)
  expect tab.texts(css("#loaf-12 .title")) == ["Hollow-crowned Lingerer"]
  expect not tab.bounding_box(css("#loaf-12 .title"))
    .overlaps(tab.bounding_box(css("#loaf-16 .face")))
}

test "every species' name fits its own loaf's place, at every width" {
  set_time_limit(120s)
  tab = open_steady_night()
  tab.resize(each(320, 390, 761, 1101, 1440), 800)
  for species in Species.all {
    tab.click("Find a {species.title}")
    places = tab.bounding_boxes(css(".figure"))
    for i, title in tab.bounding_boxes(css(".figure .title")) { expect encloses(places[i], title) }
  }
}
