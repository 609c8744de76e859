import test_tabs { BoundingBox, BrowserTab, css, open_tab }
import ./drawing/anatomy { crust, outline }
import ./drawing/geometry { Point, smooth_loop }
import ./rules/dough { Loaf }
import ./rules/night { Night }
import ./rules/settings { Lane, Settings }

// Opens the guide on a steady night, with 12 minutes a tray, 4 bakers, 8 °C and seed 1.
pub fn open_steady_night() -> BrowserTab {
  tab = open_tab("/")
  tab.click("Pause")
  tab.click("Let in the frost")
  tab.click("Send for more hands")
  tab
}

pub fn text_of(tab: BrowserTab, selector: Str) -> Text { tab.texts(css(selector)).join(" | ") }

// These have every lane, every order, and a limit that's in use and one that isn't. With newest
// first, a tray's number isn't its turn's.
pub const sample_nights = [
  Settings { pace: 9, hands: 2, chill: 12, seed: 77 },
  Settings { order: :newest_first, seed: 2 },
  Settings { pace: 15, hands: 1, chill: 22, order: :newest_first, seed: 999 },
  Settings { pace: 8, chill: 0, lane: :reopened, seed: 40 },
  Settings { pace: 18, chill: 24, order: :newest_first, lane: :rested, seed: 513 },
  Settings { pace: 10, hands: 1, room: 3, order: :newest_first, seed: 8 },
  Settings { pace: 8, room: 2, lane: :rested, seed: 31 },
  Settings { pace: 9, hands: 2, chill: 20, room: 9, order: :ready_first, seed: 64 },
]

// Sets a night up by the controls, as a reader would, and works out what the page should show.
pub fn open_night(settings: Settings) -> (BrowserTab, Night) {
  tab = open_tab("/")
  tab.click("Pause")
  tab.type("Seed", "{settings.seed}")
  tab.press("enter")
  tab.click(settings.order.label)
  tab.click(settings.lane.label)
  tab.type("Pace of mixing", "{-settings.pace}")
  tab.type("Number of hands", "{settings.hands}")
  tab.type("Chill of the night", "{settings.chill}")
  tab.type("Room by the window", "{settings.room else 13}")
  (tab, Night(settings))
}

// Opens the guide at a caption, counting from 1, and presses "Ready first".
pub fn open_ready_first(caption: Int = 1) -> BrowserTab {
  tab = open_tab("/")
  tab.click("Pause")
  for _ in 1..caption { tab.click(css("#onward")) }
  tab.click("Ready first")
  tab
}

// This is caption 1's night, with room for 4.
pub const limited_night = Settings { pace: 9, hands: 2, chill: 12, room: 4 }

pub fn open_each_sample_night() -> (BrowserTab, Night) {
  open_night(sample_nights[each(0..sample_nights.size)])
}

pub fn attribute_of(tab: BrowserTab, selector: Str, name: Str) -> Text {
  tab.attribute(css(selector), name) else panic("the element hasn't got that attribute")
}

// The selectors that find nothing, where each describes one element. Asking about them all at once
// is much quicker, so they're only tried singly when some are missing.
pub fn missing(tab: BrowserTab, selectors: [Text]) -> List<Text> {
  if tab.count(css(selectors.join(", "))) == selectors.size { return [] }
  selectors.filter(selector => tab.count(css(selector)) != 1)
}

// A selector for an uncut loaf that has this one's shape and colour.
pub fn whole_loaf(loaf: Loaf) -> Text {
  skin = crust(loaf)
  colour = "hsl({skin.hue} {skin.saturation}% {skin.lightness}%)"
  ".whole[d='{smooth_loop(outline(loaf))}'][fill='{colour}']"
}

pub fn encloses(outer: BoundingBox, inner: BoundingBox) -> Bool {
  outer.x <= inner.x
    and inner.x + inner.width <= outer.x + outer.width
    and outer.y <= inner.y
    and inner.y + inner.height <= outer.y + outer.height
}

pub fn middle(box: BoundingBox) -> BoundingBox {
  BoundingBox { x: box.x + box.width / 2.0, y: box.y + box.height / 2.0, width: 1.0, height: 1.0 }
}

// What stands in a tray's way at this point of Plate I, as measured from scene/houses.stet.
pub fn obstacle_at(point: Point, lane: Lane) -> Text? {
  Point { x, y } = point
  if not (22.0 < x < 778.0 and 150.0 < y < 430.0) { return "the roof, the ground or a back wall" }

  // A hatch is only 6 wider than a tray.
  fits_a_hatch = 38.0 <= x <= 44.0 or 569.0 <= x <= 575.0
  if 290.0 <= y <= 300.0 and not fits_a_hatch { return "the ceiling" }

  is_open = if lane == :dug_up { 190.0 < y < 274.0 } else { y > 352.0 }
  if (252.0 <= x <= 264.0 or 536.0 <= x <= 548.0) and not is_open { return "a wall on the lane" }

  // The mouth faces the reader, so a tray comes to it across the oven's front, level with its sill.
  is_at_mouth = (622.0 <= x <= 698.0 and 363.0 <= y <= 406.0) or (x < 622.0 and 398.0 <= y <= 406.0)
  if 592.0 <= x <= 728.0 and y > 300.0 and not is_at_mouth { return "the oven's brickwork" }
  none
}

// Where some parts of Plate I are, in the engraving's own units.
pub fn on_plate(tab: BrowserTab, selector: Str) -> List<BoundingBox> {
  boxes = tab.bounding_boxes(css(".scene, {selector}"))
  (plate, scale) = (boxes[0], 800.0 / boxes[0].width)
  boxes[1..].map(box => BoundingBox {
    x: (box.x - plate.x) * scale,
    y: (box.y - plate.y) * scale,
    width: box.width * scale,
    height: box.height * scale,
  })
}
