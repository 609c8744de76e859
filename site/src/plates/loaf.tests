import test_tabs { BrowserTab, css }
import ../drawing/anatomy { Crust }
import ../drawing/geometry { fraction }
import ../helpers { attribute_of, missing, open_each_sample_night, open_steady_night }
import ../rules/species { Species, identify }
import ../sightings { type_specimen }

with test_tabs

// A browser reports a style's colour as red, green and blue, by this formula from CSS.
fn rgb(skin: Crust) -> Text {
  lightness = skin.lightness / 100.0
  reach = skin.saturation / 100.0 * min(lightness, 1.0 - lightness)
  channels = [0.0, 8.0, 4.0].map(offset => {
    angle = 12.0 * fraction((offset + skin.hue / 30.0) / 12.0)
    (255.0 * (lightness - reach * min(angle - 3.0, 9.0 - angle).clamp(-1.0, 1.0))).to_fixed(0)
  })

  "rgb({channels.join(", ")})"
}

// Expects that the engraving within this element is of this loaf, in every part.
fn expect_engraving(tab: BrowserTab, within: Str, loaf: Loaf) {
  (face, skin) = (smooth_loop(outline(loaf)), crust(loaf))
  crumb = holes(loaf).map(hole => oval(hole.centre, hole.width, hole.height)).join("")
  var parts: List<Text> = [
    ".face[d='{face}'][stroke-width='{skin.thickness}']",
    ".rim[d='{face}']",
    ".holes[d='{crumb}']",
    ".seam[opacity='{seam(loaf)}']",
    ".blisters[d='{blisters(outline(loaf), skin.blisters)}']",
  ]

  if cavern(loaf) is some(cave) { parts.push(".cavern[d='{smooth_loop(cave)}']") }
  expect missing(tab, parts.map(part => "{within} {part}")) == []
  expect attribute_of(tab, "{within} .loaf", "style") == "color: {rgb(skin)};"
}

test "every loaf on Plate III has the name, shape, crumb and crust of its own dough" {
  set_time_limit(120s)
  (tab, night) = open_each_sample_night()
  expect tab.texts(css(".flock .name"))
    == night.as_mixed().map(journey => "{journey.number()}. {identify(journey.loaf).title}")
  expect tab.count(css(".flock .cavern")) == night.count(:monster)
  for journey in night.journeys {
    expect_engraving(tab, "#loaf-{journey.number()}", journey.loaf)
  }

  tab.click(css("#loaf-7"))
  expect_engraving(tab, ".specimen", night.as_mixed()[6].loaf)
}

test "each portrait in the key is of its own species" {
  set_time_limit(120s)
  tab = open_steady_night()
  expect tab.texts(css(".entry h3")) == Species.all.map(species => copy species.title)
  for i, species in Species.all {
    expect_engraving(tab, ".entry:nth-of-type({i + 1})", type_specimen(species))
  }
}
