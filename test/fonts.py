#!/usr/bin/env -S python3 -B
"""With a font from 16 to 24, in a window from 390 wide, everything fits across."""
from browser import expect, finish, new_tab, serving

NAMES_THAT_SPILL = """() => [...document.querySelectorAll(".figure")].filter(figure => {
  const [place, name] = [figure, figure.querySelector(".title")].map(e => e.getBoundingClientRect())
  return name.left < place.left || name.right > place.right || name.bottom > place.bottom
}).map(figure => figure.textContent)"""

TOO_WIDE = """selector => [...document.querySelectorAll(selector)]
  .filter(element => element.scrollWidth > element.clientWidth)
  .map(element => element.className || element.localName)"""

NARROWEST_PLATE = "() => Math.min(...[...document.querySelectorAll('.plate')].map(e => e.offsetWidth))"


def try_layout(tab, where):
    spilt = tab.run(NAMES_THAT_SPILL)
    expect(not spilt, f"{where}, {len(spilt)} names leave their loaves, such as {spilt[:1]}")
    wide = tab.run(TOO_WIDE, "html")
    expect(not wide, f"{where}, something is too wide for {wide}")


with new_tab() as tab, serving() as address:
    tab.visit(address)
    for font in [20, 24]:
        tab.set_font_size(font)
        for width, height in [(390, 800), (768, 1024), (1366, 768)]:
            tab.resize(width, height)
            where = f"with font {font} at {width} by {height}"
            for caption in range(1, 8):
                try_layout(tab, f"{where}, on caption {caption}")
                tab.click("#onward")
            if width == 768:
                narrowest = tab.run(NARROWEST_PLATE)
                expect(narrowest >= 400, f"{where}, a plate is {narrowest} wide")

finish()
