#!/usr/bin/env -S python3 -B
"""With a font from 16 to 24, in a window from 390 wide, everything fits across."""
from browser import expect, finish, new_tab, serving

NAMES_THAT_SPILL = """() => [...document.querySelectorAll(".figure")].filter(figure => {
  const [place, name] = [figure, figure.querySelector(".title")].map(e => e.getBoundingClientRect())
  return name.left < place.left || name.right > place.right || name.bottom > place.bottom
}).map(figure => figure.textContent)"""

# The boxes that hold more than they have room for. Two of them have a fixed height.
OVERFULL = """() => {
  const all = selector => [...document.querySelectorAll(selector)]
  const boxes = "html, .margin, .caption, .controls, .sliders, .slider, .plate, h3, .entry, button:not(.figure)"
  return [
    ...all(boxes).filter(box => box.scrollWidth > box.clientWidth),
    ...all(".under-table, .sliders").filter(box => box.scrollHeight > box.clientHeight + 1),
  ].map(box => box.className || box.localName)
}"""

NARROWEST = "s => Math.min(...[...document.querySelectorAll(s)].map(e => e.offsetWidth))"

TEXT_SIZES = """() => [".passage p", ".slider", ".legend", ".title"]
  .map(selector => parseFloat(getComputedStyle(document.querySelector(selector)).fontSize))"""


def try_layout(tab, where):
    spilt = tab.run(NAMES_THAT_SPILL)
    expect(not spilt, f"{where}, {len(spilt)} names leave their loaves, such as {spilt[:1]}")
    overfull = tab.run(OVERFULL)
    expect(not overfull, f"{where}, too much is in {overfull}")
    expect(tab.run(NARROWEST, "[type=range]") >= 60, f"{where}, a slider is too short to set")


def try_every_caption(tab, where):
    for caption in range(1, 8):
        try_layout(tab, f"{where}, on caption {caption}")
        tab.click("#onward")


def try_tightest_windows(tab, what):
    """Each layout is tightest just past the width, in ems, where it takes over from the last."""
    for font in [16, 24]:
        tab.set_font_size(font)
        for width in {max(390, int(ems * font) + 1) for ems in [0, 20, 32.5, 47.5, 68.75]}:
            tab.resize(width, 1200)
            try_layout(tab, f"with font {font} at {width} wide, {what}")


with new_tab() as tab, serving() as address:
    tab.visit(address)
    for width, height in [(390, 800), (768, 1024), (1366, 768), (1920, 1080)]:
        tab.resize(width, height)
        smaller = []
        for font in [16, 20, 24]:
            tab.set_font_size(font)
            where = f"with font {font} at {width} by {height}"
            try_every_caption(tab, where)
            sizes = tab.run(TEXT_SIZES)
            expect(all(a > b for a, b in zip(sizes, smaller)), f"{where}, the text hasn't grown")
            smaller = sizes
            if width == 768 and font > 16:
                narrowest = tab.run(NARROWEST, ".plate")
                expect(narrowest >= 400, f"{where}, a plate is {narrowest} wide")

    # These have the longest names, labels, remark and figures.
    tab.click("#loaf-24")
    try_tightest_windows(tab, "with a monster's card")
    tab.click("#onward")
    tab.click("button", "Ready first")
    try_tightest_windows(tab, "with ready first in the frost")
    tab.click("#onward")
    tab.click("#onward")
    tab.slide("Number of hands", 1)
    try_tightest_windows(tab, "with caption 4's remark")
    for _ in range(3):
        tab.click("#onward")
    tab.slide("Number of hands", 1)
    tab.slide("Room by the window", 12)
    try_tightest_windows(tab, "with caption 7's widest figures")
    tab.slide("Number of hands", 6)
    tab.click("button", "Reopened")
    try_tightest_windows(tab, "with the sliders' longest readings")

finish()
