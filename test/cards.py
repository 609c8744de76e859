#!/usr/bin/env -S python3 -B
"""In any window from 300 high, an open card hides nothing that scrolling can't reach."""
from browser import expect, finish, new_tab, serving

# A thing is in sight if the browser finds nothing else on top of it, at its middle or its edges.
IS_IN_SIGHT = """element => {
  const { left, right, top, bottom } = element.getBoundingClientRect()
  return [top + 2, (top + bottom) / 2, bottom - 2]
    .every(y => element.contains(document.elementFromPoint((left + right) / 2, y)))
}"""

# Scrolls until a loaf first peeps into the window, from above or below, and says where it is.
PEEP = """(number, from_below) => {
  const loaf = document.getElementById(`loaf-${number}`)
  loaf.scrollIntoView()
  scrollBy(0, from_below ? -innerHeight : loaf.offsetHeight)
  for (let steps = 0; steps < 400; steps++) {
    const { left, right, top, bottom } = loaf.getBoundingClientRect()
    const point = [(left + right) / 2, from_below ? top + 5 : bottom - 5]
    if (loaf.contains(document.elementFromPoint(...point))) return point
    scrollBy(0, from_below ? 6 : -6)
  }
}"""

SHOWS_ITS_NAME = f"""number =>
  [...document.querySelectorAll(`[aria-label="Loaf ${{number}}"] :is(h3, .close)`)]
    .filter({IS_IN_SIGHT}).length == 2"""

OUT_OF_REACH = f"""() => {{
  let unseen = [...document.querySelectorAll(".figure, .specimen :is(h3, .close, p, li)")]
  const plate = document.getElementById("plate-III")
  plate.scrollIntoView()
  scrollBy(0, -innerHeight)
  for (let y = 0; y < plate.offsetHeight + innerHeight; y += 10) {{
    unseen = unseen.filter(element => !({IS_IN_SIGHT})(element))
    scrollBy(0, 10)
  }}
  return unseen.map(element => element.textContent)
}}"""


def try_window(tab, window):
    # Each loaf is touched with the last one's card still open.
    for number, from_below in [(1, True), (9, False), (24, True), (2, False), (23, False)]:
        point = tab.run(PEEP, number, from_below)
        if not point:
            expect(False, f"{window}, loaf {number} can't be touched")
            break
        tab.click_at(*point)
        expect(tab.run(SHOWS_ITS_NAME, number), f"{window}, card {number}'s name or × is hidden")

    unseen = tab.run(OUT_OF_REACH)
    expect(unseen == [], f"{window}, scrolling misses {len(unseen)} things, such as {unseen[:1]}")
    tab.click(".close")


def try_windows(address, font, windows):
    with new_tab() as tab:
        tab.visit(address)
        tab.set_font_size(font)

        # A monster that was held has the tallest card.
        tab.slide("Room by the window", 12)
        for width, height in windows:
            tab.resize(width, height)
            try_window(tab, f"with font {font} at {width} by {height}")


# Each width has a new Chromium, since one can freeze after some forty windows.
with serving() as address:
    for width in [320, 390, 520, 568, 760, 761, 844, 1100, 1101, 1366]:
        try_windows(address, 16, [(width, height) for height in [300, 390, 480, 577, 768]])
    try_windows(address, 24, [(390, 300), (390, 432), (390, 864), (667, 331), (1140, 432), (1651, 300)])

finish()
