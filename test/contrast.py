#!/usr/bin/env -S python3 -B
"""In a high-contrast theme, light or dark, the plates can be read. This goes by the pixels."""
from browser import expect, finish, new_tab, serving

# Given pictures of the window with and without some elements, this says what each one adds.
MEASURE = """async (selector, ...pictures) => {
  const [shown, hidden] = await Promise.all(pictures.map(async picture => {
    const bytes = Uint8Array.from(atob(picture), letter => letter.charCodeAt(0))
    const image = await createImageBitmap(new Blob([bytes]))
    const canvas = new OffscreenCanvas(image.width, image.height).getContext("2d")
    canvas.drawImage(image, 0, 0)
    const { data } = canvas.getImageData(0, 0, image.width, image.height)
    return (x, y) => data.subarray(4 * (y * image.width + x)).slice(0, 3)
  }))

  // These two are as WCAG defines them.
  const luminance = colour => [0.2126, 0.7152, 0.0722].reduce((sum, weight, i) => {
    const level = colour[i] / 255
    return sum + weight * (level <= 0.04045 ? level / 12.92 : ((level + 0.055) / 1.055) ** 2.4)
  }, 0.05)
  const contrast = (a, b) => Math.max(luminance(a) / luminance(b), luminance(b) / luminance(a))

  return [...document.querySelectorAll(selector)].map(element => {
    const box = element.getBoundingClientRect()
    const [left, right, top, bottom] =
      [box.left, box.right, box.top, box.bottom].map(edge => Math.round(edge * devicePixelRatio))
    const columns = [], colours = new Set()
    for (let x = left; x < right; x++) {
      columns.push(1)
      for (let y = top; y < bottom; y++) {
        columns[x - left] = Math.max(columns[x - left], contrast(shown(x, y), hidden(x, y)))
        colours.add(`rgb(${shown(x, y).join(", ")})`)
      }
    }
    const name = element.ariaLabel || element.textContent || element.parentNode.textContent
    const tint = element.closest("[class*=tint-]")?.getAttribute("class").match(/tint-\\w+/)[0]
    return { name, tint, columns, colours: [...colours] }
  })
}"""

SET_VISIBILITY = """(selector, value) =>
  document.querySelectorAll(selector).forEach(element => element.style.visibility = value)"""


# Marks whatever has words of its own on a plate, so that a selector can find it.
MARK_WORDS = """() => document.querySelectorAll(".plate :not(title)").forEach(element => {
  const is_words = node => node.nodeType == Node.TEXT_NODE && node.data.trim() != ""
  element.toggleAttribute("data-words", [...element.childNodes].some(is_words))
})"""


def measure(tab, selector):
    pictures = []
    for visibility in ["hidden", ""]:
        tab.run(SET_VISIBILITY, selector, visibility)
        pictures.insert(0, tab.call("Page.captureScreenshot", optimizeForSpeed=True)["data"])
    return tab.run(MEASURE, selector, *pictures)


def paint(tab, selector, part):
    return tab.run("(s, part) => getComputedStyle(document.querySelector(s))[part]", selector, part)


def try_words(tab, where):
    tab.run(MARK_WORDS)
    words = measure(tab, "[data-words]")
    faint = [word["name"] for word in words if max(word["columns"]) < 4.5]
    expect(words and not faint, f"{where}, {len(faint)} of {len(words)} words are faint: {faint[:3]}")


def try_marks(tab, where):
    """Each swatch and bar has the colour of what it names on Plate II, and can be seen."""
    lines = {"held off": ".hold", "a hesitation": ".pause", "ready, at 50%": ".ready"}
    marks = measure(tab, ".swatch, .bar")
    for mark in marks:
        name = mark["name"]
        named = (f".stay.{mark['tint']}", "fill") if "tint" in mark else (lines[name], "stroke")
        expect(paint(tab, *named) in mark["colours"], f"{where}, '{name}' has lost its colour")
        expect(max(mark["columns"]) >= 3, f"{where}, '{name}' can't be seen")
    return len(marks)


def try_sliders(tab, where):
    sliders = measure(tab, "[type=range]")
    lined = [slider for slider in sliders if min(slider["columns"][2:-2]) >= 3]
    expect(len(lined) == 5, f"{where}, {len(lined)} of the five sliders have a line")


with new_tab() as tab, serving() as address:
    for theme in ["light", "dark"]:
        tab.resize(1366, 768, pixel_ratio=2)
        tab.visit(address, {"forced-colors": "active", "prefers-color-scheme": theme})
        tab.click("#onward")
        tab.click("#onward")
        tab.slide("Room by the window", 3)
        tab.click("button", "Ready first")
        tab.click("#loaf-1")
        where = f"in a {theme} theme"
        try_words(tab, where)
        expect(try_marks(tab, where) == 9 + 4, f"{where}, a swatch or a bar is missing")
        try_sliders(tab, where)

        # The open lanes have other tints, and with no card there's the count of loaves.
        for lane in ["Reopened", "With a rest"]:
            tab.click("button", lane)
            try_marks(tab, f"{where}, {lane}")
        tab.click(".close")
        try_words(tab, f"{where}, with no card")

        # A phone has its sliders in a dock.
        tab.resize(390, 1000, pixel_ratio=2)
        try_sliders(tab, f"{where}, on a phone")

finish()
