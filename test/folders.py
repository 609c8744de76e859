#!/usr/bin/env -S python3 -B
"""One build, unedited, works at the top of a site and in any folder."""
from browser import expect, finish, new_tab, serving

# Whatever the page fetches or links to outside its folder. The browser asks for the icon itself.
STRAYS = """address => {
  const fetched = performance.getEntriesByType("resource").map(entry => entry.name)
  const named = [...document.querySelectorAll("[src], [href]")]
    .map(element => element.getAttribute("src") ?? element.getAttribute("href"))
  return [...new Set([...fetched, ...named].map(name => new URL(name, location).href))]
    .filter(name => !name.startsWith(address) && !name.endsWith("/favicon.ico"))
}"""

with new_tab() as tab:
    for folder, page in [
        ("/", ""),
        ("/dist/", ""),
        ("/a/b/", ""),
        ("/year%209/waiting.v2/", "index.html?from=lesson#top"),
    ]:
        with serving(folder) as address:
            is_drawn = tab.visit(address + page)
            for stray in tab.run(STRAYS, address):
                expect(False, f"in {folder}, the page uses {stray}")
            if not is_drawn:
                expect(False, f"{folder}{page} is blank")
                continue

            seen = tab.texts(".passage h2, .census li")
            first_night = ["The lane is up 1 of 7", "4 good", "7 overblown", "13 monstrous"]
            expect(seen == first_night, f"{folder} opens on {seen}")

            # These make caption 3's steady night.
            tab.slide("Pace of mixing", -12)
            tab.slide("Number of hands", 4)
            tab.slide("Chill of the night", 10)
            seen = tab.texts(".census li")
            expect(seen == ["24 good"], f"in {folder}, the sliders give {seen}")

finish()
