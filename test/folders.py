#!/usr/bin/env -S python3 -B
"""One build, unedited, works at the top of a site and in any folder."""
from browser import expect, finish, new_tab, serving

with new_tab() as tab:
    for folder, page in [
        ("/", ""),
        ("/dist/", ""),
        ("/a/b/", ""),
        ("/year%209/waiting.v2/", "index.html?from=lesson#top"),
    ]:
        with serving(folder) as address:
            if not tab.visit(address + page):
                expect(False, f"{folder}{page} is blank")
                continue

            seen = tab.texts(".passage h2, .census li")
            first_night = ["The lane is up 1 of 7", "4 good", "7 overblown", "13 monstrous"]
            expect(seen == first_night, f"{folder} opens on {seen}")

            # These make caption 3's steady night.
            tab.slide("Pace of mixing", -12)
            tab.slide("Number of hands", 4)
            tab.slide("Chill of the night", 10)
            seen = tab.texts(".census li")
            expect(seen == ["24 good"], f"in {folder}, the sliders give {seen}")

finish()
