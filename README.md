# A Field Guide to Waiting

The lane is dug up, so the bakers pass their dough between upstairs windows, and it keeps rising while it waits. Three plates show the same night: the lane, each tray's journey through the hours, and the morning's loaves, labelled like birds.

Follow the six captions, or move the sliders and see what comes out. Touch a loaf to see where it lingered, and press Escape to put it back. The key at the foot of the page will find you any of the eleven species.

It's written in Stet, whose pages are experimental. It has only been tried in Chromium. Running it needs Node 22.15 or later, and a few of its tests need Chromium.

    stet run --watch    # serves the page
    stet test           # runs the tests
    stet prove          # proves the claims
    stet release        # writes the site to site/dist

## How a night goes

From ten o'clock, 24 trays are mixed in turn. Each is hoisted upstairs, waits by the window, crosses the plank, and goes down beside the flue to the oven. The plank goes out at half past eleven, and takes one tray at a time. More hands make it quicker. Once the lane is reopened, one baker walks each tray across, and the number of hands makes no difference.

A tray's *wait* is its time in the queue, so a deliberate rest is shown separately. The yeast is invented: in each minute, dough makes gas by the square of its warmth above −8 °C.

The brief doesn't say whose the hesitations are. Here each belongs to a turn at the mixer or the crossing, whichever tray is in hand. That's why the two orders have exactly the same average, and not just nearly.

## The rules that it keeps

The proofs are for every setting and seed. No claim covers what's drawn, so that's only tested.

| Rule | Proved | Only tested |
|-|-|-|
| Every tray is always somewhere. | A night has each of its 24 trays once. Each is in just one place at every minute, and no two crossings overlap. | Plate I draws each tray in that place, and it never jumps. |
| All three plates show the same night. | Nothing. The page stores one set of settings, and works out one night from it. | The plates agree on each loaf's shape, on the time, and on the tray that's touched. |
| A loaf follows only from time and warmth. | A loaf is what its own stays' minutes and warmths bake to. A longer stay makes more gas, and a warmer one no less. | Each place has the right warmth, by a separate model that plays the dug-up night minute by minute. The drawing, which is given only the loaf, has the right shape and crumb. |
| A seed repeats its hesitations. | Nothing. | The same seed gives the same night, and shows the same hesitations at the same minutes. |
| Newest first leaves the average wait unchanged, and breeds monsters. | Both orders have the same total wait. The queue takes the oldest or the newest tray that's there, as it's told. | It's told the order that was chosen. On the caption's night, each of the 999 seeds has no monster with oldest first, and at least three with newest first. The average is shown correctly. |
| Reopening the lane ruins the bread. | Every loaf is then a Lesser Doorstop. With an hour's rest, every one is a Neat Cottager. | The page shows as much. |

It's also proved that working out a night never panics. The prover takes it as given that adding up a loaf's gas doesn't overflow inside a claim.

## Where things are

Everything is in site/src.

- rules/ works out a night, and has the proofs.
- drawing/ turns loaves and journeys into coordinates.
- state/ has what the reader can change: the settings, the clock, the loaf that's touched and the open caption.
- plates/ has the three plates, and scene/ has the parts of Plate I.
- chapters.stet and field_notes.stet have the prose.

## Stet's parts

The page uses the starter's look, restyled as a printed book, and the icons. It leaves these:

- **tabs,** because the plates have to be seen together, and the captions are pages to turn in order.
- **tooltips,** because a loaf's card has to stay open while the sliders move, on a touch screen too.
- **extra/data_table,** because the only table is two fixed rows inside a caption, with nothing to sort, filter or page.
- **extra/zoomable,** because each plate is drawn to be seen whole, and a finger on one should scroll the page.
