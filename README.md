# A Field Guide to Waiting

The lane is dug up, so the bakers pass their dough between upstairs windows, and it keeps rising while it waits. Three plates show the same night: the lane, each tray's journey through the hours, and the morning's loaves, labelled like birds.

Follow the seven captions, or move the sliders and see what comes out. Touch a loaf to see where it lingered, and press Escape to put it back. The key at the foot of the page will find you any of the eleven species.

It's written in Stet, whose pages are experimental. It has only been tried in Chromium. Running it needs Node 22.15 or later. Some of its tests need Chromium, and the scripts in test/ need Python 3.10 or later too.

    stet run --watch       # serves the page
    stet test --scripts    # runs the tests, and the scripts in test/
    stet prove             # proves the claims
    stet release           # writes the site to site/dist

The same release works at the top of a site or in any folder of it.

## How a night goes

From ten o'clock, 24 trays are mixed in turn. Each is hoisted upstairs, waits by the window, crosses the plank, and goes down beside the flue to the oven. The plank goes out at half past eleven, and takes one tray at a time. More hands make it quicker. Once the lane is reopened, one baker walks each tray across, and the number of hands makes no difference to the bread. The others idle on Plate I, and the slider says how many.

The fourth slider limits the room by the window to between 1 and 12 trays, or lifts the limit. The mixer begins a batch only when the trays on the hoist and by the window number fewer than that. Otherwise it *holds off* until the first minute when they do, and a tray that's taken onto the plank makes room in that same minute. A batch that's begun is always finished. A held tray stays in the stack, empty, so holding isn't a wait or a hesitation, and makes no gas or chill. On an open lane nothing is held: the slider says that the limit is unused, and no plate marks it. Only the seventh caption opens with a limit, which is 4.

Each turn at the plank takes the oldest tray, the newest, or with "Ready first" the newest that's ready. A tray by the window is *ready* from the first minute at which its dough has risen to 50%, even if that's the very minute of a turn, and it stays ready however far it rises. If no tray is ready, the bakers don't wait, and take the oldest, which is the nearest to it. An idle plank would break the rules below that the order changes neither the queue's length nor the average wait. No caption opens with "Ready first", and "Find one" never changes to it. The tables on captions 5 and 7 follow it, but caption 4 compares just the other two orders.

While "Ready first" is pressed, Plate II has a tick at the minute when each tray became ready. A tray that's taken sooner has none, and nor has any tray on an open lane, where none is by the window. The legend names the tick whenever there is one. If the lane is dug up and some turns had no tray ready, a line at the foot of the plate says how many, over the whole night.

The *queue* on Plate II is just the trays by the window, so a tray on the hoist takes up room before it's counted there. Its chart has the same scale on every night, and stands apart from the rows, with its numbers on the other side.

A tray changes floors only by a hoist, and leaves the oven by its mouth. So does its dotted line. No ring's label covers a baker's aside, and a time of night stays on one line.

A tray's *wait* is its time in the queue, so a deliberate rest is shown separately. The yeast is invented: in each minute, dough makes gas by the square of its warmth above −8 °C.

The brief doesn't say whose the hesitations are. Here each belongs to a turn at the mixer or the crossing, whichever tray is in hand. That's why all three orders have exactly the same average, and not just nearly.

Newest first doesn't breed monsters on every night. When caption 4's table gives it no more than oldest first, a remark under the table gives the first reason that fits: the lane is open, there's room for only one tray, neither order has a monster, or the queue bred one or more monsters already. The last two give the longest wait under each order.

Touching a loaf, or finding one, scrolls just far enough to show its card's name and ×. In a wide window the card stands beside the loaves, and in a narrow one it floats over them. If there's too little room for that, as on a phone held sideways, the card opens under its own loaf's row, and covers nothing.

In a high-contrast theme, the engravings, Plate II's legend and the card's bars keep their own colours. So do a touched loaf and a pressed switch. The other words, and the sliders' lines, take the theme's.

A seed runs from 1 to 999, and takes effect as it's typed. Anything else is refused, and leaves the seed that there was before the typing. The refusal stays while that text is in the field, and then until the caption or the night next changes.

## Limits

- **A reader's own night isn't kept.** A page turn shows that caption's night, with the same seed. A reload starts afresh, and "Find one" changes the night if its species isn't about.
- **It's laid out for a browser font from 16 to 24, in a window at least 390 wide and 300 high.** There each name stays under its own loaf, and nothing scrolls sideways. The text grows with the font, though the words inside an engraving go by its width. A large font gets the layout of a smaller window, so the reader may have to scroll down for a plate. In a phone's layout, a window that's under 18 times the font's size in height has its sliders under the caption, and not docked.
- **The steady night isn't good with every seed.** It's all good with 957 of the 999, and luck is part of the lesson.

## The rules that it keeps

The proofs are for every setting and seed. They cover how a night is worked out, and not how it's drawn or worded, so whatever is on the screen is only tested.

A *stay* is the time that a tray spends in one place. The *crossing* is the plank, or the lane once it's open, and a *turn* is one trip over it. A loaf's *gas* makes it rise, and its *chill* is the cold that its dough has met.

Two kinds of test come up often below. *The model,* in rules/night.tests, plays a night minute by minute on any of the three lanes, in any order and under any limit, and takes only the seed's hesitations from the real rules. *The sample nights,* in helpers.tests, are eight that have every lane, every order, a limit that's in use and one that isn't. They're set up by the page's controls and then read back.

### Every tray is always somewhere

- **Proved:** A night has each of its 24 trays once. Each is in just one place at every minute, and goes through its lane's places in order. The mixer and the crossing never hold two at once. The points where a tray enters and leaves a place on Plate I are inside that place, as measured by hand from the engraving. Each tray has a pigeonhole of its own, by the window and on the shelf.
- **Only tested:** Each stay lasts as long as the model says. A tray keeps to the plate as it moves, never jumps, and has its own place in the oven. Plate I draws every tray where it is, at each hour of the sample nights. It spends the start of each stay being lifted there, and the last minute of a rest coming down to the door. Its dough is raw until it's in the oven. Neither a tray nor its dotted line passes through a ceiling, a wall or the oven's brickwork. In Chromium, one tray of each sample night is followed through the engraving's own places, hatches and ledges, and each loaf ends up inside its pigeonhole.

### All three plates show the same night

- **Proved:** The plates are drawn from a list that has all 24 trays, in order. The night lasts until every loaf is on the shelf, and the longest wait is found correctly.
- **Only tested:** The page works out one night from its controls, and gives it to every plate. On the sample nights, each tray's row on Plate II has its own hold, stays and hesitations, and its loaf is the same on all three plates and on the phone's strip. The plates agree on the time, and on the tray that's touched, even one that crosses out of turn. The counts of each family and species are right.

### A loaf follows only from time and warmth

- **Proved:** Dough is as warm as the place that it's in. A loaf's gas and chill are added up over every minute of its own stays, and its rise is in proportion to its gas. The place where it lingered is the one where its raw dough stayed longest. A longer stay makes more gas, and a warmer one no less. Only time below 14 °C chills dough, and a longer or colder stay chills it no less. Its rise alone decides a loaf's family: hurried, good, overblown or monstrous. Enough chill, and nothing else, makes it a Shiverer, a Nightjar or a Bittern, unless it's a Doorstop or a monster.
- **Only tested:** The amounts of gas and chill are the model's at every minute. The species within a family are told apart rightly. Shape, crumb, seam and crust change with the dough as they should, and each loaf of the sample nights is drawn with its own.

### A seed repeats its hesitations

- **Proved:** Two nights with the same seed have the same hesitation over each batch and at each turn, however their other settings differ. The nights that the captions and "Find one" set up keep the seed that they're given. "Another night" always changes the seed, and nothing else. The compiler also checks that the page uses chance only to draw a new seed.
- **Only tested:** Different seeds hesitate differently. The plates show the seed that's in the field, the page keeps it, and Plates I and II show its hesitations at the right minutes, on every lane.

### The mixer holds off just when there's no room

- **Proved:** The hoist and the window together never have more trays than the limit, and a batch is begun only when they have fewer. The mixer holds off only when they're full, so never on an open lane or with no limit. While any tray is still in the stack, the mixer is either mixing or holding off.
- **Only tested:** With no limit, 396 nights have the same times, places and loaves as before there was a slider for it. They have every pace, number of hands and lane, with oldest first and newest first. Each tray's minutes of holding, and their total, are the model's. The sign, the idle baker, the marks on Plate II and the card show them. A new seed keeps the limit, and the captions' tables follow it.

### The queue's length doesn't depend on the order

- **Proved:** The queue's length at any minute is the number of trays by the window. Under any limit or none, it's the same for all three orders. Added up over every minute of the night, it equals the total wait. The queue's length at its fullest is found correctly.
- **Only tested:** On the sample nights, the chart has that height at every minute. It gives the right count and fullest, to a screen reader too, and draws a limit at its height. It stands clear of the rows, and its numbers are on its right and say "trays". Its scale holds the briskest mixer and the slowest plank, with every seed.

### Newest first leaves the average wait unchanged, and breeds monsters

- **Proved:** With oldest first, each turn takes the oldest tray in the queue, and with newest first the newest. A tray's wait is the time that it spends there, and all three orders have the same total.
- **Only tested:** On caption 4's night, each of the 999 seeds has no monster with oldest first, and at least three with newest first. On other nights newest first may make fewer monsters, but never shortens the longest wait. The average is worked out from the total and shown correctly.

### Ready first never passes over a ready tray

- **Proved:** With "Ready first", if a turn leaves a ready tray by the window, the one that it takes is ready too, and came later. With no tray ready, a turn takes the oldest. Here "ready" means that the tray is by the window and its own dough has risen to 50%. A tray's tick is at the first minute when it's ready, and it then stays ready until it's taken. A tray that's never ready has no tick. The number for Plate II's line is exactly that of the trays that left the window unready, and no tray was ready at any of their turns. It's 0 under the other orders and on an open lane. The last loaf comes out at the same time under every order. No night that a caption or "Find one" sets up has this order.
- **Only tested:** With the other two orders, 828 nights have the same times, places and loaves as before there was a third. They're the 396 above, and 432 that have every limit. Plate II draws each tick at its minute, and has no tick and no entry in the legend under the other orders. Its line gives that number, shows only when it isn't 0, and moves no slider as it comes and goes, in six sizes of window. The tables on captions 5 and 7 follow the order, caption 4's doesn't, and a new seed keeps it.

### Caption 4's remark is true of the two nights in its table

- **Proved:** There's a remark exactly when newest first has no more monsters than oldest first, and any longest waits that it gives are right. So is its reason:
  - *Nothing queues* is the reason exactly when the lane is open. No tray then waits, under either order.
  - *Room for only one tray* is the reason exactly when the lane is dug up with room for 1. Every tray then has the same journey under both orders.
  - *The trays don't rise far enough* means that none reaches a monster's 170%, under either order.
  - *This queue bred a monster already* means that oldest first has just one, and *monsters* that it has two or more.
- **Only tested:** Where the queue bred one or more monsters already, under every limit, newest first spares one of those trays and lengthens the longest wait. Each remark has the right words, shows only on caption 4, and moves no slider as it comes and goes, in five sizes of window.

### Reopening the lane ruins the bread

- **Proved:** With the lane reopened, every loaf is a Lesser Doorstop. With an hour's rest on the rack, every one is a Neat Cottager.
- **Only tested:** With the sliders where caption 5 sets them, every seed gives at least eight good loaves while the lane is up, and the page shows the difference. With other settings there may be no good bread to ruin. On an open lane, all but one of the bakers idle, clear of each other and of every tray's way and labels, and the slider counts them.

### The guide can be read and followed

- **Only tested:** What each caption says of its night is true with every seed. Each species' name fits under its loaf, at five widths. No ring's label is where an aside can be, on both open lanes and on three nights with the slowest queue, one of which has a limit and its sign. At 1366 by 768, the three plates and every control are on the first screen under every caption, with "Ready first" too, and a phone has all four sliders in reach together. No time of night is split over two lines, at 61 widths. A seed's refusal stays and goes when it should. Tab keeps every control in sight in four sizes of window, and Enter and Escape never lose the focus. The one exception is that a touched loaf may be behind its own card.
- **Only tested, on the built site:** It opens at the top of a site and in three folders, and uses nothing outside its own. In 56 windows from 300 high, a touched loaf shows its card's name and ×, and scrolling reaches every loaf and the rest of the card. With forced colours, light and dark, the words on caption 3's plates stand out, the legend and the bars have the chart's colours, and each slider has its line. With fonts of 16, 20 and 24, each name stays under its loaf, nothing scrolls sideways and the text grows, under every caption in four windows. The names and the width are also tried with 16 and 24 where each layout is tightest.

### Panics

It's proved that working out a night never panics. Nor does asking for its length, its longest wait, its queue's lengths, its turns with no tray ready or its remark, or where a tray is at any minute of the day, how far it has risen, when it became ready or where it lingered. The controls and most of the drawing aren't proved, and one test tries them with random steps.

## Where things are

The page and its tests are in site/src. The scripts in test/ open the built site in Chromium, to try what a page test can't set.

- rules/ works out a night, and has most of the proofs. Those about the limit and the queue's length are in window.stet, and those about ready first in readiness.stet.
- drawing/ turns loaves and journeys into coordinates, and has the proofs about tracks.
- state/ has what the reader can change: the settings, the clock, the loaf that's touched and the open caption.
- plates/ has the three plates and the queue's chart, and scene/ has the parts of Plate I.
- chapters.stet and field_notes.stet have the prose.

## Stet's parts

The page uses the starter's look, restyled as a printed book, and the icons. It leaves these:

- **tabs,** because the plates have to be seen together, and the captions are pages to turn in order.
- **tooltips,** because a loaf's card has to stay open while the sliders move, on a touch screen too.
- **extra/data_table,** because the only table is two fixed rows inside a caption, with nothing to sort, filter or page.
- **extra/zoomable,** because each plate is drawn to be seen whole, and a finger on one should scroll the page.
