# Reviews

## 8 January 2027, at 1a95404

**No bug found.**

### What I tried

- **A second model,** written for this review, which takes only the hesitations from the page. I compared it with the page in Chromium after each of 7,192 random changes, over ten seeds and every order, lane and caption. They agreed on each tray's place, species and tick, the queue, the totals, the card and the captions' tables. Plate III stayed on a 1366 by 768 screen throughout.
- **Caption 4's "spares some trays only by leaving others longer",** which isn't proved. It held on all 345,547 nights that have it, in a sweep of every seed, pace, number of hands and room from 2 up, with every sixth chill. No queue passed 19 trays, and the chart holds 20.
- **Mouse, keys and touch:** touching a loaf twice, Escape after touching a ribbon or a card, "Find one" for each species, odd seeds (`0`, `1000`, `007`, `1e2`, blank, 23 digits), shortening and lengthening a night around its clock, and four phone screens.
- **One false alarm.** A script that sends the time slider `input` with no `change` can leave its thumb behind the clock. No real click, drag, key or touch did, in some 1,300 steps.

### For the owner to decide

README.md names each of these gaps. All have seed 1 unless they say otherwise.

1. **On a phone held sideways, a loaf's card hides every loaf.** README.md says only that a loaf may be behind its own card. At 667 by 331, tap loaf 9. The card and the sliders fill the screen, and no scrolling uncovers a loaf until the card is closed. At 740 by 300, the loaf's name and the card's × are also off the top of the screen, until the reader scrolls clear of the loaves.
2. **"Ready first" takes unready dough when there's no other,** which is README.md's open question. That can be most of a night. On caption 3, set room for 3 and press "Ready first": 21 trays cross unready, and 21 loaves are hurried. On caption 2, with 18 min a tray and 6 bakers, all 24 do, so the button changes nothing and there's no tick. The page doesn't say why.
3. **A reader's own night is lost without warning.** On caption 1, set 1 baker, room for 6 and "Ready first", and press "Find one" for the Lesser Doorstop. All four sliders, the order and the lane change, and nothing brings them back. A page turn or a reload loses them too.
4. **An unlucky seed weakens the second surprise.** With seed 614, caption 3's steady night has 16 hurried loaves and 8 good, so most of the bread is poor before the lane reopens.

## 8 January 2027, at e2af96b

**No bug found.** This review looked where the one above didn't. It used `stet release`'s build, in Chromium, with phones and display settings emulated.

### What I tried

- **The release build.** It gives the ticket's counts and tables. Its hesitations are the same as the tests' native code gives, for all 999 seeds.
- **The running clock.** I made 1,091 random clicks and drags, and kept the night playing. In each of 16,971 frames, Plates I and II agreed on the time, each tray's place and the queue. The clock never stuck, memory levelled off under 6 MB, and a hidden tab didn't leap ahead.
- **Doing things twice, or at once:** double clicks on "Find one", triple clicks on the page turns, Play, a loaf and "Another night", two fingers on two sliders, a drag that ends where it began, and a cancelled touch.
- **Leaving and coming back** by the browser's Back, with and without its cache. The controls always matched the plates.
- **The seed's field,** with undo, an input method, and pasted `４２`, `+42`, `4 2`, `42.0` and `0x2a`.
- **Layout,** under every caption in 20 windows from 320 to 3840 wide. At the usual font size nothing spilled, and no slider moved as it was set. Every tray could be touched on Plates I and II, at 276 moments on the three lanes.
- **Caption 4's two remarks about sparing trays,** now with every chill. They held on all 2,073,586 nights that have one, in a model of my own that agreed with the page on 544 sample nights.
- **One false alarm.** A script that moves several sliders in one tick keeps only its last change. Two fingers didn't do that, and nor did fast keys on a processor slowed ten times.

### For the owner to decide

Neither SPEC.md nor README.md promises these, and README.md doesn't warn of them.

1. **In a high-contrast theme, Plate II can't be read.** Turn on forced colours, and open the page. The legend's six swatches are all empty boxes, the swatch for "ready, at 50%" is gone, and no slider has its line. In a dark theme, the hours, the trays' numbers and the words of "Queue: 14 now, 15 at its fullest" are also dark brown on black. Ordinary dark mode is fine.
2. **With a very large font, the loaves' names run into each other.** Set the browser's font size to 24, in a window of 768 by 1024. The plates shrink to about 200 pixels wide, the names on Plate III are printed over their neighbours, and the page scrolls sideways by 99 pixels. At 390 wide, caption 7 scrolls sideways by 44.
3. **The release is blank unless it's at the top of its site.** Serve site/dist as /dist/, and the page shows nothing, since it asks for its script at /assets/.
