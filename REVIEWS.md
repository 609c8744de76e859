# Reviews

## 8 January 2027, at 1a95404

**No bug found.**

### What I tried

- **A second model,** written for this review, which takes only the hesitations from the page. I compared it with the page in Chromium after each of 7,192 random changes, over ten seeds and every order, lane and caption. They agreed on each tray's place, species and tick, the queue, the totals, the card and the captions' tables. Plate III stayed on a 1366 by 768 screen throughout.
- **Caption 4's "spares some trays only by leaving others longer",** which isn't proved. It held on all 345,547 nights that have it, in a sweep of every seed, pace, number of hands and room from 2 up, with every sixth chill. No queue passed 19 trays, and the chart holds 20.
- **Mouse, keys and touch:** touching a loaf twice, Escape after touching a ribbon or a card, "Find one" for each species, odd seeds (`0`, `1000`, `007`, `1e2`, blank, 23 digits), shortening and lengthening a night around its clock, and four phone screens.
- **One false alarm.** A script that sends the time slider `input` with no `change` can leave its thumb behind the clock. No real click, drag, key or touch did, in some 1,300 steps.

### For the owner to decide

README.md names each of these gaps. All have seed 1 unless they say otherwise.

1. **On a phone held sideways, a loaf's card hides every loaf.** README.md says only that a loaf may be behind its own card. At 667 by 331, tap loaf 9. The card and the sliders fill the screen, and no scrolling uncovers a loaf until the card is closed. At 740 by 300, the loaf's name and the card's × are also off the top of the screen, until the reader scrolls clear of the loaves.
2. **"Ready first" takes unready dough when there's no other,** which is README.md's open question. That can be most of a night. On caption 3, set room for 3 and press "Ready first": 21 trays cross unready, and 21 loaves are hurried. On caption 2, with 18 min a tray and 6 bakers, all 24 do, so the button changes nothing and there's no tick. The page doesn't say why.
3. **A reader's own night is lost without warning.** On caption 1, set 1 baker, room for 6 and "Ready first", and press "Find one" for the Lesser Doorstop. All four sliders, the order and the lane change, and nothing brings them back. A page turn or a reload loses them too.
4. **An unlucky seed weakens the second surprise.** With seed 614, caption 3's steady night has 16 hurried loaves and 8 good, so most of the bread is poor before the lane reopens.
