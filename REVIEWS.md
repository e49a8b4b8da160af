# Reviews

## 2027-01-08, of de46298

One bug, in the layout on a phone. I found none in the rules or in saving.

### The bug

**On a phone, adding food moves the buttons, so the next tap makes an offer that you didn't choose.**

- **Input.** Open a first game in Chromium at 360x800, with touch. Tap "Add peanut". Then, to put
  out 3 peanuts, tap the middle of "Add peanut" twice more, half a second apart, without moving your
  finger.
- **The right answer.** There are 3 peanuts on the saucer, and no trade. README.md has you put out
  food, see where that price would send her, and only then make the offer. A trade can't be undone,
  and its price is what teaches her.
- **What it did.** The buttons dropped 37 px at the first tap, and rose 36 px at the second. The third
  landed on "Offer 2": "It's a deal", 2 peanuts gone, and a trade at 2 saved.
- At 390x844 they rise 20 px, and the same happens if you tap near the bottom of the button. It isn't
  just the first visit. In sampled later ones, 23 of 371 presses raised the buttons at 360 px wide,
  and 7 of 371 at 390. They never moved at 1280x800. A quick double tap makes no offer.

### For the owner to decide

This is the open question in README.md. The ticket has her give up on whatever you wave off after
she has brought it back, but she gives up only on junk.

- So what you've refused can still take every errand. Wave off everything in the first game, and on
  days 15, 16 and 17 she brings just the same blue tile, blue toy block and red glass chip. A peanut
  each ends it, and giving up on needed pieces could make the game impossible to win.
- With a spare piece, the sill seems to contradict itself. Get the gold marble by a favor on night 4,
  leave it on the shelf, and wave off the gold bottle cap. When she brings that back, the sill says
  "It's no use for the mosaic", and then that "she never gives up on what an empty slot takes". It
  doesn't say that setting the marble would let her give up.

### What I tried

All on the built page in Chromium, apart from the two cases above, which were throwaway tests.

- 19 random games over the three mosaics, about 4,600 moves, against a separate model of the rules.
  After each move I compared places, gaps, food, nerve, hearts, prices, favors on offer, forecasts and
  the notebook's "Now" column. They took in 17 favors and 123 things given up, and nothing differed.
- Killing the browser 50 ms, 300 ms and 2 s after a trade. Nothing was lost.
- Taking turns in two tabs, and moving in a tab of the previous version after she had given up on
  something in this one. The old tab warned, and the newer game survived.
- Double clicks and taps on "New mosaic", "Back to the sill" and the buttons for a favor, at several
  sizes. None made a second choice.
- Caps Lock, Ctrl with P and C, the notebook's sorting, a crowded nest and crowded chimes. The "Spot" column
  still cuts off "Mrs. Okafor's porch" at 1280x800, which is only cosmetic.
