# Reviews

## 2027-01-08, of de46298

One bug, in the layout on a phone. I found none in the rules or in saving.

### The bug

**On a phone, adding food moves the buttons, so the next tap makes an offer that you didn't choose.**

- **Input.** Open a first game in Chromium at 360x800, with touch. Tap "Add peanut". Then, to put
  out 3 peanuts, tap the middle of "Add peanut" twice more, half a second apart, without moving your
  finger.
- **The right answer.** There are 3 peanuts on the saucer, and no trade. README.md has you put out
  food, see where that price would send her, and only then make the offer. A trade can't be undone,
  and its price is what teaches her.
- **What it did.** The buttons dropped 37 px at the first tap, and rose 36 px at the second. The third
  landed on "Offer 2": "It's a deal", 2 peanuts gone, and a trade at 2 saved.
- At 390x844 they rise 20 px, and the same happens if you tap near the bottom of the button. It isn't
  just the first visit. In sampled later ones, 23 of 371 presses raised the buttons at 360 px wide,
  and 7 of 371 at 390. They never moved at 1280x800. A quick double tap makes no offer.

### For the owner to decide

This is the open question in README.md. The ticket has her give up on whatever you wave off after
she has brought it back, but she gives up only on junk.

- So what you've refused can still take every errand. Wave off everything in the first game, and on
  days 15, 16 and 17 she brings just the same blue tile, blue toy block and red glass chip. A peanut
  each ends it, and giving up on needed pieces could make the game impossible to win.
- With a spare piece, the sill seems to contradict itself. Get the gold marble by a favor on night 4,
  leave it on the shelf, and wave off the gold bottle cap. When she brings that back, the sill says
  "It's no use for the mosaic", and then that "she never gives up on what an empty slot takes". It
  doesn't say that setting the marble would let her give up.

### What I tried

All on the built page in Chromium, apart from the two cases above, which were throwaway tests.

- 19 random games over the three mosaics, about 4,600 moves, against a separate model of the rules.
  After each move I compared places, gaps, food, nerve, hearts, prices, favors on offer, forecasts and
  the notebook's "Now" column. They took in 17 favors and 123 things given up, and nothing differed.
- Killing the browser 50 ms, 300 ms and 2 s after a trade. Nothing was lost.
- Taking turns in two tabs, and moving in a tab of the previous version after she had given up on
  something in this one. The old tab warned, and the newer game survived.
- Double clicks and taps on "New mosaic", "Back to the sill" and the buttons for a favor, at several
  sizes. None made a second choice.
- Caps Lock, Ctrl with P and C, the notebook's sorting, a crowded nest and crowded chimes. The "Spot" column
  still cuts off "Mrs. Okafor's porch" at 1280x800, which is only cosmetic.

## 2027-01-08, of 43aa325

One more bug, in saving. It's rare, but it loses the game. The code is the same as in the review
above, so that bug is still there too.

### The bug

**A tab that's paused while she's flying wipes out all that you've played since in another tab.**

- **Input.** Open a first game in two tabs of Chromium.
  1. In the first, pay 1 peanut for the tile, set it, and press "Watch where she goes".
  2. While she's in the air, go to the second tab, and pause the first one's process with
     `kill -STOP`. That stands in for a system that suspends or stalls a tab in the background.
  3. In the second, play six visits at 1 peanut each, setting or giving back what you can. It's now
     midday on day 3, with 7 trades and 3 pieces set.
  4. Wake the first with `kill -CONT`, and press nothing.
- **The right answer.** Both tabs show day 3. README.md says that a tab that's behind catches up, and
  that "one whole move may be lost" if both move within a few milliseconds. Here the tabs moved
  seconds apart, and you made no choice in the one that was behind.
- **What it did.** Both tabs went back to midday on day 1, with 1 trade and 1 piece, and gave no
  warning. Neither a reload nor restarting the browser brought day 3 back. If you've started a
  dragonfly in the second tab, that's lost too, and the old poppy returns.
- It happened in all 13 tries, on her way out and on her way back. In four of them the first tab
  wasn't stopped, but kept busy by a script for 7 seconds.
- Nothing was lost if the first tab was paused after she had landed, was only hidden, was frozen by
  Chromium itself, or was left and reached again by Back. I caused each pause by hand, so I can't say
  how often a real device would.

### Only cosmetic

- On a phone, 320 to 430 px wide, "Past trades" cuts "Mrs. Okafor's" to "Mrs. Okafo", and you have to
  scroll sideways to see what you paid.
- At 320 px, the third of her tastes runs off the screen's edge once there's food on the saucer, and
  the words spill out of "Add peanut" and "Add cheese".

### What I tried

All on the built page in Chromium, with nothing wrong except as above.

- The ticket's seven cases.
- 277 saves from random games, made by the code of 68f55a1 and of e319d8c. Each opened on its day with
  no warning, and played on. So did a game left by the built page of 68f55a1.
- 15 random games to the end, over the three mosaics, comparing what the sill says of breakfast,
  nerve and the youngsters with what happened. One was won while she was in the air.
- A game of 300 days and 897 trades. No move took over a tenth of a second.
- Storage that's blocked, and storage that's full. Play goes on, and the page says that it can't save.
- Killing the browser just after starting a new game, twice running, and with the clock set back. After
  a crash an older game shows for a moment, but a move in it doesn't harm the newer one, even with
  the processor 20 times slower.
- Twenty sets of buttons at eight sizes from 320 to 1024 px wide, a phone on its side, dark mode, and
  swiping on the picture.
- Holding Enter, N after a click on a dialog's text, and the keys after a button has become disabled.
  A double tap on "Back to the sill", where "Go to bed" lies under it, doesn't end the night.
