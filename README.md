# Trading With a Magpie

A small game in a web page. A magpie brings trinkets to your sill, and you pay her in peanuts and
cheese. Each price teaches her what colors, shapes and shines are worth, and so what to fetch next,
whoever it belongs to. Finish a twelve-piece mosaic, with none of the neighbors missing anything.

    stet run --watch       # serves it at http://127.0.0.1:8080
    stet test --scripts    # the script in test/ needs node and Chromium
    stet prove
    stet release           # writes the site to site/dist

It's written in Stet, and drawn in HTML and SVG. Stet's pages are experimental, and this one has
been tried only in Chromium.

## How to play

Put food on the saucer, and a dotted line shows where that price would send her. Make the offer, and
then set the trinket in the mosaic or give it back to its owner. P adds a peanut, C adds cheese, and
N does the next thing. The notebook at the bottom has her sums for her six best errands, and says
where every trinket is. The browser keeps your game, even through a crash.

- **Tastes.** Every color, shape and shine starts at 2 peanuts, and a trade moves the trinket's three
  halfway to what you paid. She expects their average, in which color counts twice. Cheese is worth
  3 peanuts, and the saucer holds 9.
- **Errands.** She flies three a day. Effort grows with distance, and by a peanut for each time that
  you've given the thing back, since its owner then watches it.
- **Holding out.** Paying 3 or more, or raising an offer, gives her nerve, and with it a higher
  price. If she refuses, you get one more offer, for which she comes down by a peanut. What she
  doesn't sell goes to her nest, and on a later day she may bring it back for any price. If your
  last offer is too low, the page says that she'll leave, and the dotted line shows where she'll go
  then.
- **Giving up.** Wave off junk that she has brought back from her nest, and she drops it in the lane.
  A neighbor hangs it in their wind chime for good, and its gap stays. The sill says whose chime
  before you choose.
  - It's the neighbor who fetches from its site, as "Favors" lists them, whatever their hearts and
    whatever they're missing. This is no favor, so it neither uses up the night's nor counts toward
    a price. Like any waving off, it costs no food and teaches her nothing.
  - She never gives up on a neighbor's thing, or on one that an empty slot takes, even if those then
    take all her errands. They go back to her nest, and the sill says so. If you already have a piece
    for that slot on your shelf, it says that she won't give up on hers until you've set yours.
  - Whatever is in her nest has been turned down once, even if she left over too low an offer, and
    even in a game that was saved before she could give up.
- **Begging.** Paying 3 or more also brings her youngsters at dusk, and feeding them brings more.
  Shooing them stops that, but costs the next morning's errand. There are three at most, and they
  want a peanut each or one piece of cheese, as the page says when you're short.
- **Neighbors.** You get 3 peanuts each morning, and 1 from each neighbor who is missing nothing. The
  others lose a heart. The first return of each thing earns a piece of cheese.
- **Favors.** Once a night, after any youngsters have gone, one neighbor will fetch you a piece in
  return for junk. Choose it on their card, and you're shown which junk would go before you agree.
  N never asks for one, and unused nights aren't saved up.
  - Mrs. Okafor fetches from the wall and her porch, Luis from his café and the pond, and Mr. Bell
    from his shed and the kiln. Each helps only while missing nothing, and with at least one heart.
  - The piece has to be nobody's, in its spot, and still needed after counting those on your shelf.
    It comes to your shelf at once, and leaves its gap.
  - The price is 3 pieces of junk, plus 1 for each theft from that neighbor in this game, even if you
    gave the thing back, and even in a game that was saved before there were favors.
  - Junk is anything on your shelf that nobody owns and no empty slot takes. What's first in the
    lane's list goes first, and hangs in that neighbor's wind chime for good, where she never goes.
  - A favor is neither a trade nor a theft. It uses no food or errand, and teaches her nothing.
- **The end.** You can't lose. There are rosettes for finishing by day 8, for 4 thefts or fewer, and
  for losing no hearts. At night, if the pieces on your shelf would fill every empty slot, the main
  button and N set them, one a press, starting with what's first in the lane's list. On any other
  night they go to bed.

## The rules that it keeps

These rules are proved, except where a line says "only tested". Most are about the game itself, in
site/src/rules/. The proofs have three limits:

- What the page says and draws, which move each button makes, and the timer that moves the magpie are
  only tested.
- They cover each move that finishes without an internal error. It's proved that such an error could
  come only from five functions that add to the days, the thefts or the food.
- Once a game is won, no move changes it. So "always" below means until then.

**Every trinket exists in one place, and taking it leaves a gap there.**
- Each has exactly one place, and no move makes, loses or alters one. All but her first gift start in
  their spots. One leaves its spot only when she picks it up or a favor fetches it, and is back only
  when you return it.
- She holds one at a time. What she doesn't sell goes to her nest, unless she gives up on it, and
  stays there until she picks it up again.
- Giving back a neighbor's thing from your shelf always puts it in its spot. Setting a thing from
  your shelf always puts it in the mosaic, if nobody owns it and an empty slot has its color and
  shape. Each piece suits its slot in that way, has it to itself, and stays there.

**She chooses errands by expected reward against flight effort, using only past trades.**
- What she expects is exactly what "Tastes" says above, from all her trades in order, with each
  figure rounded down to a hundredth of a peanut.
- The worth of a color, shape or shine stays between the least and the most that you've paid for it,
  counting her first guess of 2 as a price. Paying more never leaves it lower than paying less would.
- She considers just what's in its spot, and what went to her nest on an earlier day, and sees each as
  it looks. Each site takes a fixed effort, and so does her nest, though the amounts are only tested.
  A thing in its spot takes a peanut more for each time that you've given it back.
- That extra effort follows from her past trades too, since a thing in its spot has been given back
  once for each time that she sold it.
- Every errand that she starts has the best reward less effort, and a tie goes to the trinket that's
  first in the lane's list. So with the same trades, and the same things in the same places, no
  mosaic, pantry, owner or past favor can change her choice.
- An errand starts only when you carry on after a visit, or sleep. She then always sets off, if she has
  an errand left that day and something to fetch. Her next two moves pick up that trinket and land
  with it, and nothing else diverts her.

**A completed trade always transfers both the trinket and the food.**
- An offer either puts the trinket on your shelf and takes exactly that food from the pantry, or does
  neither. Nothing else makes a trinket yours, apart from a favor.
- An offer that you can afford, that fits the saucer and that meets her price always makes a trade.
  Working out her price is only tested.
- She refuses a first offer below her price. She takes a last one that's a peanut below, and leaves if
  it's any lower. That the game always lets you make an offer below her price is only tested.
- A trade adds one entry to her list, with the trinket's look and the food's worth. Nothing else adds
  one, and no move changes or removes one.
- All the food that you've had is in the pantry, was paid in a trade or went to the youngsters. They
  eat a peanut each or one piece of cheese, and each morning brings you at least 3 peanuts. That you
  can always feed or shoo them, and so reach the night, is only tested.

**A favor moves both the piece and exactly its price in junk, or changes nothing.**
- It's granted exactly when "Favors" above allows it, and no night has two. Working out a neighbor's
  hearts is only tested.
- The piece goes to your shelf, and exactly the price in junk goes to that neighbor's chime, starting
  with what's first in the lane's list. No other trinket moves.
- The price is 3, plus 1 for each time that one of the neighbor's things has left its spot. That every
  price starts at 3 in a new game is only tested.
- No chime ever has a neighbor's thing in it, or one that an empty slot takes. Nothing leaves a chime.
- It changes no trade, food, heart, theft, errand or begging, so her tastes and nerve stay the same.

**Waving her off costs no food, and teaches her nothing.**
- If you wave off a thing that she has brought from her nest, that nobody owns and that no empty slot
  takes, she gives up on it. It goes to the chime of the neighbor who fetches from its site. Anything
  else that you wave off goes to her nest, and no other trinket moves.
- It changes no trade, food, heart, theft, errand, begging or favor, nor any favor's price.
- Nothing else puts a thing in a chime, apart from paying for a favor, and she never goes after
  anything that's in one.
- Any offer that you can afford, and that fits the saucer, buys what she has brought from her nest.

**You win exactly when every slot has its piece and no neighbor is missing anything.** A theft is
counted exactly when a neighbor's thing leaves its spot.

**The trade that's picked to explain why she prizes a color, shape or shine did raise its worth.**
This claim is in site/src/story.stet.

**The page changes the saved game only by a move, or by starting a new game.** These claims are in
site/src/app.stet, and rest on Stet's experimental model of a page.
- The page saves only after a move or the making of a game, and only the "New mosaic" dialog starts
  a new game in place of yours.
- That what it saves is the resulting game is only tested, after each move of a whole game.
- A save is checked each time that it's read. If it's damaged or breaks the rules, as by having things
  on the shelf that were never paid for, the page sets it aside and says so. The check doesn't replay
  the game, so an edited save may be accepted, even if it can't be won.
- A game that was saved before there were favors, or before she could give up, carries on, which is
  tested on real saves. An older version needn't read a newer game, and sets aside one that it can't.
- With no save that it can read, the page carries on from one that an early version left, or else
  starts afresh. That and the warning are only tested.
- It's only tested that the game is saved in `:unsent`, the part of Stet's storage that outlasts a
  crash. No test kills a browser.

**A tab that's behind never undoes play from another.** It drops your choice, even of a new mosaic,
and catches up, however long it was away. This is only tested, by stalling tabs in Chromium.
- Before it saves, a tab either waits for the other tabs' news, or checks that it has just had it.
  It's proved that no save skips both steps, but not that they're enough.
- So a choice that's made as a tab wakes takes a moment, in which any more are ignored. Her flights
  take longer in a hidden tab, or on a very slow device.
- A browser has no lock on its storage, so if both tabs move at once, one whole move may be lost. Nor
  can a tab notice a stall that starts in the millisecond that it takes to save, or a very short one:
  under half a second, or longer where all its timers are late, as when it's hidden.

**Adding or taking back food never moves a button.** From 320 pixels wide up, the forecast, the
buttons and the notebook's tables are also whole, with no scrolling sideways. Both are only tested,
on a sample of visits and widths.

All the rest is only tested: her nerve and prices, when the youngsters come, just how much food
you're given, hearts and rosettes, that each lane has enough pieces, and that the forecast comes true.
Automatic players test that a game can be won even after a muddle, after weeks of waving her off or
with every favor taken, and that teaching her beats always offering 1 or always offering 4. No test
covers the animations.

## The code

| In site/src/ | |
|-|-|
| rules/ | The game, with no page in it. Start at game.stet. Only proofs use outlook.stet, favor_terms.stet and counting.stet. |
| session.stet | The saved game, the saucer and the timing of her flights. |
| news.stet | Whether this tab has heard all that other tabs have saved. |
| story.stet, choices.stet, words.stet, keys.stet | What the page says, and what its buttons and keys do. |
| views/ | The parts of the page. |
| samples/ | Real saves from earlier versions, which tests load. |
| art/ | The drawings. |

It uses Stet's look, icons, dialog, tabs, toasts, tooltips, shortcuts, data_table and zoomable. It
leaves out extra/sortable, since the shelf has no order, and a piece finds its own slot.
