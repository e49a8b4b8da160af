# Trading With a Magpie

This is a small game in a web page. A magpie brings trinkets to your sill, and you pay her in
peanuts and cheese. Each price teaches her what to fetch next, whoever it belongs to. Your aim is to
finish a twelve-piece mosaic, with none of the neighbors missing anything.

It's written in Stet, and drawn in HTML and SVG. Stet's pages are experimental, and this one has
been tried only in Chromium.

## Starting it

You need Stet, and node 22.15 or later. Run this in the project's folder, and open
http://127.0.0.1:8080.

    stet run --watch

## Your first trade

Everyone's first game starts with a blue tile on the sill, and you have 6 peanuts and some cheese.

1. Press **Add peanut** three times. The page shows that blue would go from 2.00 to 2.50 in her
   eyes, and says "If she accepts, she’ll go after a blue toy block". A dotted line points to it.
2. Press **Offer 3**. The page says "It’s a deal", and you have the tile and 3 peanuts.
3. Press **Set it in the mosaic**. You now have "1 of 12 pieces".
4. Press **Watch where she goes**. She comes back with the block, and the page says "You taught her
   to prize blue things when you paid 3 for the blue tile."

You can also press P for a peanut, C for cheese and N for the main button. The notebook at the
bottom has her sums for her six best errands, and its list of the lane says where every trinket is.

## The rules

**Places.** Every trinket is in exactly one place, and is never made, lost or altered. All but her
first gift start in their spots. One leaves its spot, and a gap there, only when she picks it up or
a favor fetches it. She holds one at a time. What she doesn't sell goes to her nest, unless she
gives up on it, and stays there until she picks it up again.

Only a trade or a favor puts a thing on your shelf. From there you can give a neighbor's thing back,
which alone refills its spot. You can set anything else in an empty slot of its color and shape, and
it then has that slot for good. *Junk* is whatever nobody owns and no empty slot takes. Only junk
ever hangs in a neighbor's wind chime, and nothing leaves one.

**Tastes.** Every color, shape and shine starts at 2 peanuts, and a trade moves the trinket's three
halfway to what you paid. She expects their average, in which color counts twice. Each figure is
rounded down to a hundredth of a peanut.

**Errands.** She flies three a day, as long as there's something to fetch, and sets off when you
carry on after a visit or go to bed. She considers what's in its spot, and what went to her nest on
an earlier day. She goes for the best expected reward less effort, and a tie goes to what's first in
the lane's list. Nothing then diverts her. Each site takes a fixed effort that grows with distance,
and so does her nest. A thing in its spot takes a peanut more for each time that you've given it
back.

**Offers.** Cheese is worth 3 peanuts, and the saucer holds 9. An offer either moves both the
trinket and the food, or moves neither. She takes any offer that meets her price, and any at all for
a thing from her nest. Otherwise you get one last offer, for which she comes down by a peanut, and
she leaves if it's lower still. The forecast warns of that, and shows where she would go then.

**Nerve.** Paying 3 or more, or raising an offer, gives her nerve, and with it a higher price.

**Food.** Each morning you get 3 peanuts, and 1 from each neighbor who is missing nothing. The first
return of each thing earns a piece of cheese. Food is spent only on trades and on her youngsters,
who eat a peanut each or one piece of cheese between them. The page says so when you're short.

**Begging.** Paying 3 or more brings her youngsters at dusk, and feeding them brings more, up to
three. Shooing them stops that, but costs the next morning's errand.

**Thefts.** A theft is counted whenever a neighbor's thing leaves its spot. A neighbor who goes to
bed missing something loses a heart.

**Favors.** Once a night, after any youngsters have gone, one neighbor will fetch you a piece in
return for junk. Choose it on their card, and you're shown which junk would go before you agree. N
never asks for one.

- Mrs. Okafor fetches from the wall and her porch, Luis from his café and the pond, and Mr. Bell
  from his shed and the kiln. Each helps only while missing nothing, and with at least one heart.
- The piece has to be nobody's, in its spot, and still needed after counting those on your shelf.
- The price is 3 pieces of junk from your shelf, plus 1 for each theft from that neighbor in this
  game, even if you gave the thing back. What's first in the lane's list goes first, to their chime.
- The piece and the junk move at once, and nothing else changes. So a favor is neither a trade nor a
  theft, uses no food or errand, and teaches her nothing.

**Waving off.** If you wave off junk that she has brought from her nest, however it got there, she
gives up on it. It goes to the chime of the neighbor who fetches from its site, whatever their
hearts and whatever they're missing. She gives up on nothing else, even if what you refuse then
takes all her errands. Waving her off moves only that trinket, so it costs no food, teaches her
nothing, and has no bearing on favors or their prices.

Before you choose, the sill says whose chime a thing from her nest would go to, or why she would
keep it. If it's a spare of a piece on your shelf, it says that she'll keep hers until you've set
yours.

**The end.** You win when every slot has its piece and no neighbor is missing anything, and no move
changes the game after that. You can't lose. There are rosettes for finishing by day 8, for 4 thefts
or fewer, and for losing no hearts. At night the main button goes to bed, unless your shelf would
fill every empty slot. Then it sets those pieces, one a press, in the order of the lane's list.

**Saves.** The browser keeps your game, even through a crash. Games from earlier versions carry on
under today's rules, with their past thefts and refusals counted. A save that's damaged or breaks
the rules is set aside, and the page says so. With none that it can read, the page goes on from one
that an early version left, or else starts afresh.

**Two tabs.** A tab that's behind never undoes play from another. It drops your choice, even of a
new mosaic, and catches up, however long it was away. So a choice that's made as a tab wakes takes a
moment, in which any more are ignored. Her flights take longer in a hidden tab or on a very slow
device.

**The screen.** Adding or taking back food never moves a button. From 320 pixels wide up, the
forecast, the buttons and the notebook's tables are whole, with no scrolling sideways.

## What is proved

The rules above for **Places**, **Tastes**, **Errands**, **Offers**, **Food**, **Thefts**,
**Favors** and **Waving off** are proved, apart from what the next section lists. Most of the claims
are in site/src/rules/game.stet, where those of `Game.play` are grouped under the same names. These
are proved too:

- The game is won exactly when **The end** says, and then stays as it is.
- A move that isn't allowed changes nothing.
- Each trade is remembered with the trinket's look and the food's worth. Nothing else adds to that
  list, and no move changes or removes an entry.
- She chooses by past trades alone. With the same trades, and the same things in the same places, no
  mosaic, pantry, owner or past favor can change her choice. Even the extra effort follows from her
  trades, since a thing in its spot has been given back once for each time that she sold it.
- The worth of a color, shape or shine stays between the least and the most that you've paid for it,
  counting her first guess of 2 as a price. Paying more never leaves it lower than paying less
  would.
- The trade that's picked to explain why she prizes something did raise its worth (story.stet).
- The page saves only after a move or the making of a game, and only the "New mosaic" dialog
  replaces your game. Before it saves, a tab waits for other tabs' news, or checks that it has just
  had it. These claims are in app.stet, and rest on Stet's experimental model of a page.

The proofs cover each move that finishes without an internal error. It's proved that such an error
could come only from five functions that add to the days, the thefts or the food. Where a rule says
that you can do something, that holds until the game is won.

## What is only tested

- What the page says and draws, which move each button makes, the timer that moves the magpie and
  the truth of the forecast are only tested. No test covers the animations.
- **Nerve**, **Begging**, hearts, rosettes and the working out of her price are only tested.
- The effort of each site and of her nest is only tested. So is just how much food you're given,
  though it's proved that each morning brings at least 3 peanuts.
- It's only tested that you can always make an offer below her price, that you can always feed or
  shoo the youngsters, that every favor's price starts at 3, and that each lane has enough pieces.
- Automatic players test that a game can be won even after a muddle, after weeks of waving her off
  or with every favor taken, and that teaching her beats always offering 1 or always offering 4.
- **Saves** are only tested, on real saves from earlier versions, and by checking after each move of
  a whole game that what's saved is the resulting game. The tests see that the game is in `:unsent`,
  the part of Stet's storage that outlasts a crash, but none kills a browser. A save is checked each
  time that it's read, but isn't replayed, so an edited one may be accepted even if it can't be won.
  An older version of the page may set a newer game aside.
- **Two tabs** are only tested, by stalling tabs in Chromium, and it isn't proved that waiting for
  news is enough. A browser has no lock on its storage, so if both tabs move at once, one whole move
  may be lost. Nor can a tab notice a stall that starts in the millisecond that it takes to save, or
  one of under half a second, or longer where all its timers are late, as when it's hidden.
- **The screen** is only tested, on a sample of visits and widths.

## Working on it

    stet test --scripts    # the tests need Chromium
    stet prove
    stet release           # writes the site to site/dist

| In site/src/ | What it holds |
|-|-|
| rules/ | The game, with no page in it. Start at game.stet. Only proofs use outlook.stet, favor_terms.stet and counting.stet. |
| session.stet, news.stet | The saved game, the saucer, the timing of her flights, and the news from other tabs. |
| story.stet, choices.stet, words.stet | What the page says, and what its buttons do. |
| keys.stet, clicks.stet | The shortcuts, and the guards against a held key or a double click. |
| views/, art/ | The parts of the page, and the drawings. |
| whole_page/ | Tests of what spans the page: saves, two tabs, giving up and the screen. |
| samples/ | Real saves from earlier versions, which tests load. |

Any other test goes beside the file that it checks, as views/shelf.tests does, and app.tests plays
whole games. Tests share their page steps in helpers.tests, their games and named trinkets in
rules/sample_games.tests, and their automatic players in rules/players.tests.

The page uses Stet's look, icons, dialog, tabs, toasts, tooltips, shortcuts, data_table and
zoomable. It leaves out extra/sortable, since the shelf has no order, and a piece finds its own
slot.
