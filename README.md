# Trading With a Magpie

A small game in a web page. A magpie brings trinkets to your sill, and you pay her in peanuts and
cheese. Each price teaches her what colors, shapes and shines are worth, and so what to fetch next,
whoever it belongs to. Finish a twelve-piece mosaic, with none of the neighbors missing anything.

    stet run --watch    # serves it at http://127.0.0.1:8080
    stet test
    stet prove
    stet release        # writes the site to site/dist

It's written in Stet, and drawn in HTML and SVG. Stet's pages are experimental, and this one has
been tried only in Chromium.

## How to play

Put food on the saucer, and a dotted line shows where that price would send her. Make the offer, and
then set the trinket in the mosaic or give it back to its owner. P adds a peanut, C adds cheese, and
N does the next thing. The notebook at the bottom has all her sums. The browser keeps your game.

- **Tastes.** Every color, shape and shine starts at 2 peanuts, and a trade moves the trinket's three
  halfway to what you paid. She expects their average, in which color counts twice. Cheese is worth
  3 peanuts, and the saucer holds 9.
- **Errands.** She flies three a day. Effort grows with distance, and by a peanut for each time that
  you've given the thing back, since its owner then watches it.
- **Holding out.** Paying 3 or more, or raising an offer, gives her nerve, and with it a higher
  price. If she refuses, you get one more offer, for which she comes down by a peanut. What she
  doesn't sell goes to her nest, and on a later day she may bring it back for any price.
- **Begging.** Paying 3 or more also brings her youngsters at dusk, and feeding them brings more.
  Shooing them stops that, but costs the next morning's errand.
- **Neighbors.** You get 3 peanuts each morning, and 1 from each neighbor who is missing nothing. The
  others lose a heart. The first return of each thing earns a piece of cheese.
- **The end.** You can't lose. There are rosettes for finishing by day 8, for 4 thefts or fewer, and
  for losing no hearts.

## The rules that it keeps

These are proved of the code in site/src/rules/, for every move that finishes without a panic.

**Every trinket exists in one place, and taking it leaves a gap there.** Each has exactly one place,
and no move makes, loses or alters one. It leaves its spot only when she picks it up, and is back
there only when you return it. She holds one at a time. Each piece of the mosaic suits its slot, has
it to itself, and stays there. Drawing each trinket once, and drawing its gap, are only tested.

**She chooses errands by expected reward against flight effort, using only past trades.** The code
that starts an errand chooses it from just her trades and each trinket's look and effort. It
considers everything that's in its spot, and nothing that it considers has a better reward less
effort. Only an offer changes her list of trades. Learning from a trade moves that trinket's three
features halfway to the price, and no others. Going through the whole list, the averaging, the sizes
of the efforts, and when she can fetch from her nest are only tested.

**A completed trade always transfers both the trinket and the food.** An offer either puts the
trinket on your shelf and takes exactly that food from the pantry, or does neither. Until the game is
won, an offer that you can afford, that fits the saucer and that meets her price always makes a
trade. You have nothing that you didn't trade for, and all the food that you've had is in the pantry,
was paid in a trade or went to the youngsters.

It's also proved that you can't win while a neighbor is missing something.

All the rest is only tested: which trinkets suit a slot, what food is worth and what you can afford,
her nerve and prices, begging, hearts and rosettes, that each lane has enough pieces, that the
forecast comes true, saving, and what the page shows. Automatic players test that a game can be won
even after a muddle, and that teaching her beats always offering 1 or always offering 4.
No test covers the animations.

## The code

| In site/src/ | |
|-|-|
| rules/ | The game, with no page in it. Start at game.stet. |
| session.stet | The saved game, the saucer and the timing of her flights. |
| story.stet, choices.stet, words.stet, keys.stet | What the page says, and what its buttons and keys do. |
| views/ | The parts of the page. |
| art/ | The drawings. |

It uses Stet's look, icons, dialog, tabs, toasts, tooltips, shortcuts, data_table and zoomable. It
leaves out extra/sortable, since the shelf has no order, and a piece finds its own slot.
