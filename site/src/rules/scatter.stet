// Scatters a new game's trinkets about the lane.
import random { Rng }
import ./lane { Site }
import ./looks { Color, Shape }
import ./mosaic { Pattern }
import ./trinkets { Kind, Trinket }

pub const spots_per_site = 6

// The first of these is the tile that the magpie brings on the first morning.
const fixtures: List<Trinket> = [
  Trinket { kind: :tile, color: :blue, site: :wall },
  Trinket { kind: :door_key, color: :gold, site: :porch },
  Trinket { kind: :earring, color: :green, site: :porch },
  Trinket { kind: :ring, color: :silver, site: :porch },
  Trinket { kind: :teaspoon, color: :silver, site: :cafe },
  Trinket { kind: :sugar_spoon, color: :gold, site: :cafe },
  Trinket { kind: :die, color: :red, site: :cafe },
  Trinket { kind: :shed_key, color: :silver, site: :shed },
  Trinket { kind: :watch, color: :gold, site: :shed },
  Trinket { kind: :stamp, color: :blue, site: :shed },
]

data Scrap { kind: Kind, color: Color }

// The trinkets come site by site, so a trinket's position also says which spot is its own.
pub fn scatter(pattern: Pattern, seed: Int) -> List<Trinket> {
  var rng = random.new(seed)
  var scraps = make_scraps(edit rng, pattern)
  var scattered = List<Trinket>()
  for site in Site.all {
    here = fixtures.filter(trinket => trinket.site == site)
    scattered.extend(here)
    for _ in here.size..spots_per_site {
      scrap = scraps.pop() else panic("there's a scrap for every free spot")
      scattered.push(Trinket { kind: scrap.kind, color: scrap.color, site })
    }
  }

  scattered
}

fn make_scraps(edit rng: Rng, pattern: Pattern) -> List<Scrap> {
  needs = pattern.slots().map(slot => (slot.color, slot.shape))
  var scraps = List<Scrap>()
  for (color, shape) in needs[1..] { scraps.push(make_scrap(edit rng, color, shape)) }

  // There's a spare for each sort of piece, and the rest is junk in the colors that aren't needed.
  for (color, shape) in Set.of(needs) { scraps.push(make_scrap(edit rng, color, shape)) }
  junk_colors = Color.all.filter(color => not needs.any(need => need.0 == color))
  while scraps.size < Site.all.size * spots_per_site - fixtures.size {
    shape = pick(edit rng, Shape.all)
    color = pick(edit rng, junk_colors)
    scraps.push(make_scrap(edit rng, color, shape))
  }

  rng.shuffle(edit scraps)
  scraps
}

fn make_scrap(edit rng: Rng, color: Color, shape: Shape) -> Scrap {
  kinds = Kind.all.filter(kind => kind.owner is none and kind.shape == shape)
  Scrap { kind: pick(edit rng, kinds), color }
}

fn pick<T: Copy>(edit rng: Rng, items: [T]) -> T { items[rng.below(items.size)] }
