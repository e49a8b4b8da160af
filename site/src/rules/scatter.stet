// Scatters a new game's trinkets about the lane.
import random { Rng }
import ./lane { Site }
import ./looks { Color, Shape }
import ./mosaic { Pattern }
import ./trinkets { Kind, Trinket }

pub const spots_per_site = 6

// There are this many more pieces for the mosaic than it needs, besides any that turn up by chance.
const spare_count = 5

// The first of these is the tile that the magpie brings on the first morning.
const fixtures: List<Trinket> = [
  Trinket { kind: :tile, color: :blue, site: :wall },
  Trinket { kind: :door_key, color: :gold, site: :porch },
  Trinket { kind: :earring, color: :red, site: :porch },
  Trinket { kind: :ring, color: :silver, site: :porch },
  Trinket { kind: :teaspoon, color: :silver, site: :cafe },
  Trinket { kind: :sugar_spoon, color: :blue, site: :cafe },
  Trinket { kind: :die, color: :red, site: :cafe },
  Trinket { kind: :shed_key, color: :green, site: :shed },
  Trinket { kind: :watch, color: :gold, site: :shed },
  Trinket { kind: :stamp, color: :blue, site: :shed },
]

data Scrap { kind: Kind, color: Color }

// The trinkets come site by site, so a trinket's position also says which spot is its own.
pub fn scatter(pattern: Pattern, seed: Int) -> List<Trinket> {
  var rng = random.new(seed)
  var scraps = make_scraps(edit rng, pattern)
  var scattered = List<Trinket>()
  for site in Site.all {
    here = fixtures.filter(trinket => trinket.site == site)
    scattered.extend(here)
    for _ in here.size..spots_per_site {
      scrap = scraps.pop() else panic("there's a scrap for every free spot")
      scattered.push(Trinket { kind: scrap.kind, color: scrap.color, site })
    }
  }

  scattered
}

fn make_scraps(edit rng: Rng, pattern: Pattern) -> List<Scrap> {
  needed = pattern.slots()[1..]
  var scraps = List<Scrap>()
  for slot in rng.sample(needed, spare_count) + needed {
    scraps.push(Scrap { kind: scrap_kind(edit rng, slot.shape), color: slot.color })
  }

  while scraps.size < Site.all.size * spots_per_site - fixtures.size {
    shape = pick(edit rng, Shape.all)
    scraps.push(Scrap { kind: scrap_kind(edit rng, shape), color: pick(edit rng, Color.all) })
  }

  rng.shuffle(edit scraps)
  scraps
}

fn scrap_kind(edit rng: Rng, shape: Shape) -> Kind {
  pick(edit rng, Kind.all.filter(kind => kind.owner is none and kind.shape == shape))
}

fn pick<T: Copy>(edit rng: Rng, items: [T]) -> T { items[rng.below(items.size)] }
