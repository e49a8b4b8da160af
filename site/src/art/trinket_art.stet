// Drawings of the trinkets. Each is centered on the origin, and is about 24 units across.
import ../rules/looks { Color, Feature, Shape }
import ../rules/trinkets { Kind, Trinket }

table outline(kind: Kind) -> Str {
  :block             => "M-8-9H8L9-8V8L8 9H-8L-9 8V-8Z"
  :tile              => "M-9-9H9V6L6 9H-9Z"
  :foil              => "M-9-9L-3-8 2-10 9-8 8-2 10 3 8 9 2 8-3 10-9 8-8 2-10-3Z"
  :button or :marble => "M0-9.5a9.5 9.5 0 1 0 .01 0Z"
  :bottle_cap        => "M0-10L2.6-8.2 5.9-8.1 7-5 9.5-3.1 8.6 0 9.5 3.1 7 5 5.9 8.1 2.6 8.2 0 10-2.6 8.2-5.9 8.1-7 5-9.5 3.1-8.6 0-9.5-3.1-7-5-5.9-8.1-2.6-8.2Z"
  :shard             => "M0-12L5-5 9 4 3 10-5 9-9 2Z"
  :glass             => "M0-12Q10-1 8 5Q6 10 0 10Q-6 10-8 5Q-10-1 0-12Z"
  :crystal           => "M0-12L9 3 4 10H-4L-9 3Z"
  :crayon            => "M-1-12H1L4-7V12H-4V-7Z"
  :bead              => "M-3-12H3Q6 0 3 12H-3Q-6 0-3-12Z"
  :tinsel            => "M-2-12L4-11 2-7 5-4 2-1 5 3 2 6 4 10 1 12-4 11-2 7-5 4-2 1-5-3-2-6-4-9Z"
  :door_key          => "M0-13a5.5 5.5 0 0 1 1.7 10.7V5H6V8H4V10H6V13H-1.7V-2.3A5.5 5.5 0 0 1 0-13ZM0-10a2.3 2.3 0 1 0 .01 0Z"
  :shed_key          => "M-3-13H3L6-10V-5L2.5-2V1L4 3 2 5 4 7 2 9 3 11 0 13-2.5 11V-2L-6-5V-10ZM0-11a1.8 1.8 0 1 0 .01 0Z"
  :teaspoon          => "M0-13C6-13 6.5-4 1.3-2L2.3 11Q0 15-2.3 11L-1.3-2C-6.5-4-6-13 0-13Z"
  :sugar_spoon       => "M0-13C8-13 7.5-3 1.3-2V7Q5 11 0 13.5Q-5 11-1.3 7V-2C-7.5-3-8-13 0-13Z"
  :earring           => "M0-6L7 5 0 13-7 5ZM0-13a3.5 3.5 0 1 0 .01 0ZM0-11.5a2 2 0 1 0 .01 0Z"
  :ring              => "M0-6a8.5 8.5 0 1 0 .01 0ZM0-2.8a5.3 5.3 0 1 0 .01 0ZM-3-12H3L5-9.5 0-6-5-9.5Z"
  :die               => "M-5-9H5Q9-9 9-5V5Q9 9 5 9H-5Q-9 9-9 5V-5Q-9-9-5-9Z"
  :watch             => "M0-7.5a9.5 9.5 0 1 0 .01 0ZM0-13.5a3 3 0 1 0 .01 0ZM0-12a1.5 1.5 0 1 0 .01 0Z"
  :stamp             => "M-9-9q2.25 2 4.5 0 2.25 2 4.5 0 2.25 2 4.5 0 2.25 2 4.5 0-2 2.25 0 4.5-2 2.25 0 4.5-2 2.25 0 4.5-2 2.25 0 4.5-2.25-2-4.5 0-2.25-2-4.5 0-2.25-2-4.5 0-2.25-2-4.5 0 2-2.25 0-4.5 2-2.25 0-4.5 2-2.25 0-4.5 2-2.25 0-4.5Z"
}

// The part that's drawn in a paler tint.
table facet(kind: Kind) -> Str {
  :block or :stamp          => "M-6-6H6V6H-6Z"
  :tile                     => "M0-7Q2-2 7 0Q2 2 0 7Q-2 2-7 0Q-2-2 0-7Z"
  :foil                     => "M-7-7L1-3-3 2ZM7-5L6 6 1 1ZM-6 6L-1 3 1 7Z"
  :marble                   => "M-8 2C-3-8 2 4 8-3C4 9-2-2-8 2Z"
  :bottle_cap               => "M0-5.5a5.5 5.5 0 1 0 .01 0Z"
  :shard                    => "M-7 0Q0-3 6 0L7.5 3.5Q0 0-7.5 3.5Z"
  :glass                    => "M0-5Q5 2 4 5Q0 8-4 5Q-5 2 0-5Z"
  :crystal                  => "M0-11L3.5 3H-3.5Z"
  :crayon                   => "M-3.5-3H3.5V8H-3.5Z"
  :bead                     => "M-4-2H4V2H-4ZM-3.2-8H3.2V-6H-3.2ZM-3.2 6H3.2V8H-3.2Z"
  :earring                  => "M0-3L3 5 0 10-3 5Z"
  :ring                     => "M-2.5-11.5H2.5L4-9.5 0-7-4-9.5Z"
  :teaspoon or :sugar_spoon => "M0-11a2.8 3.6 0 1 0 .01 0Z"
  :watch                    => "M0-5a7 7 0 1 0 .01 0Z"
  :button or :tinsel or :door_key or :shed_key or :die => ""
}

table engraving(kind: Kind) -> Str {
  :block    => "M-3.5 4L0-4 3.5 4M-2 1.5H2"
  :button   => "M0-6.5a6.5 6.5 0 1 0 .01 0M-2-2L2 2M2-2L-2 2"
  :crystal  => "M-9 3H9M-3.5 3L-1 10M3.5 3L1 10"
  :tinsel   => "M-2-6L2-7M-2 1L2-1M-2 7L2 6"
  :die      => "M-4.5-5.5a1 1 0 1 0 .01 0M0-1a1 1 0 1 0 .01 0M4.5 3.5a1 1 0 1 0 .01 0"
  :shed_key => "M-.5 0V9"
  :watch    => "M0-3V2L3 4"
  :stamp    => "M-5 4L-1-2 2 2 3 0 5 4"
  else      => ""
}

// The plainest thing of each shape, whose outline stands for that shape.
table example_of(shape: Shape) -> Kind {
  :square  => :block
  :round   => :marble
  :pointed => :glass
  :long    => :bead
}

pub view Drawing(trinket: Trinket) {
  <g class="trinket tint-{trinket.color.name}">
    <path class="body" d={outline(trinket.kind)}/>
    <path class="facet" d={facet(trinket.kind)}/>
    <path class="engraving" d={engraving(trinket.kind)}/>
    match trinket.kind.shine {
      :dull => <path class="dust" d={outline(trinket.kind)}/>
      :glossy => <path class="gloss" d={gloss(trinket.kind.shape)}/>
      :sparkly => <g transform="translate(6 -7)"><Sparkle/></g>
    }
  </g>
}

table gloss(shape: Shape) -> Str {
  :square  => "M3-6.5H6.5V-3"
  :round   => "M-6-2Q-5-5.5-2-6"
  :pointed => "M-5 1Q-4-3-1.5-6.5"
  :long    => "M-1.5-9.5Q-2.2-7-2-5"
}

pub view Sparkle() {
  <path class="sparkle" d="M0-6Q1-1 6 0Q1 1 0 6Q-1 1-6 0Q-1-1 0-6Z"/>
}

// The mark that a trinket leaves where it used to be.
pub view Gap(trinket: Trinket) { <path class="gap" d={outline(trinket.kind)}/> }

pub view Blank(color: Color, shape: Shape) {
  <path class="blank tint-{color.name}" d={outline(example_of(shape))}/>
}

// A trinket to put beside its name.
pub view Thumbnail(trinket: Trinket) {
  <svg class="thumbnail" viewBox="-14 -14 28 28" aria-hidden="true">
    <Drawing trinket={trinket}/>
  </svg>
}

// A sample of one color, shape or shine.
pub view Swatch(feature: Feature) {
  <svg class="thumbnail" viewBox="-14 -14 28 28" aria-hidden="true">
    match feature {
      :color(color) => <path class="body tint-{color.name}" d="M-10-3Q-9-11 0-9T10-1T3 9T-10-3Z"/>
      :shape(shape) => <path class="sample" d={outline(example_of(shape))}/>
      :shine(shine) => {
        <circle r="10.5" fill="#6f6a62"/>
        if shine == :glossy { <path class="gloss" d={gloss(:round)}/> }
        if shine == :sparkly { <g transform="scale(1.4)"><Sparkle/></g> }
      }
    }
  </svg>
}
