// The parts of the view that move: the magpie, and what's on the sill or in her nest.
import ../art/birds
import ../art/food_art { Cheese, Peanut }
import ../art/layout { Point }
import ../art/trinket_art { Drawing }
import ../rules/game { Game }
import ../rules/needs { Verdict }
import ../session

// Where she is, or is heading. The style sheet slides her from one pose to the next.
data Pose { at: Point, size: F64, faces_right: Bool = false, manner: Manner }

type Manner = flying | waiting | sulking | eating | roosting

fn pose_of(state: Game) -> Pose {
  if state.is_won() { return on_sill(:waiting) }
  match state.stage {
    :flying_out(id) => {
      hovering_by(layout.destination(id, state.goods.trinkets[id].site, state.goods.places[id]))
    }
    :flying_back(id) => {
      from = layout.spot(id, state.goods.trinkets[id].site)
      Pose { ..on_sill(:flying), faces_right: from.x < layout.perch.x }
    }
    :bargaining(_, none) => on_sill(:waiting)
    :bargaining(_, some(_)) => on_sill(:sulking)
    :traded(_) => on_sill(:eating)
    :flown_off(_) | :begging(_) | :night(_) => {
      Pose { at: Point { x: layout.nest.x + 38, y: layout.nest.y }, size: 0.3, manner: :roosting }
    }
  }
}

fn on_sill(manner: Manner) -> Pose { Pose { at: layout.perch, size: 1.1, manner } }

// She stops short of the spot, so that her beak is over it.
fn hovering_by(spot: Point) -> Pose {
  faces_right = spot.x > layout.perch.x
  at = Point { x: spot.x + if faces_right { -34 } else { 34 }, y: spot.y + 22 }
  Pose { at, size: 0.32, faces_right, manner: :flying }
}

pub view Magpie() {
  live pose = pose_of(session.now)

  <g
    class="magpie is-{@pose.manner.name}"
    style.transform="translate({@pose.at.x}px, {@pose.at.y}px) scale({@pose.size})"
    style.transition-duration="{session.flight_time.ms()}ms"
  >
    <g transform={if @pose.faces_right { "scale(-1 1)" } else { "scale(1 1)" }}>
      <g class="on-foot"><birds.Standing/></g>
      <g class="in-air">
        <birds.Flying>
          if session.now.stage is :flying_back(id) {
            <g transform="scale(2.8)"><Drawing trinket={session.now.goods.trinkets[id]}/></g>
          }
        </birds.Flying>
      </g>
    </g>
  </g>
}

table route_class(verdict: Verdict) -> Literal {
  :piece          => "to-piece"
  :spare or :junk => "to-junk"
  :owned          => "to-owned"
}

// A dotted line from the magpie to the next thing that she has her eye on.
pub view Route() {
  target = session.plan.target else return
  pose = pose_of(session.now)
  (from_x, from_y) = (F64(pose.at.x) - 40.0 * pose.size, F64(pose.at.y) - 130.0 * pose.size)
  site = session.now.goods.trinkets[target.trinket].site
  to = layout.destination(target.trinket, site, target.place)

  <g class="route {route_class(target.verdict)}">
    <path d="M{from_x} {from_y}C{from_x} {from_y - 90.0} {to.x} {to.y - 110} {to.x} {to.y - 25}"/>
    <circle cx={to.x} cy={to.y} r="24"/>
  </g>
}

pub view Beggars() {
  :begging(count) = session.now.stage else return

  for i in 0..count {
    <g transform="translate({510 + i * 135} {620 - i % 2 * 6})">
      <g class="youngster" style.animation-delay="{i * -270}ms"><birds.Youngster/></g>
    </g>
  }
}

pub view Wares() {
  manner = pose_of(session.now).manner

  if session.now.stage.held() is some(id) and manner != :flying {
    // When she holds out, she drags the trinket toward her.
    <g
      class="wares"
      style.transform="translate({if manner == :sulking { 590 } else { 508 }}px, 586px)"
    >
      <ellipse cy="32" rx="32" ry="6" fill="#6b4a26" opacity=".2"/>
      <g transform="rotate(-8) scale(3)"><Drawing trinket={session.now.goods.trinkets[id]}/></g>
    </g>
  }
}

const peanut_pile = [
  (0, -6), (-34, -8), (34, -8), (-62, -13), (62, -13), (-18, -22), (18, -22), (-46, -27), (46, -27),
]

const cheese_pile = [(0, -30), (-46, -28), (46, -28)]

pub view Saucer() {
  <g class="saucer" transform="translate(330 610)">
    <ellipse cy="14" rx="84" ry="12" fill="#6b4a26" opacity=".2"/>
    <path d="M-96-4Q-70 20 0 20T96-4Z" fill="#d6e0e4"/>
    <ellipse cy="-4" rx="96" ry="17" fill="#fff" stroke="#5d8fb0" stroke-width="3"/>
    <ellipse cy="-3" rx="56" ry="8" fill="#e9eff1"/>
    for i, (x, y) in cheese_pile[..session.saucer.cheese] key i {
      <g transform="translate({x} {y}) scale(2.1)"><g class="morsel cheese"><Cheese/></g></g>
    }
    for i, (x, y) in peanut_pile[..session.saucer.peanuts] key i {
      <g transform="translate({x} {y}) scale(1.45)"><g class="morsel peanut"><Peanut/></g></g>
    }
  </g>
}

pub view Hoard() {
  live hoard = session.now.goods.find(place => place is :nest(_))

  <g class="hoard" transform={layout.nest.translation()}>
    for i, id in @hoard key id {
      trinket = session.now.goods.trinkets[id]
      <g
        transform="translate({i % 3 * 17 - 24} {-4 - i / 3 * 6}) scale(.85)"
        data-tip="In her nest: {trinket.title()}"
      >
        <Drawing trinket={trinket}/>
      </g>
    }
  </g>
}
