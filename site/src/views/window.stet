// The view from the window, with every trinket that's out of doors.
import ../art/chimes
import ../art/houses { Houses, Windows }
import ../art/landscape
import ../art/layout
import ../art/trinket_art { Drawing, Gap }
import ../rules/lane { Neighbor }
import ../rules/trinkets { Place, Trinket }
import ../session
import ../words
import ./sill

pub view WindowView() {
  <svg
    class="scene at-{words.time_of_day(session.now).name}"
    viewBox="0 0 {layout.width} {layout.height}"
    role="img"
    aria-label="Rowan Lane, seen from your window"
  >
    <landscape.Sky/>
    <landscape.Hills/>
    <Houses/>
    <landscape.LaneAndWall/>
    <rect class="darkness" width={layout.width} height={layout.height}/>
    <landscape.Stars/>
    <Windows/>
    for id, trinket in session.now.goods.trinkets key id {
      <Spot id={id} trinket={trinket} place={session.now.goods.places[id]}/>
    }
    for neighbor in Neighbor.all { <Chime neighbor={neighbor}/> }
    <sill.Hoard/>
    <landscape.Sill/>
    <sill.Saucer/>
    <sill.Wares/>
    <sill.Beggars/>
    <sill.Route/>
    <sill.Magpie/>
  </svg>
}

view Spot(id: Size, trinket: Trinket, place: Place) {
  <g
    class="spot"
    transform="{layout.spot(id, trinket.site).translation()} scale(1.2)"
    data-tip={words.whereabouts(trinket, place)}
  >
    <circle r="16" class.halo={place == :home}/>
    if place == :home { <Drawing trinket={trinket}/> } else { <Gap trinket={trinket}/> }
  </g>
}

view Chime(neighbor: Neighbor) {
  live hanging = session.now.goods.at(:chime(neighbor))
  (bar, reach) = layout.chime(neighbor)

  <g class="chime chime-{neighbor.name}" transform={bar.translation()}>
    <chimes.Frame count={@hanging.size} reach={reach}/>
    for position, id in @hanging key id {
      trinket = session.now.goods.trinkets[id]
      <g
        transform="{chimes.hook(position).translation()} scale(.8)"
        data-tip="{words.capitalized(words.place_name(:chime(neighbor)))}: {trinket.title()}"
      >
        <Drawing trinket={trinket}/>
      </g>
    }
  </g>
}
