// The three rosettes: how you stand while you play, and which you've won at the end.
import ../rules/game { Game }
import ../rules/rosettes { Rosette, fair_day, theft_allowance }
import ../session

table title(rosette: Rosette) -> Str {
  :punctual   => "Ready for the fair"
  :honest     => "Mostly honest"
  :neighborly => "Good neighbor"
}

fn terms(rosette: Rosette) -> Text {
  match rosette {
    :punctual => "Finish by day {fair_day}"
    :honest => "{theft_allowance} thefts or fewer"
    :neighborly => "Lose no hearts"
  }
}

fn standing(rosette: Rosette, state: Game) -> Text {
  match (rosette, rosette.is_in_reach(state)) {
    (:punctual, true) => "Fair on day {fair_day}"
    (:punctual, false) => "Fair missed"
    (:honest, _) => state.thefts.with_noun("theft", "thefts")
    (:neighborly, true) => "No hearts lost"
    (:neighborly, false) => "Feelings hurt"
  }
}

pub view Standings() {
  <ul class="standings" aria-label="Rosettes">
    for rosette in Rosette.all {
      <li
        tabindex="0"
        class.lost={not rosette.is_in_reach(session.now)}
        data-tip="{title(rosette)}: {terms(rosette)}"
      >
        <Ribbon rosette={rosette}/>
        {standing(rosette, session.now)}
      </li>
    }
  </ul>
}

pub view Awards() {
  <ul class="awards">
    for rosette in Rosette.all {
      is_won = rosette.is_in_reach(session.now)
      <li class.lost={not is_won}>
        <Ribbon rosette={rosette}/>
        <b>{title(rosette)}</b>
        <small class="muted">
          if is_won { "Won" } else { "Missed" }
        </small>
      </li>
    }
  </ul>
}

table tint(rosette: Rosette) -> Literal {
  :punctual   => "tint-red"
  :honest     => "tint-blue"
  :neighborly => "tint-gold"
}

view Ribbon(rosette: Rosette) {
  <svg class="thumbnail" viewBox="-14 -12 28 28" aria-hidden="true">
    <g class={tint(rosette)}>
      <path class="tails" d="M-5 3L-9 14-5 12.5-2.5 15.5 0 7 2.5 15.5 5 12.5 9 14 5 3Z"/>
      for turn in 0..12 {
        <circle class="frill" cy="-7" r="2.6" transform="translate(0 -2) rotate({turn * 30})"/>
      }
      <circle class="frill" cy="-2" r="7"/>
      <circle class="boss" cy="-2" r="4.6"/>
    </g>
  </svg>
}
