// What the trade in hand teaches her, and what she'll fetch because of it.
import ../art/trinket_art { Swatch, Thumbnail }
import ../rules/food { Food }
import ../rules/forecast { Shift }
import ../rules/needs { Verdict }
import ../session
import ../words

pub view Lesson() {
  live shifts = forecast.lesson(session.now, session.saucer)

  if @shifts.is_empty() and session.plan is none { return }
  <div class="lesson">
    if not @shifts.is_empty() {
      <ul aria-label="What she thinks these are worth">
        for shift in @shifts { <Change shift={shift}/> }
      </ul>
    }
    // The plan for every offer lies unseen under this one. That keeps room for the tallest, so the
    // buttons below stay still as the saucer changes.
    <div class="plans">
      <div><Plan saucer={session.saucer}/></div>
      for saucer in forecast.possible_saucers(session.now) key saucer.value() {
        <div class="unseen"><Plan saucer={saucer}/></div>
      }
    </div>
  </div>
}

view Plan(saucer: Food) {
  live is_bargaining = session.now.stage is :bargaining(_, _)
  live would_leave = forecast.would_leave(session.now, saucer)

  if forecast.next_errand(session.now, saucer) is some(errand) {
    trinket = session.now.goods.trinkets[errand.trinket]
    planned_from = forecast.starting_point(session.now, saucer)
    <div class="plan">
      <Thumbnail trinket={trinket}/>
      <p>
        <small>
          if @would_leave {
            "That’s too low. She’ll leave, and then go after"
          } else if @is_bargaining {
            "If she accepts, she’ll go after"
          } else {
            "Next, she’ll go after"
          }
        </small>
        <strong>{words.a(trinket)}</strong>
      </p>
      <VerdictBadge verdict={needs.verdict(planned_from, errand.trinket)}/>
    </div>
  } else if @would_leave {
    <small class="plan">"That’s too low. She’ll leave, with nothing else to fetch just now."</small>
  } else if saucer.value() > 0 or not @is_bargaining {
    <small class="plan">"There’s nothing else for her to fetch just now."</small>
  } else {
    <small class="plan">
      "That’s what she thinks such things are worth, in peanuts. Add food to see what it would teach her."
    </small>
  }
}

view Change(shift: Shift) {
  <li>
    <Swatch feature={shift.feature}/>
    <p>
      <small>{shift.feature.word()}</small>
      <span class="figures">
        {words.figure(shift.before)}
        if shift.after != shift.before { " → " <b>{words.figure(shift.after)}</b> }
      </span>
    </p>
  </li>
}

// A spare isn't worth teaching her to fetch, so it's marked as junk is.
pub view VerdictBadge(verdict: Verdict) {
  match verdict {
    :piece => <span class="badge success">"Fits"</span>
    :spare | :junk => <span class="badge">"Junk"</span>
    :owned => <span class="badge danger">"A neighbor’s"</span>
  }
}
