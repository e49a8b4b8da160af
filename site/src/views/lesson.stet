// What the trade in hand teaches her, and what she'll fetch because of it.
import ../art/trinket_art { Swatch, Thumbnail }
import ../rules/forecast { Plan, Shift }
import ../rules/needs { Verdict }
import ../session
import ../words

pub view Lesson() {
  live shifts = forecast.lesson(session.now, session.saucer)
  live possible_plans =
    forecast.possible_saucers(session.now).map(saucer => forecast.plan(session.now, saucer))

  if @shifts.is_empty() and session.plan.target is none { return }
  <div class="lesson">
    if not @shifts.is_empty() {
      <ul aria-label="What she thinks these are worth">
        for shift in @shifts { <Change shift={shift}/> }
      </ul>
    }
    // The plan for every offer lies unseen under this one. That keeps room for the tallest, so the
    // buttons below stay still as the saucer changes.
    <div class="plans">
      <div><Caption plan={session.plan}/></div>
      for index, plan in @possible_plans key index {
        <div class="unseen"><Caption plan={plan}/></div>
      }
    </div>
  </div>
}

view Caption(plan: Plan) {
  if plan.target is some(target) {
    trinket = session.now.goods.trinkets[target.trinket]
    <div class="plan">
      <Thumbnail trinket={trinket}/>
      <p>
        <small>
          match plan.premise {
            :she_leaves => "That’s too low. She’ll leave, and then go after"
            :she_accepts => "If she accepts, she’ll go after"
            else => "Next, she’ll go after"
          }
        </small>
        <strong>{words.a(trinket)}</strong>
      </p>
      <VerdictBadge verdict={target.verdict}/>
    </div>
  } else if plan.premise == :she_leaves {
    <small class="plan">"That’s too low. She’ll leave, with nothing else to fetch just now."</small>
  } else if plan.premise != :no_offer_yet {
    <small class="plan">"There’s nothing else for her to fetch just now."</small>
  } else {
    <small class="plan">
      "That’s what she thinks such things are worth, in peanuts. Add food to see what it would teach her."
    </small>
  }
}

view Change(shift: Shift) {
  <li>
    <Swatch feature={shift.feature}/>
    <p>
      <small>{shift.feature.word()}</small>
      <span class="figures">
        {words.figure(shift.before)}
        if shift.after != shift.before { " → " <b>{words.figure(shift.after)}</b> }
      </span>
    </p>
  </li>
}

// A spare isn't worth teaching her to fetch, so it's marked as junk is.
pub view VerdictBadge(verdict: Verdict) {
  match verdict {
    :piece => <span class="badge success">"Fits"</span>
    :spare | :junk => <span class="badge">"Junk"</span>
    :owned => <span class="badge danger">"A neighbor’s"</span>
  }
}
