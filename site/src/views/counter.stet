// The panel beside the window, where the story is told and you make your offers.
import icons { Icon }
import ../art/food_art { Cheese, Peanut }
import ../choices { Choice }
import ../clicks
import ../rules/food { Food }
import ../session
import ../story
import ./lesson { Lesson }
import ./prizes { Awards }

pub view Counter(on.restart) {
  live passage = story.tell(session.now)

  <section class="counter sheet" aria-label="On the sill">
    <div class="story" role="status">
      <h2>{@passage.heading}</h2>
      <p>{@passage.body}</p>
    </div>
    if session.now.is_won() {
      <Awards/>
      <div class="buttons">
        // A double click on the winning move would otherwise cover the ending with a dialog.
        <button
          class="primary"
          autofocus
          on.click={if not clicks.is_repeat(event) { on.restart() }}
        >
          "Start another mosaic"
        </button>
      </div>
    } else {
      <Lesson/>
      <Pantry/>
      <Buttons/>
    }
  </section>
}

view Pantry() {
  live pantry = session.now.goods.pantry

  <div class="pantry">
    <Jar
      name="peanut"
      morsel={Food { peanuts: 1 }}
      stock={@pantry.peanuts}
      served={session.saucer.peanuts}
    >
      <Peanut/>
    </Jar>
    <Jar
      name="cheese"
      morsel={Food { cheese: 1 }}
      stock={@pantry.cheese}
      served={session.saucer.cheese}
    >
      <Cheese/>
    </Jar>
  </div>
}

view Jar(name: Str, morsel: Food, stock: Int, served: Int, children: view()) {
  <div class="jar jar-{name}">
    <button
      class="add"
      aria-label="Add {name}"
      disabled={not session.can_add(morsel)}
      on.click={session.add(morsel)}
    >
      <svg class="thumbnail" viewBox="-14 -14 28 28" aria-hidden="true">children()</svg>
      <span>"Add {name}"<small>"worth {morsel.value()} · {stock - served} left"</small></span>
    </button>
    <button
      class="icon"
      aria-label="Take back {name}"
      disabled={served == 0}
      on.click={session.take_back(morsel)}
    >
      <Icon name={icons.minus}/>
    </button>
  </div>
}

view Buttons() {
  var last_press_ms = 0.0
  live main = choices.main_choice(session.now, session.saucer)
  live is_ready = @main is some(choice) and session.now.allows(choice.move)

  fn press(choice: Choice?, event: PointerEvent) {
    // Each press gives these buttons their next choice, which a double click would make unseen.
    if clicks.is_quick_repeat(event, @last_press_ms) { return }
    @last_press_ms = event.time_stamp
    if choice is some(chosen) { session.play(chosen.move) }
    Window.focus("main-choice")
  }

  <div class="buttons">
    // This is never `disabled`, so that it keeps the focus from one stage to the next.
    <button
      id="main-choice"
      class="primary"
      aria-disabled={not @is_ready}
      on.click={press(@main, event)}
    >
      {@main?.label else "She’s on the wing…"}
    </button>
    if choices.other_choice(session.now) is some(other) {
      <button on.click={press(other, event)}>{other.label}</button>
    }
  </div>
}
