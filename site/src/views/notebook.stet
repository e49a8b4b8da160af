// Your notes on the magpie: what she values, what she has learned to do, and her sums.
import widgets/tabs
import ../art/trinket_art { Swatch }
import ../rules/begging
import ../rules/haggling { max_nerve }
import ../rules/looks { Color, Feature, Shape, Shine }
import ../rules/tastes { Tastes, first_guess, top_worth }
import ../session
import ../words
import ./tables

table Leaf | title: Str {
  plans    | "Her shortlist"
  trades   | "Past trades"
  lane     | "The lane"
}

pub view Notebook() {
  var leaf = Leaf.plans

  <section class="notebook sheet">
    <div class="page">
      <h2>"What you’ve taught her"</h2>
      <p class="muted">
        "Everything starts at 2 peanuts. Each trade moves the trinket’s color, shape and shine "
        "halfway to what you paid."
      </p>
      <div class="tastes">
        <Bars features={Color.all.map(color => Feature.color(color))}/>
        <Bars
          features={
            Shape.all.map(shape => Feature.shape(shape))
              + Shine.all.map(shine => Feature.shine(shine))
          }
        />
      </div>
      <Habits/>
    </div>
    <div class="page">
      <tabs.Tabs
        id="notes"
        aria-label="Notes"
        items={Leaf.all}
        selected={@leaf}
        on.select={@leaf = value}
      >
        view label(item) { {item.title} }
      </tabs.Tabs>
      <tabs.Panel id="notes">
        match @leaf {
          :plans => <tables.Shortlist/>
          :trades => <tables.Ledger/>
          :lane => <tables.Inventory/>
        }
      </tabs.Panel>
    </div>
  </section>
}

view Bars(features: [Feature]) {
  live beliefs = Tastes(session.now.goods.trades)

  <ul>
    for feature in features key feature.word() {
      worth = @beliefs.worth(feature)
      <li class="taste-{feature.word()}">
        <Swatch feature={feature}/>
        <span>{feature.word()}</span>
        <svg class="bar" viewBox="0 0 {top_worth} 10" preserveAspectRatio="none" aria-hidden="true">
          <rect class.prized={worth > first_guess} y="1" width={worth} height="8"/>
          <path d="M{first_guess} 0V10"/>
        </svg>
        <b>{words.figure(worth)}</b>
      </li>
    }
  </ul>
}

view Habits() {
  live nerve = haggling.nerve(session.now.goods.trades)
  live beggars = begging.beggars(session.now.softness)

  <div class="habits">
    <div>
      <h3>"Nerve: {@nerve} of {max_nerve}"</h3>
      <p class="muted">
        "The more she has, the more she holds out for. "
        if @nerve < max_nerve {
          "It grows when you pay 3 or more, or raise an offer. "
        } else {
          "It’s at its limit. "
        }
        "It shrinks when you stand firm and she gives in."
      </p>
    </div>
    <div>
      <h3>"Beggars at dusk: {@beggars}"</h3>
      <p class="muted">
        if @beggars < begging.brood_size {
          "Every third trade of 3 or more brings another youngster, and feeding them brings more. "
        } else {
          "That’s her whole brood. "
        }
        "Shoo them, and she starts again from none."
      </p>
    </div>
  </div>
}
