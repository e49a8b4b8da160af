// A card for each neighbor, with how they feel, what they're missing and what they could fetch.
import icons { Icon }
import ../art/portraits { Portrait }
import ../art/trinket_art { Thumbnail }
import ../rules/lane { Neighbor }
import ../rules/neighbors { max_hearts }
import ../rules/trinkets { Kind }
import ../session
import ../words
import ./asking { Terms }

table complaint(kind: Kind) -> Str {
  :door_key    => "I had to climb in the window. At my age!"
  :earring     => "I can’t go to choir lopsided."
  :ring        => "I only took it off to knead the dough."
  :teaspoon    => "Table two is stirring with a breadstick."
  :sugar_spoon => "That spoon was my grandmother’s!"
  :die         => "I’ve lost six games of backgammon."
  :shed_key    => "My sandwiches are locked in that shed."
  :watch       => "Is it teatime? I’ve no way of knowing."
  :stamp       => "Forty years I looked for that stamp."
  else         => "Now where has that got to?"
}

table small_talk(neighbor: Neighbor, is_friendly: Bool) -> Str {
  :okafor | true  => "What a handsome bird you have there."
  :okafor | false => "I’m counting my things, dear. Twice."
  :luis   | true  => "Your friend keeps eyeing my tables."
  :luis   | false => "No birds. And no friends of birds."
  :bell   | true  => "One for sorrow, my mother used to say."
  :bell   | false => "I’m thinking of getting a cat."
}

pub view Neighborhood() {
  <section class="neighborhood" aria-label="The neighbors">
    for neighbor in Neighbor.all { <Card neighbor={neighbor}/> }
  </section>
}

view Card(neighbor: Neighbor) {
  live missed = neighbors.missed_by(session.now.goods, neighbor)
  live hearts = session.now.goodwill.hearts(neighbor)

  <article class="sheet neighbor-{neighbor.name}" class.worried={not @missed.is_empty()}>
    <div class="who">
      <Portrait neighbor={neighbor} is_worried={not @missed.is_empty()}/>
      <div><h2>{neighbor.title}</h2><Hearts count={@hearts}/></div>
    </div>
    <q>
      if @missed.first() is some(id) {
        {complaint(session.now.goods.trinkets[id].kind)}
      } else {
        {small_talk(neighbor, @hearts == max_hearts)}
      }
    </q>
    for id in @missed {
      trinket = session.now.goods.trinkets[id]
      <p class="missing">
        <Thumbnail trinket={trinket}/>
        "{words.capitalized(trinket.title())}, {words.place_name(session.now.goods.places[id])}"
      </p>
    }
    <Terms neighbor={neighbor}/>
  </article>
}

view Hearts(count: Int) {
  <span class="hearts" role="img" aria-label="{count} of {max_hearts} hearts">
    for heart in 0..max_hearts {
      <span class.full={heart < count}><Icon name={icons.heart}/></span>
    }
  </span>
}
