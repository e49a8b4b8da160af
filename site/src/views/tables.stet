// The notebook's tables.
import fields
import extra/data_table { column }
import ../art/trinket_art { Thumbnail }
import ../rules/errands
import ../rules/trades { Haggle }
import ../session
import ../words

const shortlist_size = 6

data Prospect { trinket: Int, expected: Int, effort: Int, gain: Int }
data Entry { number: Int, trinket: Int, paid: Int, haggle: Text }
data Listing { trinket: Int, look: Text, spot: Text, place: Text }

Prospect is fields.Fields
Entry is fields.Fields
Listing is fields.Fields

fn prospects() -> List<Prospect> {
  var best = errands.rank(session.now.goods.trades, session.now.sightings())
  best.truncate(shortlist_size)
  best.map(errand => Prospect {
    trinket: errand.trinket,
    expected: errand.expected,
    effort: errand.effort,
    gain: errand.gain(),
  })
}

pub view Shortlist() {
  live columns = [
    column("name", "Trinket", has_data: false),
    column("expected", "Expects", numeric: true),
    column("effort", "Effort", numeric: true),
    column("gain", "Gain", numeric: true),
  ]
  live table = data_table.table(prospects(), row => "{row.trinket}", @columns)

  <p class="muted">
    "She expects the average of color, shape and shine, counting color twice. She takes off the "
    "effort of the flight, and goes for the best gain."
  </p>
  <data_table.Table
    table={@table}
    label="Her shortlist"
    empty="There’s nothing for her to fetch."
    cards={false}
  >
    view cell(row, field) {
      match field {
        "name" => <Name id={row.trinket}/>
        "expected" => "{words.figure(row.expected)}"
        "effort" => "{words.figure(row.effort)}"
        else => <b>{words.figure(row.gain)}</b>
      }
    }
  </data_table.Table>
}

table remark(haggle: Haggle) -> Str {
  :first_offer => "First offer"
  :raised      => "You raised"
  :stood_firm  => "You stood firm"
}

fn entries() -> List<Entry> {
  var rows = List<Entry>()
  for index, trade in session.now.goods.trades {
    rows.push(Entry {
      number: index + 1,
      trinket: trade.trinket,
      paid: trade.reward,
      haggle: remark(trade.haggle),
    })
  }

  rows
}

pub view Ledger() {
  live columns = [
    column("number", "No.", width: 52),
    column("name", "Trinket", has_data: false),
    column("haggle", "How", cell_class: "wrap"),
    column("paid", "Paid", width: 62, numeric: true),
  ]
  live table = data_table.table(
    entries(),
    row => "{row.number}",
    @columns,
    default_sort: "-number",
    is_paged: false,
  )

  <data_table.Table
    table={@table}
    class="ledger"
    label="Past trades"
    empty="You haven’t traded with her yet."
    cards={false}
    style.max-height="22rem"
  >
    view cell(row, field) {
      if field == "name" { <Name id={row.trinket}/> } else { {@table.cell_text(row, field)} }
    }
  </data_table.Table>
}

fn listings() -> List<Listing> {
  stock = session.now.goods
  List.filled_by(stock.trinkets.size, id => {
    trinket = stock.trinkets[id]
    Listing {
      trinket: id,
      look: words.capitalized("{trinket.kind.shape.name}, {trinket.kind.shine.name}"),
      spot: words.capitalized(trinket.site.title),
      place: words.capitalized(words.place_name(stock.places[id])),
    }
  })
}

// All that the trinkets' tooltips say, for someone who can't point at them.
pub view Inventory() {
  live columns = [
    column("name", "Trinket", has_data: false),
    column("look", "Look", cell_class: "wrap"),
    column("spot", "Spot", cell_class: "wrap"),
    column("place", "Now", cell_class: "wrap"),
  ]
  live table = data_table.table(listings(), row => "{row.trinket}", @columns, is_paged: false)

  <data_table.Table table={@table} label="The lane" style.max-height="22rem">
    view cell(row, field) {
      if field == "name" { <Name id={row.trinket}/> } else { {@table.cell_text(row, field)} }
    }
  </data_table.Table>
}

view Name(id: Int) {
  trinket = session.now.goods.trinkets[id]

  <span class="name"><Thumbnail trinket={trinket}/>{words.capitalized(words.a(trinket))}</span>
}
