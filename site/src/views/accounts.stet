// The ledger: where every gram is now, and how it got there.
import fields
import extra/data_table { DataTable, column }
import ../game
import ../rules/calendar { date_of }
import ../rules/kitchen { Kitchen }
import ../rules/ledger { Entry, lines_kept }
import ../rules/names { JarName }
import ../rules/paste { Ingredient }

pub view Accounts() {
  <div class="stack">
    <Balances/>
    <Movements/>
  </div>
}

pub data Balance {
  item: Text,
  drawn: Int,
  agnes: Int,
  boris: Int,
  clover: Int,
  discarded: Int,
  baked: Int,
}

pub Balance is fields.Fields

fn Balance.new(home: Kitchen, item: Ingredient) -> Balance {
  Balance {
    item: item.label,
    drawn: home.drawn.grams(item),
    agnes: home.jar(:agnes).batch.paste.grams(item),
    boris: home.jar(:boris).batch.paste.grams(item),
    clover: home.jar(:clover).batch.paste.grams(item),
    discarded: home.discarded.grams(item),
    baked: home.baked.grams(item),
  }
}

view Balances() {
  live columns = [
    column("item", "Grams of"), column("drawn", "Ever used"), column("agnes", "In Agnes"),
    column("boris", "In Boris"), column("clover", "In Clover"), column("discarded", "Discarded"),
    column("baked", "Baked"),
  ]
  live table = data_table.table(
    Ingredient.all.map(item => Balance(game.home, item)),
    row => row.item,
    @columns,
  )

  <section id="balances" class="sheet">
    <header>
      <h2>"Where every gram went"</h2>
      <p class="muted">"All that was ever used is in a jar, on the compost heap or in a loaf."</p>
    </header>
    <data_table.Table table={@table} label="Balances"/>
  </section>
}

// A line's own jar is the first of its `jars`, and is the one that's shown and sorted by. A pour
// also has the jar that it went into, since the filter finds a line by any of them.
pub data Line { number: Int, jars: List<Text>, date: Text, what: Text, flour: Int, water: Int }
pub Line is fields.Fields

fn Line.new(entry: Entry) -> Line {
  what = match entry.movement {
    :fed => "Fed"
    :discarded => "Discarded"
    :poured(into) => "Poured into {into.label}"
    :leavened(loaf) => "Starter for loaf {loaf}"
    :kneaded(loaf) => "Fresh dough for loaf {loaf}"
  }

  var jars: List<JarName> = [entry.jar]
  if entry.movement is :poured(into) { jars.push(into) }
  Line {
    number: entry.number,
    jars: jars.map(name => name.label),
    date: date_of(entry.hour),
    what,
    flour: entry.paste.flour(),
    water: entry.paste.water,
  }
}

view Movements() {
  live columns = [
    column("what", "Movement"),
    column("number", "Line"),
    column("date", "When", sortable: false, cell_class: "when"),
    column("jars", "Jar", filter: true),
    column("flour", "Flour (g)"),
    column("water", "Water (g)"),
  ]
  live table = data_table.table(
    game.home.ledger.entries.map(entry => Line(entry)),
    line => "{line.number}",
    @columns,
    default_sort: "-number",
  )

  <section id="movements" class="sheet">
    <header>
      <h2>"Line by line"</h2>
      <p class="muted">"The latest {lines_kept} are kept. The totals above count them all."</p>
    </header>
    <DataTable table={@table} label="Movements">
      view cell(line, field) {
        if field == "jars" { {line.jars[0]} } else { "{@table.cell_text(line, field)}" }
      }
    </DataTable>
  </section>
}
