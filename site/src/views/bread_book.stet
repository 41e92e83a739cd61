// Every loaf so far. Choosing one puts it back on the bench.
import fields
import extra/data_table { column }
import ../game
import ../rules/advice { Advice }
import ../rules/calendar { day_of }
import ../rules/loaf { Loaf }

pub data Line {
  number: Int,
  order: Text,
  jar: Text,
  day: Int,
  starter: Int,
  white: Int,
  wheat: Int,
  rye: Int,
  water: Int,
  hydration: Int,
  warm_hours: Int,
  cold_hours: Int,
  verdict: Text,
  score: Int,
}

pub Line is fields.Fields

fn Line.new(loaf: Loaf) -> Line {
  Line {
    number: loaf.number,
    order: loaf.recipe.order.label,
    jar: loaf.jar.label,
    day: day_of(loaf.hour),
    starter: loaf.recipe.starter,
    white: loaf.recipe.white(),
    wheat: loaf.recipe.wheat,
    rye: loaf.recipe.rye,
    water: loaf.recipe.water,
    hydration: loaf.paste.hydration_percent(),
    warm_hours: loaf.recipe.warm_hours,
    cold_hours: loaf.recipe.cold_hours,
    verdict: Advice(loaf).headline,
    score: loaf.score(),
  }
}

pub view BreadBook() {
  // The score comes early, since the last columns are out of sight in a window of middling width.
  live columns = [
    column("order", "Loaf"), column("score", "Score"), column("number", "No."),
    column("day", "Day"), column("jar", "Jar"), column("starter", "Starter (g)"),
    column("white", "White (g)"), column("wheat", "Whole wheat (g)"), column("rye", "Rye (g)"),
    column("water", "Water (g)"), column("hydration", "Hydration (%)"),
    column("warm_hours", "Warm (h)"), column("cold_hours", "Cold (h)"),
    column("verdict", "The baker said"),
  ]
  live table = data_table.table(
    game.home.loaves.map(it => Line(it)),
    line => "{line.number}",
    @columns,
    default_sort: "-number",
  )

  <section id="bread-book" class="sheet">
    <h2>"The bread book"</h2>
    <data_table.Table table={@table} label="Loaves">
      view cell(line, field) {
        if field == "order" {
          <button
            class="link"
            aria-label="Slice loaf {line.number}, {line.order}"
            on.click={game.show_loaf(line.number)}
          >
            {line.order}
          </button>
        } else {
          "{@table.cell_text(line, field)}"
        }
      }
    </data_table.Table>
    <data_table.Footer table={@table}/>
  </section>
}
