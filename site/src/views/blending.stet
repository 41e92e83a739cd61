// The dialog for pouring some starter into another jar, or splitting it into an empty one.
import widgets/dialog
import ../game
import ../rules/jar { Jar, capacity }
import ../rules/names { JarName }
import ../rules/twins { twins_besides }
import ./prose { Prose }
import ./slider { Slider }

pub view BlendDialog(on.close) {
  var into = JarName.all[(Int(game.chosen) + 1) % JarName.all.size]
  var wanted = 50
  live most = min(game.chosen_jar.batch.weight(), game.home.jar(@into).room())
  live grams = min(@wanted, @most)
  live is_into_empty = game.home.jar(@into).batch.is_empty()

  <dialog.Dialog aria-label="Blend" on.close={on.close()}>
    <form on.submit={if game.take_step(:pour(game.chosen, @into, @grams)) { on.close() }}>
      <h2>"Pour some of {game.chosen.label} into…"</h2>
      <div class="choices" role="group" aria-label="Jar to pour into">
        for name in JarName.all.filter(it => it != game.chosen) {
          <button type="button" class="plain" aria-pressed={name == @into} on.click={@into = name}>
            "{name.label} " <small>"room for {game.home.jar(name).room()} g"</small>
          </button>
        }
      </div>
      <Slider label="Amount" amount={@grams} least={0} most={@most} on.slide={@wanted = value}/>
      <p class="outcome"><Prose text={blend_outcome(@into, @grams)}/></p>
      if twins_besides(game.home, game.chosen) is some((one, other)) {
        <p id="twins" class="caution">
          "{one.label} and {other.label} are twins. Two pours may not match to the gram, so it's best to blend before you split."
        </p>
      }
      if @is_into_empty {
        <p id="split" class="muted"><Prose text={split_outcome(game.chosen_jar)}/></p>
      }
      <footer>
        <button type="button" on.click={on.close()}>"Cancel"</button>
        if @is_into_empty {
          <button
            type="button"
            aria-describedby="split"
            disabled={not game.chosen_jar.can_split()}
            on.click={if game.take_step(:split(game.chosen, @into)) { on.close() }}
          >
            "Split in two"
          </button>
        }
        <button class="primary" disabled={@grams == 0}>"Pour {@grams} g"</button>
      </footer>
    </form>
  </dialog.Dialog>
}

fn blend_outcome(into: JarName, grams: Int) -> Text {
  there = game.home.jar(into).batch.weight()
  if there == capacity {
    return "{into.label} is full. Discard some of that jar first."
  }

  keeps = "{game.chosen.label} keeps {game.chosen_jar.batch.weight() - grams} g"
  if there == 0 {
    return "{keeps}, and {into.label} will hold {grams} g, in its own place and with its own habit."
  }

  "{keeps}. {into.label} will hold {there + grams} g, with the microbes of both."
}

fn split_outcome(parent: Jar) -> Text {
  if not parent.can_split() { return "There’s too little to split in two." }

  (half, odd) = (parent.batch.paste.half().weight(), parent.batch.paste.odd_grams().weight())
  shares = "Or split it in two: each jar gets {half} g, and {game.chosen.label}’s place and habit."
  if odd == 0 {
    shares
  } else {
    "{shares} The odd {odd} g won’t halve, and will be discarded."
  }
}
