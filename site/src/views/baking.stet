// The dialog that sends some starter to the bakery.
import widgets/dialog
import ../game
import ../rules/loaf { warm_celsius }
import ../rules/recipe { Recipe, least_starter, longest_proof, most_starter, shortest_proof }
import ../rules/names { JarName }
import ../rules/order { Order, wish }
import ./slider { Slider }

// It begins with the last recipe baked, so that following the baker's advice takes one change.
pub view BakeDialog(on.close, for_order: Order? = none) {
  var wanted = game.last_recipe.for_order(for_order else game.last_recipe.order)
  live most = game.chosen_jar.batch.weight().clamp(least_starter, most_starter)
  live recipe = Recipe { ..@wanted, starter: min(@wanted.starter, @most) }
  live left = game.chosen_jar.batch.weight() - @recipe.starter

  <dialog.Dialog aria-label="Bake a loaf" on.close={on.close()}>
    <form on.submit={if game.bake(@recipe) { on.close() }}>
      <h2>"Bake a loaf"</h2>
      <div class="choices" role="group" aria-label="Jar to bake with">
        for name in JarName.all {
          <button
            type="button"
            class="plain"
            aria-pressed={name == game.chosen}
            on.click={game.choose(name)}
          >
            "{name.label} " <small>"{game.home.jar(name).batch.weight()} g"</small>
          </button>
        }
      </div>
      <label>
        "Order"
        <select
          aria-label="Order"
          value={@wanted.order}
          on.change={@wanted = @wanted.for_order(value)}
        >
          for choice in Order.all { <option value={choice.name}>{choice.label}</option> }
        </select>
        <small>{wish(@recipe.order)}</small>
      </label>
      <Slider
        label="Starter"
        amount={@recipe.starter}
        least={least_starter}
        most={@most}
        on.slide={@wanted.starter = value}
      />
      <Slider
        label="Proof"
        unit="h"
        amount={@recipe.hours}
        least={shortest_proof}
        most={longest_proof}
        on.slide={@wanted.hours = value}
      />
      <p class="outcome">{outcome(@recipe, @left)}</p>
      <footer>
        <button type="button" on.click={on.close()}>"Cancel"</button>
        <button class="primary" disabled={@left < 0}>"Bake and slice"</button>
      </footer>
    </form>
  </dialog.Dialog>
}

fn outcome(recipe: Recipe, left: Int) -> Text {
  name = game.chosen.label
  if left < 0 {
    return "A loaf needs {least_starter} g of starter. Feed {name} first."
  }

  fresh = recipe.fresh_paste()
  dough = "The baker adds {fresh.flour()} g of flour and {fresh.water} g of water, and lets it rise at {warm_celsius}°C."
  if left == 0 {
    "{dough} This empties {name}, and ends its culture."
  } else {
    "{dough} {name} keeps {left} g."
  }
}
