// The dialog that sends some starter to the bakery.
import widgets/dialog
import ../game
import ../rules/loaf { cold_celsius, kneaded, warm_celsius }
import ../rules/names { JarName }
import ../rules/order { Order, wish }
import ../rules/recipe {
  Recipe, cold_step, least_starter, least_water, longest_cold_proof, longest_warm_proof,
  most_starter, most_water, shortest_warm_proof, weighing_step,
}
import ./prose { Prose }
import ./slider { Slider }

// It begins with the last recipe baked, so that following the baker's advice takes one change.
pub view BakeDialog(on.close, for_order: Order? = none) {
  var wanted = game.last_recipe.for_order(for_order else game.last_recipe.order)
  live most = game.chosen_jar.batch.weight().clamp(least_starter, most_starter)
  live recipe = Recipe { ..@wanted, starter: min(@wanted.starter, @most) }
  live left = game.chosen_jar.batch.weight() - @recipe.starter

  <dialog.Dialog aria-label="Bake a loaf" on.close={on.close()}>
    <form on.submit={if game.bake(@recipe) { on.close() }}>
      <h2>"Bake a loaf"</h2>
      <div class="choices" role="group" aria-label="Jar to bake with">
        for name in JarName.all {
          <button
            type="button"
            class="plain"
            aria-pressed={name == game.chosen}
            on.click={game.choose(name)}
          >
            "{name.label} " <small>"{game.home.jar(name).batch.weight()} g"</small>
          </button>
        }
      </div>
      <label>
        "Order"
        <select
          aria-label="Order"
          value={@wanted.order}
          on.change={@wanted = @wanted.for_order(value)}
        >
          for choice in Order.all { <option value={choice.name}>{choice.label}</option> }
        </select>
        <small>{wish(@recipe.order)}</small>
      </label>
      <Amounts recipe={@recipe} most={@most} wanted={edit @wanted}/>
      <p class="dough">
        <span>"White flour " <b id="white">"{@recipe.white()} g"</b></span>
        <span>"Hydration " <b id="hydration">{hydration(@recipe, @left)}</b></span>
      </p>
      <p class="outcome"><Prose text={outcome(@recipe, @left)}/></p>
      <footer>
        <button type="button" on.click={on.close()}>"Cancel"</button>
        <button class="primary" disabled={@left < 0}>"Bake and slice"</button>
      </footer>
    </form>
  </dialog.Dialog>
}

// `recipe` is what's `wanted`, with no more starter than the `most` that the jar allows.
view Amounts(recipe: Recipe, most: Int, edit wanted: Recipe) {
  <div class="amounts">
    <Slider
      label="Starter"
      amount={recipe.starter}
      least={least_starter}
      most={most}
      on.slide={@wanted.starter = value}
    />
    <Slider
      label="Whole wheat"
      amount={recipe.wheat}
      least={0}
      most={recipe.wheat + recipe.white()}
      step={weighing_step}
      on.slide={@wanted.wheat = value}
    />
    <Slider
      label="Rye"
      amount={recipe.rye}
      least={recipe.order.rye}
      most={recipe.rye + recipe.white()}
      step={weighing_step}
      on.slide={@wanted.rye = value}
    />
    <Slider
      label="Water"
      amount={recipe.water}
      least={least_water}
      most={most_water}
      step={weighing_step}
      on.slide={@wanted.water = value}
    />
    <Slider
      label="Warm proof"
      unit="h"
      amount={recipe.warm_hours}
      least={shortest_warm_proof}
      most={longest_warm_proof}
      on.slide={@wanted.warm_hours = value}
    />
    <Slider
      label="Cold proof"
      unit="h"
      amount={recipe.cold_hours}
      least={0}
      most={longest_cold_proof}
      step={cold_step}
      on.slide={@wanted.cold_hours = value}
    />
  </div>
}

fn hydration(recipe: Recipe, left: Int) -> Text {
  if left < 0 { return "–" }
  "{kneaded(game.chosen_jar.batch, recipe).paste.hydration_percent()}%"
}

fn outcome(recipe: Recipe, left: Int) -> Text {
  name = game.chosen.label
  if left < 0 {
    return "A loaf needs {least_starter} g of starter. Feed {name} first."
  }

  chill = if recipe.cold_hours > 0 { ", then at {cold_celsius}°C" } else { "" }
  dough = "It rises at {warm_celsius}°C{chill}."
  if left == 0 {
    "{dough} This empties {name}, and ends its culture."
  } else {
    "{dough} {name} keeps {left} g."
  }
}
