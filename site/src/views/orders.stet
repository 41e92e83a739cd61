// The village's orders, each with the best that has been baked for it.
import icons { Icon }
import ../game
import ../rules/order { Order, hint, wish }
import ../rules/verdict { rosette_score }
import ./baking { BakeDialog }

pub view Orders() {
  var baking_for: Order? = none
  live won = Order.all.count(it => game.home.best_loaf(it)?.has_rosette() else false)

  <section class="sheet">
    <header>
      <h2>"The village’s orders"</h2>
      <p id="rosettes" class="muted">
        if @won == Order.all.size {
          "Every rosette is yours. The baker would like a spoonful of your starter."
        } else {
          "A score of {rosette_score} wins a rosette. You have {@won} of {Order.all.size}."
        }
      </p>
    </header>
    <ul>
      for wanted in Order.all { <Ticket wanted={wanted} on.bake={@baking_for = wanted}/> }
    </ul>
  </section>
  if @baking_for is not none {
    <BakeDialog for_order={@baking_for} on.close={@baking_for = none}/>
  }
}

view Ticket(wanted: Order, on.bake) {
  best = game.home.best_loaf(wanted)
  is_won = best?.has_rosette() else false

  <li class.won={is_won}>
    <div>
      <h3>{wanted.label}</h3>
      <small class="muted">"for {wanted.customer}"</small>
    </div>
    <q>{wish(wanted)}</q>
    <details>
      <summary>"The baker’s hint"</summary>
      {hint(wanted)}
    </details>
    <footer>
      <button class="small" aria-label="Bake a {wanted.label}" on.click={on.bake()}>
        "Bake it"
      </button>
      <span class="best">
        if is_won { <Icon name={icons.award}/> }
        if best is some(loaf) { "Best: {loaf.score()}" } else { "Untried" }
      </span>
    </footer>
  </li>
}
