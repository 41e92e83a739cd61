// The dialog for discarding some starter.
import widgets/dialog
import ../game
import ./prose { Prose }
import ./slider { Slider }

pub view DiscardDialog(on.close) {
  live weight = game.chosen_jar.batch.weight()
  var wanted = game.chosen_jar.batch.weight().ceil_div(2)
  live grams = min(@wanted, @weight)

  <dialog.Dialog aria-label="Discard" on.close={on.close()}>
    <form on.submit={if game.take_step(:discard(game.chosen, @grams)) { on.close() }}>
      <h2>"Discard some of {game.chosen.label}"</h2>
      <Slider label="Amount" amount={@grams} least={0} most={@weight} on.slide={@wanted = value}/>
      <p class="outcome">
        if @grams == @weight {
          "The jar will be empty, and its culture gone."
        } else {
          <Prose text="{game.chosen.label} keeps {@weight - @grams} g, with the same mix of microbes."/>
        }
      </p>
      <footer>
        <button type="button" on.click={on.close()}>"Cancel"</button>
        <button class="primary" disabled={@grams == 0}>"Discard {@grams} g"</button>
      </footer>
    </form>
  </dialog.Dialog>
}
