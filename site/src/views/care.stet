// How the chosen jar is doing, and the controls for looking after it.
import icons { Icon }
import ../game
import ../rules/forecast { is_washing_out }
import ../rules/jar { Habit, Jar, Place, Routine, least_added, most_added, most_kept }
import ../rules/mood { smell }
import ../rules/paste { Flour }
import ./baking { BakeDialog }
import ./blending { BlendDialog }
import ./discarding { DiscardDialog }
import ./prose { Prose }
import ./slider { Slider }

live habit = game.chosen_jar.habit

fn adopt(changed: Habit) { game.take_step(:adopt(game.chosen, changed)) }

pub view Care() {
  <section class="sheet care" aria-label="Looking after {game.chosen.label}">
    <Vitals jar={game.chosen_jar}/>
    <Places/>
    <Feeding/>
    <Chores/>
    // It comes and goes during a wait, so it's last, where it moves no button.
    if is_washing_out(game.chosen_jar) {
      <p class="caution" role="status">
        "At this rate it will be barely alive in four weeks. Keep more, feed it less, or move it somewhere warmer."
      </p>
    }
  </section>
}

view Vitals(jar: Jar) {
  batch = jar.batch

  <header>
    <h2>{game.chosen.label}</h2>
    <p class="muted">"Smells of {smell(batch)}"</p>
  </header>
  <dl class="vitals">
    <div><dt>"Weight"</dt><dd>"{batch.weight()} g"</dd></div>
    <div><dt>"Rise"</dt><dd>"+{jar.reading().rise}%"</dd></div>
    <div><dt>"Acid"</dt><dd>"{batch.acidity().to_fixed(1)} g/kg"</dd></div>
    <div><dt>"Last fed"</dt><dd>{last_fed(jar)}</dd></div>
  </dl>
}

fn last_fed(jar: Jar) -> Text {
  if jar.batch.is_empty() { return "–" }
  match jar.hours_unfed {
    0 => "Just now"
    1..=71 => "{jar.hours_unfed} h ago"
    else => "{jar.hours_unfed / 24} days ago"
  }
}

view Places() {
  <div class="choices" role="group" aria-label="Where it’s kept">
    for place in Place.all {
      <button
        class="plain"
        aria-pressed={place == game.chosen_jar.place}
        on.click={game.take_step(:move(game.chosen, place))}
      >
        "{place.label} " <small>"{place.celsius}°C"</small>
      </button>
    }
  </div>
}

view Feeding() {
  <div class="feeding">
    <div class="choices flours" role="group" aria-label="Kind of flour">
      for flour in Flour.all {
        <button
          class="plain"
          aria-pressed={flour == @habit.flour}
          on.click={adopt(Habit { ..@habit, flour })}
        >
          {flour.label}
        </button>
      }
    </div>
    <Slider
      label="Keep"
      amount={@habit.keep}
      least={0}
      most={most_kept}
      step={5}
      on.slide={adopt(Habit { ..@habit, keep: value })}
    />
    <Slider
      label="Flour"
      amount={@habit.flour_grams}
      least={least_added}
      most={most_added}
      step={5}
      on.slide={adopt(Habit { ..@habit, flour_grams: value })}
    />
    <Slider
      label="Water"
      amount={@habit.water}
      least={least_added}
      most={most_added}
      step={5}
      on.slide={adopt(Habit { ..@habit, water: value })}
    />
    <div class="routine">
      "Repeat"
      <select
        aria-label="Repeat"
        value={@habit.routine}
        on.change={adopt(Habit { ..@habit, routine: value })}
      >
        for routine in Routine.all { <option value={routine.name}>{routine.label}</option> }
      </select>
      <small id="next-feeding">{next_feeding(game.chosen_jar)}</small>
    </div>
    <p id="plan" class="muted"><Prose text={feeding_plan(game.chosen_jar)}/></p>
    <button class="primary" on.click={game.take_step(:feed(game.chosen))}>
      <Icon name={icons.wheat}/>"Feed {game.chosen.label}"
    </button>
  </div>
}

fn next_feeding(jar: Jar) -> Text {
  hours = jar.hours_to_feeding() else return ""
  if hours == 0 { "Due now" } else { "Next in {hours} h" }
}

fn feeding_plan(jar: Jar) -> Text {
  meal =
    "{jar.habit.flour_grams} g of {jar.habit.flour.label} flour and {jar.habit.water} g of water"
  if jar.batch.is_empty() { return "Starts a new culture from {meal}." }
  if jar.habit.keep == 0 {
    return "Discards all {jar.surplus()} g, and starts afresh from {meal}."
  }

  if jar.surplus() == 0 {
    "Discards nothing, and adds {meal}."
  } else {
    "Discards {jar.surplus()} g, then adds {meal}."
  }
}

table Chore | label: Str {
  discard   | "Discard"
  blend     | "Blend"
  bake      | "Bake"
}

view Chores() {
  var current: Chore? = none

  fn begin(chore: Chore) {
    game.wait.stop()
    @current = chore
  }

  <div class="chores">
    for chore in Chore.all {
      <button disabled={game.chosen_jar.batch.is_empty()} on.click={begin(chore)}>
        {chore.label}
      </button>
    }
  </div>
  if @current == :discard { <DiscardDialog on.close={@current = none}/> }
  if @current == :bake { <BakeDialog on.close={@current = none}/> }
  if @current == :blend { <BlendDialog on.close={@current = none}/> }
}
