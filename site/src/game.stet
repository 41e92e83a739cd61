// The page's state: the saved kitchen, what's being looked at, and the passing of time.
import storage
import extra/undo
import widgets/toasts
import ./rules/kitchen { Kitchen, Refusal, Step }
import ./rules/recipe { Recipe }
import ./rules/names { JarName }
import ./rules/opening { inherited_kitchen }

pub table Room | label: Str {
  kitchen      | "Kitchen"
  bakery       | "Bakery"
  ledger       | "Ledger"
}

const first_recipe = Recipe(:country, 100, 6)

live saved = storage.slot("kitchen", inherited_kitchen(), on.outside_change: yield_to_other_tab())
pub live home = @saved.value

// It outlasts Undo, since the baker's advice is for baking that loaf again.
var baked_in_this_tab: Recipe? = none
pub live last_recipe = @baked_in_this_tab else @home.loaves.last()?.recipe else first_recipe

// While this is true, `home` isn't what's saved, so only starting over may save. The slot doesn't
// count it as an outside change, so a wait may still be running and there may be steps to undo.
pub live is_unreadable = @saved.is_unreadable

pub var room = Room.kitchen
pub var chosen = JarName.agnes
pub live chosen_jar = @home.jar(@chosen)

// The number of the loaf on the baker's bench. If there's no such loaf, the latest is shown.
var loaf_number = 0

pub live shown_loaf =
  @home.loaves.first_where(it => it.number == @loaf_number) else @home.loaves.last()

var history = undo.History<Kitchen>.new(max_steps: 50)
pub live can_undo = @history.can_undo() and not @is_unreadable

// A run of changes to one jar's habit, as from a slider, is undone as one. A run that's made during
// a wait ends with it, or undoing a later change would take back those hours too.
data Run { jar: JarName, is_during_wait: Bool }

// The run that the last step was part of.
var adjusting: Run? = none

pub fn choose(name: JarName) { @chosen = name }

// Time passes only while the jars are in sight.
pub fn enter(next: Room) {
  wait.stop()
  @room = next
}

pub fn show_loaf(number: Int) {
  @loaf_number = number
  enter(:bakery)
  Window.scroll_to("top")
}

// Returns false, and says why, if the step was refused.
pub fn take_step(step: Step) -> ignorable Bool {
  before = copy @home
  if not apply(step) { return false }

  adjusted: Run? = if step is :adopt(jar, _) {
    Run { jar, is_during_wait: wait.running }
  } else {
    none
  }

  if adjusted is none or adjusted != @adjusting { @history.record(before) }
  @adjusting = adjusted
  true
}

fn apply(step: Step) -> Bool {
  if @is_unreadable { return false }
  @saved.change(it => it.apply(step)) catch Refusal(refusal) {
    toasts.show(refusal.reason, kind: :warning)
    return false
  }

  true
}

pub fn bake(recipe: Recipe) -> Bool {
  if not take_step(:bake(@chosen, recipe)) { return false }
  @baked_in_this_tab = recipe
  show_loaf(@home.loaves.size)
  true
}

// Plays the hours as a time-lapse, which for a long wait runs faster. It's all undone as one step.
pub action wait(hours: Int) {
  restart if running

  pause = Duration.from_ms((4000 / max(hours, 1)).clamp(40, 220))
  for hour in 0..hours {
    _ = if hour == 0 { take_step(:pass_hour) } else { apply(:pass_hour) }
    await sleep(pause)
  }
}

pub fn take_back() {
  wait.stop()
  @adjusting = none
  var earlier = copy @home
  if @history.undo(edit earlier) { @saved.set(earlier) }
}

pub fn start_over() {
  enter(:kitchen)
  @adjusting = none
  @baked_in_this_tab = none
  @history.record(@home)

  // The slot saves only a changed value, and it may be showing the opening kitchen already.
  if @is_unreadable { @saved.set(Kitchen()) }
  @saved.set(inherited_kitchen())
  @chosen = :agnes
}

// Two clocks would race to save, and an undo here would erase what was done there.
fn yield_to_other_tab() {
  wait.stop()
  @adjusting = none
  @baked_in_this_tab = none
  @history.clear()
}
