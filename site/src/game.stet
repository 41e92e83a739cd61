// The page's state: the kitchen, which jar is being looked at, and the passing of time.
import storage
import widgets/toasts
import ./rules/kitchen { Refusal, Step }
import ./rules/loaf { Recipe }
import ./rules/names { JarName }
import ./rules/opening { inherited_kitchen }

pub table Room | label: Str {
  kitchen      | "Kitchen"
  bakery       | "Bakery"
  ledger       | "Ledger"
}

const first_recipe = Recipe { order: :country, starter: 100, hours: 6 }

// If another tab takes over, this one stops its clock, so that the two don't race to save.
live saved = storage.slot("kitchen", inherited_kitchen(), on.outside_change: wait.stop())
pub live home = @saved.value

pub var room = Room.kitchen
pub var chosen = JarName.agnes
pub live chosen_jar = @home.jar(@chosen)

// The number of the loaf on the baker's bench. If there's no such loaf, the latest is shown.
var loaf_number = 0

pub live shown_loaf =
  @home.loaves.first_where(it => it.number == @loaf_number) else @home.loaves.last()

pub live last_recipe = @home.loaves.last()?.recipe else first_recipe

// Time passes only while the jars are in sight.
pub fn enter(next: Room) {
  wait.stop()
  @room = next
}

pub fn show_loaf(number: Int) {
  @loaf_number = number
  enter(:bakery)
  Window.scroll_to("top")
}

pub fn bake(recipe: Recipe) -> Bool {
  if not take_step(:bake(@chosen, recipe)) { return false }
  show_loaf(@home.loaves.size)
  true
}

pub fn choose(name: JarName) { @chosen = name }

// Returns false, and says why, if the step was refused.
pub fn take_step(step: Step) -> ignorable Bool {
  @saved.change(it => it.apply(step)) catch Refusal(refusal) {
    toasts.show(refusal.reason, kind: :warning)
    return false
  }

  true
}

// Plays the hours as a time-lapse, which for a long wait runs faster.
pub action wait(hours: Int) {
  restart if running

  pause = Duration.from_ms((4000 / max(hours, 1)).clamp(40, 220))
  for _ in 0..hours {
    take_step(:pass_hour)
    await sleep(pause)
  }
}

pub fn start_over() {
  enter(:kitchen)
  @saved.set(inherited_kitchen())
  @chosen = :agnes
}
