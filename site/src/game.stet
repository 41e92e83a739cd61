// The page's state: the kitchen, which jar is being looked at, and the passing of time.
import widgets/toasts
import ./rules/kitchen { Refusal, Step }
import ./rules/names { JarName }
import ./rules/opening { inherited_kitchen }

pub var home = inherited_kitchen()
pub var chosen = JarName.agnes
pub live chosen_jar = @home.jar(@chosen)

pub fn choose(name: JarName) { @chosen = name }

// Returns false, and says why, if the step was refused.
pub fn take_step(step: Step) -> ignorable Bool {
  @home.apply(step) catch Refusal(refusal) {
    toasts.show(refusal.reason, kind: :warning)
    return false
  }

  true
}

// Plays the hours as a time-lapse, which for a long wait runs faster.
pub action wait(hours: Int) {
  restart if running

  pause = Duration.from_ms((4000 / max(hours, 1)).clamp(40, 220))
  for _ in 0..hours {
    take_step(:pass_hour)
    await sleep(pause)
  }
}
