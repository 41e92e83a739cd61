// Looks four weeks ahead, to warn of a routine that will wash out a jar in the icebox.
import ./batch { Batch }
import ./jar { Jar }

const forecast_hours = 4 * 7 * 24

// In the icebox, microbes may not breed as fast as a routine discards them.
pub fn is_washing_out(jar: Jar) -> Bool {
  jar.place == :icebox
    and not jar.batch.is_empty()
    and jar.habit.routine != :by_hand
    and forecast(jar).is_sparse()
}

// What a jar would hold after four weeks of its routine. It has no clock, so any strain that
// arrives is dated from the forecast's start.
fn forecast(take jar: Jar) -> Batch {
  for hour in 0..forecast_hours {
    if jar.is_due() {
      _ = jar.scoop(jar.surplus())
      jar.add_meal(hour)
    }

    jar.pass_hour()
  }

  jar.batch
}
