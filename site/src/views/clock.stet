// The kitchen's clock, which moves only when it's asked to.
import icons { Icon }
import ../game
import ../rules/calendar
import ../rules/mood { hours_to_peak }

table Span    | label: Str | hours: Int {
  hour        | "An hour"  | 1
  quarter_day | "6 hours"  | 6
  day         | "A day"    | 24
  week        | "A week"   | 168
}

pub view ClockBar() {
  live to_peak = hours_to_peak(game.chosen_jar)

  <div class="clock">
    <p>
      <Icon name={if 6 <= game.home.hour % 24 < 20 { icons.sun } else { icons.moon }}/>
      <span id="date">{calendar.date_of(game.home.hour)}</span>
    </p>
    <div class="row" role="group" aria-label="Wait">
      <span class="muted">"Wait"</span>
      for span in Span.all {
        <button class="small" on.click={game.wait(span.hours)}>{span.label}</button>
      }
      <button class="small" disabled={@to_peak == 0} on.click={game.wait(@to_peak)}>
        "For the peak"
      </button>
    </div>
    <button class="small" disabled={not game.wait.running} on.click={game.wait.stop()}>
      <Icon name={icons.pause}/>"Stop"
    </button>
  </div>
}
