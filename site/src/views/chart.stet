// The chart of the chosen jar's last week, which paint/chart.stet draws.
import browser
import ../game
import ../paint/brush
import ../paint/chart

pub view Chart() {
  <section class="sheet">
    <header>
      <h2>"{game.chosen.label}’s week"</h2>
      <p class="muted">"Red ticks are feedings, and the thin line is double the rubber band."</p>
    </header>
    <div class="chart">
      <span>"Rise"</span>
      <span>"Yeasts"</span>
      <span>"Bacteria"</span>
      <canvas
        id="chart"
        width="2520"
        height="624"
        role="img"
        aria-label="The jar’s rise, and each strain’s share, over the last seven days"
        on.mount={
          await brush.animate(
            element,
            chart.width,
            (pen, _) => chart.paint(pen, game.chosen_jar.chart),
          )
        }
      ></canvas>
      <small><span>"7 days ago"</span> <span>"Now"</span></small>
    </div>
  </section>
}
