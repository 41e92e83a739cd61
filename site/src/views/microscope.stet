// Who lives in the chosen jar, what they like, and where they came from.
import browser
import ../game
import ../paint/brush
import ../paint/slide
import ../rules/batch { Batch }
import ../rules/calendar { day_of }
import ../rules/paste { Flour }
import ../rules/strain { Kind, Strain, is_carried, tastes }

pub view Microscope() {
  <section class="sheet">
    <header>
      <h2>"A drop of {game.chosen.label}"</h2>
      <p class="muted">
        "Each strain arrives in flour or from another jar. Your habits decide which win."
      </p>
    </header>
    <div class="microscope">
      <canvas
        id="slide"
        width="600"
        height="600"
        role="img"
        aria-label="The jar’s microbes, magnified"
        on.mount={
          await brush.animate(
            element,
            slide.width,
            (pen, frame) => slide.paint(pen, game.chosen_jar.batch, frame.seconds),
          )
        }
      ></canvas>
      <Residents kind={:yeast} title="Yeasts, which make the gas"/>
      <Residents kind={:bacterium} title="Bacteria, which make the acid"/>
    </div>
  </section>
}

view Residents(kind: Kind, title: Str) {
  batch = game.chosen_jar.batch

  <div>
    <h3>{title}</h3>
    <ul>
      for strain in Strain.all.filter(it => it.kind == kind) {
        <li class="strain" class.absent={not batch.culture.has(strain)}>
          <span class="swatch" style.background-color={strain.color}></span>
          <span><strong>{strain.label}</strong> " " <i>{strain.species}</i></span>
          <b class="share">{share_text(batch, strain)}</b>
          <span class="bar">
            <span
              style.width="{batch.share(strain) * 100.0}%"
              style.background-color={strain.color}
            ></span>
          </span>
          <small>{likes(strain)}</small>
          <small class="origin">{origin_text(batch, strain)}</small>
        </li>
      }
    </ul>
  </div>
}

fn share_text(batch: Batch, strain: Strain) -> Text {
  if not batch.culture.has(strain) { return "none" }
  percent = batch.share(strain) * 100.0
  if percent < 0.5 { "trace" } else { "{percent.to_fixed(0)}%" }
}

fn likes(strain: Strain) -> Text {
  taste = tastes(strain)
  acid = if taste.acid_limit > 10.0 {
    "shrugs off acid"
  } else if taste.acid_limit > 6.0 {
    "bears some acid"
  } else {
    "hates acid"
  }

  "Likes {taste.best_warmth}°C and {taste.favorite.label} flour, and {acid}."
}

fn origin_text(batch: Batch, strain: Strain) -> Text {
  origin = batch.culture.origin(strain) else {
    carriers = Flour.all.filter(flour => is_carried(strain, flour))
    return "Look for it in {carriers.map(flour => flour.label).join(" or ")} flour."
  }

  match origin.parent {
    some(parent) => "Came from {parent.label} on day {day_of(origin.hour)}, and first in {origin.flour.label} flour."
    none => "Came in {origin.flour.label} flour on day {day_of(origin.hour)}."
  }
}
