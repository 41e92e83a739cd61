// What the baker measured in a loaf, and what she has to say about it.
import browser
import icons { Icon }
import ../paint/baker
import ../paint/brush
import ../rules/advice { Advice }
import ../rules/calendar { day_of }
import ../rules/gauge { Gauge }
import ../rules/loaf { Loaf }
import ../rules/order { target }
import ../rules/paste { Flour }
import ../rules/verdict { points_lost }
import ./prose { Prose }

pub view Remarks(loaf: Loaf) {
  live said = Advice(loaf)

  <div class="remarks" role="status">
    <canvas
      width="240"
      height="240"
      role="img"
      aria-label="The village baker"
      on.mount={
        await brush.animate(
          element,
          baker.width,
          duration: 0.0,
          (pen, _) => baker.paint(pen, loaf.score()),
        )
      }
    ></canvas>
    <div>
      <h2 id="headline">"“{@said.headline}.”"</h2>
      <p id="advice"><Prose text="{@said.evidence} {@said.remedy}"/></p>
    </div>
  </div>
}

pub view Scorecard(loaf: Loaf) {
  <section class="sheet">
    <div class="title">
      <div>
        <h2>"No. {loaf.number}, {loaf.recipe.order.label}"</h2>
        <small>"Baked on day {day_of(loaf.hour)}"</small>
        <small id="leaders">{leaders_text(loaf)}</small>
      </div>
      <p class="score" class.rosette={loaf.has_rosette()}>
        <b id="score">"{loaf.score()}"</b>
        if loaf.has_rosette() {
          <small><Icon name={icons.award}/>"Rosette"</small>
        } else {
          <small>"of 100"</small>
        }
      </p>
    </div>
    <small id="recipe"><Prose text={recipe_text(loaf)}/></small>
    <dl>
      for gauge in Gauge.all { <Measurement loaf={loaf} gauge={gauge}/> }
    </dl>
  </section>
}

fn recipe_text(loaf: Loaf) -> Text {
  (recipe, fresh) = (loaf.recipe, loaf.recipe.fresh_paste())
  flours = Flour.all
    .filter(flour => fresh.of_flour(flour) > 0)
    .map(flour => "{fresh.of_flour(flour)} g of {flour.label}")
  cold = if recipe.cold_hours == 0 { "no cold proof" } else { "{recipe.cold_hours} h cold" }
  "{recipe.starter} g of {loaf.jar.label}, {flours.join(", ")}, {fresh.water} g of water, "
    + "{recipe.warm_hours} h warm, {cold} and {loaf.paste.hydration_percent()}% hydration"
}

fn leaders_text(loaf: Loaf) -> Text {
  if loaf.leaders.is_empty() { return "Nothing was alive in it" }
  "Led by {loaf.leaders.map(strain => strain.label.lower_ascii()).join(" and ")}"
}

view Measurement(loaf: Loaf, gauge: Gauge) {
  lost = points_lost(loaf.recipe.order, loaf.measures, gauge)

  <div
    class="measurement"
    class.missed={lost > 0}
    class.largest={loaf.largest_fault()?.gauge == gauge}
  >
    <dt>
      <span>{gauge.label}</span> " "
      <small>{target(loaf.recipe.order, gauge).show(gauge)}</small>
    </dt>
    <dd class="measured">{gauge.show(loaf.measures.on(gauge))}</dd>
    <dd class="lost">
      if lost > 0 { "−{lost}" } else { "✓" }
    </dd>
  </div>
}
