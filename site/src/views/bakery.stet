// The bakery, with a sliced loaf on its bench.
import browser
import ../game
import ../paint/bench
import ../rules/loaf { Loaf }
import ./bread_book { BreadBook }
import ./critique { Remarks, Scorecard }
import ./orders { Orders }

pub view Bakery() {
  if game.shown_loaf is some(loaf) {
    <div class="stage">
      // Its pictures are painted once, and after an Undo another loaf may have the same number.
      <Bench key={loaf} loaf={loaf}/>
      <Scorecard loaf={loaf}/>
    </div>
  } else {
    <div class="bench bare">
      <h2>"The baker’s bench is bare"</h2>
      <p>
        "Pick an order below. She’ll bake it with your starter, cut it open, and tell you what’s wrong."
      </p>
    </div>
  }
  <Orders/>
  if not game.home.loaves.is_empty() { <BreadBook/> }
}

view Bench(loaf: Loaf) {
  <div class="bench">
    <canvas
      id="bench"
      width="1800"
      height="900"
      role="img"
      aria-label="The cut face of a loaf that’s {loaf.measures.height} mm high and {loaf.measures.air}% air"
      on.mount={await bench.slice(element, loaf)}
    ></canvas>
    <Remarks loaf={loaf}/>
  </div>
}
