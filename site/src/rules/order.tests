// Its targets for height, air, hole, seam, sourness, vinegar and color.
fn limits(order: Order) -> Text {
  Gauge.all
    .map(gauge => "{end(target(order, gauge).least)}..{end(target(order, gauge).most)}")
    .join(" ")
}

fn end(limit: Int?) -> Text { limit.map(it => "{it}") else "" }

// The baker's claims take these as given. A saved loaf is judged afresh but keeps its remedy, so a
// change here can leave it with a headline about one fault and a remedy for another.
test limits {
  :country => "95.. 42.. ..19 ..2 40..65 10..26 55.."
  :nursery => "112.. 48.. ..19 ..2 ..35 ..9 55.."
  :dairy   => "100.. 42.. ..19 ..2 65..100 ..6 55.."
  :harbor  => "90.. 42.. ..19 ..2 85..130 44.. 55.."
  :dark    => "70.. 35.. ..19 ..2 60..90 28.. 76.."
}
