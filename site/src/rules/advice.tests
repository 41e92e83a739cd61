import ./dough { Dough }
import ./gauge { Measures }
import ./loaf { Recipe }
import ./paste { Paste }

const sound = Measures {
  height: 99,
  air: 45,
  hole: 15,
  seam: 0,
  sourness: 50,
  vinegar: 15,
  browning: 70,
}

fn advice_for(measures: Measures, limit: Limit) -> Advice {
  Advice(Loaf {
    number: 1,
    jar: :agnes,
    hour: 0,
    paste: Paste {},
    leaders: [],
    limit,
    measures,
    recipe: Recipe { order: :country, starter: 100, hours: 6 },
    dough: Dough { seed: 1, rise: 100, strength: 80, sugar: 200, acid: 50, vinegar: 15 },
  })
}

expect advice_for(sound, :starter).headline == "Not a fault in it"

test "the advice is all about the largest fault" {
  expect advice_for(Measures { ..sound, height: 90, sourness: 88 }, :long_proof) == Advice {
    headline: "Too sour",
    evidence: "Sourness is 8.8 g/kg, and I asked for 4.0 to 6.5 g/kg.",
    remedy: "The bacteria had all night at it. Bake it sooner.",
  }
}

test "the same fault gets opposite remedies from opposite causes" {
  low = Measures { ..sound, height: 70 }
  expect advice_for(low, :short_proof).remedy.contains("for longer")
  expect advice_for(low, :long_proof).remedy.contains("sooner")
}
