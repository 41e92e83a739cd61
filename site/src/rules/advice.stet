// What the baker says about a loaf.
import ./change { Change }
import ./gauge { Gauge, Measures }
import ./loaf { Loaf }
import ./old_loaf { old_remedy_text }
import ./order { Order, target }
import ./remedy { Suggestion }
import ./strain { Strain }
import ./verdict { Fault, Side, is_worst_row }

pub data Advice { headline: Text, evidence: Text, remedy: Text }

// What a reader takes a headline to say: that this row of the card, with this reading, is under or
// over its target.
spec data Complaint { row: Gauge, reading: Int, side: Side }

// This is kept apart from the table of faults and from `Measures.on`, so that it can't share a slip
// with them.
spec fn complaint_in(headline: Str, measures: Measures) -> Complaint? {
  match headline {
    "Too flat" => Complaint { row: :height, reading: measures.height, side: :under }
    "Too dense" => Complaint { row: :air, reading: measures.air, side: :under }
    "Too big a hole" => Complaint { row: :hole, reading: measures.hole, side: :over }
    "Gummy at the base" => Complaint { row: :seam, reading: measures.seam, side: :over }
    "Too bland" => Complaint { row: :sourness, reading: measures.sourness, side: :under }
    "Too sour" => Complaint { row: :sourness, reading: measures.sourness, side: :over }
    "No bite" => Complaint { row: :vinegar, reading: measures.vinegar, side: :under }
    "Too vinegary" => Complaint { row: :vinegar, reading: measures.vinegar, side: :over }
    "Too pale" => Complaint { row: :browning, reading: measures.browning, side: :under }
    else => none
  }
}

spec fn is_deserved(complaint: Complaint, order: Order) -> Bool {
  wanted = target(order, complaint.row)
  match complaint.side {
    :under => wanted.least is some(least) and complaint.reading < least
    :over => wanted.most is some(most) and complaint.reading > most
  }
}

pub fn Advice.new(loaf: Loaf) -> Advice {
  spec order = loaf.recipe.order
  spec measures = loaf.measures

  // Her very words are true of the loaf, and are about the worst row of its card. She praises only
  // a loaf that loses nothing.
  claim match complaint_in(result.headline, measures) {
    some(complaint) =>
      is_deserved(complaint, order) and is_worst_row(order, measures, complaint.row)
    none => result.headline == "Not a fault in it" and loaf.score() == 100
  }

  fault = loaf.largest_fault() else return praise()
  Advice {
    headline: fault.label,
    evidence: evidence(loaf, fault),
    remedy: old_remedy_text(fault, loaf) else remedy_text(fault, loaf),
  }
}

fn praise() -> Advice {
  Advice {
    headline: "Not a fault in it",
    evidence: "I measured twice, hoping to find one.",
    remedy: "Whatever you’re doing to that jar, keep doing it.",
  }
}

fn evidence(loaf: Loaf, fault: Fault) -> Text {
  gauge = fault.gauge
  wanted = target(loaf.recipe.order, gauge)
  "{gauge.label} is {gauge.show(loaf.measures.on(gauge))}, and I asked for {wanted.show(gauge)}."
}

fn remedy_text(fault: Fault, loaf: Loaf) -> Text {
  remedy = loaf.remedy
  var sentences = List<Text>()
  if remedy.is_barely_alive {
    sentences.push("That starter was barely alive. Bring it back when it can double.")
  } else {
    if remedy.is_beyond_timing { sentences.push("Timing won’t mend this.") }
    if diagnosis(fault, loaf) is some(why) { sentences.push(why) }
  }

  if remedy.suggestion is some(named) { sentences.push(suggestion_text(named, loaf.recipe.order)) }
  sentences.join(" ")
}

// Why her change helps, or if she has none, what the starter lacks.
fn diagnosis(fault: Fault, loaf: Loaf) -> Str? {
  match loaf.remedy.suggestion?.change {
    some(change) =>
      cause(fault, change, change.raises_an_amount(loaf.recipe), loaf.dough.has_risen())
    none => starter_tip(fault, loaf.leaders.first_where(it => it.kind == :bacterium))
  }
}

fn suggestion_text(named: Suggestion, order: Order) -> Text {
  amount: Text = match named.change {
    :warm(hours) => "a warm proof of {hours} h"
    :cold(0) => "no cold proof"
    :cold(hours) => "a cold proof of {hours} h"
    :starter(grams) => "{grams} g of starter"
    :water(grams) => "{grams} g of water"
    :usual_flour if order.rye == 0 => "all white flour"
    :usual_flour => "{order.rye} g of rye and the rest white"
  }

  if named.score == 0 { "Try {amount}." } else { "Try {amount}, for a score of {named.score}." }
}

// Why a change helps, by rule of thumb. None of these may ask for a change of its own.
table cause(fault: Fault, change: Change, is_more: Bool, has_risen: Bool) -> Str? {
  :flat or :dense or :gummy | :warm(_)             | true  | _     => "You rushed it. The yeast had more to give."
  :flat or :dense or :gummy | :cold(_)             | true  | _     => "The yeast had more to give."
  :flat or :dense or :gummy | :warm(_) or :cold(_) | false | true  => "It rose, and then the acid ate its gluten."
  :flat or :dense or :gummy | :warm(_) or :cold(_) | false | false => "The acid ate its gluten."
  :flat or :dense or :gummy | :starter(_)          | true  | _     => "It was short of yeast."
  :flat or :dense or :gummy | :starter(_)          | false | _     => "Old paste weakens a dough."
  :flat                     | :water(_)            | false | _     => "The wetter a dough, the more it spreads."
  :cavernous                | :warm(_) or :cold(_) | true  | _     => "That’s fool’s crumb: a few caves in tight dough."
  :cavernous                | :warm(_) or :cold(_) | false | _     => "The walls gave way, and the bubbles ran together."
  :cavernous                | :water(_)            | false | _     => "The wetter a dough, the wider its holes."
  :bland                    | :warm(_) or :cold(_) | true  | _     => "Sourness takes time."
  :sour                     | :warm(_) or :cold(_) | false | _     => "The bacteria had too long at it."
  :blunt                    | :warm(_) or :cold(_) | true  | _     => "Vinegar comes late."
  :vinegary                 | :warm(_) or :cold(_) | false | _     => "Vinegar comes late."
  :blunt                    | :water(_)            | false | _     => "The stiffer a dough, the sharper it is."
  :vinegary                 | :water(_)            | true  | _     => "The stiffer a dough, the sharper it is."
  :pale                     | :warm(_) or :cold(_) | false | _     => "Your microbes ate the sugar that browns a crust."
  _                         | _                    | _     | _     => none
}

// These are rules of thumb, so none of them may ask for a change of recipe. Nor may one contradict
// the card, which names the `bacterium` that leads the loaf.
table starter_tip(fault: Fault, bacterium: Strain?) -> Str {
  :flat or :dense or :gummy | _                               => "It needs a starter with livelier yeast. Feed yours often, and keep it out of the cold."
  :cavernous                | _                               => "The gas has pooled. A fresher starter would spread it more evenly."
  :bland                    | _                               => "It needs more rods, and they like acid. Keep more at each feeding."
  :sour                     | some(:yogurt) or some(:vinegar) => "The rods are running that jar. Keep less, and feed it more often."
  :sour                     | _                               => "It needs a milder starter. Keep less, and feed it more often."
  :blunt                    | some(:vinegar)                  => "Vinegar rods lead it already. They thrive on white flour, and are sharpest in a stiff paste."
  :blunt                    | _                               => "It needs more vinegar rods. They come in rye, and can’t stand the hearth."
  :vinegary                 | _                               => "Vinegar comes from cool, stiff jars. Keep yours warmer and wetter."
  :pale                     | _                               => "Your microbes ate the sugar that browns a crust. Raise a starter by my hint for this order."
}
