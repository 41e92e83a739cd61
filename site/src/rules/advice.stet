// What the baker says about a loaf.
import ./dough { Percent }
import ./gauge { Gauge, Measures }
import ./loaf { Loaf }
import ./order { Order, target }
import ./remedy { Change, Remedy }
import ./strain { Strain }
import ./verdict { Fault, Side, is_worst_row }

pub data Advice { headline: Text, evidence: Text, remedy: Text }

// What a reader takes a headline to say: that this row of the card, with this reading, is under or
// over its target.
spec data Complaint { row: Gauge, reading: Int, side: Side }

// This is kept apart from the table of faults and from `Measures.on`, so that it can't share a slip
// with them.
spec fn complaint_in(headline: Str, measures: Measures) -> Complaint? {
  match headline {
    "Too flat" => Complaint { row: :height, reading: measures.height, side: :under }
    "Too dense" => Complaint { row: :air, reading: measures.air, side: :under }
    "Too big a hole" => Complaint { row: :hole, reading: measures.hole, side: :over }
    "Gummy at the base" => Complaint { row: :seam, reading: measures.seam, side: :over }
    "Too bland" => Complaint { row: :sourness, reading: measures.sourness, side: :under }
    "Too sour" => Complaint { row: :sourness, reading: measures.sourness, side: :over }
    "No bite" => Complaint { row: :vinegar, reading: measures.vinegar, side: :under }
    "Too vinegary" => Complaint { row: :vinegar, reading: measures.vinegar, side: :over }
    "Too pale" => Complaint { row: :browning, reading: measures.browning, side: :under }
    else => none
  }
}

spec fn is_deserved(complaint: Complaint, order: Order) -> Bool {
  wanted = target(order, complaint.row)
  match complaint.side {
    :under => wanted.least is some(least) and complaint.reading < least
    :over => wanted.most is some(most) and complaint.reading > most
  }
}

pub fn Advice.new(loaf: Loaf) -> Advice {
  spec order = loaf.recipe.order
  spec measures = loaf.measures

  // Whichever fault the headline names, the loaf has it, and has none that's larger.
  claim every named: Fault {
    if result.headline == named.label {
      named.size(order, measures) > 0
        and every other: Fault { other.size(order, measures) <= named.size(order, measures) }
    }
  }

  claim (any fault: Fault { fault.size(order, measures) > 0 })
    == (any named: Fault { result.headline == named.label })

  // Her very words are true of the loaf, and are about the worst row of its card.
  claim match complaint_in(result.headline, measures) {
    some(complaint) =>
      is_deserved(complaint, order) and is_worst_row(order, measures, complaint.row)
    none => result.headline == "Not a fault in it" and loaf.score() == 100
  }

  fault = loaf.largest_fault() else return praise()
  bacterium = loaf.leaders.first_where(it => it.kind == :bacterium)
  Advice {
    headline: fault.label,
    evidence: evidence(loaf, fault),
    remedy: remedy_text(fault, loaf.remedy, bacterium, loaf.dough.rise),
  }
}

fn praise() -> Advice {
  Advice {
    headline: "Not a fault in it",
    evidence: "I measured twice, hoping to find one.",
    remedy: "Whatever you’re doing to that jar, keep doing it.",
  }
}

fn evidence(loaf: Loaf, fault: Fault) -> Text {
  gauge = fault.gauge
  wanted = target(loaf.recipe.order, gauge)
  "{gauge.label} is {gauge.show(loaf.measures.on(gauge))}, and I asked for {wanted.show(gauge)}."
}

// A dough has risen if it stood this far above its start when it was baked.
const least_rise = 50

fn remedy_text(fault: Fault, remedy: Remedy, bacterium: Strain?, rise: Percent) -> Text {
  if remedy.is_barely_alive {
    revive = "That starter was barely alive. Bring it back when it can double."
    change = remedy.change else return revive
    return "{revive} Until then, {instruction(change).lower_ascii()}"
  }

  words = if remedy.change is some(change) {
    explained(fault, change, rise >= least_rise)
  } else {
    starter_tip(fault, bacterium)
  }

  if remedy.is_beyond_timing { "Timing won’t mend this. {words}" } else { words }
}

table instruction(change: Change) -> Str {
  :longer       => "Proof it for longer."
  :sooner       => "Bake it sooner."
  :more_starter => "Use more starter."
  :less_starter => "Use less starter."
}

table explained(fault: Fault, change: Change, has_risen: Bool) -> Str {
  :flat or :dense or :gummy | :longer       | _     => "You rushed it. The yeast had more to give, so proof it for longer."
  :flat or :dense or :gummy | :sooner       | true  => "It rose, and then the acid ate its gluten. Bake it sooner."
  :flat or :dense or :gummy | :sooner       | false => "The acid ate its gluten. Bake it sooner."
  :flat or :dense or :gummy | :more_starter | _     => "Use more starter, or one with livelier yeast."
  :flat or :dense or :gummy | :less_starter | _     => "Old paste weakens a dough. Use less starter."
  :cavernous                | :longer       | _     => "That’s fool’s crumb: a few caves in tight dough. Proof it for longer."
  :cavernous                | :sooner       | _     => "The walls gave way, and the bubbles ran together. Bake it sooner."
  :bland                    | :longer       | _     => "Sourness takes time. Proof it for longer, or use a riper starter."
  :sour                     | :sooner       | _     => "The bacteria had all night at it. Bake it sooner."
  :blunt                    | :longer       | _     => "Vinegar comes late, so proof it for longer. Its rods come in rye."
  :vinegary                 | :sooner       | _     => "Vinegar comes late. Bake it sooner."
  :pale                     | :sooner       | _     => "Your microbes ate the sugar that browns a crust. Bake it sooner."
  _                         | _             | _     => instruction(change)
}

// These are rules of thumb, so none of them may ask for a change of recipe. Nor may one contradict
// the card, which names the `bacterium` that leads the loaf.
table starter_tip(fault: Fault, bacterium: Strain?) -> Str {
  :flat or :dense or :gummy | _                               => "It needs a starter with livelier yeast. Feed yours often, and keep it out of the cold."
  :cavernous                | _                               => "The gas has pooled. A fresher starter would spread it more evenly."
  :bland                    | _                               => "It needs more rods, and they like acid. Keep more at each feeding."
  :sour                     | some(:yogurt) or some(:vinegar) => "The rods are running that jar. Keep less, and feed it more often."
  :sour                     | _                               => "It needs a milder starter. Keep less, and feed it more often."
  :blunt                    | some(:vinegar)                  => "Vinegar rods lead it already. They thrive on white flour, and are sharpest in a stiff paste."
  :blunt                    | _                               => "It needs more vinegar rods. They come in rye, and can’t stand the hearth."
  :vinegary                 | _                               => "Vinegar comes from cool, stiff jars. Keep yours warmer and wetter."
  :pale                     | _                               => "Your microbes ate the sugar that browns a crust. Raise a starter by my hint for this order."
}
