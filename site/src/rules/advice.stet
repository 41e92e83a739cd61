// What the baker says about a loaf.
import ./loaf { Limit, Loaf }
import ./order { target }
import ./verdict { Fault }

pub data Advice { headline: Text, evidence: Text, remedy: Text }

pub fn Advice.new(loaf: Loaf) -> Advice {
  spec order = loaf.recipe.order
  spec measures = loaf.measures

  // Whichever fault the headline names, the loaf has it, and has none that's larger.
  claim every named: Fault {
    if result.headline == named.label {
      named.size(order, measures) > 0
        and every other: Fault { other.size(order, measures) <= named.size(order, measures) }
    }
  }

  claim (any fault: Fault { fault.size(order, measures) > 0 })
    == (any named: Fault { result.headline == named.label })

  fault = loaf.largest_fault() else return praise()
  Advice {
    headline: fault.label,
    evidence: evidence(loaf, fault),
    remedy: remedy(fault, loaf.limit),
  }
}

fn praise() -> Advice {
  Advice {
    headline: "Not a fault in it",
    evidence: "I measured twice, hoping to find one.",
    remedy: "Whatever you’re doing to that jar, keep doing it.",
  }
}

fn evidence(loaf: Loaf, fault: Fault) -> Text {
  gauge = fault.gauge
  wanted = target(loaf.recipe.order, gauge)
  "{gauge.label} is {gauge.show(loaf.measures.on(gauge))}, and I asked for {wanted.show(gauge)}."
}

table remedy(fault: Fault, limit: Limit) -> Str {
  _                         | :little_life => "That starter was barely alive. Bring it back when it can double."
  :flat or :dense or :gummy | :short_proof => "You rushed it. The yeast had more to give, so proof it for longer."
  :flat or :dense or :gummy | :long_proof  => "It rose, and then the acid ate its gluten. Bake it sooner."
  :flat or :dense or :gummy | :starter     => "Timing won’t mend this. Use more starter, or one with livelier yeast."
  :cavernous                | :short_proof => "That’s fool’s crumb: a few caves in tight dough. Proof it for longer."
  :cavernous                | :long_proof  => "The walls gave way, and the bubbles ran together. Bake it sooner."
  :cavernous                | :starter     => "The gas has pooled. A fresher starter would spread it more evenly."
  :bland                    | :short_proof => "Sourness takes time. Proof it for longer, or use a riper starter."
  :bland                    | _            => "It needs more rods, and they like acid. Keep more at each feeding."
  :sour                     | :long_proof  => "The bacteria had all night at it. Bake it sooner."
  :sour                     | _            => "The rods are running that jar. Keep less, and feed it more often."
  :blunt                    | :short_proof => "Vinegar comes late, so proof it for longer. Its rods come in rye."
  :blunt                    | _            => "It needs vinegar rods. They come in rye, and can’t stand the hearth."
  :vinegary                 | _            => "Vinegar comes from cool, stiff jars. Keep yours warmer and wetter."
  :pale                     | _            => "Your microbes ate the sugar that browns a crust. Bake it sooner."
}
