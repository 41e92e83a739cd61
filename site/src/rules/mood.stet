// What someone would make of a jar by looking at it and sniffing it.
import ./batch { Batch }
import ./ferment { ferment }
import ./jar { Jar }

pub table Mood | label: Str {
  empty        | "Empty"
  lifeless     | "Lifeless"
  asleep       | "Dozing"
  fresh        | "Just fed"
  rising       | "Rising"
  peak         | "At its peak"
  sinking      | "Sinking"
  starving     | "Starving"
}

pub fn mood_of(jar: Jar) -> Mood {
  batch = jar.batch
  if batch.is_empty() { return :empty }
  if batch.culture.colonies.size == 0 { return :lifeless }
  if jar.hours_unfed == 0 { return :fresh }
  if jar.place == :icebox { return :asleep }
  if hours_rising(jar, 1) > 0 { return :rising }
  if hooch(jar) > 0.0 { return :starving }
  if batch.rise() > 0.1 and batch.volume() * 100 >= jar.high_mark * 97 { :peak } else { :sinking }
}

// Even in the icebox, a jar has peaked well before this.
const longest_rise = 1000

// How long its level will go on climbing, which is at most until its routine feeds it.
pub fn hours_to_peak(jar: Jar) -> Int {
  hours_rising(jar, jar.hours_to_feeding() else longest_rise)
}

fn hours_rising(jar: Jar, most: Int) -> Int {
  var batch = copy jar.batch
  for hours in 0..most {
    before = batch.chemistry.gas
    ferment(edit batch, F64(jar.place.celsius))
    if batch.chemistry.gas <= before { return hours }
  }

  most
}

// How much gray liquor has settled out on top, from 0 to 1. It's still part of the paste's weight.
pub fn hooch(jar: Jar) -> F64 {
  if jar.hours_unfed < 24 { return 0.0 }
  ((0.2 - jar.batch.strength()) / 0.2).clamp(0.0, 1.0)
}

pub fn smell(batch: Batch) -> Str {
  acidity = batch.acidity()
  if batch.is_empty() { return "clean glass" }
  if batch.sweetness() < 1.0 and batch.strength() < 0.15 { return "nail polish" }
  if acidity * batch.vinegar_share() > 3.5 { return "cider vinegar" }
  if acidity > 5.0 {
    return if batch.vinegar_share() > 0.2 { "green apples" } else { "yogurt" }
  }

  if batch.rise() > 0.4 { "sweet beer" } else { "wet flour" }
}
