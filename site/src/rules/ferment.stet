// An hour in the life of a batch. The strains compete for room and sugar, and the acid that some of
// them make decides which can carry on.
import ./batch { Batch }
import ./chemistry { Amount, Chemistry }
import ./strain { Strain, products, tastes }

// A colony that's thinner than this many cells to the gram has died out.
const fewest_cells = 10

// The milligrams of sugar that a full house eats in an hour from each gram, at a pace of 1.
const appetite = 9.0

// No paste swells by more than twice its own size, which is what keeps it inside its jar.
pub const highest_rise = 2.0

pub fn ferment(edit batch: Batch, celsius: F64) {
  claim batch.paste == old batch.paste
  claim every strain: Strain {
    if batch.culture.has(strain) { (old batch.culture).has(strain) }
  }

  if batch.is_empty() { return }
  counts = Strain.all.map(strain => next_count(batch, strain, celsius))
  batch.chemistry = next_chemistry(batch, celsius)
  batch.culture = batch.culture.recounted(counts)
}

// How fast a strain is living, as the share by which it would grow in an hour if it had room.
pub fn pace(batch: Batch, strain: Strain, celsius: F64) -> F64 {
  tastes(strain).growth * strain.comfort_in_warmth(celsius)
    * strain.comfort_in_acid(batch.acidity())
    * batch.paste.average(flour => strain.appetite_for(flour)) * plenty(batch)
    * wakefulness(celsius)
}

fn plenty(batch: Batch) -> F64 { batch.sweetness() / (batch.sweetness() + 5.0) }

// Near freezing, even the strains that like the cold all but stop.
fn wakefulness(celsius: F64) -> F64 { min(celsius / 14.0, 1.0) }

// Dying and decay run twice as fast for every 8 degrees.
fn decay_speed(celsius: F64) -> F64 { ((celsius - 22.0) / 8.0).exp2() }

pub fn next_count(batch: Batch, strain: Strain, celsius: F64) -> Int {
  births = pace(batch, strain, celsius) * max(1.0 - batch.crowding(strain.kind), 0.0)
  starvation = 0.008 * (1.0 - plenty(batch))
  poisoning = 0.02 * (1.0 - strain.comfort_in_acid(batch.acidity()))
  deaths = (starvation + poisoning) * decay_speed(celsius)
  cells = amount(F64(batch.culture.cells(strain)) * (1.0 + births - deaths))
  if cells < fewest_cells * batch.weight() { 0 } else { cells }
}

pub fn next_chemistry(batch: Batch, celsius: F64) -> Chemistry {
  var next = batch.chemistry
  var new_gas = 0.0
  for index, meal in meals(batch, celsius) {
    made = products(Strain.all[index])
    next.sugar = amount(F64(next.sugar) - meal)
    next.lactic += amount(meal * made.lactic)
    next.acetic += amount(meal * made.acetic * sharpness(batch, celsius))
    new_gas += meal * made.gas / 1000.0
  }

  rot = (0.004 + 0.004 * batch.acidity()) * decay_speed(celsius)
  next.gluten = amount(F64(next.gluten) * (1.0 - rot))
  next.gas = amount(next_rise(batch, new_gas, celsius) * F64(batch.weight()) * 1000.0)
  next
}

// The micrograms of sugar that each strain eats. If there's too little, they all go short alike.
pub fn meals(batch: Batch, celsius: F64) -> List<F64> {
  full_meal = appetite * 1000.0 * F64(batch.weight())
  wanted =
    Strain.all.map(strain => full_meal * batch.density(strain) * pace(batch, strain, celsius))
  ration = min(F64(batch.chemistry.sugar) / max(wanted.sum(), 1.0), 1.0)
  wanted.map(meal => meal * ration)
}

// A stiff, cool paste makes more vinegar than a wet, warm one.
fn sharpness(batch: Batch, celsius: F64) -> F64 {
  (2.0 - batch.hydration() + (22.0 - celsius) * 0.03).clamp(0.3, 1.7)
}

// The tighter a paste is stretched, the less new gas it traps, and weak gluten lets the old gas
// out.
fn next_rise(batch: Batch, new_gas: F64, celsius: F64) -> F64 {
  body = batch.strength() / max(batch.hydration(), 1.0)
  slack = max(1.0 - (batch.rise() / (0.1 + 2.0 * body)).powi(3), 0.0)
  trapped = slack * new_gas / F64(batch.weight()) / 1000.0
  leak = (0.02 + 0.2 * (1.0 - body).powi(2)) * decay_speed(celsius).sqrt()
  min(batch.rise() * (1.0 - leak) + trapped, highest_rise)
}

fn amount(value: F64) -> Amount { value.to_int_clamped(low: 0) }
