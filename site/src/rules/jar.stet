// One jar: what's in it, where it's kept, how it's fed, and what it has been doing.
import json { Json }
import ./batch { Batch }
import ./ferment { ferment }
import ./paste { Flour, Grams, Paste }
import ./strain { Strain }

// The grams that a jar takes, which leaves its paste room to triple.
pub const capacity = 350

pub table Place | label: Str | celsius: Int {
  icebox        | "Icebox"   | 4
  cellar        | "Cellar"   | 14
  window        | "Window"   | 22
  hearth        | "Hearth"   | 30
}

pub Place is Json

pub table Routine | label: Str       | hours: Int? {
  by_hand         | "Only by hand"   | none
  twice_daily     | "Every 12 hours" | 12
  daily           | "Every day"      | 24
  third_day       | "Every 3 days"   | 72
  weekly          | "Every week"     | 168
}

pub Routine is Json

// The largest feeding just fills a jar.
pub const most_kept = 100
pub const least_added = 10
pub const most_added = 125

pub type Kept = Int where 0 <= it <= most_kept
pub type Added = Int where least_added <= it <= most_added

// A feeding discards all but `keep` grams, and then stirs in the flour and the water.
pub data Habit {
  keep: Kept = 50,
  flour: Flour = :white,
  flour_grams: Added = 100,
  water: Added = 100,
  routine: Routine = :by_hand,
}

pub Habit is Json

pub fn Habit.meal(self) -> Paste { Paste.mixed(@flour, @flour_grams, @water) }

// How a jar stood after one hour. The rise is a percentage, and `densities` has each strain's, in
// thousandths.
pub data Reading { rise: Int, densities: List<Int>, was_fed: Bool }
  where densities.size == Strain.all.size

pub Reading is Json

pub const chart_hours = 7 * 24

pub data Jar {
  batch: Batch = Batch {},
  place: Place = :window,
  habit: Habit = Habit {},
  hours_unfed: Size = 0,
  // The most milliliters that this much paste has reached since it was last stirred.
  high_mark: Int = 0,
  chart: List<Reading> = [],
  // Its next loaf's luck. Until it's been split, that's the loaf's number.
  next_luck: Int? = none,
}

pub Jar is Json {
  chart as "diary"
  next_luck as "next_seed"
}

// The rubber band marks, in milliliters, where the paste would stand with no gas in it.
pub fn Jar.band(self) -> Int { @batch.weight() }

pub fn Jar.room(self) -> Int { capacity - @batch.weight() }

// What its next feeding will discard.
pub fn Jar.surplus(self) -> Grams { max(@batch.weight() - @habit.keep, 0) }

// How long until its routine feeds it. A routine never starts an empty jar.
pub fn Jar.hours_to_feeding(self) -> Int? {
  if @batch.is_empty() { return none }
  max((try @habit.routine.hours) - @hours_unfed, 0)
}

pub fn Jar.is_due(self) -> Bool { @hours_to_feeding() == 0 }

// Whether each half would have anything in it.
pub fn Jar.can_split(self) -> Bool { @batch.paste.half().weight() > 0 }

pub fn Jar.scoop(edit self, grams: Grams) -> Batch {
  require grams <= @batch.weight()

  @high_mark = @high_mark * (@batch.weight() - grams) / max(@batch.weight(), 1)
  @batch.scoop(grams)
}

// The part of a feeding that comes after the surplus has been discarded.
pub fn Jar.add_meal(edit self, hour: Size) {
  @batch.feed(@habit.flour, @habit.flour_grams, @habit.water, hour)
  @hours_unfed = 0
  @high_mark = 0
}

pub fn Jar.pass_hour(edit self) {
  claim @batch.paste == old @batch.paste
  claim every strain: Strain {
    if @batch.culture.has(strain) { (old @batch.culture).has(strain) }
  }

  ferment(edit @batch, F64(@place.celsius))
  @high_mark = max(@high_mark, @batch.volume())
  @chart.push(@reading())
  if @chart.size > chart_hours { _ = @chart.remove(0) }
  @hours_unfed += 1
}

pub fn Jar.reading(self) -> Reading {
  Reading {
    rise: (@batch.rise() * 100.0).round().to_int_clamped(),
    densities: Strain.all.map(strain => (@batch.density(strain) * 1000.0).round().to_int_clamped()),
    was_fed: @hours_unfed == 0 and not @batch.is_empty(),
  }
}
