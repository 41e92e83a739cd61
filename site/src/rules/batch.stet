// A living paste, whether it's a starter in a jar or a dough in a basket.
import json { Json }
import ./chemistry { Chemistry, full_gluten }
import ./culture { Culture }
import ./names { JarName }
import ./paste { Flour, Grams, Paste }
import ./strain { Kind, Strain }

pub data Batch {
  paste: Paste = Paste {},
  culture: Culture = Culture(),
  chemistry: Chemistry = Chemistry {},
}

pub Batch is Json

// The most yeast cells that a gram of paste can house. It can house as many bacteria beside them.
pub const full_house = 100_000

pub fn Batch.weight(self) -> Grams { @paste.weight() }

pub fn Batch.is_empty(self) -> Bool { @weight() == 0 }

// Stirring knocks the gas out, here and in `blend`.
pub fn Batch.stir_in(edit self, fresh: Paste) {
  @paste.add(fresh)
  @chemistry.add(Chemistry.of_fresh(fresh))
  @chemistry.gas = 0
}

pub fn Batch.feed(edit self, flour: Flour, flour_grams: Grams, water: Grams, hour: Size) {
  @stir_in(Paste.mixed(flour, flour_grams, water))
  @culture.seed(flour, flour_grams, hour)
}

pub fn Batch.blend(edit self, other: Batch, parent: JarName, hour: Size) {
  @paste.add(other.paste)
  @culture.absorb(other.culture, parent, hour)
  @chemistry.add(other.chemistry)
  @chemistry.gas = 0
}

pub fn Batch.scoop(edit self, grams: Grams) -> Batch {
  require grams <= @weight()

  if grams == 0 { return Batch {} }
  whole = @weight()
  chemistry = @chemistry.portion(grams, whole)
  @chemistry = @chemistry.portion(whole - grams, whole)
  Batch { paste: @paste.scoop(grams), culture: @culture.scoop(grams, whole), chemistry }
}

// One of two equal halves, stirred down. Everything rounds down, so that neither half gets more.
pub fn Batch.half(self) -> Batch {
  require not @is_empty()

  paste = @paste.half()
  (grams, whole) = (paste.weight(), @weight())
  Batch {
    paste,
    culture: @culture.recounted(Strain.all.map(strain => @culture.cells(strain) * grams / whole)),
    chemistry: Chemistry { ..@chemistry.portion(grams, whole), gas: 0 },
  }
}

// Its size in milliliters, taking a gram of still paste as one.
pub fn Batch.volume(self) -> Int { @weight() + @chemistry.gas / 1000 }

// How far gas has swelled it, where 1 means that it has doubled.
pub fn Batch.rise(self) -> F64 { @per_gram(@chemistry.gas) / 1000.0 }

// In grams of acid to the kilogram.
pub fn Batch.acidity(self) -> F64 { @per_gram(@chemistry.lactic + @chemistry.acetic) / 1000.0 }

// In grams of sugar to the kilogram.
pub fn Batch.sweetness(self) -> F64 { @per_gram(@chemistry.sugar) / 1000.0 }

// The share of its acid that's acetic.
pub fn Batch.vinegar_share(self) -> F64 {
  F64(@chemistry.acetic) / F64(max(@chemistry.lactic + @chemistry.acetic, 1))
}

// How well it holds gas, where fresh white flour is 1.
pub fn Batch.strength(self) -> F64 {
  min(F64(@chemistry.gluten) / F64(max(@paste.flour(), 1) * full_gluten), 1.0)
}

// Its water, as a share of its flour.
pub fn Batch.hydration(self) -> F64 { F64(@paste.water) / F64(max(@paste.flour(), 1)) }

// How much of the room for its kind a strain has filled.
pub fn Batch.density(self, strain: Strain) -> F64 {
  @per_gram(@culture.cells(strain)) / F64(full_house)
}

pub fn Batch.crowding(self, kind: Kind) -> F64 {
  Strain.all.sum(strain => if strain.kind == kind { @density(strain) } else { 0.0 })
}

// Whether it has too few microbes to raise a loaf, as when it's new, washed out or long starved.
pub fn Batch.is_sparse(self) -> Bool { @crowding(:yeast) + @crowding(:bacterium) < 0.02 }

// A strain's share of all the yeasts, or of all the bacteria.
pub fn Batch.share(self, strain: Strain) -> F64 {
  if @culture.has(strain) { @density(strain) / @crowding(strain.kind) } else { 0.0 }
}

pub fn Batch.leader(self, kind: Kind) -> Strain? {
  claim if result is some(leader) { leader.kind == kind and @culture.has(leader) }
  claim every rival: Strain {
    if rival.kind == kind and @culture.has(rival) {
      result is some(leader) and @culture.cells(leader) >= @culture.cells(rival)
    }
  }

  Strain.all.filter(it => it.kind == kind and @culture.has(it)).max_by(it => @culture.cells(it))
}

fn Batch.per_gram(self, amount: Int) -> F64 { F64(amount) / F64(max(@weight(), 1)) }
