// The microbes that live in a paste. Only this file can add a strain to a culture.
import json { Json }
import ./names { JarName }
import ./paste { Flour, Grams }
import ./strain { Strain, is_carried }

// A gram of flour has this many cells of each strain that it carries.
const wild_cells = 150

// A strain first came in `flour`, and reached this culture at `hour`, perhaps from a `parent` jar.
pub data Origin { flour: Flour, hour: Size, parent: JarName? = none }
pub Origin is Json

pub data Colony { cells: Int, origin: Origin } where cells > 0
pub Colony is Json

pub type Culture { pub readonly colonies: Map<Strain, Colony> }
  // However many jars a strain has passed through, it traces back to a flour that carries it.
  claim every strain, colony in @colonies { is_carried(strain, colony.origin.flour) }

pub Culture is Json

pub fn Culture.new() -> Culture { Culture { colonies: Map() } }

pub fn Culture.has(self, strain: Strain) -> Bool { @colonies.has(strain) }

pub fn Culture.cells(self, strain: Strain) -> Int { @colonies.get(strain)?.cells else 0 }

pub fn Culture.origin(self, strain: Strain) -> Origin? { @colonies.get(strain)?.origin }

// Adds the wild microbes that come with some flour.
pub fn Culture.seed(edit self, flour: Flour, grams: Grams, hour: Size) {
  claim every strain: Strain {
    @has(strain) == ((old self).has(strain) or (grams > 0 and is_carried(strain, flour)))
  }

  claim every strain: Strain {
    if @has(strain) {
      @origin(strain) == ((old self).origin(strain) else Origin { flour, hour })
    }
  }

  claim every strain: Strain {
    @cells(strain) - (old self).cells(strain)
      == (if is_carried(strain, flour) { grams * wild_cells } else { 0 })
  }

  if grams == 0 { return }
  for strain in Strain.all {
    if is_carried(strain, flour) {
      @settle(strain, Colony { cells: grams * wild_cells, origin: Origin { flour, hour } })
    }
  }
}

// Stirs in microbes that were scooped from the jar `parent`.
pub fn Culture.absorb(edit self, other: Culture, parent: JarName, hour: Size) {
  claim every strain: Strain {
    @has(strain) == ((old self).has(strain) or other.has(strain))
  }

  claim every strain: Strain {
    @cells(strain) == (old self).cells(strain) + other.cells(strain)
  }

  claim every strain: Strain {
    if other.origin(strain) is some(theirs) and not (old self).has(strain) {
      @origin(strain) == Origin { flour: theirs.flour, hour, parent }
    } else {
      @origin(strain) == (old self).origin(strain)
    }
  }

  for strain, colony in other.colonies {
    @settle(strain, Colony {
      ..colony,
      origin: Origin { flour: colony.origin.flour, hour, parent },
    })
  }
}

// A strain that's here already keeps its first origin.
fn Culture.settle(edit self, strain: Strain, arriving: Colony) {
  proved require is_carried(strain, arriving.origin.flour)

  @colonies[strain] = match @colonies.get(strain) {
    some(resident) => Colony { ..resident, cells: resident.cells + arriving.cells }
    none => arriving
  }
}

// The same colonies with new counts, which are listed in the order of Strain.all. A colony with no
// cells left has died out, and a count for a strain that isn't here is ignored. So no formula for
// growth can conjure up a strain.
pub fn Culture.recounted(self, counts: [Int]) -> Culture {
  require counts.size == Strain.all.size
  claim every strain: Strain {
    result.has(strain) == (@has(strain) and counts[Int(strain)] > 0)
  }

  claim every strain: Strain {
    if result.has(strain) { result.origin(strain) == @origin(strain) }
  }

  claim every strain: Strain {
    if result.has(strain) { result.cells(strain) == counts[Int(strain)] }
  }

  var colonies = Map<Strain, Colony>()
  for strain, colony in @colonies {
    cells = counts[Int(strain)]
    if cells > 0 { colonies[strain] = Colony { ..colony, cells } }
  }

  Culture { colonies }
}

// Takes out the microbes that are in `grams` of a paste that weighs `whole`.
pub fn Culture.scoop(edit self, grams: Grams, whole: Grams) -> Culture {
  require grams <= whole and whole > 0
  claim every strain: Strain {
    (result.has(strain) or @has(strain)) == (old self).has(strain)
  }

  claim if grams == whole {
    every strain: Strain { not @has(strain) }
  }

  claim every strain: Strain {
    if result.has(strain) { result.origin(strain) == (old self).origin(strain) }
  }

  // Whatever is left behind still has every strain.
  claim if grams < whole {
    every strain: Strain { @origin(strain) == (old self).origin(strain) }
  }

  claim every strain: Strain {
    @cells(strain) == (old self).cells(strain) - (old self).cells(strain) * grams / whole
  }

  taken = Strain.all.map(strain => @cells(strain) * grams / whole)
  scoop = @recounted(taken)
  self = @recounted(Strain.all.map(strain => @cells(strain) - taken[Int(strain)]))
  scoop
}
