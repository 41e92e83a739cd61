// The lines of the kitchen's ledger, one for each time that flour and water moved.
import json { Json }
import ./names { JarName }
import ./paste { Ingredient, Paste, mass }

// A loaf takes two lines: the starter that `leavened` it, and the fresh paste that was `kneaded`
// in.
pub type Movement =
  | fed
  | discarded
  | poured(into: JarName)
  | leavened(loaf: Int)
  | kneaded(loaf: Int)

pub Movement is Json

pub data Entry { number: Int, hour: Size, jar: JarName, movement: Movement, paste: Paste }
pub Entry is Json

// The totals that the kitchen keeps.
pub spec type Account = drawn | in_jar(JarName) | discarded | baked

// What a reader takes a line to have done to a total.
spec fn added(jar: JarName, movement: Movement, grams: Int, account: Account) -> Int {
  match (movement, account) {
    (:fed | :kneaded(_), :drawn) => grams
    (:discarded, :discarded) => grams
    (:leavened(_) | :kneaded(_), :baked) => grams
    (:fed, :in_jar(name)) if name == jar => grams
    (:poured(into), :in_jar(name)) if name == into => grams
    (:discarded | :poured(_) | :leavened(_), :in_jar(name)) if name == jar => -grams
    else => 0
  }
}

// Older lines are dropped, though the kitchen's totals still count them. The claims on a step, here
// and in audit.stet, spell out the 100 that README.md promises, so a slip in this fails its proof.
pub const lines_kept = 100

pub type Ledger { pub readonly entries: List<Entry> = [] }
  claim @entries.size <= lines_kept
  // Its lines are numbered in order, with none missing between the first and the last.
  claim every index in 0..@entries.size {
    @entries[index].number == last_number(@entries) - (@entries.size - 1 - index)
  }

pub Ledger is Json

pub fn Ledger.new() -> Ledger { Ledger {} }

fn last_number(entries: [Entry]) -> Int { entries.last()?.number else 0 }

pub spec fn Ledger.last_number(self) -> Int { last_number(@entries) }

pub spec fn Ledger.added_after(self, line: Int, account: Account, item: Ingredient) -> Int {
  opaque
  @entries.sum(it => if it.number > line {
    added(it.jar, it.movement, it.paste.grams(item), account)
  } else {
    0
  })
}

// Whether it's an earlier ledger with more lines, less only the oldest that there's no room for.
pub spec fn Ledger.continues(self, earlier: Ledger) -> Bool {
  opaque
  new_lines = @last_number() - earlier.last_number()
  dropped = earlier.entries.size + new_lines - @entries.size
  new_lines >= 0
    and @entries.size == min(earlier.entries.size + new_lines, 100)
    and every index in dropped..earlier.entries.size {
      @entries[index - dropped] == earlier.entries[index]
    }
}

pub fn Ledger.write(edit self, hour: Size, jar: JarName, movement: Movement, paste: Paste) {
  spec last = last_number(old @entries)
  spec line = Entry { number: last + 1, hour, jar, movement, paste }
  spec dropped = if old @entries.size == 100 { 1 } else { 0 }
  claim if mass(paste) == 0 {
    identical(self, old self)
  } else {
    @entries == (old @entries)[dropped..] + [line]
  }

  claim @continues(old self)

  // A sum that goes back no further than the lines that are kept loses nothing by the drop. Those
  // are the new line and 99 older ones.
  claim every earlier in last - 99..=last {
    every account: Account {
      every item: Ingredient {
        @added_after(earlier, account, item)
          == (old self).added_after(earlier, account, item)
            + added(jar, movement, paste.grams(item), account)
      }
    }
  }

  if paste.weight() == 0 { return }
  number = last_number(@entries) + 1
  @entries.push(Entry { number, hour, jar, movement, paste })
  if @entries.size > lines_kept { _ = @entries.remove(0) }
}
