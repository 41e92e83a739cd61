// The lines of the kitchen's ledger, one for each time that flour and water moved.
import json { Json }
import ./names { JarName }
import ./paste { Paste, mass }

// A loaf takes two lines: the starter that `leavened` it, and the fresh paste that was `kneaded`
// in.
pub type Movement =
  | fed
  | discarded
  | poured(into: JarName)
  | leavened(loaf: Int)
  | kneaded(loaf: Int)

pub Movement is Json

pub data Entry { number: Int, hour: Size, jar: JarName, movement: Movement, paste: Paste }
pub Entry is Json

// Older lines are dropped, though the kitchen's totals still count them.
pub const lines_kept = 100

pub type Ledger { pub readonly entries: List<Entry> = [] }
  // Its lines are numbered in order, with none missing between the first and the last.
  claim @entries.size <= lines_kept
  claim every index in 0..@entries.size {
    @entries[index].number == last_number(@entries) - (@entries.size - 1 - index)
  }

pub Ledger is Json

pub fn Ledger.new() -> Ledger { Ledger {} }

fn last_number(entries: [Entry]) -> Int { entries.last()?.number else 0 }

pub fn Ledger.write(edit self, hour: Size, jar: JarName, movement: Movement, paste: Paste) {
  spec line = Entry { number: last_number(old @entries) + 1, hour, jar, movement, paste }
  spec dropped = if old @entries.size == 100 { 1 } else { 0 }
  claim if mass(paste) == 0 {
    identical(self, old self)
  } else {
    @entries == (old @entries)[dropped..] + [line]
  }

  if paste.weight() == 0 { return }
  number = last_number(@entries) + 1
  @entries.push(Entry { number, hour, jar, movement, paste })
  if @entries.size > lines_kept { _ = @entries.remove(0) }
}
