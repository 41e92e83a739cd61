// The lines of the kitchen's ledger, one for each time that flour and water moved.
import json { Json }
import ./names { JarName }
import ./paste { Paste }

// A loaf takes two lines: the starter that `leavened` it, and the fresh paste that was `kneaded`
// in.
pub type Movement =
  | fed
  | discarded
  | poured(into: JarName)
  | leavened(loaf: Int)
  | kneaded(loaf: Int)

pub Movement is Json

pub data Entry { number: Int, hour: Size, jar: JarName, movement: Movement, paste: Paste }
pub Entry is Json

// Older lines are dropped, though the kitchen's totals still count them.
pub const lines_kept = 100

pub data Ledger { entries: List<Entry> = [] }
pub Ledger is Json

pub fn Ledger.write(edit self, hour: Size, jar: JarName, movement: Movement, paste: Paste) {
  if paste.weight() == 0 { return }
  number = (@entries.last()?.number else 0) + 1
  @entries.push(Entry { number, hour, jar, movement, paste })
  if @entries.size > lines_kept { _ = @entries.remove(0) }
}
