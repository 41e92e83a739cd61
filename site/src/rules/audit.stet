// What an auditor would ask of a step, given the kitchen before it and the kitchen after it. These
// are words for the claims in kitchen.stet, and none of them runs.
import ./kitchen { Kitchen, Step, is_fed }
import ./ledger { Account, Entry }
import ./paste { Ingredient, Paste, is_fair, mass }

// Whether a line has the hour, the jar, the loaf and the grams that a step asked for, and whatever
// it took from a jar was a fair scoop. A split doesn't scoop, so its every gram is spelled out.
pub spec fn is_called_for(line: Entry, before: Kitchen, step: Step) -> Bool {
  (paste, jar) = (line.paste, before.jar(line.jar))
  is_feeding = is_fed(before, step, line.jar)
  is_as_asked = match (line.movement, step) {
    (:fed, _) =>
      is_feeding and paste == Paste.mixed(jar.habit.flour, jar.habit.flour_grams, jar.habit.water)
    (:discarded, :discard(from, grams)) => line.jar == from and mass(paste) == grams
    (:discarded, :split(from, _)) => line.jar == from
      and every item: Ingredient { paste.grams(item) == jar.batch.paste.grams(item) % 2 }
    (:discarded, _) => is_feeding and mass(paste) == mass(jar.batch.paste) - jar.habit.keep
    (:poured(to), :pour(from, into, grams)) =>
      line.jar == from and to == into and mass(paste) == grams
    (:poured(to), :split(from, into)) => line.jar == from
      and to == into
      and every item: Ingredient { paste.grams(item) == jar.batch.paste.grams(item) / 2 }
    (:leavened(_), :bake(from, recipe)) => line.jar == from and mass(paste) == recipe.starter
    (:kneaded(_), :bake(from, recipe)) => line.jar == from and paste == recipe.fresh_paste()
    else => false
  }

  is_as_asked
    and line.hour == before.hour
    and (if line.movement is :leavened(loaf) | :kneaded(loaf) { loaf == before.loaves.size + 1 })
    and (line.movement is :fed | :kneaded(_)
      or step is :split(_, _)
      or is_fair(paste, jar.batch.paste))
}

pub spec fn lines_are_called_for(before: Kitchen, step: Step, after: Kitchen) -> Bool {
  opaque
  every line in after.ledger.entries {
    before.ledger.entries.has(line) or is_called_for(line, before, step)
  }
}

spec fn total(kitchen: Kitchen, account: Account) -> Paste {
  match account {
    :drawn => kitchen.drawn
    :in_jar(name) => kitchen.jar(name).batch.paste
    :discarded => kitchen.discarded
    :baked => kitchen.baked
  }
}

// Whether each total has changed by just what the new lines add up to.
pub spec fn lines_add_up(before: Kitchen, after: Kitchen) -> Bool {
  opaque
  every account: Account {
    every item: Ingredient {
      total(after, account).grams(item) - total(before, account).grams(item)
        == after.ledger.added_after(before.ledger.last_number(), account, item)
    }
  }
}

// Takes the lines after `line` back out of a total, to find what it was when that line was written.
spec fn total_at(kitchen: Kitchen, line: Int, account: Account, item: Ingredient) -> Int {
  total(kitchen, account).grams(item) - kitchen.ledger.added_after(line, account, item)
}

// Whether both kitchens give the same totals for every line that both can work back to. Unlike
// `lines_add_up`, this carries from one step to the next.
spec fn books_agree(before: Kitchen, after: Kitchen) -> Bool {
  opaque
  every line in after.ledger.last_number() - 100..=before.ledger.last_number() {
    every account: Account {
      every item: Ingredient {
        total_at(after, line, account, item) == total_at(before, line, account, item)
      }
    }
  }
}

pub spec fn is_booked(before: Kitchen, after: Kitchen, most_lines: Int) -> Bool {
  0 <= after.ledger.last_number() - before.ledger.last_number() <= most_lines
    and after.ledger.continues(before.ledger)
    and books_agree(before, after)
}

pub proof fn booked_lines_add_up(before: Kitchen, after: Kitchen) {
  require is_booked(before, after, 100)
  claim lines_add_up(before, after)
}
