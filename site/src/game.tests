import json
import test_tabs { BrowserTab, wait }
import ./helpers { open_kitchen }
import ./rules/jar { Habit, Jar }
import ./rules/ledger { Ledger }

with test_tabs

type Chore = slide | change_flour | feed | move

fn perform(tab: BrowserTab, chore: Chore) {
  habit = stored_kitchen(tab).jar(:agnes).habit
  match chore {
    :slide => tab.type("Keep", "{(habit.keep + 5) % 100}")
    :change_flour => tab.click(if habit.flour == :rye { "white" } else { "rye" })
    :feed => tab.click("Feed Agnes")
    :move => tab.click("Hearth 30°C")
  }
}

fn stored_kitchen(tab: BrowserTab) -> Kitchen {
  tab.stored(:local, "kitchen").map(text => json.decode<Kitchen>(text)) else inherited_kitchen()
}

// Several changes of habit may be undone together, so this leaves habits out.
fn all_but_habits(kitchen: Kitchen) -> (Int, List<Jar>, Ledger) {
  jars = JarName.all.map(name => Jar { ..kitchen.jar(name), habit: Habit {} })
  (kitchen.hour, jars, kitchen.ledger)
}

test "undoing a chore takes back no time and no other chore, whatever was done during a wait" {
  set_time_limit(180s)
  (meanwhile, is_stopped) = (each(Chore.all), each(false, true))
  tab = open_kitchen()
  for last in Chore.all {
    tab.click("6 hours")
    perform(tab, meanwhile)
    wait(500ms)
    if is_stopped { tab.click("Stop") } else { wait(1s) }
    before = stored_kitchen(tab)
    perform(tab, last)
    tab.click("Undo")
    expect all_but_habits(stored_kitchen(tab)) == all_but_habits(before)
  }
}
