// The kitchen that a newcomer inherits. A neighbor has kept it for a week, beginning with empty
// jars and taking the same steps as anyone else, so all that's in it is accounted for.
import ./jar { Habit }
import ./kitchen { Kitchen, Step }

const handover_hour = 7 * 24 + 12

pub fn inherited_kitchen() -> Kitchen {
  var kitchen = Kitchen()
  for hour in 0..handover_hour {
    for step in chores(hour) + [Step.pass_hour] {
      kitchen.apply(step) catch _ { panic("the neighbor's chores are never refused") }
    }
  }

  kitchen
}

fn chores(hour: Int) -> List<Step> {
  daily_rye = Habit { flour: :rye, routine: :daily }
  match hour {
    6 => [:adopt(:agnes, daily_rye), :feed(:agnes)]
    9 => [:adopt(:clover, Habit { routine: :daily }), :move(:clover, :hearth), :feed(:clover)]
    23 => [:adopt(:boris, daily_rye), :move(:boris, :cellar), :feed(:boris)]
    40 => [:adopt(:agnes, Habit { flour: :wheat, routine: :daily })]
    // The neighbor forgets about Clover.
    140 => [:adopt(:clover, Habit { routine: :by_hand })]
    else => []
  }
}
