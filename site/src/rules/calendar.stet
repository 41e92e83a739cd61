// Words for the kitchen's time, which counts hours from the midnight that began day 1.
pub fn day_of(hour: Int) -> Int { hour / 24 + 1 }

pub fn time_of(hour: Int) -> Text {
  of_day = hour % 24
  if of_day == 0 { return "midnight" }
  if of_day == 12 { return "noon" }
  if of_day < 12 { "{of_day} am" } else { "{of_day - 12} pm" }
}

pub fn date_of(hour: Int) -> Text { "Day {day_of(hour)}, {time_of(hour)}" }

expect [0, 11, 12, 23].map(time_of) == ["midnight", "11 am", "noon", "11 pm"]
expect date_of(23) == "Day 1, 11 pm" and date_of(24) == "Day 2, midnight"
