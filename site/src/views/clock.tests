import test_tabs { css, wait }
import ../helpers { date, open_kitchen }

with test_tabs

test "time passes only when it's asked to, and by as much as the button says" {
  set_time_limit(180s)
  tab = open_kitchen()
  wait(3s)
  expect date(tab) == "Day 8, noon"
  for (button, expected) in [
    ("An hour", "Day 8, 1 pm"), ("6 hours", "Day 8, 7 pm"), ("A day", "Day 9, 7 pm"),
    ("A week", "Day 16, 7 pm"),
  ] {
    tab.click(button)
    wait(7s)
    expect date(tab) == expected
  }
}

test "a wait can be stopped partway" {
  tab = open_kitchen()
  expect tab.is_disabled("Stop")
  tab.click("6 hours")
  wait(500ms)
  tab.click("Stop")
  wait(2s)
  expect date(tab) == "Day 8, 3 pm"
}

test "waiting for the peak ends at the peak" {
  tab = open_kitchen()
  tab.click("For the peak")
  wait(2s)
  expect date(tab) == "Day 8, 2 pm"
  expect tab.texts(css(".dresser [aria-selected=true] small")) == ["At its peak"]
  expect tab.is_disabled("For the peak")
}
