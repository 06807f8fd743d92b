import test_tabs { css, wait }
import ./helpers { open_game }

with test_tabs

test "Enter boards the first route, after a count of three" {
  tab = open_game()
  expect tab.texts(css("nav strong"))
    == ["The Morning Commute", "Match Day", "Gran Poder", "Unscheduled Service"]
  tab.press("enter")
  for count in ["3", "2", "1"] {
    expect tab.texts(css(".countdown")) == [count]
    wait(800ms)
  }

  expect tab.count(css(".countdown, nav")) == 0
}
