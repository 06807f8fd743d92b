import test_tabs { BrowserTab, css, wait }
import ./helpers { board, load, load_up, open_game, rock, text_of }

with test_tabs

fn held(tab: BrowserTab) -> Text { text_of(tab, ".console [aria-pressed=true]") }

test "lingering piles up hail, and rocking spills it" {
  set_time_limit(120s)
  tab = open_game()
  board(tab)
  expect text_of(tab, ".next") == "Under the laundry: at least 50" and load(tab) == 0
  load_up(tab)
  expect 50 <= load(tab) <= 60
  wait(3s)
  for _ in 0..3 { rock(tab) }
  expect load(tab) == 0
}

test "a lever stays down until every key on it is let go" {
  tab = open_game()
  board(tab)
  tab.key_down("up")
  tab.key_down("w")
  tab.key_repeat("up")
  tab.key_up("up")
  expect held(tab) == "Hurry"
  tab.key_up("w")
  expect held(tab) == ""
}

test "two fingers hold two pads, and an interrupted touch lets go" {
  tab = open_game()
  board(tab)
  tab.finger_down("Lean back", 20.0, 20.0)
  tab.finger_down("Linger", 20.0, 20.0, finger: 2)
  expect held(tab) == "Lean back|Linger"
  tab.finger_up()
  expect held(tab) == "Linger"
  tab.cancel_touch()
  expect held(tab) == ""
}

test "a pad is let go even if the mouse has slid off it" {
  tab = open_game()
  board(tab)
  tab.point_at("Hurry", 20.0, 20.0)
  tab.pointer_down()
  tab.point_at(css("#race"), 500.0, 300.0)
  expect held(tab) == "Hurry"
  tab.pointer_up()
  expect held(tab) == ""
}
