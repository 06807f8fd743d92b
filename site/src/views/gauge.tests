import test_tabs { BrowserTab, css, wait }
import ../helpers { board, load, load_up, open_game, rock, text_of, wait_for }

with test_tabs

// How far along `whole` the left and right edges of `part` are, in percent.
fn extent(tab: BrowserTab, part: Str, whole: Str) -> (F64, F64) {
  (inner, outer) = (tab.bounding_box(css(part)), tab.bounding_box(css(whole)))
  left = 100.0 * (inner.x - outer.x) / outer.width
  (left, left + 100.0 * inner.width / outer.width)
}

test "doing as the gauge says gets you under the laundry and over the tank" {
  set_time_limit(120s)
  tab = open_game()
  board(tab)
  load_up(tab)
  expect extent(tab, ".safe", ".scale").0.is_near(50.0, 1.0)
  expect extent(tab, ".level", ".scale").1.is_near(F64(load(tab)), 1.0)

  wait_for(tab, ".next", "Over the water tank: at most 44")
  expect extent(tab, ".safe", ".scale").1.is_near(44.0, 1.0)
  expect text_of(tab, ".advice") == "Too heavy. Rock back and forward!"
  while text_of(tab, ".next").starts_with("Over") {
    if text_of(tab, ".advice").starts_with("Too heavy") { rock(tab) } else { wait(200ms) }
  }

  expect text_of(tab, ".dignity") == "Dignity intact"

  // The tank is left behind at 2,149 of the route's 9,300 pixels.
  (left, right) = extent(tab, ".track .player", ".track")
  expect ((left + right) / 2.0).is_near(23.1, 1.0)
}

test "a full roof before the match is told to linger and rock, until it's light enough" {
  set_time_limit(120s)
  tab = open_game()
  board(tab, position: 2)
  load_up(tab)
  tab.key_down("down")
  wait_for(tab, ".load", "100 stones")
  tab.key_up("down")
  tab.key_down("up")
  wait_for(tab, ".next", "Over the football match")
  tab.key_down("down")
  for key in ["left", "right", "left"] {
    expect text_of(tab, ".advice") == "Too heavy. Linger and rock!"
    tab.key_down(key)
    wait(400ms)
    tab.key_up(key)
  }

  rock(tab)
  expect text_of(tab, ".advice") == "Just right. Hurry!"
  tab.key_up("down")
  wait_for(tab, ".next", "Over the brass band")
  expect text_of(tab, ".dignity") == "Dignity intact"

  tab.press("r")
  expect text_of(tab, ".advice") == "Too light. Get under the thick of the cloud."
}
