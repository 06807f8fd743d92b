// These read the canvas back. In the tests' window the player's cabin is 250 pixels from the left,
// and the highest cable passes it 235 from the top.
import test_tabs { BrowserTab, css, open_blank_tab, wait }
import ../helpers { board, load, open_game, wait_for }

with test_tabs

// The grain dims single pixels, so this takes the brightest of a few. Of the chalks near the cabin,
// only white has much blue in it.
fn is_white(tab: BrowserTab, x: F64, y: F64) -> Bool {
  [-1.0, 0.0, 1.0].any(down => {
    color = tab.color_at(css("#race"), x, y + down)
    color.r > 150 and color.b > 150 and color.a > 200
  })
}

fn is_red(tab: BrowserTab, x: F64, y: F64) -> Bool {
  color = tab.color_at(css("#race"), x, y)
  color.r > 120 and color.r > color.g + 50 and color.a > 200
}

// Counts the dots in a triangle that stands on a roof at the height `roof`.
fn stones_on(tab: BrowserTab, roof: F64) -> Int {
  var count = 0
  for row in 0..8 {
    for i in 0..15 - row {
      x = 250.0 + 5.2 * (F64(i) - F64(14 - row) / 2.0)
      if is_white(tab, x, roof - 4.0 - 4.5 * F64(row)) { count += 1 }
    }
  }

  count
}

// The lowest red pixel under the middle of the player's cabin.
fn floor_height(tab: BrowserTab) -> F64 {
  for y in reverse 340..460 {
    if is_red(tab, 250.0, F64(y)) { return F64(y) }
  }

  panic("the cabin isn't there")
}

test "the dots on the roof, the sag and the gauge all agree" {
  set_time_limit(120s)
  tab = open_game()
  board(tab)
  tab.key_down("up")
  wait_for(tab, ".advice", "Too light. Brace")
  wait(600ms)
  tab.press("p")

  // Here, past the storm and ahead of the rivals, the empty red cable would be 10 pixels down.
  stones = load(tab)
  grip = 235.0 + 10.0 + 2.5 * F64(stones)
  expect stones > 15
  expect stones_on(tab, grip + 58.0) == stones
  expect floor_height(tab).is_near(grip + 121.0, 2.0)
}

test "the roof dips toward the newer of two keys, so the floor swings the other way" {
  tab = open_game()
  board(tab)
  for (key, swung_to) in [("right", -47.0), ("left", 47.0)] {
    tab.key_down(key)
    wait(600ms)
    expect [330.0, 332.0, 334.0].any(y => is_red(tab, 250.0 + swung_to, y))
    expect not [330.0, 332.0, 334.0].any(y => is_red(tab, 250.0 - swung_to, y))
  }
}

test "with reduced motion, the cabins behind the menu wait in the station" {
  tab = open_blank_tab()
  tab.set_reduced_motion(true)
  tab.resize(1000, 860)
  tab.visit("/")
  tab.set_frame_rate(5)
  station_roof = tab.color_at(css("#race"), 200.0, 180.0)
  wait(3s)
  expect station_roof.a == 255 and tab.color_at(css("#race"), 200.0, 180.0) == station_roof
}
