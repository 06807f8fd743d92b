import test_tabs { css }
import ../helpers { open_game, text_of }

with test_tabs

test "the menu teaches how to delay a rival" {
  expect text_of(open_game(), ".rule")
    == "Delay a rival: lean toward the ring, and land eight stones on its roof within a second."
}

test "the menu teaches the key that stops" {
  tab = open_game()
  expect text_of(tab, ".lessons kbd") == "↓|← →|↑|Space"
  expect text_of(tab, ".lessons li:last-child span") == "Stop anywhere. The clock keeps running."
}

test "on a phone, the menu shows all four routes whole, with their saved times" {
  set_time_limit(120s)
  tab = open_game()
  tab.store(:local, "records", `{"best_ticks":{"commute":1830,"match_day":3600,"gran_poder":5400}}`)
  expect text_of(tab, "nav em") == "Best 0:30.5|Best 1:00.0|Best 1:30.0"
  for (width, height) in [
    (640, 360), (568, 320), (667, 375), (844, 390), (360, 640), (375, 667), (390, 800),
  ] {
    tab.resize(width, height)
    expect tab.count(css("nav button")) == 4 and not tab.overflows_horizontally(css("nav button"))
    expect not tab.overflows_horizontally(css(".lessons li, kbd"))

    // The slate's frame is seven pixels wide.
    for part in tab.bounding_boxes(css("h1, .lessons, .rule, nav button")) {
      expect part.x >= 7.0 and part.x + part.width <= F64(width - 7)
      expect part.y >= 7.0 and part.y + part.height <= F64(height - 7)
    }
  }
}
