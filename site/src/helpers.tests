import test_tabs { BrowserTab, becomes_true, css, open_blank_tab, wait }

// At this size, one of the picture's pixels is one of the screen's. A frame is twelve ticks.
pub fn open_game() -> BrowserTab {
  tab = open_blank_tab()
  tab.resize(1000, 860)
  tab.visit("/")
  tab.set_frame_rate(5)
  tab
}

// Chooses a route by its place in the menu, and waits for the countdown.
pub fn board(tab: BrowserTab, position: Int = 1) {
  tab.click(css("nav button:nth-child({position})"))
  wait(2s)
}

pub fn text_of(tab: BrowserTab, selector: Str) -> Text { tab.texts(css(selector)).join("|") }

// The number of stones that the gauge shows.
pub fn load(tab: BrowserTab) -> Int {
  text_of(tab, ".load").cut(' ').0.to_int() else panic("the gauge has no number")
}

pub fn wait_for(tab: BrowserTab, selector: Str, start: Str) {
  expect becomes_true(90s, () => text_of(tab, selector).starts_with(start))
}

// Follows the gauge into the next storm, until the load is right.
pub fn load_up(tab: BrowserTab) {
  wait_for(tab, ".advice", "Too light. Linger here!")
  tab.key_down("down")
  wait_for(tab, ".advice", "Just right.")
  tab.key_up("down")
}

pub fn rock(tab: BrowserTab) {
  for key in ["left", "right"] {
    tab.key_down(key)
    wait(400ms)
    tab.key_up(key)
  }
}
