import test_tabs { BrowserTab, css, open_blank_tab, wait }

// At this size, one of the picture's pixels is one of the screen's. A frame is twelve ticks.
pub fn open_game() -> BrowserTab {
  tab = open_blank_tab()
  tab.resize(1000, 790)
  tab.visit("/")
  tab.set_frame_rate(5)
  tab
}

// Chooses a route by its place in the menu, and waits for the countdown.
pub fn board(tab: BrowserTab, position: Int = 1) {
  tab.click(css("nav button:nth-child({position})"))
  wait(2s)
}
