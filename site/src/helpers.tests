// What the tests that open the page share. picture/helpers.tests has more, for reading the canvas.
import test_tabs { BrowserTab, becomes_true, css, open_blank_tab, wait }

// At this size, one of the picture's pixels is one of the screen's. A frame is twelve ticks.
pub fn open_game() -> BrowserTab {
  tab = open_blank_tab()
  tab.resize(1000, 860)
  tab.visit("/")
  tab.set_frame_rate(5)
  tab
}

// Chooses a route by its place in the menu, and waits for the countdown.
pub fn board(tab: BrowserTab, position: Int = 1) {
  tab.click(css("nav button:nth-child({position})"))
  wait(2s)
}

pub fn text_of(tab: BrowserTab, selector: Str) -> Text { tab.texts(css(selector)).join("|") }

// The number of stones that the gauge shows.
pub fn load(tab: BrowserTab) -> Int {
  text_of(tab, ".load").cut(' ').0.to_int() else panic("the gauge has no number")
}

// The pads that are lit.
pub fn held(tab: BrowserTab) -> Text { text_of(tab, ".console [aria-pressed=true]") }

// Where the player's mark is on the route map.
pub fn mark(tab: BrowserTab) -> Text? { tab.attribute(css(".track .player"), "style") }

// Whether that mark moves in the next second.
pub fn is_moving(tab: BrowserTab) -> Bool {
  before = mark(tab)
  wait(1s)
  mark(tab) != before
}

pub fn wait_for(tab: BrowserTab, selector: Str, start: Str) {
  expect becomes_true(90s, () => text_of(tab, selector).starts_with(start))
}

// This ends in the frame that opens them.
pub fn wait_for_results(tab: BrowserTab) {
  expect becomes_true(3m, () => text_of(tab, ".verdict").starts_with("Your dignity"))
}

// Boards a route and holds hurry, which stays down until the test lets go of "up".
pub fn set_off(tab: BrowserTab, position: Int = 1) {
  board(tab, position: position)
  tab.key_down("up")
}

pub fn hurry_to_results(tab: BrowserTab, position: Int = 1) {
  set_off(tab, position: position)
  wait_for_results(tab)
}

// Follows the gauge into the next storm, until the load is right.
pub fn load_up(tab: BrowserTab) {
  wait_for(tab, ".advice", "Too light. Linger here!")
  tab.key_down("down")
  wait_for(tab, ".advice", "Just right.")
  tab.key_up("down")
}

pub fn rock(tab: BrowserTab) {
  for key in ["left", "right"] {
    tab.key_down(key)
    wait(400ms)
    tab.key_up(key)
  }
}

pub type Presser = key(name: Text) | finger | mouse

// A key goes to whatever has the focus. A finger or the mouse goes near the top of `target`, which
// on a phone held sideways is the part of a pad that the results' buttons open over.
pub fn put_down(tab: BrowserTab, presser: Presser, target: Str) {
  match presser {
    :key(name) => tab.key_down(name)
    :finger => tab.finger_down(target, 20.0, 8.0)
    :mouse => {
      tab.point_at(target, 20.0, 8.0)
      tab.pointer_down()
    }
  }
}

pub fn let_go(tab: BrowserTab, presser: Presser) {
  match presser {
    :key(name) => tab.key_up(name)
    :finger => tab.finger_up()
    :mouse => tab.pointer_up()
  }
}
