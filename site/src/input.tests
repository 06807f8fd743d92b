import random
import test_tabs { BrowserTab, css, wait }
import ./helpers {
  Presser, board, held, hurry_to_results, is_moving, let_go, load, load_up, mark, open_game,
  put_down, rock, text_of, wait_for,
}

with test_tabs

test "lingering piles up hail, and rocking spills it" {
  set_time_limit(120s)
  tab = open_game()
  board(tab)
  expect text_of(tab, ".next") == "Under the laundry: at least 50" and load(tab) == 0
  load_up(tab)
  expect 50 <= load(tab) <= 60
  wait(3s)
  for _ in 0..3 { rock(tab) }
  expect load(tab) == 0
}

test "a lever stays down until every key on it is let go" {
  tab = open_game()
  board(tab)
  tab.key_down("up")
  tab.key_down("w")
  tab.key_repeat("up")
  tab.key_up("up")
  expect held(tab) == "Hurry"
  tab.key_up("w")
  expect held(tab) == ""
}

test "a key holds nothing with Ctrl, Alt or Meta down, in a race or in a pause" {
  set_time_limit(120s)
  is_paused = each(false, true)
  tab = open_game()
  board(tab)
  if is_paused { tab.press("p") }
  for modifier in ["ctrl", "alt", "meta"] {
    tab.key_down(modifier)
    tab.key_down("s")
    expect held(tab) == ""
    tab.key_up("s")
    tab.key_up(modifier)
  }

  tab.key_down("s")
  expect held(tab) == "Linger" and tab.is_visible("Carry on") == is_paused
}

// How far the player's mark moves in the next second, in pixels of the commute's 9,300.
fn pixels_a_second(tab: BrowserTab) -> F64 {
  before = tab.bounding_box(css(".track .player")).x
  wait(1s)
  moved = tab.bounding_box(css(".track .player")).x - before
  9300.0 * moved / tab.bounding_box(css(".track")).width
}

test "of linger and hurry, both pads are lit and the newer one wins" {
  set_time_limit(120s)
  tab = open_game()
  board(tab)
  tab.key_down("down")
  tab.key_down("up")
  wait(2s)
  expect held(tab) == "Linger|Hurry" and pixels_a_second(tab).is_near(348.0, 10.0)
  tab.key_up("up")
  wait(600ms)
  expect held(tab) == "Linger" and pixels_a_second(tab).is_near(30.0, 10.0)
}

test "two fingers hold two pads, and an interrupted touch lets go" {
  tab = open_game()
  board(tab)
  tab.finger_down("Lean back", 20.0, 20.0)
  tab.finger_down("Linger", 20.0, 20.0, finger: 2)
  expect held(tab) == "Lean back|Linger"
  tab.finger_up()
  expect held(tab) == "Linger"
  tab.cancel_touch()
  expect held(tab) == ""
}

test "a pad is let go even if the mouse has slid off it" {
  tab = open_game()
  board(tab)
  tab.point_at("Hurry", 20.0, 20.0)
  tab.pointer_down()
  tab.point_at(css("#race"), 500.0, 300.0)
  expect held(tab) == "Hurry"
  tab.pointer_up()
  expect held(tab) == ""
}

test "Space stops the cabin, whether hurry was pressed before it or after" {
  set_time_limit(120s)
  tab = open_game()
  board(tab)
  wait(2s)
  for key in each(["up", "space"], ["space", "up"]) { tab.key_down(key) }
  wait(600ms)
  expect held(tab) == "Stop|Hurry" and not is_moving(tab)
  expect text_of(tab, ".clock, .dignity") == "0:03.6|Dignity intact"
  tab.key_up("space")
  expect held(tab) == "Hurry" and is_moving(tab)
}

test "on a phone, one finger holds Stop while another leans back" {
  set_time_limit(120s)
  (width, height) = each((390, 800), (640, 360))
  tab = open_game()
  tab.resize(width, height)
  board(tab)
  wait_for(tab, ".advice", "Too light. Linger here!")
  tab.finger_down("Stop", 20.0, 20.0)
  wait_for(tab, ".load", "100 stones")
  tab.finger_down("Lean back", 20.0, 20.0, finger: 2)
  expect held(tab) == "Lean back|Stop" and not is_moving(tab) and load(tab) < 100
  tab.finger_up()
  expect held(tab) == "Lean back" and is_moving(tab)
}

test "Space stops the cabin, and doesn't press the button that has the focus" {
  tab = open_game()
  board(tab)
  tab.focus(each("Sound", "Pause"))
  tab.key_down("space")
  tab.key_repeat("space")
  expect held(tab) == "Stop"
  tab.key_up("space")
  expect tab.attribute("Sound", "aria-pressed") == "true" and not tab.is_visible("Carry on")
}

// Pauses or carries on, by a key or by the button that does so.
fn toggle_pause(tab: BrowserTab, way: Str) {
  was_paused = tab.is_visible("Carry on")
  if way != "click" {
    tab.press(way)
  } else {
    tab.click(if was_paused { "Carry on" } else { "Pause" })
  }

  expect tab.is_visible("Carry on") != was_paused
}

test "keys that stay down through a pause are still held, so a stopped cabin stays at rest" {
  set_time_limit(120s)
  way = each("p", "escape", "click")
  tab = open_game()
  board(tab)
  tab.key_down("up")
  wait(2s)
  tab.key_down("space")
  wait(1s)
  place = mark(tab)
  toggle_pause(tab, way)
  wait(3s)
  toggle_pause(tab, way)
  wait(5s)
  expect mark(tab) == place and held(tab) == "Stop|Hurry"
  tab.key_up("space")
  wait(400ms)
  expect mark(tab) != place and held(tab) == "Hurry"
}

test "letting go of Space in a pause, or leaving the tab, ends a stop but not the pause" {
  set_time_limit(120s)
  tab = open_game()
  board(tab)
  wait(2s)
  tab.key_down("space")
  wait(1s)
  expect not is_moving(tab)
  tab.press("p")
  tab.key_repeat("space")
  tab.key_up("space")
  wait(1s)
  tab.click("Carry on")
  expect held(tab) == "" and is_moving(tab)

  tab.key_down("space")
  wait(1s)
  expect not is_moving(tab)
  tab.hide()
  tab.show()
  tab.click("Carry on")
  expect held(tab) == "" and is_moving(tab)
}

test "starting again from a pause keeps a key held, and going back to the menu doesn't" {
  tab = open_game()
  board(tab)
  tab.key_down("up")
  tab.press("p")
  tab.click("Start again")
  expect held(tab) == "Hurry"
  tab.press("p")
  tab.click("All routes")
  board(tab)
  expect held(tab) == ""
}

test "arriving lets go of a key that's still down" {
  set_time_limit(120s)
  tab = open_game()
  tab.resize(390, 440)
  hurry_to_results(tab)
  tab.press("enter")
  expect text_of(tab, ".clock") == "0:00.0" and held(tab) == ""
}

const space = Presser.key("space")

// Ways to hold a lever. A finger or the mouse goes on the lever's pad.
const grips: List<(Presser, Lever)> = [
  (space, :stop),
  (:key("up"), :hurry),
  (:key("a"), :back),
  (:finger, :stop),
  (:mouse, :linger),
]

test "through any pauses, a lever is held just while it's down, unless the tab was left since" {
  set_time_limit(5m)
  var rng = random.new(each(0..3))
  tab = open_game()
  tab.resize(640, 360)
  board(tab)
  wait(2s)

  // `known` is what's down, less whatever was already down when the tab was last left.
  var down = Set<Presser>(), known = Map<Presser, Lever>()
  var is_paused = false, is_pressing_carry_on = false
  var resting_at: Text? = none
  for _ in 0..120 {
    (presser, lever) = grips[rng.below(grips.size)]
    match rng.below(16) {
      0 => {
        tab.hide()
        tab.show()
        known = Map()
        is_paused = true
      }
      1..=5 => {
        toggle_pause(tab, ["p", "escape", "click"][rng.below(if down.has(:mouse) { 2 } else { 3 })])
        is_paused = not is_paused
        is_pressing_carry_on = false
      }
      6..=7 if presser is :key(name) and known.has(presser) => tab.key_repeat(name)
      _ if down.has(presser) => {
        let_go(tab, presser)
        _ = down.swap_remove(presser)
        _ = known.swap_remove(presser)
        if presser == space and is_pressing_carry_on { is_paused = false }
      }
      _ if presser is :key(_) or not is_paused => {
        put_down(tab, presser, lever.label)
        down.add(presser)
        known[presser] = lever
        if presser == space { is_pressing_carry_on = is_paused }
      }
      else => continue
    }

    if not is_paused { is_pressing_carry_on = false }
    expect tab.is_visible("Carry on") == is_paused
    lit = held(tab).split('|').list()
    expect Lever.all.all(it => lit.has(it.label) == known.values().has(it))

    // It takes under 0.6 seconds to brake.
    is_stop_held = known.values().has(:stop)
    if not is_stop_held { resting_at = none }
    if is_paused or not is_stop_held { continue }
    wait(if resting_at is none { 800ms } else { 400ms })
    expect resting_at is none or mark(tab) == resting_at
    resting_at = mark(tab)
  }
}
