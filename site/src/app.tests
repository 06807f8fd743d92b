import test_tabs { css, wait }
import ./helpers { board, held, load, open_game, text_of, wait_for }
import ./picture/camera { Camera }
import ./rules/script

with test_tabs

test "Enter boards the first route, after a count of three" {
  tab = open_game()
  expect tab.texts(css("nav strong"))
    == ["The Morning Commute", "Match Day", "Gran Poder", "Unscheduled Service"]
  tab.press("enter")
  for count in ["3", "2", "1"] {
    expect tab.texts(css(".countdown")) == [count]
    wait(800ms)
  }

  expect tab.count(css(".countdown, nav")) == 0
}

test "a pause holds the countdown, R does nothing in it, and the countdown then goes on" {
  set_time_limit(120s)
  tab = open_game()
  tab.press("enter")
  wait(800ms)
  expect text_of(tab, ".countdown") == "2"
  tab.press("p")
  wait(5s)
  tab.press("r")
  expect text_of(tab, ".clock, .countdown") == "0:00.0|2" and tab.is_visible("Carry on")

  tab.press("p")
  expect text_of(tab, ".clock, .countdown") == "0:00.0|2"
  wait(800ms)
  expect text_of(tab, ".clock, .countdown") == "0:00.0|1"
  wait(800ms)
  expect text_of(tab, ".clock, .countdown") == "0:00.4"
}

test "a pause stops the clock, and a key that's let go in it isn't held" {
  tab = open_game()
  board(tab)
  tab.key_down("up")
  wait_for(tab, ".clock", "0:01.")
  key = each("p", "escape")
  tab.press(key)
  tab.key_up("up")
  stopped_at = text_of(tab, ".clock")
  wait(3s)
  expect tab.is_visible("Carry on") and text_of(tab, ".clock") == stopped_at
  tab.press(key)
  wait(2400ms)
  expect text_of(tab, ".clock").starts_with("0:03.")
  expect held(tab) == ""
}

test "a race stays paused however long the key that paused it is held" {
  set_time_limit(120s)
  tab = open_game()
  board(tab)
  tab.focus("Pause")
  key = each("enter", "escape", "p")
  tab.key_down(key)
  stopped_at = text_of(tab, ".clock")
  for _ in 0..3 {
    tab.key_repeat(key)
    wait(600ms)
  }

  tab.key_up(key)
  expect tab.is_visible("Carry on") and text_of(tab, ".clock") == stopped_at
  tab.press(key)
  wait(600ms)
  expect text_of(tab, ".clock") != stopped_at
}

test "P pauses and resumes a race with Caps Lock on" {
  tab = open_game()
  board(tab)
  for is_paused in [true, false] {
    // This sends a capital without Shift, as Caps Lock does. `press` would add Shift.
    tab.key_down("P")
    tab.key_up("P")
    before = text_of(tab, ".clock")
    wait(600ms)
    expect tab.is_visible("Carry on") == is_paused
    expect (text_of(tab, ".clock") == before) == is_paused
  }
}

test "the browser's own shortcuts don't end a pause" {
  tab = open_game()
  board(tab)
  tab.press("p")
  for chord in ["ctrl+p", "alt+p", "ctrl+shift+p"] {
    tab.press(chord)
    expect tab.is_visible("Carry on")
  }
}

test "leaving the tab pauses a race, but not the menu" {
  tab = open_game()
  tab.hide()
  tab.show()
  expect not tab.is_visible("Carry on")
  board(tab)
  tab.hide()
  tab.show()
  expect tab.is_visible("Carry on")
  tab.click("All routes")
  board(tab, position: 2)
  expect text_of(tab, ".next") == "Under the telephone wires: at least 60"
}

test "a bump costs dignity and no hail, and starting again forgets it" {
  tab = open_game()
  board(tab)
  tab.key_down("up")
  wait_for(tab, ".advice", "Too light. Brace")
  expect text_of(tab, ".dignity") == "Dignity intact" and text_of(tab, ".place") == "1st"
  before = load(tab)
  wait_for(tab, ".dignity", "Dignity creased")
  expect 0 < before <= load(tab) < 50
  expect script.wordings(:bumped(:laundry)).any(words => text_of(tab, ".notice") == "“{words}”")

  tab.click("Pause")
  tab.click("Start again")
  expect text_of(tab, ".place, .clock, .dignity, .load") == "4th|0:00.0|Dignity intact|0 stones"
}

test "on a phone, the panels fit the screen and leave the middle of it clear" {
  tab = open_game()
  board(tab)
  for (width, height) in [(360, 740), (800, 370), (640, 360)] {
    tab.resize(width, height)
    for panel in tab.bounding_boxes(css(".panel")) {
      expect panel.x >= 0.0 and panel.x + panel.width <= F64(width)
      expect panel.y + panel.height < 0.25 * F64(height) or panel.y > 0.72 * F64(height)
    }
  }
}

test "on any phone, either way up, no panel can hide the player's heap" {
  set_time_limit(120s)
  tab = open_game()

  // This route starts with the longest words on the gauge.
  board(tab, position: 2)
  for short in [320, 360, 390, 430] {
    for long in [short * 16 / 9, short * 2, short * 21 / 9] {
      for (width, height) in [(short, long), (long, short)] {
        tab.resize(width, height)

        // A full roof on the lowest cable is 380 below the highest cable.
        seen = Camera(0.0, F64(width), F64(height))
        (highest, lowest) = (-seen.top * seen.scale, (380.0 - seen.top) * seen.scale)
        panels = tab.bounding_boxes(css(".panel"))
        for panel in panels {
          expect panel.y + panel.height < highest or panel.y > lowest
          expect panel.x >= 0.0 and panel.x + panel.width <= F64(width)
          expect panels.count(other => other.overlaps(panel)) == 1
        }
      }
    }
  }
}

test "on a phone, all five pads and the gauge are whole, and none overlaps another" {
  set_time_limit(120s)
  tab = open_game()
  board(tab, position: 2)
  for (width, height) in [(390, 800), (640, 360), (320, 568), (568, 320)] {
    tab.resize(width, height)
    expect text_of(tab, ".console button") == "Lean back|Lean forward|Stop|Linger|Hurry"
    expect not tab.overflows_horizontally(css(".console .panel"))

    // The slate's frame is seven pixels wide, and a finger needs 44.
    parts = tab.bounding_boxes(css(".console button, .gauge"))
    for part in parts {
      expect part.x >= 7.0 and part.x + part.width <= F64(width - 7) and part.width >= 44.0
      expect part.y >= 7.0 and part.y + part.height <= F64(height - 7)
      expect parts.count(other => other.overlaps(part)) == 1
    }
  }
}

test "the sound stays off after a reload" {
  tab = open_game()
  tab.press("enter")
  expect tab.attribute("Sound", "aria-pressed") == "true"
  tab.click("Sound")
  tab.reload()
  tab.press("enter")
  expect tab.attribute("Sound", "aria-pressed") == "false"
}

test "with storage full, each button in a race leaves the screen just as it would otherwise" {
  set_time_limit(120s)
  screens = [false, true].map(is_full => {
    tab = open_game()
    tab.set_storage_full(is_full)
    board(tab)
    var seen = List<Text>()
    for i in 1..=tab.count(css(".top-bar button")) {
      tab.click(css(".top-bar button:nth-child({i})"))
      seen.push(tab.screen())
    }

    tab.store(:local, "muted", none)
    tab.close()
    seen
  })

  expect screens[0] == screens[1]
}

test "R starts the race again, and a held key stays held" {
  tab = open_game()
  board(tab, position: 4)
  tab.key_down("up")
  wait_for(tab, ".clock", "0:01.")
  tab.press("r")
  expect text_of(tab, ".clock, .countdown") == "0:00.0|3" and held(tab) == "Hurry"
}

test "saved times that can't be read don't stop the game, and nor do random clicks" {
  set_time_limit(120s)
  tab = open_game()
  tab.store(:local, "records", `{"best_ticks":{"commute":-5}}`)
  expect tab.count(css("nav button")) == 4 and tab.count(css("nav em")) == 0
  tab.run_random_steps(20)
}
