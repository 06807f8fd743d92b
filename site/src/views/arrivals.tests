import random
import test_tabs { BrowserTab, css, wait }
import ../helpers {
  Presser, board, held, hurry_to_results, is_moving, let_go, open_game, put_down, set_off, text_of,
  wait_for_results,
}
import ../picture/helpers as picture_helpers { Replay, autopilot }
import ../rules/cabin { Controls }
import ../rules/lines { px }
import ../rules/pilot
import ../rules/race { Race }
import ../rules/routes { Route }

with test_tabs

fn own_time(tab: BrowserTab) -> Text { text_of(tab, "tr:has(.line-red) > :nth-child(2)") }

// These are the results of holding hurry all through the first route.
fn expect_hurried_results(tab: BrowserTab) {
  expect text_of(tab, "h2") == "4th into Central" and own_time(tab) == "0:51.1"
}

// That race, played by the rules alone, with each figure counted from the events.
fn expected_rows() -> List<List<Text>> {
  var race = Race(Route.commute.course(0)), rows = List<List<Text>>()
  var bumps = [0; 4], delivered = [0; 4], delays = [0; 4]
  while not race.is_over() {
    for event in race.step(pilot.field(race, Controls { pace: :hurry })) {
      if event is :bumped(line, _) { bumps[Int(line)] += 1 }
      if event is :delayed(giver, _) { delays[Int(giver)] += 1 }
      if event is :showered(line, _) and race.arrival_tick(line) is none {
        delivered[Int(line)] += 1
      }
    }
  }

  for i, place in ["1st", "2nd", "3rd", "4th"] {
    (line, tenths) = (race.arrivals[i].line, race.arrivals[i].tick / 6)
    time = "0:{tenths / 10}.{tenths % 10}"
    at = Int(line)
    rows.push(["{place} {line.driver}", time, "{bumps[at]}", "{delivered[at]}", "{delays[at]}"])
  }

  rows
}

test "someone who only hurries comes last, and their time is kept" {
  set_time_limit(120s)
  tab = open_game()
  tab.resize(390, 440)
  hurry_to_results(tab)

  // The figures stay as they are while the cabin clears its roof in the station.
  wait(5s)
  rows = expected_rows()
  expect rows[3][0] == "4th You" and rows[3][3] == "0" and rows.any(row => row[4] != "0")
  expect text_of(tab, "tbody td, tbody th") == rows.map(row => row.join("|")).join("|")
  expect text_of(tab, "h2") == "4th into Central"
  expect text_of(tab, ".verdict b") == "That's the time to beat."
  expect tab.bounding_box(css("table")).width < tab.bounding_box(css("dialog")).width

  tab.click("Next: Match Day")
  expect text_of(tab, ".clock") == "0:00.0" and tab.has_text(css(".route-map"), "Miraflores")
  expect held(tab) == ""
  tab.reload()
  expect text_of(tab, "nav button:first-child em") == "Best {rows[3][1]}"
  expect tab.count(css("nav em")) == 1
}

test "someone who only hurries through Gran Poder loses all their dignity, a step at a time" {
  set_time_limit(5m)
  tab = open_game()
  tab.resize(390, 440)
  set_off(tab, position: 3)
  var dignities = List<Text>()
  while text_of(tab, ".next") != "A clear run to Irpavi" {
    dignity = text_of(tab, ".dignity")
    if dignities.last() != dignity { dignities.push(dignity) }
    wait(1s)
  }

  expect dignities
    == ["intact", "creased", "ruffled", "dented", "under review", "in lost property"].map(
      it => "Dignity {it}"
    )
  wait_for_results(tab)
  expect text_of(tab, ".verdict").starts_with("Your dignity is in lost property.")
  expect text_of(tab, "h2") == "4th into Irpavi"
  expect text_of(tab, "tr:has(.line-red) > :nth-child(-n + 3)") == "4th You|1:47.6|10"
}

test "a rival's time is filled in when it arrives, and the player's place stays as it was" {
  set_time_limit(5m)
  var replay = Replay(:cruise)
  replay.resize(390, 440)
  replay.drive_until(autopilot, race => race.cabin(:red).x > race.course.finish() - 100 * px)
  wait_for_results(replay.tab)
  times = "tbody tr > :nth-child(2)"
  expect text_of(replay.tab, "h2") == "2nd into Central"
  expect text_of(replay.tab, times) == "0:33.8|0:35.1|en route|en route"

  // Once the player has arrived, their cabin drives itself.
  var race = copy replay.race
  while not race.is_over() {
    _ = race.step(
      pilot.field(race, if race.arrival_tick(:red) is none { replay.held } else { none })
    )
  }

  wait(10s)
  expect text_of(replay.tab, "h2") == "2nd into Central" and own_time(replay.tab) == "0:35.1"
  expect replay.tab.texts(css(times)) == race.arrivals.map(it => wording.clock(it.tick))
}

test "the unscheduled service keeps no time, and so says nothing of records or of saving" {
  set_time_limit(5m)
  tab = open_game()
  tab.resize(390, 440)
  tab.set_storage_full(each(false, true))
  hurry_to_results(tab, position: 4)
  wait(1s)
  expect text_of(tab, ".verdict").ends_with("Your passenger did not look up.")
  expect text_of(tab, "dialog button") == "Next: Unscheduled Service|All routes"
  expect not tab.screen().contains("saved")
  tab.click("All routes")
  expect tab.count(css("nav button")) == 4 and tab.count(css("nav em")) == 0
}

test "there are no results while the player waits at the start, though every rival has arrived" {
  set_time_limit(5m)
  tab = open_game()
  tab.resize(390, 440)
  tab.press("enter")
  tab.key_down("space")
  wait(52s)
  expect text_of(tab, ".clock, .dignity") == "0:50.0|Dignity intact"
  marks = tab.bounding_boxes(css(".track i")).map(mark => mark.x + mark.width / 2.0)
  track = tab.bounding_box(css(".track"))
  expect marks[0].is_near(track.x, 0.1)
  expect marks[1..].all(mark => mark.is_near(track.x + track.width, 0.1))
  expect tab.count(css("dialog")) == 0

  tab.key_up("space")
  tab.key_down("up")
  wait_for_results(tab)
  expect text_of(tab, "h2") == "4th into Central"
}

// After `set_off`, waits for the last frame before the results. By then the cabin is too near the
// line to stop short of it.
fn wait_for_the_line(tab: BrowserTab) {
  var race = Race(Route.commute.course(0))
  while race.arrival_tick(:red) is none {
    _ = race.step(pilot.field(race, Controls { pace: :hurry }))
  }

  wait(200ms * ((race.tick - 1) / 12))
  expect tab.count(css("dialog")) == 0
}

test "braking across the line with Space doesn't press a button in the results" {
  set_time_limit(120s)
  tab = open_game()
  tab.resize(390, 440)
  set_off(tab)
  wait_for_the_line(tab)
  tab.key_down("space")
  wait(2s)
  tab.key_repeat("space")
  tab.key_up("space")
  expect text_of(tab, "h2") == "4th into Central"
  tab.press("space")
  expect tab.has_text(css(".route-map"), "Miraflores")
}

test "a tap or Space that begins in the results' first second presses nothing, and a later one does" {
  set_time_limit(120s)
  tab = open_game()
  tab.resize(640, 360)
  hurry_to_results(tab)
  expect_hurried_results(tab)
  wait(200ms)
  tab.tap("Next: Match Day")
  expect tab.count(css("dialog")) == 1
  wait(200ms)
  tab.press("space")
  expect tab.count(css("dialog")) == 1
  wait(400ms)
  tab.finger_down("Next: Match Day", 20.0, 20.0)
  wait(600ms)
  tab.finger_up()
  wait(600ms)
  expect text_of(tab, "h2") == "4th into Central"
  tab.tap("Next: Match Day")
  expect tab.has_text(css(".route-map"), "Miraflores")
}

const pressers: List<Presser> = [:key("space"), :finger, :mouse]

test "no mix of presses does anything, unless one begins after the results' first second" {
  set_time_limit(5m)
  last = each(0..3)
  var rng = random.new(last), down = Set.of(pressers)
  tab = open_game()
  tab.resize(640, 360)
  set_off(tab)
  wait_for_the_line(tab)
  for presser in pressers { put_down(tab, presser, "Lean forward") }
  wait_for_results(tab)

  // They overlap in any order for 0.95 seconds, and then all three are left down.
  buttons = ["Next: Match Day", "Ride again", "All routes"]
  for _ in 0..95 {
    presser = pressers[rng.below(3)]
    if down.has(presser) {
      if presser is :key(name) { tab.key_repeat(name) }
      let_go(tab, presser)
      _ = down.swap_remove(presser)
    } else {
      put_down(tab, presser, buttons[rng.below(3)])
      down.add(presser)
    }

    expect tab.count(css("dialog")) == 1 and tab.is_focused(buttons[0])
    wait(10ms)
  }

  for presser in pressers.filter(it => not down.has(it)) { put_down(tab, presser, buttons[0]) }
  wait(100ms)
  tab.key_repeat("space")
  for i in 0..3 { let_go(tab, pressers[(last + i) % 3]) }
  expect text_of(tab, "h2") == "4th into Central"

  put_down(tab, pressers[last], buttons[0])
  let_go(tab, pressers[last])
  expect tab.has_text(css(".route-map"), "Miraflores")
}

test "Enter and Escape leave the results at once" {
  set_time_limit(120s)
  (key, next_screen) = each(("enter", ".route-map"), ("escape", "nav"))
  tab = open_game()
  tab.resize(640, 360)
  hurry_to_results(tab)
  expect_hurried_results(tab)
  wait(200ms)
  tab.press(key)
  expect tab.count(css("dialog")) == 0 and tab.has_text(css(next_screen), "Miraflores")
}

test "a slower time doesn't replace the best" {
  set_time_limit(120s)
  tab = open_game()
  tab.store(:local, "records", `{"best_ticks":{"commute":1830}}`)
  tab.resize(390, 440)
  hurry_to_results(tab)
  expect text_of(tab, ".verdict").ends_with("Your best is 0:30.5.")
  tab.press("escape")
  wait(1s)
  expect text_of(tab, "nav em") == "Best 0:30.5"
}

test "a first run sets the time to beat, and a faster one is praised" {
  set_time_limit(5m)
  tab = open_game()
  tab.resize(390, 440)
  board(tab)
  wait_for_results(tab)
  expect text_of(tab, ".verdict").ends_with("look up. That's the time to beat.")
  first_time = own_time(tab)
  wait(1s)
  tab.click("All routes")
  expect text_of(tab, "nav em") == "Best {first_time}"

  hurry_to_results(tab)
  expect text_of(tab, ".verdict").ends_with("look up. Your best time yet!")
  second_time = own_time(tab)
  wait(1s)
  tab.click("All routes")
  expect second_time < first_time and text_of(tab, "nav em") == "Best {second_time}"
}

test "on a phone either way up, the results show every column without sideways scrolling" {
  set_time_limit(120s)
  tab = open_game()
  tab.resize(390, 440)
  hurry_to_results(tab)
  for (width, height) in [(390, 800), (640, 360), (320, 568)] {
    tab.resize(width, height)
    expect text_of(tab, "thead th") == "Driver|Time|Bumps|Hail on rivals|Delays caused"
    expect not tab.overflows_horizontally(css("dialog, dialog :has(table)"))
    panel = tab.bounding_box(css("dialog"))
    expect panel.x >= 0.0 and panel.x + panel.width <= F64(width)
    for cell in tab.bounding_boxes(css("th, td")) {
      expect cell.x > panel.x and cell.x + cell.width < panel.x + panel.width
    }
  }
}

test "on a phone held sideways, the results open whole, with nothing to scroll" {
  set_time_limit(5m)
  tab = open_game()
  tab.resize(640, 360)
  tab.store(:local, "records", `{"best_ticks":{"commute":1830,"gran_poder":5400}}`)

  // Gran Poder's results have the longest button, and the longest words for dignity.
  hurry_to_results(tab, position: each(1, 3))
  wait(400ms)
  expect_whole(tab, 360)
}

fn expect_whole(tab: BrowserTab, height: Int) {
  expect tab.count(css("dialog tr")) == 5 and tab.count(css("dialog button")) == 3
  panel = tab.bounding_box(css("dialog"))
  expect panel.y >= 0.0 and panel.y + panel.height <= F64(height)
  for part in tab.bounding_boxes(css("dialog :is(h2, p, th, td, button)")) {
    expect part.x > panel.x and part.x + part.width < panel.x + panel.width
    expect part.y > panel.y and part.y + part.height < panel.y + panel.height
  }

  heading = tab.bounding_box(css("h2"))
  for distance in [-200.0, 200.0] {
    tab.scroll_by(css("h2"), 0.0, distance)
    expect tab.bounding_box(css("h2")) == heading
  }
}

const unsaved = "This time couldn't be saved."

test "with storage full, the results say that the time wasn't saved, and the next race is clear" {
  set_time_limit(120s)
  tab = open_game()
  tab.set_storage_full(true)
  tab.resize(640, 360)
  hurry_to_results(tab)
  expect_hurried_results(tab)
  wait(1s)
  expect text_of(tab, "dialog .unsaved:has(.chalked)") == unsaved
  for (width, height) in [(568, 320), (640, 360), (390, 800)] {
    tab.resize(width, height)
    expect_whole(tab, height)
  }

  tab.click("Ride again")
  wait(4s)
  expect not tab.screen().contains("saved")

  // Pointing at something fails if it's covered.
  for (width, height) in [(390, 800), (640, 360)] {
    tab.resize(width, height)
    for part in [css(".gauge"), "Lean back", "Lean forward", "Stop", "Linger", "Hurry"] {
      tab.point_at(part, 25.0, 35.0)
    }
  }

  tab.finger_down("Stop", 20.0, 20.0)
  wait(1s)
  expect not is_moving(tab)
}

test "with storage full, a run that has no time to save says nothing about saving" {
  set_time_limit(120s)
  tab = open_game()
  tab.store(:local, "records", `{"best_ticks":{"commute":1830}}`)
  tab.set_storage_full(true)
  tab.resize(640, 360)
  hurry_to_results(tab)
  expect_hurried_results(tab)
  expect text_of(tab, ".verdict").ends_with("Your best is 0:30.5.")
  expect not tab.screen().contains("saved")
}

test "the results speak only of their own run's save, whatever failed before" {
  set_time_limit(5m)
  tab = open_game()
  tab.resize(640, 360)
  tab.store(:local, "records", `{"best_ticks":{"gran_poder":99999}}`)

  // Gran Poder's results are the largest. Its second run only equals its first.
  for (position, is_full, ending, words) in [
    (3, true, "Your best time yet!", unsaved),
    (3, true, ".", ""),
    (1, false, "That's the time to beat.", ""),
  ] {
    tab.set_storage_full(is_full)
    hurry_to_results(tab, position: position)
    tab.key_up("up")
    wait(1s)
    expect text_of(tab, ".verdict").ends_with(ending) and text_of(tab, ".unsaved") == words
    expect_whole(tab, 360)
    tab.click("All routes")
    expect not tab.screen().contains("saved")
  }

  // The save that worked took the earlier time with it.
  bests = text_of(tab, "nav em")
  tab.reload()
  expect text_of(tab, "nav em") == bests and tab.count(css("nav em")) == 2
}
