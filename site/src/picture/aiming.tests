import math { tau }
import test_tabs { css }
import ../rules/cabin { Cabin }
import ../rules/lines { Line, px }
import ../rules/swing { Tip, tips }
import ./chalk { Point }
import ./helpers { Replay, below_grip, expect_no_heap_hidden, marksman }

with test_tabs

// Other red chalk may cross a ring's path, and a heap may be in front of part of it.
fn is_ringed(replay: Replay, line: Line) -> Bool {
  middle = below_grip(replay.race, line, 66)
  angles = List.filled_by(24, i => tau * F64(i) / 24.0)
  angles.count(it => replay.shows(middle.x + 70.0 * it.cos(), middle.y + 70.0 * it.sin(), :red))
    > 18
}

// The ways that the arrow on a cabin points, going by where it has barbs.
fn arrowheads(replay: Replay, line: Line) -> List<Tip> {
  shaft = below_grip(replay.race, line, 86)
  barbs: List<(Tip, F64)> = [(:forward, 12.0), (:back, -12.0)]
  barbs
    .filter(((_, x)) => [-11.0, 11.0].all(down => replay.shows(shaft.x + x, shaft.y + down, :red)))
    .map(it => it.0)
}

// Any nearer, and the red cabin's own side could be taken for a barb.
fn is_aiming(race: Race, lean: Tip) -> Bool {
  [only] = aim.aims(race) else return false
  only.lean == lean and (race.cabin(only.target).x - race.cabin(:red).x).abs() > 55 * px
}

test "the rival that a tip would hit has the only ring, and an arrow that says which way to lean" {
  set_time_limit(5m)

  // On this route, the marksman soon meets a ring for each lean.
  var replay = Replay(:cruise, route: :gran_poder)
  for lean in tips.reversed() {
    replay.drive_until(marksman, race => is_aiming(race, lean))
    target = aim.aims(replay.race)[0].target
    expect Line.all.filter(line => is_in_view(replay.race, line) and is_ringed(replay, line))
      == [target]
    expect arrowheads(replay, target) == [lean]
    expect expect_no_heap_hidden(replay) > 0
  }
}

fn is_in_view(race: Race, line: Line) -> Bool { 80.0 < below_grip(race, line, 0).x < 920.0 }

// Counts the upright strokes on one side of a cabin, and any stroke across the leftmost four.
fn marks_beside(replay: Replay, line: Line, side: Int) -> Int {
  Point { x, y } = below_grip(replay.race, line, 72)
  upright = List.filled_by(8, i => x + F64(side * (80 + 9 * i))).filter(across => {
    [2.0, 15.0, 28.0].all(down => replay.shows(across, y + down, :red))
  })

  left = upright.min_by(it => it.to_int_clamped()) else return 0
  is_struck = replay.shows(left - 4.0, y + 23.5, :red) and replay.shows(left + 32.0, y + 6.0, :red)
  upright.size + (if is_struck { 1 } else { 0 })
}

// The marks on this side of the rival would be on the canvas, and no heap can be in front of them.
fn has_room_for_marks(race: Race, rival: Cabin, side: Int) -> Bool {
  5.0 < below_grip(race, rival.line, 0).x + F64(side * 143) < 995.0 and not race.cabins.any(it => {
    45 * px < side * (it.x - rival.x) < 190 * px and 0 < it.depth() - rival.depth() < 100 * px
  })
}

test "tally marks follow the stones that count, until the rival is delayed and loses its ring" {
  set_time_limit(5m)
  var replay = Replay(:cruise), tallies = Set<Int>()
  while replay.race.ledger.delays.is_empty() {
    replay.drive_until(marksman, race => race.tick > 190)
    for line in [Line.yellow, :green, :blue] {
      side = if replay.race.cabin(line).x < replay.race.cabin(:red).x { -1 } else { 1 }
      if not has_room_for_marks(replay.race, replay.race.cabin(line), side) { continue }
      tally = replay.race.ledger.tally(:red, line)
      expect marks_beside(replay, line, side) == tally
      tallies.add(tally)
    }
  }

  expect tallies.has(0) and [1, 2, 3, 4].any(it => tallies.has(it))
  expect [5, 6, 7].any(it => tallies.has(it)) and expect_no_heap_hidden(replay) > 0
  delay = replay.race.ledger.delays[0]
  expect delay.giver == :red and not is_ringed(replay, delay.victim)
  notice = replay.tab.texts(css(".notice"))[0]
  expect notice.contains("minor adjustment") and notice.contains(delay.victim.driver)
}
