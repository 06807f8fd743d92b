import test_tabs
import ../rules/lines { px }
import ../rules/race { Race }
import ./chalk { Point }
import ./helpers { Replay, on_screen }

with test_tabs

// The cabin is upright and in view, with no other cabin, obstacle or falling stone near it.
fn is_in_plain_sight(race: Race, cabin: Cabin) -> Bool {
  60.0 < on_screen(race, cabin.x, 0).x < 940.0
    and cabin.swing.tilt.abs() < degree / 2
    and cabin.stall == 0
    and race.cabins.count(other => (other.x - cabin.x).abs() < 95 * px) == 1
    and race.stones.all(it => (it.x - cabin.x).abs() > 50 * px or it.depth > cabin.roof_depth())
    and race.course.next_obstacles(cabin.x).all(it => it.entry() > cabin.x)
}

// Counts the dots of one color in a triangle that stands on a roof.
fn dots_on(replay: Replay, roof: Point, color: Color) -> Int {
  var count = 0
  for row in 0..11 {
    for i in 0..15 - row {
      x = roof.x + 5.2 * (F64(i) - F64(14 - row) / 2.0)
      if replay.shows(x, roof.y - 4.0 - 4.5 * F64(row), color) { count += 1 }
    }
  }

  count
}

// Each stone sinks the grip by 2.5 pixels. The roof is 58 below that, and the floor 120.
fn expect_sag_to_match_heap(replay: Replay, line: Line) {
  cabin = replay.race.cabin(line)
  grip = on_screen(replay.race, cabin.x, line.rest_depth(cabin.x) + 250 * cabin.heap.size)
  roof = Point { ..grip, y: grip.y + 58.0 }
  expect dots_on(replay, roof, :white) == cabin.heap.count(it => it == :sky)
  for other in Line.all.filter(it => it != line and cabin.heap.has(:roof(it))) {
    expect dots_on(replay, roof, color_of(other)) == cabin.heap.count(it => it == :roof(other))
  }

  expect replay.shows(grip.x, grip.y + 120.0, color_of(line))
  expect not replay.shows(grip.x, grip.y + 125.0, color_of(line))

  // The cable leaves both ends of the grip, rising a little. A rival's is faint.
  for side in [-17.0, 17.0] {
    heights = List.filled_by(13, up => grip.y + 2.0 - F64(up))
    expect heights.any(y => replay.chalk_at(grip.x + side, y, color_of(line)) > 0.25)
  }
}

test "every cabin shows each of its stones, sags by that many, and hangs from its cable" {
  set_time_limit(5m)
  var replay = Replay(:cruise), unseen: List<Line> = Line.all
  while not unseen.is_empty() {
    replay.play_until(race => unseen.any(line => is_loaded_and_in_sight(race, line)))
    for line in unseen {
      if is_loaded_and_in_sight(replay.race, line) { expect_sag_to_match_heap(replay, line) }
    }

    unseen.retain(line => not is_loaded_and_in_sight(replay.race, line))
  }
}

fn is_loaded_and_in_sight(race: Race, line: Line) -> Bool {
  race.cabin(line).load() >= 20 and is_in_plain_sight(race, race.cabin(line))
}

test "a full roof shows all hundred stones" {
  set_time_limit(5m)
  var replay = Replay(:linger)
  replay.play_until(race => race.cabin(:red).load() == 100 and is_loaded_and_in_sight(race, :red))
  expect_sag_to_match_heap(replay, :red)
}

fn showered_line(race: Race) -> Line? {
  race.cabins.first_where(cabin => {
    cabin.heap.count(it => it is :roof(from) and from != cabin.line) >= 3
      and is_in_plain_sight(race, cabin)
  })?.line
}

test "stones caught from a rival join the heap in that rival's color" {
  set_time_limit(5m)
  var replay = Replay(:hurry)
  replay.play_until(race => showered_line(race) is not none)
  expect_sag_to_match_heap(replay, showered_line(replay.race) else panic("there was one"))
}
