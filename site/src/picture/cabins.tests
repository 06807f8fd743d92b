import test_tabs { BoundingBox, css }
import ../rules/cabin { Controls }
import ../rules/lines { px }
import ../rules/race { Race }
import ./chalk { Point }
import ./helpers { Replay, above_seat, autopilot, below_grip, on_screen }

with test_tabs

// The cabin is upright and in view, with no sign, and no other cabin, obstacle or falling stone
// near it.
fn is_in_plain_sight(race: Race, cabin: Cabin) -> Bool {
  60.0 < on_screen(race, cabin.x, 0).x < 940.0
    and cabin.swing.tilt.abs() < degree / 2
    and cabin.stall == 0
    and race.ledger.slowing(cabin.line, race.tick + 1) is none
    and race.cabins.count(other => (other.x - cabin.x).abs() < 95 * px) == 1
    and race.stones.all(it => (it.x - cabin.x).abs() > 50 * px or it.depth > cabin.roof_depth())
    and race.course.next_obstacles(cabin.x).all(it => it.entry() > cabin.x)
}

// Counts the dots of one color in a triangle that stands on a roof, but for any still falling.
fn dots_on(replay: Replay, roof: Point, color: Color) -> Int {
  falling = replay.race.stones
    .map(it => on_screen(replay.race, it.x, it.depth))
    .filter(it => it.y < roof.y - 4.0)
  var count = 0
  for row in 0..11 {
    for i in 0..15 - row {
      x = roof.x + 5.2 * (F64(i) - F64(14 - row) / 2.0)
      y = roof.y - 4.0 - 4.5 * F64(row)
      if falling.any(it => (it.x - x).hypot(it.y - y) < 5.0) { continue }
      if replay.shows(x, y, color) { count += 1 }
    }
  }

  count
}

fn expect_sag_to_match_heap(replay: Replay, line: Line) {
  cabin = replay.race.cabin(line)
  roof = below_grip(replay.race, line, 58)
  expect dots_on(replay, roof, :white) == cabin.heap.count(it => it == :sky)
  for other in Line.all.filter(it => it != line and cabin.heap.has(:roof(it))) {
    expect dots_on(replay, roof, color_of(other)) == cabin.heap.count(it => it == :roof(other))
  }

  expect_to_hang_from_cable(replay, line)
}

fn expect_to_hang_from_cable(replay: Replay, line: Line) {
  grip = below_grip(replay.race, line, 0)
  expect replay.shows(grip.x, grip.y + 120.0, color_of(line))
  expect not replay.shows(grip.x, grip.y + 125.0, color_of(line))

  // The cable leaves both ends of the grip, rising a little. A rival's is faint.
  for side in [-17.0, 17.0] {
    heights = List.filled_by(13, up => grip.y + 2.0 - F64(up))
    expect heights.any(y => replay.chalk_at(grip.x + side, y, color_of(line)) > 0.25)
  }
}

test "every cabin shows each of its stones, sags by that many, and hangs from its cable" {
  set_time_limit(5m)
  var replay = Replay(:hurry), unseen: List<Line> = Line.all
  while not unseen.is_empty() {
    replay.play_until(race => unseen.any(line => is_loaded_and_in_sight(race, line)))
    for line in unseen {
      if is_loaded_and_in_sight(replay.race, line) { expect_sag_to_match_heap(replay, line) }
    }

    unseen.retain(line => not is_loaded_and_in_sight(replay.race, line))
  }
}

fn is_loaded_and_in_sight(race: Race, line: Line) -> Bool {
  race.cabin(line).load() >= 20 and is_in_plain_sight(race, race.cabin(line))
}

test "a full roof shows all hundred stones" {
  set_time_limit(5m)
  var replay = Replay(:linger)
  replay.play_until(race => race.cabin(:red).load() == 100 and is_loaded_and_in_sight(race, :red))
  expect_sag_to_match_heap(replay, :red)
}

test "a cabin that waits in a storm is drawn at rest, and sags as its roof fills" {
  set_time_limit(5m)
  var replay = Replay(:cruise)
  replay.play_until(race => race.cabin(:red).x > race.course.legs[0].storm.from + 50 * px)
  replay.hold(Controls { pace: :stop })
  replay.play_until(race => race.tick == 900)
  expect replay.race.cabin(:red).speed == 0 and replay.race.cabin(:red).load() == 100
  expect_to_hang_from_cable(replay, :red)
}

fn showered_line(race: Race) -> Line? {
  race.cabins.first_where(cabin => {
    cabin.heap.count(it => it is :roof(from) and from != cabin.line) >= 3
      and is_in_plain_sight(race, cabin)
  })?.line
}

test "stones caught from a rival join the heap in that rival's color" {
  set_time_limit(5m)
  var replay = Replay(:hurry)
  replay.play_until(race => showered_line(race) is not none)
  expect_sag_to_match_heap(replay, showered_line(replay.race) else panic("there was one"))
}

test "the cabin, its heap and its sag are drawn to fit the window, clear of the panels" {
  set_time_limit(5m)
  (width, height, pixel_ratio) = each((640, 360, 3.0), (390, 800, 3.0), (1920, 1080, 1.0))
  var replay = Replay(:cruise)
  replay.play_until(race => race.tick == 228)
  replay.resize(width, height, pixel_ratio: pixel_ratio)
  replay.play_until(race => race.tick == 240)
  cabin = replay.race.cabin(:red)
  expect_to_hang_from_cable(replay, :red)
  expect cabin.load() == 10 and dots_on(replay, below_grip(replay.race, :red, 58), :white) == 10

  from = replay.in_window(on_screen(replay.race, cabin.x - 44 * px, cabin.depth()))
  to = replay.in_window(on_screen(replay.race, cabin.x + 44 * px, cabin.depth() + 120 * px))
  outline = BoundingBox { x: from.x, y: from.y, width: to.x - from.x, height: to.y - from.y }
  expect not replay.tab.bounding_boxes(css(".top-bar > *, .panel")).any(it => it.overlaps(outline))

  replay.play_until(race => is_loaded_and_in_sight(race, :red))
  expect_sag_to_match_heap(replay, :red)
}

// Wherever no other heap is in front, the cabin's color runs just above the heap's top stones. This
// returns how many of those there are.
fn expect_rim(replay: Replay, line: Line) -> Int {
  race = replay.race
  in_front = race.cabins[..Int(line)].flat_map(other => {
    heap.dots(other).map(((seat, _)) => above_seat(race, other.line, seat, 0.0))
  })

  seats = heap.dots(race.cabin(line)).map(it => it.0)
  crest = seats.filter(seat => {
    edge = above_seat(race, line, seat, 7.0)
    seats.all(it => it.y >= seat.y or (it.x - seat.x).abs() > 3.0)
      and in_front.all(it => (it.x - edge.x).hypot(it.y - edge.y) > 12.0)
  })

  // As with a cable, the grain can dim the whole width of so thin a line.
  for seat in crest {
    above = List.filled_by(9, i => above_seat(race, line, seat, 4.0 + F64(i)))
    expect above.any(it => replay.chalk_at(it.x, it.y, color_of(line)) > 0.25)
  }

  crest.size
}

test "three heaps that overlap on Gran Poder can be told apart, each with its cabin" {
  set_time_limit(5m)
  var replay = Replay(:hurry, route: :gran_poder)
  replay.resize(1366, 860)
  replay.play_until(race => race.tick == 204)
  replay.hold(Controls { pace: :linger })
  replay.play_until(race => race.tick == 300)
  for line in [Line.yellow, :green, :blue] {
    expect is_bunched(replay.race, line) and expect_rim(replay, line) >= 4
  }
}

// The cabin is in view and has a heap, and another cabin overlaps it.
fn is_bunched(race: Race, line: Line) -> Bool {
  cabin = race.cabin(line)
  45.0 < on_screen(race, cabin.x, 0).x < 940.0
    and cabin.load() > 0
    and race.cabins.count(it => {
      (it.x - cabin.x).abs() < 60 * px and (it.depth() - cabin.depth()).abs() < 40 * px
    }) > 1
}

test "whenever cabins bunch, each heap is edged in its cabin's color, however it's tilted" {
  set_time_limit(5m)
  var replay = Replay(:hurry, route: :gran_poder), edged = [0; 4], tilted = 0, frames = 0
  while frames < 30 or edged.has(0) or tilted == 0 {
    frames += 1
    replay.drive_until(autopilot, race => Line.all.any(line => is_bunched(race, line)))
    for line in Line.all.filter(line => is_bunched(replay.race, line)) {
      edged[Int(line)] += expect_rim(replay, line)
      if replay.race.cabin(line).swing.tilt.abs() > 10 * degree { tilted += 1 }
    }
  }
}
