import test_tabs
import ../rules/lines { px }
import ../rules/routes { Route }
import ./chalk { Color }
import ./helpers { Replay, autopilot, on_screen }

with test_tabs

// El Alto is painted purple and green, the hillsides are brick, and the towers are blue glass.
table district_in(color: Color) -> District? {
  :purple or :green => :el_alto
  :brick            => :hillsides
  :blue             => :center
  else              => none
}

// Reads the city below the cabins, apart from where an obstacle stands. This
// returns the district that has most of the chalk, and expects none of it to be bold.
fn district_seen(replay: Replay) -> District? {
  race = replay.race
  obstacles = race.course.legs.flat_map(leg => leg.obstacles)
  var seen = List<District>()
  for ahead in -240..740 by 7 {
    x = race.cabin(:red).x + ahead * px
    if obstacles.any(it => it.entry() < x < it.exit()) { continue }
    for depth in [455 + ahead.floor_mod(30), 520 + ahead.floor_mod(40)] {
      if race.stones.any(it => (it.x - x).abs() < 6 * px) { continue }
      (color, amount) = replay.nearest_chalk(on_screen(race, x, depth * px))
      expect amount < 0.75
      if amount > 0.12 and district_in(color) is some(district) { seen.push(district) }
    }
  }

  District.all.first_where(district => 2 * seen.count(it => it == district) > seen.size)
}

test "a route starts in El Alto, is on the hillsides halfway, and ends in the center, all faint" {
  set_time_limit(10m)
  var replay = Replay(:cruise, route: each(Route.commute, Route.match_day, Route.gran_poder))
  finish = replay.race.course.finish()
  for (x, district) in [
    (0, District.el_alto),
    (finish / 2, District.hillsides),
    (finish - 90 * px, District.center),
  ] {
    // A small window is quicker to draw.
    replay.resize(320, 320)
    replay.drive_until(autopilot, race => race.cabin(:red).x >= x - 80 * px)
    replay.resize(1000, 860)
    replay.drive_until(autopilot, race => race.cabin(:red).x >= x)
    expect district_seen(replay) == district
  }
}

test "even a very wide window shows one district at the start, halfway and at the finish" (
  route: Route,
  seed: Int,
) {
  course = route.course(seed)
  ([hills, center], finish) = (borders(course), pixels(course.finish()))
  [start, half, end] = [0.0, finish / 2.0, finish].map(x => Camera(x, 2100.0, 900.0)) else {
    panic("there are three")
  }

  expect start.right() < hills < half.left and half.right() < center < end.left
}
