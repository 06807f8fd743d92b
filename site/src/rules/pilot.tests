import random
import ./course { Course }
import ./helpers { course_of, fidget }
import ./leg { Layout, Severity }
import ./race { Event }
import ./routes { Route }

fn play_out(edit race: Race) -> List<Event> {
  var events = List<Event>()
  while not race.is_over() {
    expect race.tick < 10_000
    events.append(race.step(field(race, none)))
  }

  events
}

test "a careful driver gets round each route without a bump, and hail is traded both ways" {
  var events = List<Event>()
  for route in [Route.commute, Route.match_day, Route.gran_poder] {
    var race = Race(route.course(0))
    events.append(play_out(edit race))
    expect race.cabin(:red).bumps == 0 and race.delivered_by(:red) > 0
  }

  expect events.any(event => event is :showered(_, :red))
}

// The proof is about a cabin that lingers all through a storm. This one brakes on the way in, and
// hurries off as soon as the gauge allows, on each of the four heights of cable.
test "lingering in the storm gets an empty cabin under any low passage" (
  layout: Layout,
  severity: Severity,
) {
  set_time_limit(10m)
  course = course_of(layout, severity, legs: 4)
  var race = Race(course)
  while race.course.outlook(race.cabin(:red)) is some(outlook) {
    me = race.cabin(:red)
    expect not (outlook.obstacle.kind.is_low and outlook.obstacle.blocks(me))
    _ = race.step(field(race, linger_from_empty(race, me, outlook)))
  }
}

fn linger_from_empty(race: Race, me: Cabin, outlook: Outlook) -> Controls {
  storm = race.course.leg_at(outlook.obstacle.from)?.storm else panic("an obstacle is in a leg")
  if not outlook.obstacle.kind.is_low or me.x < storm.from - 200 * px {
    return Controls { pace: :hurry, lean: if race.tick / 20 % 2 == 0 { :back } else { :forward } }
  }

  is_loading = storm.from - 100 * px < me.x < storm.to() and me.load() < outlook.loads.least
  Controls { pace: if is_loading { :linger } else { :hurry } }
}

// Races a fidgeting player. In order of arrival, this gives each line's time, its bumps, and its
// load added up over every tick.
fn results_on(route: Route) -> List<(Line, Int, Int, Int)> {
  var race = Race(route.course(0)), rng = random.new(7), player = [Controls {}], hauled = [0; 4]
  while not race.is_over() {
    fidget(edit player, edit rng)
    _ = race.step(field(race, player[0]))
    for at, cabin in race.cabins { hauled[at] += cabin.load() }
  }

  race.arrivals.map(it => (it.line, it.tick, race.cabin(it.line).bumps, hauled[Int(it.line)]))
}

// A saved time is only worth beating while the races stay the same.
test "the same controls give the same loads, bumps, times and places as ever" {
  set_time_limit(120s)
  expect results_on(:commute) == [
    (:yellow, 2770, 0, 85_893), (:blue, 2973, 0, 127_571), (:green, 3013, 2, 117_909),
    (:red, 5198, 3, 30_593),
  ]
  expect results_on(:match_day) == [
    (:yellow, 3996, 0, 124_303), (:green, 4076, 1, 149_171), (:blue, 4311, 1, 179_732),
    (:red, 7707, 4, 39_471),
  ]
  expect results_on(:gran_poder) == [
    (:green, 5656, 2, 227_664), (:yellow, 5755, 0, 195_127), (:blue, 6164, 2, 261_384),
    (:red, 9923, 6, 72_722),
  ]
}
