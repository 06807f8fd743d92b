import random
import ./cabin { Source }
import ./helpers { course_of, fidget, loaded, rocking }
import ./leg { HighKind, Layout, Severity }
import ./routes { Route }

// Many files' tests use `staged` and `add_stone`. They're here, and not in helpers.tests, because
// they keep a Race's private count of its hail true, and only this file's tests can see that.

// From here a cabin can't come near a storm or another cabin before any test is over.
const far_behind = -50_000 * px

// A race that starts with these cabins, and with no hail in the air. Any line that's left out is
// far behind, and if there's no course, then there are no storms or obstacles.
pub fn staged(cabins: [Cabin], take course: Course = Course()) -> Race {
  Race {
    course,
    cabins: Line.all.map(
      line => cabins.first_where(it => it.line == line) else Cabin(line, far_behind)
    ),
    hailed: cabins.sum(cabin => cabin.load()),
  }
}

pub fn add_stone(edit race: Race, stone: Stone) {
  race.stones.push(stone)
  race.hailed += 1
}

// Plays with the same controls for every cabin, and returns all that happened.
fn play(edit race: Race, controls: Controls, ticks: Int) -> List<Event> {
  var events = List<Event>()
  for _ in 0..ticks { events.append(race.step([controls; 4])) }
  events
}

test "a spill lands on the cabin below, which sinks by that much" {
  // The green cable is 72 pixels lower, so with 45 stones it's below red with 60.
  var race = staged([loaded(:red, 0, 60), loaded(:green, 70 * px, 45)])
  still = Controls { pace: :linger }
  var events = List<Event>()
  for _ in 0..40 {
    events.append(race.step([Controls { ..still, lean: :forward }, still, still, still]))
  }

  landed = events.count(event => event == :showered(:red, :green))
  expect landed >= 5 and race.delivered_by(:red) == landed and race.delivered_by(:green) == 0
  expect race.cabin(:green).sag() == (45 + landed) * 250
  expect race.cabin(:green).heap.count(source => source == :roof(:red)) == landed
  expect race.cabin(:red).load() + race.stones.size + landed == 60
}

test "a spill misses a cabin that's above, and reaches the ground" {
  var race = staged([loaded(:red, 0, 100), Cabin(:yellow, 70 * px)])
  _ = play(edit race, Controls { pace: :linger, lean: :forward }, 60)
  _ = play(edit race, Controls { pace: :linger }, 150)
  expect race.cabin(:yellow).load() == 0 and race.stones.is_empty()
  expect race.grounded > 20 and race.grounded + race.cabin(:red).load() == 100
}

// Where the thick of The Morning Commute's first storm begins.
const first_storm = 390 * px

test "a stone that's tipped off the back of a roof doesn't hop on again" {
  var race = staged([Cabin(:red, first_storm)], course: Route.commute.course(0))
  for _ in 0..600 {
    _ = play(edit race, Controls { pace: :linger, lean: :back }, 1)
    expect not race.cabin(:red).heap.has(:roof(:red))
  }

  expect race.stones.any(stone => stone.source == :roof(:red))
}

// All that a race reported, beside what an onlooker saw each cabin touch and leave behind.
data Sightings {
  events: List<Event> = [],
  touched: Set<(Line, Obstacle)> = Set(),
  passed: List<(Line, Obstacle)> = [],
}

fn Sightings.watch_tick(edit self, edit race: Race, controls: [Controls]) {
  before = copy race.cabins
  @events.append(race.step(controls))
  for obstacle in race.course.legs.flat_map(leg => leg.obstacles) {
    for was in before {
      if obstacle.blocks(was) { @touched.add((was.line, obstacle)) }
      if was.x <= obstacle.exit() < race.cabin(was.line).x { @passed.push((was.line, obstacle)) }
    }
  }
}

test "a cabin that only hurries bumps each obstacle at most once, and still arrives" {
  var race = Race(Route.commute.course(0)), seen = Sightings {}
  for _ in 0..3600 { seen.watch_tick(edit race, [Controls { pace: :hurry }; 4]) }
  expect race.is_over()
  bumps = seen.events.count(event => event is :bumped(:red, _))
  expect bumps > 0 and bumps == race.cabin(:red).bumps
  expect bumps + seen.passed.count(it => it.0 == :red and not seen.touched.has(it)) == 7
  expect seen.events.count(event => event == :arrived(:red)) == 1
}

test "however they drive, every cabin bumps or clears each obstacle once, and then arrives" (
  layout: Layout,
  severity: Severity,
  seed: Int,
  may_stop: Bool,
) {
  set_time_limit(5m)
  course = course_of(layout, severity)
  var race = Race(course), rng = random.new(seed), controls = [Controls {}; 4], seen = Sightings {}
  while not race.is_over() {
    fidget(edit controls, edit rng, may_stop: may_stop)
    seen.watch_tick(edit race, controls)
  }

  for cabin in race.cabins {
    line = cabin.line
    expect Kind.all.sum(kind => seen.events.count(it => it == :bumped(line, kind))) == cabin.bumps
    expect seen.events.count(it => it == :arrived(line)) == 1
    cleared = seen.passed.filter(it => it.0 == line and not seen.touched.has(it))
    for kind in Kind.all {
      expect seen.events.count(it => it == :bumped(line, kind))
          + cleared.count(it => it.1.kind == kind)
        == race.course.legs[0].obstacles.count(it => it.kind == kind)
    }
  }
}

test "the standings go by distance, and then by the order of arrival" {
  var race = staged(Line.all.map(line => Cabin(line, [100, 300, 0, 200][Int(line)] * px)))
  expect race.standings() == [:yellow, :blue, :red, :green]
  _ = play(edit race, Controls {}, 600)
  expect race.standings() == [:yellow, :blue, :red, :green] and race.place(:red) == 3
  expect race.cabins.map(cabin => cabin.x / px) == [720, 920, 620, 820]

  // Reaching 3.4 pixels a tick takes 48 ticks and 82.32 pixels, and the other 317.68 take 94.
  expect race.arrival_tick(:red) == 142
}

test "a cabin that leads by one pixel wins, though the next crosses in the same tick" {
  var race = staged(Line.all.map(line => Cabin(line, [100, 0, -100, 101][Int(line)] * px)))
  _ = play(edit race, Controls { pace: :hurry }, 300)
  expect race.arrival_tick(:red) == race.arrival_tick(:blue)
  expect race.standings() == [:blue, :red, :yellow, :green]
}

// Follows one stone, far from any cabin, and returns what happens and each place where it's in the
// air.
fn throw(take course: Course, stone: Stone) -> (List<Event>, List<Stone>) {
  var race = staged([], course: course)
  add_stone(edit race, stone)
  var events = List<Event>(), path = List<Stone>()
  while not race.stones.is_empty() {
    path.push(race.stones[0])
    events.append(play(edit race, Controls {}, 1))
  }

  expect race.grounded == 1
  (events, path)
}

// Drops a stone onto a course's second leg, and returns what happens and the last depth at which
// it's in the air. Both `x` and that depth are in pixels.
fn drop_onto(layout: Layout, x: Int, source: Source) -> (List<Event>, Int) {
  var course = Course()
  course.add(:dash(:tank), 0)
  course.add(layout, 0)
  (events, path) = throw(course, Stone { x: (2200 + x) * px, depth: 0, source })
  (events, path[path.size - 1].depth / px)
}

// A stone falls 5.4 pixels a tick. Each of these ends at 2110 and has its top 255 down.
test "a spill stops on a tank, the band or the pitch, and falls to the street beside them" {
  (kind, from) = each((Kind.tank, 2000), (Kind.band, 1870), (Kind.football, 1730))
  layout = Layout.dip(:laundry, kind)
  for x in [from, 2110] {
    expect drop_onto(layout, x, :roof(:green)) == ([:sprinkled(:green, kind)], 302)
  }

  for x in [from - 1, 2111] { expect drop_onto(layout, x, :roof(:green)) == ([], 534) }
}

test "hail from the sky stops on the pitch too, and is nobody's doing" {
  expect drop_onto(:dash(:football), 1800, :sky) == ([], 302)
}

test "a spill falls through a crossing, and into the tank under a needle" {
  expect drop_onto(:needle(:wires), 1170, :roof(:red)) == ([], 534)
  expect drop_onto(:needle(:wires), 1200, :roof(:red)) == ([:sprinkled(:red, :tank)], 361)
}

test "a spill that drifts into the legs of Match Day's first tank stops there, unannounced" {
  stone = Stone { x: 639_412, depth: 52_258, drift: 624, source: :roof(:red) }
  expect throw(Route.match_day.course(0), stone) == ([], [stone])
}

// A spill leaves at its cabin's speed, give or take three pixels a tick.
type Drift = Int where -300 <= it <= 880

test "a spill from any side is announced just when it comes down on the top" (
  kind: HighKind,
  severity: Severity,
  drift: Drift,
) {
  set_time_limit(5m)
  course = course_of(:dash(kind), severity)
  target = copy course.legs[0].obstacles[0]

  // As they're drawn, a tank's side starts 18 pixels below its edge, and a wall at least 62.
  side = target.edge + (if kind == :tank { 18 } else { 62 }) * px
  for x in target.from - 200 * px..target.to() + 100 * px by 37 * px {
    for depth in target.edge - 60 * px..target.edge + 100 * px by 23 * px {
      (events, flown) = throw(course, Stone { x, depth, drift, fall: 0, source: :roof(:red) })
      end = flown[flown.size - 1].moved()
      within = (flown + [end]).filter(it => target.from <= it.x <= target.to())
      if not within.has(end) or within[0].depth >= side {
        expect events == []
      } else if within[0].depth < side - 12 * px {
        expect events == [:sprinkled(:red, kind)]
      }
    }
  }
}

// Every cabin lingers through the first storm, side by side. All but the victim rock, so as to stay
// on top and never fill up.
fn load_under_rivals(layout: Layout, severity: Severity, victim: Line) -> Int {
  course = course_of(layout, severity)
  leg = copy course.legs[0]
  var race = staged(Line.all.map(line => Cabin(line, leg.storm.from - 200 * px)), course: course)
  ticks = (leg.storm.to() - race.cabin(victim).x) / 50 + 4
  plan = List.filled_by(ticks, tick => [Controls { pace: :linger, lean: rocking(tick) }; 4])

  race.linger_through(leg, Int(victim), plan)
  expect race.cabin(victim).x >= leg.storm.to()
  race.cabin(victim).load()
}

// On the highest cable, the gentlest passage takes 54 stones and the hardest 86.
test "rivals who stay overhead all through a storm can't keep a cabin too light" (victim: Line) {
  for layout in [Layout.dip(:laundry, :tank), Layout.needle(:wires)] {
    expect load_under_rivals(layout, 0, victim) >= 54
    expect load_under_rivals(layout, 100, victim) >= 86
  }
}

// The proof is about a cabin that's already slow when it reaches the storm.
test "nor can they if it arrives at full speed, and brakes only once it's in the thick" (
  severity: Severity,
) {
  set_time_limit(5m)
  course = course_of(:dip(:laundry, :tank), severity)
  leg = copy course.legs[0]
  var race = staged(Line.all.map(line => Cabin(line, 0)), course: course)
  while race.cabin(:red).x <= leg.obstacles[0].exit() {
    is_in_thick = leg.storm.from <= race.cabin(:red).x < leg.storm.to()
    pace = if is_in_thick { Pace.linger } else { Pace.hurry }
    var controls = [Controls { pace, lean: rocking(race.tick) }; 4]
    controls[0].lean = :upright
    _ = race.step(controls)
  }

  expect race.cabin(:red).bumps == 0
}

// The gentlest storm is thick for 312 pixels, which is 78 beats. A dash's is thick for 169.
test "a sheltered cabin gets just one stone a beat, and only before a low passage" {
  expect load_under_rivals(:dip(:laundry, :tank), 0, :red) == 78
  expect load_under_rivals(:dash(:tank), 0, :red) < 60
}

test "a cabin that waits in the thick fills its roof, even under rivals who stay overhead" {
  course = Route.commute.course(0)
  x = course.legs[0].storm.from + 50 * px
  var race = staged(Line.all.map(line => Cabin(line, x)), course: course)
  for tick in 0..capacity * 8 {
    var controls = [Controls { pace: :stop, lean: rocking(tick) }; 4]
    controls[0].lean = :upright
    _ = race.step(controls)
  }

  expect race.cabin(:red).load() == 100 and race.cabin(:red).x == x
}

test "a cabin that rocks under an open sky gets only the hail that falls" {
  var race = staged([Cabin(:red, first_storm)], course: Route.commute.course(0)), fallen = 0
  for tick in 0..360 {
    _ = play(edit race, Controls { pace: :linger, lean: rocking(tick) }, 1)
    fallen += race.course.legs[0].storm.stones_at(race.tick).size
  }

  expect race.hailed == fallen
}
