import ./cabin { Controls, half_width, Pace }
import ./helpers { course_of, loaded, passing, rocking }
import ./leg { HighKind, Layout, LowKind, Severity }
import ./lines { Line, px }
import ./race { Race }
import ./routes { Route }
import ./storm { fringe_width }

// The first storm is thick from 390 to 702. The laundry takes 50 stones, and the tank allows 44.
fn advice_at(x: Int, load: Int) -> Advice {
  advise(Route.commute.course(0), loaded(:red, x * px, load), :carry_on)
}

expect advice_at(380, 0) == :find_hail
expect advice_at(400, 49) == :linger
expect advice_at(400, 50) == :carry_on
expect advice_at(900, 49) == :brace
expect advice_at(1400, 45) == :rock
expect advice_at(1400, 44) == :carry_on
expect advice_at(9000, 100) == :carry_on

// A cabin reaches the tank at 1961. Once it's scraping along, lingering would only waste time.
expect advice_at(1960, 45) == :linger_and_rock
expect advise(Route.commute.course(0), loaded(:red, 1961 * px, 60), :linger_and_rock) == :rock

test "in a needle, the time to shed is measured to the tank under the crossing" {
  course = course_of(:needle(:laundry), 0)
  for (x, expected) in [
    (850, Advice.rock),
    (1050, :linger_and_rock),
    (1150, :linger_and_rock),
    (1151, :rock),
  ] {
    expect advise(course, loaded(:red, x * px, 100), :carry_on) == expected
  }
}

// Does as the gauge says, and slows down to rock. A greedy driver also lingers through each storm
// that has no needle after it, and so leaves it with a full roof.
fn follow_the_gauge(race: Race, is_greedy: Bool) -> Controls {
  me = race.cabin(:red)
  if is_greedy and race.course.leg_at(me.x) is some(leg) and leg.obstacles.size < 3 {
    if leg.storm.from <= me.x < leg.storm.to() { return Controls { pace: :linger } }
  }

  match advise(race.course, me, :carry_on) {
    :linger => Controls { pace: :linger }
    :rock | :linger_and_rock => Controls { pace: :linger, lean: rocking(race.tick) }
    else => Controls { pace: :hurry }
  }
}

// Four legs take the cabin through all the heights of its cable. The rivals are left behind.
test "the gauge gets a cabin through any leg without a bump, with time to shed a full roof" (
  layout: Layout,
  severity: Severity,
  is_greedy: Bool,
) {
  set_time_limit(10m)
  course = course_of(layout, severity, legs: 4)
  var race = Race(course), controls = [Controls { pace: :linger }; 4]
  while race.arrival_tick(:red) is none {
    controls[0] = follow_the_gauge(race, is_greedy)
    _ = race.step(controls)
  }

  expect race.cabin(:red).bumps == 0
}

const linger_and_rock = "Too heavy. Linger and rock!"

// Someone who acts on the gauge's words, `lateness` ticks late. `phase` shifts their rocking in
// time.
data Player { lateness: Int = 15, phase: Int = 0, seen: List<Advice> = [] }

fn Player.follow(edit self, course: Course, cabin: Cabin) -> Controls {
  tick = @seen.size
  @seen.push(advise(course, cabin, @seen.last() else :carry_on))
  words = (@seen.get(tick - @lateness) else Advice.carry_on).words.lower_ascii()
  var controls = Controls { pace: :hurry }
  if words.contains("rock") { controls = Controls { lean: rocking(tick + @phase) } }
  if words.contains("linger") { controls.pace = :linger }
  controls
}

test "following the gauge on Match Day clears the last match, against the usual rivals" {
  set_time_limit(120s)
  var race = Race(Route.match_day.course(0)), player = Player {}
  while race.cabin(:red).x <= race.course.legs[5].obstacles[0].exit() {
    _ = race.step(pilot.field(race, player.follow(race.course, race.cabin(:red))))
  }

  (past_the_wires, bumps) = (race.tick, race.cabin(:red).bumps)
  while race.arrival_tick(:red) is none {
    _ = race.step(pilot.field(race, player.follow(race.course, race.cabin(:red))))
  }

  expect race.cabin(:red).bumps == bumps
  expect player.seen[past_the_wires..].any(it => it.words == linger_and_rock)
}

// What the gauge said, in order, with each run of the same words given once.
fn Player.messages(self) -> List<Text> {
  var messages = List<Text>()
  for advice in @seen {
    if messages.last() != advice.words { messages.push(advice.words) }
  }

  messages
}

type Lateness = Int where 0 <= it <= 15
type Phase = Int where 0 <= it < 40

test "a player who's up to a quarter of a second late never hits what stands by itself" (
  layout: Layout,
  severity: Severity,
  lateness: Lateness,
  phase: Phase,
  is_greedy: Bool,
) {
  set_time_limit(10m)
  course = course_of(layout, severity, legs: 4)
  var race = Race(course), controls = [Controls { pace: :linger }; 4]
  var player = Player { lateness, phase }
  for leg in course.legs {
    last = leg.obstacles[leg.obstacles.size - 1]
    while race.cabin(:red).x <= last.exit() {
      controls[0] = player.follow(course, race.cabin(:red))
      if is_greedy and leg.storm.from <= race.cabin(:red).x < leg.storm.to() {
        controls[0] = Controls { pace: :linger }
      }

      _ = race.step(controls)
      expect not last.blocks(race.cabin(:red))
    }
  }
}

// Follows the gauge under a clear sky until the next obstacle is behind, and mustn't touch it.
fn Player.clear_next(edit self, course: Course, take cabin: Cabin) {
  obstacle = course.next_obstacles(cabin.x)[0]
  while cabin.x <= obstacle.exit() {
    controls = @follow(course, cabin)
    cabin.travel(controls.pace, false)
    _ = cabin.rock(controls.lean)
    expect not obstacle.blocks(cabin)
  }
}

test "any load that leaves a crossing is shed in time, and slowing down doesn't change the words" (
  low: LowKind,
  high: HighKind,
  severity: Severity,
  lateness: Lateness,
  phase: Phase,
) {
  set_time_limit(5m)
  course = course_of(:dip(low, high), severity)
  (rock, carry_on) = (Advice.rock.words, Advice.carry_on.words)
  calm: List<List<Text>> = [
    [carry_on],
    [rock, carry_on],
    [linger_and_rock, carry_on],
    [rock, linger_and_rock, carry_on],
  ]
  start = course.legs[0].obstacles[0].exit() + 1
  for line in Line.all {
    for pace in Pace.all {
      for load in 0..=100 by 5 {
        var player = Player { lateness, phase }
        player.clear_next(course, passing(line, start, load, pace))
        expect calm.has(player.messages())
      }
    }
  }
}

// What the gauge says to a player who leaves a leg's crossing at full speed.
fn messages_after_crossing(route: Route, leg: Int, load: Int) -> List<Text> {
  course = route.course(0)
  var player = Player {}
  player.clear_next(course, passing(:red, course.legs[leg].obstacles[0].exit() + 1, load, :hurry))
  player.messages()
}

expect messages_after_crossing(:match_day, 5, 100) == [linger_and_rock, "Just right. Hurry!"]

expect messages_after_crossing(:commute, 0, 55)
  == ["Too heavy. Rock back and forward!", "Just right. Hurry!"]

test "a few stones from the very edge of a storm are shed in time, even at full speed" (
  high: HighKind,
  severity: Severity,
  lateness: Lateness,
  phase: Phase,
) {
  course = course_of(:dash(high), severity)
  leg = course.legs[0]
  for line in Line.all {
    for excess in 1..=5 {
      load = leg.obstacles[0].safe_loads(line).most + excess
      var player = Player { lateness, phase }
      player.clear_next(
        course,
        passing(line, leg.storm.to() + fringe_width + half_width, load, :hurry),
      )
    }
  }
}

// How many ticks short of the obstacle the red cabin is when rocking has made it light enough.
fn ticks_in_hand(take race: Race, obstacle: Obstacle, pace: Pace) -> Int {
  var controls = [Controls { pace: :linger }; 4]
  start = race.tick
  while race.cabin(:red).load() > obstacle.safe_loads(:red).most {
    controls[0] = Controls { pace, lean: rocking(race.tick - start) }
    _ = race.step(controls)
  }

  (obstacle.entry() - race.cabin(:red).x) / pace.speed
}

test "under a storm or past it, the gauge says to linger just when a real race runs short of time" {
  set_time_limit(5m)
  course = course_of(:dash(:football), each(0, 50, 100))
  (pitch, pace) = (copy course.legs[0].obstacles[0], each(Pace.cruise, Pace.hurry))
  var race = Race(course), controls = [Controls { pace: :linger }; 4]
  controls[0].pace = pace
  while race.cabin(:red).x < pitch.entry() {
    advice = advise(course, race.cabin(:red), :carry_on)
    if advice != :carry_on and race.tick % 4 == 0 {
      in_hand = ticks_in_hand(race, pitch, pace)
      if in_hand < 10 { expect advice == :linger_and_rock }
      if in_hand > 40 { expect advice == :rock }
    }

    _ = race.step(controls)
  }
}
