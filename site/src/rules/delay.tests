import random
import ./cabin { Cabin, Controls, Pace, Source }
import ./helpers { course_of, drop_on_roof, fidget, loaded, stones }
import ./leg { Layout, Severity }
import ./lines { px }
import ./race { Event, Race, staged }

// The cabins are far apart, with a long way to go before the first storm.
fn open_sky() -> Race {
  staged(Line.all.map(line => Cabin(line, -(20_000 + 5000 * Int(line)) * px)))
}

// Plays a tick in which a stone from each of `sources` lands on the victim, and weighs on it.
fn shower(edit race: Race, victim: Line, sources: [Source], pace: Pace = :cruise) -> List<Event> {
  was = copy race.cabin(victim)
  drop_on_roof(edit race, victim, sources)
  events = race.step([Controls { pace }; 4])
  expect race.cabin(victim).heap == was.heap + sources
  events.filter(event => event is :delayed(_, _))
}

// Plays up to `last`, landing one of red's stones on yellow in each of `ticks`. This returns the
// ticks in which yellow was given a delay.
fn pelt(edit race: Race, ticks: [Int], last: Int) -> List<Int> {
  var delayed_at = List<Int>()
  while race.tick < last {
    sources: List<Source> = if ticks.has(race.tick + 1) { [:roof(:red)] } else { [] }
    for event in shower(edit race, :yellow, sources) {
      expect event == :delayed(:red, :yellow)
      delayed_at.push(race.tick)
    }
  }

  delayed_at
}

const seven_ticks: List<Int> = [100, 108, 116, 124, 132, 140, 148]

test "an eighth stone at tick 156 slows a cabin in ticks 157 to 276" {
  var race = open_sky()
  expect pelt(edit race, seven_ticks + [156], 156) == [156]
  for (tick, speed) in [(156, 340), (157, 322), (166, 170), (276, 170), (277, 177)] {
    expect pelt(edit race, [], tick) == [] and race.cabin(:yellow).speed == speed
    expect race.cabin(:red).speed == 340
  }

  expect Line.all.map(line => race.ledger.caused_by(line)) == [1, 0, 0, 0]
}

test "the eight stones have to land within sixty ticks" {
  for (later, delayed_at) in [([159], [159]), ([160, 161], [161])] {
    var race = open_sky()
    expect pelt(edit race, seven_ticks + later, 200) == delayed_at
  }
}

test "different cabins' stones don't add up, and the sky's never count" {
  var race = open_sky()
  mixture = stones(7, :red) + stones(7, :green) + List.filled(20, Source.sky)
  for source in mixture { expect shower(edit race, :yellow, [source]) == [] }
  expect Line.all.map(line => race.ledger.tally(line, :yellow)) == [7, 0, 7, 0]
}

test "no stone counts until three seconds after a delay, and then the count starts from nothing" {
  var race = open_sky()
  expect pelt(edit race, seven_ticks + [156], 156) == [156]
  in_vain = List.filled_by(13, i => 270 + i) + List.filled_by(7, i => 450 + i)
  expect pelt(edit race, in_vain, 456) == [] and race.ledger.tally(:red, :yellow) == 0
  expect race.cabin(:yellow).sag() == 28 * 250
  expect pelt(edit race, [457], 457) == [] and race.ledger.tally(:red, :yellow) == 1
  expect pelt(edit race, List.filled_by(7, i => 510 + i), 600) == [516]
  expect race.ledger.caused_by(:red) == 2
}

test "a delay at full speed costs 565 pixels, and no dignity" {
  var race = open_sky(), speeds = List<Int>()
  for _ in 0..100 { _ = shower(edit race, :red, [], pace: :hurry) }
  expect shower(edit race, :red, stones(8, :blue), pace: :hurry) == [:delayed(:blue, :red)]
  start = race.cabin(:red).x
  for _ in 0..200 {
    _ = shower(edit race, :red, [], pace: :hurry)
    speeds.push(race.cabin(:red).speed)
  }

  expect speeds.find(170) == 23 - 1 and speeds.find(580) == 120 + 59 - 1
  expect (start + 200 * 580 - race.cabin(:red).x + px / 2) / px == 565
  expect race.cabin(:red).bumps == 0
}

test "a delayed cabin can still linger and lean" {
  var race = open_sky()
  expect shower(edit race, :red, stones(80, :blue)) == [:delayed(:blue, :red)]
  for _ in 0..60 { _ = race.step([Controls { pace: :linger, lean: :back }; 4]) }
  expect race.cabin(:red).speed == 50 and race.cabin(:red).load() < 70
}

test "a cabin at rest by choice is delayed like any other, and the delay runs out while it waits" {
  for (waiting, speed) in [(0, 170), (120, 420)] {
    var race = open_sky()
    start = race.cabin(:red).x
    expect shower(edit race, :red, stones(7, :blue), pace: :stop) == []
    expect shower(edit race, :red, stones(1, :blue), pace: :stop) == [:delayed(:blue, :red)]
    for _ in 0..waiting { _ = shower(edit race, :red, [], pace: :stop) }
    expect race.cabin(:red).x == start
    for _ in 0..60 { _ = shower(edit race, :red, [], pace: :hurry) }
    expect race.cabin(:red).speed == speed
  }
}

test "stopping doesn't wipe the stones that count against a cabin" {
  var race = open_sky()
  expect shower(edit race, :red, stones(7, :blue)) == []
  for _ in 0..30 { _ = shower(edit race, :red, [], pace: :stop) }
  expect shower(edit race, :red, stones(1, :blue)) == [:delayed(:blue, :red)]
}

test "when two reach eight together, there's one delay, credited to red, yellow, green and blue" (
  victim: Line,
) {
  others = Line.all.filter(line => line != victim)
  for (first, second) in [(others[0], others[1]), (others[0], others[2]), (others[1], others[2])] {
    var race = open_sky()
    expect shower(edit race, victim, stones(7, first) + stones(7, second)) == []
    expect shower(edit race, victim, stones(2, second) + stones(1, first))
      == [:delayed(first, victim)]
    for _ in 0..100 { expect shower(edit race, victim, []) == [] }
    expect race.ledger.delays == [Delay { giver: first, victim, tick: 2 }]
  }
}

// Red is too heavy for the tank that it's coming to.
const too_heavy = loaded(:red, 1700 * px, 60)
const a_tank = course_of(:dash(:tank), 0)

test "a delay keeps running out during a bump" {
  var race = staged([too_heavy], course: a_tank)

  // This is how far it goes in one tick at cruising speed, and 29 of a delay.
  while race.cabin(:red).x + 5990 < race.course.legs[0].obstacles[0].entry() {
    _ = shower(edit race, :red, [])
  }

  expect shower(edit race, :red, stones(8, :green)) == [:delayed(:green, :red)]
  delayed_at = race.tick
  while race.cabin(:red).bumps == 0 { _ = shower(edit race, :red, []) }
  expect race.tick == delayed_at + 30
  stopped_at = race.cabin(:red).x
  for _ in 1..120 { _ = shower(edit race, :red, []) }
  expect race.cabin(:red).x == stopped_at and race.ledger.slowing(:red, race.tick + 1) is none
  for tick in 1..=30 {
    _ = shower(edit race, :red, [])
    expect race.cabin(:red).speed == min(7 * tick, 125)
  }
}

test "stones sink a cabin that's standing after a bump, and count only after its two seconds" {
  var race = staged([too_heavy], course: a_tank)
  pace = each(Pace.cruise, Pace.stop)
  while race.cabin(:red).bumps == 0 { _ = shower(edit race, :red, []) }
  for _ in 1..110 { _ = shower(edit race, :red, [], pace: pace) }
  for _ in 110..120 {
    expect shower(edit race, :red, stones(1, :yellow), pace: pace) == []
  }

  expect race.cabin(:red).load() == 70 and race.ledger.tally(:yellow, :red) == 0
  expect shower(edit race, :red, stones(1, :yellow), pace: pace) == []
  expect race.ledger.tally(:yellow, :red) == 1
}

test "no stone counts once either cabin has arrived" {
  (giver, victim) = each((Line.red, Line.yellow), (Line.yellow, Line.red))
  var race = staged(Line.all.map(line => Cabin(line, (490 - 1000 * Int(line)) * px)))
  expect shower(edit race, victim, stones(7, giver)) == []
  while race.arrival_tick(:red) is none {
    expect race.ledger.tally(giver, victim) == 7
    _ = shower(edit race, victim, [])
  }

  expect shower(edit race, victim, stones(8, giver)) == [] and race.ledger.tally(giver, victim) == 0
}

// A plain model of the rule, which keeps every stone that ever counted.
data Model { counted: List<Hit> = [], delays: List<Delay> = [], bump_ends: [Int; 4] = [0; 4] }

fn Model.watch(edit self, race: Race, events: [Event]) {
  for event in events {
    if event is :bumped(line, _) { @bump_ends[Int(line)] = race.tick + 120 }
  }

  for victim in Line.all {
    respite_ends = @delays.last_where(it => it.victim == victim).map(it => it.tick + 300) else 0
    is_standing = race.tick < @bump_ends[Int(victim)]
    if race.tick <= respite_ends or is_standing or race.arrival_tick(victim) is not none {
      continue
    }

    var givers = List<Line>()
    for event in events {
      :showered(from, onto) = event else continue
      if onto != victim or race.arrival_tick(from) is not none { continue }
      @counted.push(Hit { from, onto, tick: race.tick })
      since = max(race.tick - 60, respite_ends)
      if @counted.count(it => it.from == from and it.onto == onto and it.tick > since) == 8 {
        givers.push(from)
      }
    }

    if givers.min_by(line => Int(line)) is some(giver) {
      @delays.push(Delay { giver, victim, tick: race.tick })
    }
  }
}

test "however four loaded cabins drive in a bunch, the delays are those of a plain model" (
  layout: Layout,
  severity: Severity,
  seed: Int,
  may_stop: Bool,
) {
  set_time_limit(10m)
  course = course_of(layout, severity)
  var rng = random.new(seed), controls = [Controls {}; 4], model = Model {}
  start = rng.below(2300)
  var race = staged(
    Line.all.map(line => loaded(line, (start + rng.below(160)) * px, 30 + rng.below(50))),
    course: course,
  )

  while not race.is_over() {
    fidget(edit controls, edit rng, may_stop: may_stop)
    known = model.delays.size
    events = race.step(controls)
    model.watch(race, events)
    expect events.filter(it => it is :delayed(_, _))
      == model.delays[known..].map(it => Event.delayed(it.giver, it.victim))
  }

  expect race.ledger.delays == model.delays
}
