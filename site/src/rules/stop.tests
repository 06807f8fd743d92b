// The player's unscheduled stops, played by the rules alone.
import ./advice { Advice, advise }
import ./cabin { Controls, Pace }
import ./helpers { loaded, passing, rocking }
import ./lines { Line, px }
import ./pilot
import ./race { Race, staged }
import ./routes { Route }
import ./swing { Lean }

// Plays against the usual rivals.
fn hold(edit race: Race, pace: Pace, ticks: Int = 1, lean: Lean = :upright) {
  for _ in 0..ticks { _ = race.step(pilot.field(race, Controls { pace, lean })) }
}

test "a cabin brakes to rest at the usual rate, and stays there with its dignity" {
  for (pace, ticks, pixels) in [(Pace.hurry, 33, 91), (Pace.cruise, 19, 30)] {
    var race = staged([passing(:red, -9000 * px, 0, pace)])
    start = race.cabin(:red).x
    hold(edit race, :stop, ticks: ticks - 1)
    expect race.cabin(:red).speed > 0
    hold(edit race, :stop)
    at_rest = copy race.cabin(:red)
    expect at_rest.speed == 0 and (at_rest.x - start + px / 2) / px == pixels

    hold(edit race, :stop, ticks: 600)
    expect race.cabin(:red) == at_rest and race.tick == ticks + 600 and at_rest.bumps == 0
  }
}

test "a cabin that's let go moves in the next tick, and speeds up as usual" {
  for (pace, ticks, speed) in [(Pace.hurry, 83, 580), (Pace.cruise, 49, 340)] {
    var race = staged([passing(:red, -9000 * px, 0, :hurry)])
    hold(edit race, :stop, ticks: 100)
    stopped_at = race.cabin(:red).x
    hold(edit race, pace)
    expect race.cabin(:red).x > stopped_at
    hold(edit race, pace, ticks: ticks - 2)
    expect race.cabin(:red).speed < speed
    hold(edit race, pace)
    expect race.cabin(:red).speed == speed
  }
}

// Red holds Stop for the first fifty seconds of The Morning Commute.
fn after_a_long_wait() -> Race {
  var race = Race(Route.commute.course(0))
  hold(edit race, :stop, ticks: 3000)
  race
}

test "the race waits for a player who stops at the start, and then comes last" {
  var race = after_a_long_wait()
  expect race.cabin(:red).x == -300 * px and race.arrivals.size == 3 and not race.is_over()
  while not race.is_over() { hold(edit race, :hurry) }
  expect race.place(:red) == 4
}

test "a cabin can wait in a storm to fill its roof, and before a tank to empty it" {
  var race = after_a_long_wait()
  leg = copy race.course.legs[0]
  (laundry, tank) = (leg.obstacles[0], leg.obstacles[1])
  while race.cabin(:red).x < leg.storm.from + 50 * px { hold(edit race, :cruise) }
  hold(edit race, :stop, ticks: 300)
  full = copy race.cabin(:red)
  expect full.load() == 100 and full.depth() - Line.red.rest_depth(full.x) == 250 * px
  while race.cabin(:red).x <= laundry.exit() { hold(edit race, :hurry) }
  expect race.cabin(:red).bumps == 0

  // It takes 91 pixels to stop.
  while race.cabin(:red).x < tank.entry() - 121 * px { hold(edit race, :hurry) }
  hold(edit race, :stop, ticks: 33)
  waiting = copy race.cabin(:red)
  expect waiting.load() == 100 and 24 * px < tank.entry() - waiting.x < 31 * px
  while advise(race.course, race.cabin(:red), :carry_on) != :carry_on {
    hold(edit race, :stop, lean: rocking(race.tick))
  }

  light = copy race.cabin(:red)
  expect light.x == waiting.x and light.load() == 44 and waiting.depth() - light.depth() == 140 * px
  expect race.stones.any(stone => stone.source == :roof(:red))
  while race.cabin(:red).x <= tank.exit() { hold(edit race, :hurry) }
  expect race.cabin(:red).bumps == 0
}

test "a bump's two seconds run out while Stop is held" {
  for held_for in [60, 120, 500] {
    var race = staged([loaded(:red, 1961 * px, 100)], course: Route.commute.course(0))
    hold(edit race, :stop, ticks: held_for)
    while race.cabin(:red).x == 1961 * px { hold(edit race, :hurry) }
    expect race.tick == max(held_for, 120) + 1 and race.cabin(:red).bumps == 1
  }
}

test "a cabin at rest under the laundry is bumped, once, if it rises into it" {
  var race = staged([loaded(:red, 1100 * px, 60)], course: Route.commute.course(0))
  hold(edit race, :stop, ticks: 300)
  expect race.cabin(:red).bumps == 0
  for tick in 0..600 { hold(edit race, :stop, lean: rocking(tick)) }
  expect race.cabin(:red).bumps == 1 and race.cabin(:red).x == 1100 * px
}
