// What the rules' tests share. To set up a race, see `staged` at the top of race.tests.
import random { Rng }
import ./cabin { Cabin, Controls, Pace, Source, sag_per_stone }
import ./course { Course }
import ./hail { Stone }
import ./leg { Layout, Severity }
import ./lines { Line }
import ./race { Race, add_stone }
import ./swing { Lean }

// A course whose legs are all alike.
pub fn course_of(layout: Layout, severity: Severity, legs: Int = 1) -> Course {
  var course = Course()
  for _ in 0..legs { course.add(layout, severity) }
  course
}

pub fn loaded(line: Line, x: Int, load: Int) -> Cabin {
  var cabin = Cabin(line, x)
  for _ in 0..load { cabin.receive(:sky) }
  cabin
}

// A cabin that's passing `x` at a steady pace.
pub fn passing(line: Line, x: Int, load: Int, pace: Pace) -> Cabin {
  var run_up = Cabin(line, 0)
  while run_up.speed < pace.speed { run_up.travel(pace, false) }
  var cabin = loaded(line, x - run_up.x, load)
  while cabin.x < x { cabin.travel(pace, false) }
  cabin
}

// Puts a stone from each of `sources` where it'll land on the line's cabin in the next tick.
pub fn drop_on_roof(edit race: Race, line: Line, sources: [Source]) {
  cabin = copy race.cabin(line)
  for i, source in sources {
    // The roof sinks with each stone, so the next is that much lower.
    add_stone(edit race, Stone {
      x: cabin.x,
      depth: cabin.roof_depth() + sag_per_stone * i,
      source,
    })
  }
}

pub fn stones(count: Int, from: Line) -> List<Source> { List.filled(count, Source.roof(from)) }

pub fn rocking(tick: Int) -> Lean {
  if tick / 20 % 2 == 0 { :back } else { :forward }
}

// Drivers who each try something else about three times a second.
pub fn fidget(edit controls: [Controls], edit rng: Rng, may_stop: Bool = false) {
  paces = Pace.all.filter(pace => may_stop or pace != :stop)
  for edit held in controls {
    if rng.below(20) == 0 {
      held = Controls { pace: paces[rng.below(paces.size)], lean: Lean.all[rng.below(3)] }
    }
  }
}
