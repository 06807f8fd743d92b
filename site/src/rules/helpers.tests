import random { Rng }
import ./cabin { Cabin, Controls, Pace }
import ./lines { Line }
import ./swing { Lean }

pub fn loaded(line: Line, x: Int, load: Int) -> Cabin {
  var cabin = Cabin(line, x)
  for _ in 0..load { cabin.receive(:sky) }
  cabin
}

// A cabin that's passing `x` at a steady pace.
pub fn passing(line: Line, x: Int, load: Int, pace: Pace) -> Cabin {
  var run_up = Cabin(line, 0)
  while run_up.speed < pace.speed { run_up.travel(pace, false) }
  var cabin = loaded(line, x - run_up.x, load)
  while cabin.x < x { cabin.travel(pace, false) }
  cabin
}

pub fn rocking(tick: Int) -> Lean {
  if tick / 20 % 2 == 0 { :back } else { :forward }
}

// Drivers who each try something else about three times a second.
pub fn fidget(edit controls: [Controls], edit rng: Rng, may_stop: Bool = false) {
  paces = Pace.all.filter(pace => may_stop or pace != :stop)
  for edit held in controls {
    if rng.below(20) == 0 {
      held = Controls { pace: paces[rng.below(paces.size)], lean: Lean.all[rng.below(3)] }
    }
  }
}
