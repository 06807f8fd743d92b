// What a tick of the race promises about bumps. None of this runs.
part of race

pub spec fn keeps_bump_rules(before: Race, after: Race, controls: [Controls]) -> Bool {
  require controls.size == before.cabins.size

  (every at, wanted in controls { is_bumped_fairly(before, after, at, wanted) })
    and every cabin in before.cabins { remembers_touches(before, after, cabin) }
}

// The cabin is touching an obstacle that hasn't bumped it yet.
pub spec fn Race.is_running_into_something(self, cabin: Cabin) -> Bool {
  any leg in @course.legs {
    any obstacle in leg.obstacles {
      touches(cabin, obstacle) and not @collisions.has((cabin.line, obstacle))
    }
  }
}

// The cabin spent this tick standing, after a bump in this tick or an earlier one.
pub spec fn is_held_by_bump(was: Cabin, now: Cabin) -> Bool {
  was.stall > 0 or now.bumps > was.bumps
}

// The cabin at `at` is bumped if it runs into something, and not otherwise. That stops it for
// two seconds, counting this tick, whatever its driver does. Until it arrives, nothing else stops
// it, not even a delay, unless its driver is holding Stop in this very tick.
pub spec fn is_bumped_fairly(before: Race, after: Race, at: Int, controls: Controls) -> Bool {
  require 0 <= at < before.cabins.size

  (was, now) = (before.cabins[at], after.cabins[at])
  if before.is_running_into_something(was) {
    now.bumps == was.bumps + 1 and now.stall == 2 * 60 - 1 and now.x == was.x
  } else if was.x >= before.course.finish() {
    now.bumps == was.bumps and now.x >= was.x
  } else if was.stall > 0 {
    now.bumps == was.bumps and now.stall == was.stall - 1 and now.x == was.x
  } else {
    now.bumps == was.bumps
      and now.stall == 0
      and (now.x > was.x or (controls.pace == :stop and now.x == was.x))
  }
}

// The race remembers just what the cabin has touched, so nothing bumps it twice.
pub spec fn remembers_touches(before: Race, after: Race, cabin: Cabin) -> Bool {
  every obstacle: Obstacle {
    after.collisions.has((cabin.line, obstacle))
      == (before.collisions.has((cabin.line, obstacle))
        or (before.course.has(obstacle) and touches(cabin, obstacle)))
  }
}

// The rest is for the proofs.

// The first half of is_bumped_fairly, before any cabin has moved.
spec fn takes_its_bump(before: Race, after: Race, at: Int) -> Bool {
  require 0 <= at < before.cabins.size

  (was, now) = (before.cabins[at], after.cabins[at])
  if before.is_running_into_something(was) { now.is_just_bumped(was) } else { identical(now, was) }
}

// The second half, once the bumps have been given.
spec fn keeps_moving(was: Cabin, now: Cabin, controls: Controls, course: Course) -> Bool {
  if was.x < course.finish() {
    now.was_stalled == (was.stall > 0)
      and if was.stall > 0 {
        now.stall == was.stall - 1 and now.x == was.x
      } else {
        now.stall == 0 and (now.x > was.x or (controls.pace == :stop and now.x == was.x))
      }
  }
}

spec fn only_travels(was: Cabin, now: Cabin) -> Bool {
  now.line == was.line
    and now.heap == was.heap
    and now.swing == was.swing
    and now.bumps == was.bumps
    and 0 <= now.x - was.x <= 10 * px
}

spec fn is_left_alone(before: Race, after: Race, at: Int) -> Bool {
  require 0 <= at < before.cabins.size

  line = before.cabins[at].line
  identical(after.cabins[at], before.cabins[at]) and every obstacle: Obstacle {
    after.collisions.has((line, obstacle)) == before.collisions.has((line, obstacle))
  }
}
