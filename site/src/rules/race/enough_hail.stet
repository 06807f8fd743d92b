// The proof that a storm has enough hail, whatever the rivals do. The game calls none of this.
part of race

// Plays a tick for each item of `plan`, except that the cabin at `at` stays upright, and lingers
// until it's out of the leg's storm, apart from any stops in the plan. From then on, it's heavy
// enough for the low passage.
pub fn Race.linger_through(edit self, leg: Leg, at: Int, plan: [[Controls; 4]]) {
  proved require @course.legs.has(leg) and leg.has_low_passage() and 0 <= at < @cabins.size
  proved require @cabins[at].x < leg.storm.from and @cabins[at].is_lingering()
  proved require @cabins[at].swing.is_steady()
  claim if @cabins[at].x >= leg.storm.to() {
    every low in leg.obstacles {
      if low.kind.is_low { not touches(@cabins[at], low) }
    }
  }

  claim if @cabins[at].x >= leg.storm.to() {
    @cabins[at].heap.size >= min(leg.storm.sure_stones(), capacity)
  }

  for rivals in plan {
    invariant @course.legs.has(leg) and @cabins[at].swing.is_steady()
    invariant if @cabins[at].x < leg.storm.to() {
      @cabins[at].is_lingering() and @share_in_hand(at) >= min(@beats_gone(leg, at), capacity)
    } else {
      @cabins[at].heap.size >= min(leg.storm.sure_stones(), capacity)
    }

    var controls = rivals
    controls[at].lean = :upright
    if @cabins[at].x < leg.storm.to() and controls[at].pace != :stop { controls[at].pace = :linger }
    spec before = self
    _ = @step(controls)

    // A cabin that lingers moves so little in a tick that it can't skip a beat of the storm.
    prove if before.cabins[at].x < leg.storm.to() {
      @cabins[at].is_lingering() and @cabins[at].x <= before.cabins[at].x + Pace.linger.speed
    }
  }
}

// The fewest beats that a cabin can have spent in the storm, if it has lingered all the way.
spec fn Race.beats_gone(self, leg: Leg, at: Int) -> Int {
  require 0 <= at < @cabins.size

  at_next_beat = @cabins[at].x + Pace.linger.speed * (ticks_per_beat - @tick % ticks_per_beat)
  (at_next_beat - leg.storm.from) / (Pace.linger.speed * ticks_per_beat)
}

pub spec fn Race.share_in_hand(self, at: Int) -> Int {
  require 0 <= at < @cabins.size

  min(@shares[at], @cabins[at].heap.size)
}

// `linger_through` adds this up over a whole storm.
pub spec fn keeps_loading_rules(before: Race, after: Race, controls: [Controls]) -> Bool {
  require controls.size == before.cabins.size

  every at, wanted in controls { rewards_patience(before, after, at, wanted) }
}

// What a tick promises the cabin at `at`. If it stays upright it spills nothing, and then each beat
// that it spends loading adds to its share. If it lingers or stops, it stays that slow.
pub spec fn rewards_patience(before: Race, after: Race, at: Int, controls: Controls) -> Bool {
  require 0 <= at < before.cabins.size

  (was, now) = (before.cabins[at], after.cabins[at])
  keeps_lingering(was, now, controls, before.course)
    and if was.swing.is_steady() and controls.lean == :upright {
      now.swing.is_steady()
        and now.heap.size >= was.heap.size
        and if not is_beat(after.tick) {
          after.share_in_hand(at) >= before.share_in_hand(at)
        } else if after.course.is_loading(now) {
          after.share_in_hand(at) >= min(before.share_in_hand(at) + 1, capacity)
        }
    }
}

pub spec fn keeps_lingering(was: Cabin, now: Cabin, controls: Controls, course: Course) -> Bool {
  if was.is_lingering() and controls.pace is :linger | :stop and was.x < course.finish() {
    now.is_lingering() and now.x <= was.x + Pace.linger.speed
  }
}

spec fn gets_its_share(before: Race, after: Race, at: Int) -> Bool {
  require 0 <= at < before.cabins.size

  (was, now) = (before.cabins[at].heap.size, after.cabins[at].heap.size)
  if not is_beat(before.tick) {
    now == was and after.shares[at] == before.shares[at]
  } else if before.course.is_loading(before.cabins[at]) {
    due = if before.cabins[at].swing.is_steady() { min(after.shares[at], capacity) } else { 0 }
    after.shares[at] == before.share_in_hand(at) + 1 and now == max(was, due)
  } else {
    now == was and after.shares[at] == 0
  }
}
