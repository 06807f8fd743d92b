// How the cabins bump, travel and arrive.
part of race

fn Race.drive_all(edit self, controls: [Controls], edit events: List<Event>) {
  require controls.size == @cabins.size
  claim every at, wanted in controls { is_bumped_fairly(old self, self, at, wanted) }
  claim every cabin in old @cabins { remembers_touches(old self, self, cabin) }
  claim every at, was in old @cabins {
    @cabins[at].heap == was.heap and 0 <= @cabins[at].x - was.x <= 10 * px
  }

  claim every at, was in old @cabins { keeps_lingering(was, @cabins[at], controls[at], @course) }
  claim every at, was in old @cabins { @cabins[at].swing == was.swing }
  claim every at, was in old @cabins { notes_its_stall(was, @cabins[at], @course) }
  claim @arrivals.size >= old @arrivals.size and @arrivals[..old @arrivals.size] == old @arrivals
  claim every arrival in @arrivals[old @arrivals.size..] { arrival.tick == @tick }
  claim every event in events {
    (old events).has(event) or event is :bumped(_, _) | :arrived(_)
  }

  claim every at, wanted in controls { is_slowed_fairly(old self, self, at, wanted, @tick) }

  for at, wanted in controls {
    invariant every done in 0..at { is_bumped_fairly(old self, self, done, controls[done]) }
    invariant every done in 0..at { remembers_touches(old self, self, (old @cabins)[done]) }
    invariant every done in 0..at {
      is_slowed_fairly(old self, self, done, controls[done], @tick)
    }

    invariant every next in at..@cabins.size { is_left_alone(old self, self, next) }

    @drive(at, wanted, edit events)
  }
}

fn Race.drive(edit self, at: Int, controls: Controls, edit events: List<Event>) {
  // Whatever a cabin runs into, no cabin loses any hail or any ground.
  claim @cabins.size == old @cabins.size
  claim every i, before in old @cabins {
    @cabins[i].heap == before.heap and @cabins[i].x >= before.x
  }

  claim is_bumped_fairly(old self, self, at, controls)
  claim remembers_touches(old self, self, (old @cabins)[at])
  claim is_slowed_fairly(old self, self, at, controls, @tick)
  claim every other in 0..@cabins.size { other == at or is_left_alone(old self, self, other) }

  line = @cabins[at].line
  is_delayed = @ledger.slowing(line, @tick) is not none
  if @arrival_tick(line) is not none {
    // The winner rolls furthest along the platform, to leave room for the rest.
    stop = @course.finish() + (520 - 100 * @place(line)) * px
    roll_in(edit @cabins[at], stop, is_delayed)
    return
  }

  blocker = @course.blocker(@cabins[at])
  if blocker is some(obstacle) and not @collisions.has((line, obstacle)) {
    @collisions.push((line, obstacle))
    @cabins[at].bump()
    events.push(:bumped(line, obstacle.kind))
  }

  @cabins[at].travel(controls.pace, blocker is not none, is_delayed: is_delayed)
  if @cabins[at].x >= @course.finish() {
    @arrivals.push(Arrival { line, tick: @tick })
    events.push(:arrived(line))
  }
}

// Of the cabins that cross the line in one tick, the one that's furthest past it comes first.
fn Race.judge_finish(edit self, already_placed: Int) {
  newcomers = @arrivals[already_placed..].sorted_by(it => -@cabin(it.line).x)
  @arrivals.truncate(already_placed)
  @arrivals.append(newcomers)
}

fn roll_in(edit cabin: Cabin, stop: Int, is_delayed: Bool) {
  if cabin.x >= stop {
    cabin.park()
  } else {
    pace = if stop - cabin.x > 40 * px { Pace.cruise } else { Pace.linger }
    cabin.travel(pace, false, is_delayed: is_delayed)
  }
}
