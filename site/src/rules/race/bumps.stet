// What happens to a cabin that runs into something. What a tick promises about that is in
// bump_claims.stet.
part of race

// An obstacle bumps each cabin only once. After that, the cabin scrapes past it.
fn Race.bump_cabins(edit self, edit events: List<Event>) {
  // Whatever a cabin runs into, no cabin loses any hail or any ground.
  claim every at, was in old @cabins { @cabins[at].heap == was.heap and @cabins[at].x == was.x }
  claim every at in 0..@cabins.size { takes_its_bump(old self, self, at) }
  claim every cabin in old @cabins { remembers_touches(old self, self, cabin) }
  claim every event in events { (old events).has(event) or event is :bumped(_, _) }

  for at in 0..@cabins.size {
    invariant every done in 0..at { takes_its_bump(old self, self, done) }
    invariant every done in 0..at { remembers_touches(old self, self, (old @cabins)[done]) }
    invariant every next in at..@cabins.size { is_left_alone(old self, self, next) }

    @bump_cabin(at, edit events)
  }
}

fn Race.bump_cabin(edit self, at: Int, edit events: List<Event>) {
  claim takes_its_bump(old self, self, at)
  claim remembers_touches(old self, self, (old @cabins)[at])
  claim every other in 0..@cabins.size { other == at or is_left_alone(old self, self, other) }

  line = @cabins[at].line
  obstacle = @course.blocker(@cabins[at]) else return
  if @collisions.has((line, obstacle)) { return }
  @collisions.push((line, obstacle))
  @cabins[at].bump()
  events.push(:bumped(line, obstacle.kind))
}
