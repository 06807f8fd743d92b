// How stones leave the roofs and the clouds, and where they come down. What a tick promises about
// them is in hail_claims.stet.
part of race

// Storms that are further than this from every cabin are out of sight, and aren't simulated.
pub const storm_horizon = 2000 * px

// Where a tick leaves a stone. `at` is a position in the list of cabins.
pub type Fate = caught(at: Int) | stopped_by(Kind) | reached_street | still_falling

fn Race.rock_cabins(edit self, controls: [Controls]) {
  require controls.size == @cabins.size
  claim @stones.size >= old @stones.size and @stones[..old @stones.size] == old @stones
  claim every at, was in old @cabins {
    lost = was.heap.size - @cabins[at].heap.size
    0 <= lost <= 1 and spills(@stones, was.line) == spills(old @stones, was.line) + lost
  }

  claim every at, was in old @cabins {
    if @cabins[at].swing.is_steady() { @cabins[at].heap == was.heap }
  }

  claim every at, was in old @cabins {
    if was.swing.is_steady() and controls[at].lean == :upright {
      @cabins[at].swing.is_steady() and @cabins[at].heap == was.heap
    }
  }

  for at, wanted in controls { @rock(at, wanted) }
}

fn Race.rock(edit self, at: Int, controls: Controls) {
  // Whatever leaves a roof goes into the air.
  claim carried(@cabins) + @stones.size == old (carried(@cabins) + @stones.size)

  if @cabins[at].rock(controls.lean) { @stones.push(spilled_from(@cabins[at], @tick)) }
}

fn Race.release_hail(edit self) {
  claim every cabin in @cabins { is_hailed_on(cabin.x, @course, @tick, @stones) }
  claim every cabin in @cabins {
    spills(@stones, cabin.line) == spills(old @stones, cabin.line)
  }

  near =
    @course.legs.filter(leg => @cabins.any(it => (it.x - leg.storm.from).abs() < storm_horizon))
  fresh = near.flat_map(leg => leg.storm.stones_at(@tick))
  @hailed += fresh.size
  @stones.append(fresh)
}

fn Race.let_hail_fall(edit self, edit events: List<Event>) {
  claim only_gains_hail(old @cabins, @cabins)
  claim followed(@flights) == old @stones and @stones == still_falling(@flights)
  claim every flight in @flights { fell_fairly(@course, old @cabins, @cabins, flight) }
  claim every flight in @flights { is_reported(flight, events) }
  claim every flight in @flights { remembers_tops(@course, flight) }
  claim every event in events {
    (old events).has(event) or is_no_false_alarm(event, @flights)
  }

  claim showers(events, @tick) == showers(old events, @tick) + caught_spills(@flights, @tick)
  claim every event in events { (old events).has(event) or event is not :delayed(_, _) }
  claim every at, was in old @cabins {
    @cabins[at].heap.size == was.heap.size + catches(@flights, at)
  }

  var falling = List<Stone>()
  @flights = proof_only([])
  for i, before in @stones {
    invariant @hailed == carried(@cabins) + @stones.size - i + falling.size + @grounded
    invariant only_gains_hail(old @cabins, @cabins)
    invariant followed(@flights) == @stones[..i] and falling == still_falling(@flights)
    invariant every flight in @flights { fell_fairly(@course, old @cabins, @cabins, flight) }
    invariant every flight in @flights { is_reported(flight, events) }
    invariant every flight in @flights { remembers_tops(@course, flight) }
    invariant every event in events {
      (old events).has(event) or is_no_false_alarm(event, @flights)
    }

    invariant showers(events, @tick) == showers(old events, @tick) + caught_spills(@flights, @tick)
    invariant every at, was in old @cabins {
      @cabins[at].heap.size == was.heap.size + catches(@flights, at)
    }

    var stone = before.moved()
    if @course.top_below(before) is some(top) { stone.last_over = top }
    fate = settle(stone, @course, edit @cabins)
    if fate == :still_falling { falling.push(stone) }
    if fate is :stopped_by(_) | :reached_street { @grounded += 1 }
    if news_of(stone, fate) is some(event) { events.push(event) }
    @flights = proof_only(@flights + [Flight { from: before, to: stone, fate }])
  }

  @stones = falling
}

// Tries a stone on the roofs, then on the obstacles, and then on the street.
fn settle(stone: Stone, course: Course, edit cabins: List<Cabin>) -> Fate {
  if stone.land(edit cabins) is some(at) { return :caught(at) }
  if course.landing_place(stone) is some(kind) { return :stopped_by(kind) }
  if stone.depth >= ground_depth { :reached_street } else { :still_falling }
}

fn news_of(stone: Stone, fate: Fate) -> Event? {
  :roof(from) = stone.source else return none
  match fate {
    :caught(at) => :showered(from, Line.all[at])
    :stopped_by(kind) if stone.last_over is some(top) and top.spans(stone.x) =>
      :sprinkled(from, kind)
    else => none
  }
}

fn Race.count_deliveries(edit self, events: [Event]) {
  for event in events {
    if event is :showered(from, _) and @arrival_tick(from) is none {
      @deliveries.get_or_insert(from, 0) += 1
    }
  }
}
