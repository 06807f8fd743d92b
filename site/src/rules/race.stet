// A race: four cabins, the hail in the air, and what happens in one tick.
import ./cabin { Cabin, Controls, Pace, capacity, carried, half_width, roof_drop, sag_per_stone }
import ./course { Course }
import ./delay { Delay, Hit, Ledger, counting_ticks, has_earned, has_had_respite }
import ./hail { Stone, falling_speed, ground_depth, spilled_from }
import ./leg { Leg }
import ./lines { Line, cables_are_gentle, px }
import ./obstacle { Kind, Obstacle, touches }
import ./storm { is_beat, ticks_per_beat }
import ./swing { degree }

part bump_claims, delay_claims, enough_hail, finish_claims, hail_claims

// Storms that are further than this from every cabin are out of sight, and aren't simulated.
pub const storm_horizon = 2000 * px

pub type Event =
  | bumped(Line, Kind)
  | showered(from: Line, onto: Line)
  | sprinkled(from: Line, onto: Kind)
  | delayed(giver: Line, victim: Line)
  | arrived(Line)

// Where a tick leaves a stone. `at` is a position in the list of cabins.
pub type Fate = caught(at: Int) | stopped_by(Kind) | reached_street | still_falling

pub data Arrival { line: Line, tick: Int }

pub type Race {
  pub readonly course: Course,
  pub readonly cabins: List<Cabin>,
  pub readonly stones: List<Stone> = [],
  pub readonly tick: Int = 0,
  pub readonly arrivals: List<Arrival> = [],
  pub readonly ledger: Ledger = Ledger(),
  collisions: List<(Line, Obstacle)> = [],
  deliveries: Map<Line, Int> = Map(),
  // The load that each cabin is sure of, for the beats that it has spent loading in this storm.
  shares: [Int; 4] = [0; 4],
  hailed: Int = 0,
  grounded: Int = 0,
  // What became of each stone in the last tick.
  flights: ProofOnly<List<Flight>> = proof_only([]),
}
  // Every stone that has left a cloud is on a roof, in the air or on the ground.
  claim @hailed == carried(@cabins) + @stones.size + @grounded
  claim @tick >= 0 and every share in @shares { share >= 0 }
  claim every stone in @stones { stone.fall >= 0 }
  // Each line has one cabin, which has arrived once it has reached the finish.
  claim @cabins.size == Line.all.size
  claim every at, cabin in @cabins { Int(cabin.line) == at }
  claim every cabin in @cabins {
    (cabin.x >= @course.finish()) == any arrival in @arrivals { arrival.line == cabin.line }
  }
  // A cabin has had one bump for each obstacle that it has hit, and none is counted twice.
  claim every cabin in @cabins { cabin.bumps == @collisions.count(it => it.0 == cabin.line) }
  claim every later, collision in @collisions { not @collisions[..later].has(collision) }

pub fn Race.new(take course: Course) -> Race {
  Race { course, cabins: Line.all.map(line => Cabin(line, line.berth - 300 * px)) }
}

pub fn Race.cabin(self, line: Line) -> read Cabin { @cabins[Int(line)] }

pub fn Race.arrival_tick(self, line: Line) -> Int? {
  @arrivals.first_where(arrival => arrival.line == line)?.tick
}

// How many of this line's spilled stones landed on other cabins while it was still racing.
pub fn Race.delivered_by(self, line: Line) -> Int { @deliveries.get(line) else 0 }

pub fn Race.is_over(self) -> Bool { @arrivals.size == @cabins.size }

// The lines from first to last.
pub fn Race.standings(self) -> List<Line> {
  still_racing = @cabins.filter(cabin => @arrival_tick(cabin.line) is none)
  @arrivals.map(it => it.line) + still_racing.sorted_by(it => -it.x).map(it => it.line)
}

pub fn Race.place(self, line: Line) -> Int {
  1 + (@standings().find(line) else panic("every line is in the race"))
}

// Plays one tick. `controls` has an item for each cabin.
pub fn Race.step(edit self, controls: [Controls]) -> List<Event> {
  require controls.size == @cabins.size
  claim @tick == old @tick + 1 and identical(@course, old @course)

  // The rules about bumps are spelled out in bump_claims.stet.
  claim every at, wanted in controls { is_bumped_fairly(old self, self, at, wanted) }
  claim every cabin in old @cabins { remembers_touches(old self, self, cabin) }

  // Those about falling stones are in hail_claims.stet.
  claim follows_every_stone(old self, self)
  claim every flight in @flights { ends_fairly(old self, self, flight) }
  claim every flight in @flights { never_slips_through(old self, self, flight) }
  claim every flight in @flights { is_reported(flight, result) }
  claim every event in result { is_no_false_alarm(event, @flights) }
  claim every flight in @flights { remembers_tops(@course, flight) }
  claim every at in 0..@cabins.size { accounts_for_heap(old self, self, at) }
  claim every at in 0..@cabins.size { sheds_in_peace(old self, self, at) }
  claim every cabin in @cabins { is_hailed_on(cabin.x, @course, @tick, followed(@flights)) }

  // Those about delays are in delay_claims.stet.
  claim counts_fairly(old self, self)
  claim delays_fairly(old self, self)
  claim reports_delays(old self, self, result)
  claim every at, wanted in controls { is_slowed_fairly(old self, self, at, wanted, @tick) }

  // The order of arrival is in finish_claims.stet.
  claim places_fairly(old self, self)

  // enough_hail.stet adds this up over a whole storm.
  claim every at, wanted in controls { rewards_patience(old self, self, at, wanted) }

  var events = List<Event>()
  @tick += 1
  already_placed = @arrivals.size
  @drive_all(controls, edit events)
  @judge_finish(already_placed)
  prove every at, was in old @cabins { roof_of(@cabins[at]) >= roof_of(was) - px / 2 } by {
    cables_are_gentle(was.line, was.x, @cabins[at].x)
  }

  @rock_all(controls)
  @release_hail()
  @let_hail_fall(edit events)
  prove every at in 0..@cabins.size { blown_onto(old self, self, at) == 0 }
  prove every cabin in @cabins {
    if cabin.swing.is_steady() { spilled_by(old self, self, cabin.line) == 0 }
  }

  @blow_hail_in()
  prove every at, was in old @cabins {
    if was.swing.is_steady() and controls[at].lean == :upright {
      @cabins[at].swing.is_steady() and @cabins[at].heap.size >= was.heap.size
    }
  }

  @count_deliveries(events)
  prove showers(events, @tick) == caught_spills(@flights, @tick)
  prove every at, was in old @cabins { notes_its_stall(was, @cabins[at], @course) }
  prove every hit: Hit { counts_now(self, hit) == still_counts(old self, self, hit) }
  prove every event in events { event is not :delayed(_, _) }
  prove places_fairly(old self, self)
  @judge_delays(edit events)
  events
}

fn Race.drive_all(edit self, controls: [Controls], edit events: List<Event>) {
  require controls.size == @cabins.size
  claim every at, wanted in controls { is_bumped_fairly(old self, self, at, wanted) }
  claim every cabin in old @cabins { remembers_touches(old self, self, cabin) }
  claim every at, was in old @cabins {
    @cabins[at].heap == was.heap and 0 <= @cabins[at].x - was.x <= 10 * px
  }

  claim every at, was in old @cabins { keeps_lingering(was, @cabins[at], controls[at], @course) }
  claim every at, was in old @cabins { @cabins[at].swing == was.swing }
  claim every at, was in old @cabins { notes_its_stall(was, @cabins[at], @course) }
  claim @arrivals.size >= old @arrivals.size and @arrivals[..old @arrivals.size] == old @arrivals
  claim every arrival in @arrivals[old @arrivals.size..] { arrival.tick == @tick }
  claim every event in events {
    (old events).has(event) or event is :bumped(_, _) | :arrived(_)
  }

  claim every at, wanted in controls { is_slowed_fairly(old self, self, at, wanted, @tick) }

  for at, wanted in controls {
    invariant every done in 0..at { is_bumped_fairly(old self, self, done, controls[done]) }
    invariant every done in 0..at { remembers_touches(old self, self, (old @cabins)[done]) }
    invariant every done in 0..at {
      is_slowed_fairly(old self, self, done, controls[done], @tick)
    }

    invariant every next in at..@cabins.size { is_left_alone(old self, self, next) }

    @drive(at, wanted, edit events)
  }
}

fn Race.drive(edit self, at: Int, controls: Controls, edit events: List<Event>) {
  // Whatever a cabin runs into, no cabin loses any hail or any ground.
  claim @cabins.size == old @cabins.size
  claim every i, before in old @cabins {
    @cabins[i].heap == before.heap and @cabins[i].x >= before.x
  }

  claim is_bumped_fairly(old self, self, at, controls)
  claim remembers_touches(old self, self, (old @cabins)[at])
  claim is_slowed_fairly(old self, self, at, controls, @tick)
  claim every other in 0..@cabins.size { other == at or is_left_alone(old self, self, other) }

  line = @cabins[at].line
  is_delayed = @ledger.slowing(line, @tick) is not none
  if @arrival_tick(line) is not none {
    // The winner rolls furthest along the platform, to leave room for the rest.
    stop = @course.finish() + (520 - 100 * @place(line)) * px
    roll_in(edit @cabins[at], stop, is_delayed)
    return
  }

  blocker = @course.blocker(@cabins[at])
  if blocker is some(obstacle) and not @collisions.has((line, obstacle)) {
    @collisions.push((line, obstacle))
    @cabins[at].bump()
    events.push(:bumped(line, obstacle.kind))
  }

  @cabins[at].travel(controls.pace, blocker is not none, is_delayed: is_delayed)
  if @cabins[at].x >= @course.finish() {
    @arrivals.push(Arrival { line, tick: @tick })
    events.push(:arrived(line))
  }
}

// Of the cabins that cross the line in one tick, the one that's furthest past it comes first.
fn Race.judge_finish(edit self, already_placed: Int) {
  newcomers = @arrivals[already_placed..].sorted_by(it => -@cabin(it.line).x)
  @arrivals.truncate(already_placed)
  @arrivals.append(newcomers)
}

fn roll_in(edit cabin: Cabin, stop: Int, is_delayed: Bool) {
  if cabin.x >= stop {
    cabin.park()
  } else {
    pace = if stop - cabin.x > 40 * px { Pace.cruise } else { Pace.linger }
    cabin.travel(pace, false, is_delayed: is_delayed)
  }
}

fn Race.rock_all(edit self, controls: [Controls]) {
  require controls.size == @cabins.size
  claim @stones.size >= old @stones.size and @stones[..old @stones.size] == old @stones
  claim every at, was in old @cabins {
    lost = was.heap.size - @cabins[at].heap.size
    0 <= lost <= 1 and spills(@stones, was.line) == spills(old @stones, was.line) + lost
  }

  claim every at, was in old @cabins {
    if @cabins[at].swing.is_steady() { @cabins[at].heap == was.heap }
  }

  claim every at, was in old @cabins {
    if was.swing.is_steady() and controls[at].lean == :upright {
      @cabins[at].swing.is_steady() and @cabins[at].heap == was.heap
    }
  }

  for at, wanted in controls { @rock(at, wanted) }
}

fn Race.rock(edit self, at: Int, controls: Controls) {
  // Whatever leaves a roof goes into the air.
  claim carried(@cabins) + @stones.size == old (carried(@cabins) + @stones.size)

  if @cabins[at].rock(controls.lean) { @stones.push(spilled_from(@cabins[at], @tick)) }
}

fn Race.release_hail(edit self) {
  claim every cabin in @cabins { is_hailed_on(cabin.x, @course, @tick, @stones) }
  claim every cabin in @cabins {
    spills(@stones, cabin.line) == spills(old @stones, cabin.line)
  }

  near =
    @course.legs.filter(leg => @cabins.any(it => (it.x - leg.storm.from).abs() < storm_horizon))
  fresh = near.flat_map(leg => leg.storm.stones_at(@tick))
  @hailed += fresh.size
  @stones.append(fresh)
}

fn Race.let_hail_fall(edit self, edit events: List<Event>) {
  claim only_gains_hail(old @cabins, @cabins)
  claim followed(@flights) == old @stones and @stones == still_falling(@flights)
  claim every flight in @flights { fell_fairly(@course, old @cabins, @cabins, flight) }
  claim every flight in @flights { is_reported(flight, events) }
  claim every flight in @flights { remembers_tops(@course, flight) }
  claim every event in events {
    (old events).has(event) or is_no_false_alarm(event, @flights)
  }

  claim showers(events, @tick) == showers(old events, @tick) + caught_spills(@flights, @tick)
  claim every event in events { (old events).has(event) or event is not :delayed(_, _) }
  claim every at, was in old @cabins {
    @cabins[at].heap.size == was.heap.size + catches(@flights, at)
  }

  var falling = List<Stone>()
  @flights = proof_only([])
  for i, before in @stones {
    invariant @hailed == carried(@cabins) + @stones.size - i + falling.size + @grounded
    invariant only_gains_hail(old @cabins, @cabins)
    invariant followed(@flights) == @stones[..i] and falling == still_falling(@flights)
    invariant every flight in @flights { fell_fairly(@course, old @cabins, @cabins, flight) }
    invariant every flight in @flights { is_reported(flight, events) }
    invariant every flight in @flights { remembers_tops(@course, flight) }
    invariant every event in events {
      (old events).has(event) or is_no_false_alarm(event, @flights)
    }

    invariant showers(events, @tick) == showers(old events, @tick) + caught_spills(@flights, @tick)
    invariant every at, was in old @cabins {
      @cabins[at].heap.size == was.heap.size + catches(@flights, at)
    }

    var stone = before.moved()
    if @course.top_below(before) is some(top) { stone.last_over = top }
    fate = settle(stone, @course, edit @cabins)
    if fate == :still_falling { falling.push(stone) }
    if fate is :stopped_by(_) | :reached_street { @grounded += 1 }
    if news_of(stone, fate) is some(event) { events.push(event) }
    @flights = proof_only(@flights + [Flight { from: before, to: stone, fate }])
  }

  @stones = falling
}

// Tries a stone on the roofs, then on the obstacles, and then on the street.
fn settle(stone: Stone, course: Course, edit cabins: List<Cabin>) -> Fate {
  if stone.land(edit cabins) is some(at) { return :caught(at) }
  if course.landing_place(stone) is some(kind) { return :stopped_by(kind) }
  if stone.depth >= ground_depth { :reached_street } else { :still_falling }
}

fn news_of(stone: Stone, fate: Fate) -> Event? {
  :roof(from) = stone.source else return none
  match fate {
    :caught(at) => :showered(from, Line.all[at])
    :stopped_by(kind) if stone.last_over is some(top) and top.spans(stone.x) =>
      :sprinkled(from, kind)
    else => none
  }
}

// A rival who stayed overhead could keep nearly all of a storm's hail off a cabin. So a cabin
// that's loading is sure of one stone a beat, and the wind blows it in if it hasn't fallen. An open
// roof catches three times that. A cabin that's rocking is light by choice, and gets no help.
fn Race.blow_hail_in(edit self) {
  claim only_gains_hail(old @cabins, @cabins)
  claim every at in 0..@cabins.size { gets_its_share(old self, self, at) }
  claim every at, was in old @cabins { was.swing.is_steady() or @cabins[at].heap == was.heap }

  if not is_beat(@tick) { return }
  for at in 0..@cabins.size {
    load = @cabins[at].load()
    @shares[at] = if @course.is_loading(@cabins[at]) { min(@shares[at], load) + 1 } else { 0 }
    if load < min(@shares[at], capacity) and @cabins[at].swing.is_steady() {
      @cabins[at].receive(:sky)
      @hailed += 1
    }
  }
}

fn Race.count_deliveries(edit self, events: [Event]) {
  for event in events {
    if event is :showered(from, _) and @arrival_tick(from) is none {
      @deliveries.get_or_insert(from, 0) += 1
    }
  }
}

// All of a tick's stones are counted first, so the order in which they landed doesn't matter.
fn Race.judge_delays(edit self, edit events: List<Event>) {
  // Giving a delay takes no hail, ground or dignity from anyone.
  claim identical(self, Race { ..old self, ledger: @ledger })
  claim @ledger.hits
    == (old @ledger.hits + showers(old events, @tick)).filter(hit => counts_now(old self, hit))
  claim delays_fairly(old self, self)
  claim if (old events).all(it => it is not :delayed(_, _)) {
    reports_delays(old self, self, events)
  }

  claim events
    == old events + new_delays(old self, self).map(it => Event.delayed(it.giver, it.victim))

  hits = (@ledger.hits + hits_in(events, @tick)).filter(hit => @counts(hit))
  for delay in @ledger.judge(hits, @tick) { events.push(:delayed(delay.giver, delay.victim)) }
}

// A stop isn't a bump, so stones count on a cabin that's at rest by choice.
fn Race.counts(self, hit: Hit) -> Bool {
  claim result == counts_now(self, hit)

  @tick - hit.tick < counting_ticks
    and @arrival_tick(hit.from) is none
    and @arrival_tick(hit.onto) is none
    and not @cabin(hit.onto).was_stalled
    and not @ledger.spares(hit.onto, @tick)
}

fn hits_in(events: [Event], tick: Int) -> List<Hit> {
  claim result == showers(events, tick)

  var hits = List<Hit>()
  for event in events {
    if event is :showered(from, onto) { hits.push(Hit { from, onto, tick }) }
  }

  hits
}
