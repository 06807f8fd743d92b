// A race: four cabins, the hail in the air, and what happens in one tick.
import ./cabin { Cabin, Controls, Pace, capacity, carried, half_width, roof_drop, sag_per_stone }
import ./course { Course }
import ./delay { Delay, Hit, Ledger, counting_ticks, has_earned, has_had_respite }
import ./hail { Stone, falling_speed, ground_depth, spilled_from }
import ./leg { Leg }
import ./lines { Line, cables_are_gentle, px }
import ./obstacle { Kind, Obstacle, touches }
import ./storm { is_beat, ticks_per_beat }
import ./swing { degree }

// The steps of a tick.
part race/bumps, race/travel, race/finish, race/hailfall, race/wind, race/delays

// What a tick promises.
part race/bump_claims, race/delay_claims, race/enough_hail, race/finish_claims, race/hail_claims

pub type Event =
  | bumped(Line, Kind)
  | showered(from: Line, onto: Line)
  | sprinkled(from: Line, onto: Kind)
  | delayed(giver: Line, victim: Line)
  | arrived(Line)

pub data Arrival { line: Line, tick: Int }

pub type Race {
  pub readonly course: Course,
  pub readonly cabins: List<Cabin>,
  pub readonly stones: List<Stone> = [],
  pub readonly tick: Int = 0,
  pub readonly arrivals: List<Arrival> = [],
  pub readonly ledger: Ledger = Ledger(),
  collisions: List<(Line, Obstacle)> = [],
  deliveries: Map<Line, Int> = Map(),
  // The load that each cabin is sure of, for the beats that it has spent loading in this storm.
  shares: [Int; 4] = [0; 4],
  hailed: Int = 0,
  grounded: Int = 0,
  // What became of each stone in the last tick.
  flights: ProofOnly<List<Flight>> = proof_only([]),
}
  // Every stone that has left a cloud is on a roof, in the air or on the ground.
  claim @hailed == carried(@cabins) + @stones.size + @grounded
  claim @tick >= 0 and every share in @shares { share >= 0 }
  claim every stone in @stones { stone.fall >= 0 }
  // Each line has one cabin, which has arrived once it has reached the finish.
  claim @cabins.size == Line.all.size
  claim every at, cabin in @cabins { Int(cabin.line) == at }
  claim every cabin in @cabins {
    (cabin.x >= @course.finish()) == any arrival in @arrivals { arrival.line == cabin.line }
  }
  // A cabin has had one bump for each obstacle that it has hit, and none is counted twice.
  claim every cabin in @cabins { cabin.bumps == @collisions.count(it => it.0 == cabin.line) }
  claim every later, collision in @collisions { not @collisions[..later].has(collision) }

pub fn Race.new(take course: Course) -> Race {
  Race { course, cabins: Line.all.map(line => Cabin(line, line.berth - 300 * px)) }
}

pub fn Race.cabin(self, line: Line) -> read Cabin { @cabins[Int(line)] }

pub fn Race.arrival_tick(self, line: Line) -> Int? {
  @arrivals.first_where(arrival => arrival.line == line)?.tick
}

// How many of this line's spilled stones landed on other cabins while it was still racing.
pub fn Race.delivered_by(self, line: Line) -> Int { @deliveries.get(line) else 0 }

pub fn Race.is_over(self) -> Bool { @arrivals.size == @cabins.size }

// The lines from first to last.
pub fn Race.standings(self) -> List<Line> {
  still_racing = @cabins.filter(cabin => @arrival_tick(cabin.line) is none)
  @arrivals.map(it => it.line) + still_racing.sorted_by(it => -it.x).map(it => it.line)
}

pub fn Race.place(self, line: Line) -> Int {
  1 + (@standings().find(line) else panic("every line is in the race"))
}

// Plays one tick. `controls` has an item for each cabin.
pub fn Race.step(edit self, controls: [Controls]) -> List<Event> {
  require controls.size == @cabins.size
  claim @tick == old @tick + 1 and identical(@course, old @course)

  // The rules about bumps are spelled out in bump_claims.stet.
  claim every at, wanted in controls { is_bumped_fairly(old self, self, at, wanted) }
  claim every cabin in old @cabins { remembers_touches(old self, self, cabin) }

  // Those about falling stones are in hail_claims.stet.
  claim follows_every_stone(old self, self)
  claim every flight in @flights { ends_fairly(old self, self, flight) }
  claim every flight in @flights { never_slips_through(old self, self, flight) }
  claim every flight in @flights { is_reported(flight, result) }
  claim every event in result { is_no_false_alarm(event, @flights) }
  claim every flight in @flights { remembers_tops(@course, flight) }
  claim every at in 0..@cabins.size { accounts_for_heap(old self, self, at) }
  claim every at in 0..@cabins.size { sheds_in_peace(old self, self, at) }
  claim every cabin in @cabins { is_hailed_on(cabin.x, @course, @tick, followed(@flights)) }

  // Those about delays are in delay_claims.stet.
  claim counts_fairly(old self, self)
  claim delays_fairly(old self, self)
  claim reports_delays(old self, self, result)
  claim every at, wanted in controls { is_slowed_fairly(old self, self, at, wanted, @tick) }

  // The order of arrival is in finish_claims.stet.
  claim places_fairly(old self, self)

  // enough_hail.stet adds this up over a whole storm.
  claim every at, wanted in controls { rewards_patience(old self, self, at, wanted) }

  var events = List<Event>()
  @tick += 1
  @bump_cabins(edit events)
  @move_cabins(controls, edit events)
  prove every at, was in old @cabins { roof_of(@cabins[at]) >= roof_of(was) - px / 2 } by {
    cables_are_gentle(was.line, was.x, @cabins[at].x)
  }

  @rock_all(controls)
  @release_hail()
  @let_hail_fall(edit events)
  prove every at in 0..@cabins.size { blown_onto(old self, self, at) == 0 }
  prove every cabin in @cabins {
    if cabin.swing.is_steady() { spilled_by(old self, self, cabin.line) == 0 }
  }

  @blow_hail_in()
  prove every at, was in old @cabins {
    if was.swing.is_steady() and controls[at].lean == :upright {
      @cabins[at].swing.is_steady() and @cabins[at].heap.size >= was.heap.size
    }
  }

  @count_deliveries(events)
  prove showers(events, @tick) == caught_spills(@flights, @tick)
  prove every at, was in old @cabins { notes_its_stall(was, @cabins[at], @course) }
  prove every hit: Hit { counts_now(self, hit) == still_counts(old self, self, hit) }
  prove every event in events { event is not :delayed(_, _) }
  prove places_fairly(old self, self)
  @judge_delays(edit events)
  events
}
