// A race: four cabins, the hail in the air, and what happens in one tick.
import ./cabin { Cabin, Controls, Pace, capacity, carried, half_width, roof_drop, sag_per_stone }
import ./course { Course }
import ./delay { Delay, Hit, Ledger, counting_ticks, has_earned, has_had_respite }
import ./hail { Stone, falling_speed, ground_depth, spilled_from }
import ./leg { Leg }
import ./lines { Line, cables_are_gentle, px }
import ./obstacle { Kind, Obstacle, touches }
import ./storm { is_beat, ticks_per_beat }
import ./swing { degree }

// The steps of a tick, which `Race.step` lists in order.
part race/bumps, race/travel, race/finish, race/hailfall, race/wind, race/delays

// What a tick promises, spelled out.
part race/bump_claims, race/hail_claims, race/delay_claims, race/finish_claims, race/enough_hail

pub type Event =
  | bumped(Line, Kind)
  | showered(from: Line, onto: Line)
  | sprinkled(from: Line, onto: Kind)
  | delayed(giver: Line, victim: Line)
  | arrived(Line)

pub data Arrival { line: Line, tick: Int }

pub type Race {
  pub readonly course: Course,
  pub readonly cabins: List<Cabin>,
  pub readonly stones: List<Stone> = [],
  pub readonly tick: Int = 0,
  pub readonly arrivals: List<Arrival> = [],
  pub readonly ledger: Ledger = Ledger(),
  collisions: List<(Line, Obstacle)> = [],
  deliveries: Map<Line, Int> = Map(),
  // The load that each cabin is sure of, for the beats that it has spent loading in this storm.
  shares: [Int; 4] = [0; 4],
  hailed: Int = 0,
  grounded: Int = 0,
  // What became of each stone in the last tick.
  flights: ProofOnly<List<Flight>> = proof_only([]),
}
  // Every stone that has left a cloud is on a roof, in the air or on the ground.
  claim @hailed == carried(@cabins) + @stones.size + @grounded
  claim @tick >= 0 and every share in @shares { share >= 0 }
  claim every stone in @stones { stone.fall >= 0 }
  // Each line has one cabin, which has arrived once it has reached the finish.
  claim @cabins.size == Line.all.size
  claim every at, cabin in @cabins { Int(cabin.line) == at }
  claim every cabin in @cabins {
    (cabin.x >= @course.finish()) == any arrival in @arrivals { arrival.line == cabin.line }
  }
  // A cabin has had one bump for each obstacle that it has hit, and none is counted twice.
  claim every cabin in @cabins { cabin.bumps == @collisions.count(it => it.0 == cabin.line) }
  claim every later, collision in @collisions { not @collisions[..later].has(collision) }

pub fn Race.new(take course: Course) -> Race {
  Race { course, cabins: Line.all.map(line => Cabin(line, line.berth - 300 * px)) }
}

pub fn Race.cabin(self, line: Line) -> read Cabin { @cabins[Int(line)] }

pub fn Race.arrival_tick(self, line: Line) -> Int? {
  @arrivals.first_where(arrival => arrival.line == line)?.tick
}

// How many of this line's spilled stones landed on other cabins while it was still racing.
pub fn Race.delivered_by(self, line: Line) -> Int { @deliveries.get(line) else 0 }

pub fn Race.is_over(self) -> Bool { @arrivals.size == @cabins.size }

// The lines from first to last.
pub fn Race.standings(self) -> List<Line> {
  still_racing = @cabins.filter(cabin => @arrival_tick(cabin.line) is none)
  @arrivals.map(it => it.line) + still_racing.sorted_by(it => -it.x).map(it => it.line)
}

pub fn Race.place(self, line: Line) -> Int {
  1 + (@standings().find(line) else panic("every line is in the race"))
}

// Plays one tick. `controls` has an item for each cabin. Each file named below is in race/.
pub fn Race.step(edit self, controls: [Controls]) -> List<Event> {
  require controls.size == @cabins.size
  claim @tick == old @tick + 1 and identical(@course, old @course)
  claim keeps_bump_rules(old self, self, controls)           // bump_claims.stet
  claim keeps_hail_rules(old self, self, result)             // hail_claims.stet
  claim keeps_delay_rules(old self, self, controls, result)  // delay_claims.stet
  claim places_fairly(old self, self)                        // finish_claims.stet
  claim keeps_loading_rules(old self, self, controls)        // enough_hail.stet

  var events = List<Event>()
  @tick += 1
  @bump_cabins(edit events)            // bumps.stet
  @move_cabins(controls, edit events)  // travel.stet and finish.stet
  @rock_cabins(controls)               // hailfall.stet
  @release_hail()                      // hailfall.stet
  @let_hail_fall(edit events)          // hailfall.stet
  @blow_hail_in()                      // wind.stet
  @count_deliveries(events)            // hailfall.stet

  // The last step knows only the race as it now stands, while its rule speaks of the whole tick.
  prove is_ready_to_judge(old self, self, events)
  @judge_delays(edit events)  // delays.stet
  events
}
