// Which rival the player would hit by tipping now. It's an estimate, from one average stone.
import ./cabin { Cabin, capacity }
import ./hail { Stone, average_spill, ground_depth }
import ./lines { Line, ticks_per_second }
import ./race { Race }
import ./swing { Lean }

// One held lean spills only part of a heap, and this is the smallest of which it spills eight.
const stones_to_ring = 22

// While the gauge asks for a least load, a ring needs this many stones more than that.
const spare_stones = 20

// `side` is 1 for a lean forward, and -1 for a lean back.
pub data Aim { target: Line, side: Int }

// The rival has room on its roof and isn't standing or delayed, and neither cabin has arrived.
pub spec fn is_fair_game(race: Race, line: Line) -> Bool {
  (player, rival) = (race.cabins[0], race.cabins[Int(line)])
  line != :red
    and rival.heap.size < 100
    and rival.stall == 0
    and max(player.x, rival.x) < race.course.finish()
    and every delay in race.ledger.delays { delay.victim != line or race.tick - delay.tick > 120 }
}

// For each load, how many stones a second's lean spills from upright and still, whichever way
// spills fewer. Only the claim below reads this.
const spilled_by_a_lean: List<Int> =
  List.filled_by(capacity + 1, load => min(spilled(load, :back), spilled(load, :forward)))

fn spilled(load: Int, lean: Lean) -> Int {
  var cabin = Cabin(:red, 0)
  for _ in 0..load { cabin.receive(:sky) }
  for _ in 0..ticks_per_second { _ = cabin.rock(lean) }
  load - cabin.load()
}

pub fn aims(race: Race) -> List<Aim> {
  claim result.is_empty() or race.cabins[0].heap.size >= 22
  claim every found in result { is_fair_game(race, found.target) }

  // A ring never offers a delay that one held lean hasn't the stones for.
  claim result.is_empty() or spilled_by_a_lean[race.cabins[0].heap.size] >= 8

  // A ring never tempts the player to spill hail that the next crossing needs.
  spec asked_for = race.course.outlook(race.cabins[0])?.loads.least else 0
  claim result.is_empty() or asked_for == 0 or race.cabins[0].heap.size >= asked_for + 20

  player = race.cabin(:red)
  least = race.course.outlook(player)?.loads.least else 0
  needed = max(stones_to_ring, if least > 0 { least + spare_stones } else { 0 })
  if player.load() < needed { return [] }
  [1, -1].filter_map(side => target_on(race, side).map(target => Aim { target, side }))
}

fn target_on(race: Race, side: Int) -> Line? {
  claim if result is some(line) { is_fair_game(race, line) }

  player = race.cabin(:red)
  var stone = average_spill(player, side), ticks = 0

  // In a tick, a cabin moves before it spills.
  stone.x += player.speed
  while stone.depth < ground_depth and race.course.landing_place(stone) is none {
    // It lands well within a respite, so a cabin that's delayed now is still spared then.
    invariant stone.fall >= min(22 * ticks, 540) and stone.depth >= 540 * (ticks - min(ticks, 25))

    stone = stone.moved()
    ticks += 1
    in_the_way = race.cabins.filter(cabin => catches(cabin, stone, ticks))
    rival = in_the_way.min_by(cabin => cabin.roof_depth()) else continue
    return if would_count(race, rival, ticks) { rival.line } else { none }
  }

  none
}

// The cabin keeps its speed and its height for `ticks`, which is the same as moving the stone back.
fn catches(cabin: Cabin, stone: Stone, ticks: Int) -> Bool {
  Stone { ..stone, x: stone.x - cabin.speed * ticks }.lands_on(cabin)
}

fn would_count(race: Race, rival: Cabin, ticks: Int) -> Bool {
  rival.stall == 0
    and not race.ledger.spares(rival.line, race.tick + ticks)
    and [race.cabin(:red), rival].all(it => it.x + it.speed * ticks < race.course.finish())
}
