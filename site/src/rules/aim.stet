// Which rival the player would hit by tipping now. It's an estimate, from one average stone.
import ./cabin { Cabin, capacity }
import ./hail { Stone, average_spill, ground_depth }
import ./lines { Line, ticks_per_second }
import ./race { Race }
import ./swing { Lean, Tip, tips }

part aim_claims

// One held lean spills only part of a heap, and this is the smallest of which it spills eight.
const stones_to_ring = 22

// While the gauge asks for a least load, a ring needs this many stones more than that.
const spare_stones = 20

pub data Aim { target: Line, lean: Tip }

pub fn aims(race: Race) -> List<Aim> {
  claim result.is_empty() or race.cabins[0].heap.size >= 22
  claim every found in result { is_fair_game(race, found.target) }

  // A ring never offers a delay that one held lean hasn't the stones for.
  claim result.is_empty() or spilled_by_a_lean[race.cabins[0].heap.size] >= 8

  // A ring never tempts the player to spill hail that the next crossing needs.
  spec asked_for = race.course.outlook(race.cabins[0])?.loads.least else 0
  claim result.is_empty() or asked_for == 0 or race.cabins[0].heap.size >= asked_for + 20

  player = race.cabin(:red)
  if player.load() < stones_to_ring { return [] }
  least = race.course.outlook(player)?.loads.least else 0
  if least > 0 and player.load() < least + spare_stones { return [] }
  tips.filter_map(lean => target_on(race, lean).map(target => Aim { target, lean }))
}

fn target_on(race: Race, lean: Tip) -> Line? {
  claim if result is some(line) { is_fair_game(race, line) }

  player = race.cabin(:red)
  var stone = average_spill(player, lean), ticks = 0

  // In a tick, a cabin moves before it spills.
  stone.x += player.speed
  while stone.depth < ground_depth and race.course.landing_place(stone) is none {
    // It lands well within a respite, so a cabin that's delayed now is still spared then.
    invariant stone.fall >= min(22 * ticks, 540) and stone.depth >= 540 * (ticks - min(ticks, 25))

    stone = stone.moved()
    ticks += 1
    in_the_way = race.cabins.filter(cabin => catches(cabin, stone, ticks))
    rival = in_the_way.min_by(cabin => cabin.roof_depth()) else continue
    return if would_count(race, rival, ticks) { rival.line } else { none }
  }

  none
}

// The cabin keeps its speed and its height for `ticks`, which is the same as moving the stone back.
fn catches(cabin: Cabin, stone: Stone, ticks: Int) -> Bool {
  Stone { ..stone, x: stone.x - cabin.speed * ticks }.lands_on(cabin)
}

fn would_count(race: Race, rival: Cabin, ticks: Int) -> Bool {
  rival.stall == 0
    and not race.ledger.spares(rival.line, race.tick + ticks)
    and [race.cabin(:red), rival].all(it => it.x + it.speed * ticks < race.course.finish())
}
