// Which rival the player would hit by tipping now. It's an estimate, from one average stone.
import ./cabin { Cabin }
import ./delay { stones_to_delay }
import ./hail { Stone, average_spill, ground_depth }
import ./lines { Line }
import ./race { Race }

// `side` is 1 for a lean forward, and -1 for a lean back.
pub data Aim { target: Line, side: Int }

pub fn aims(race: Race) -> List<Aim> {
  if race.cabin(:red).load() < stones_to_delay { return [] }
  [1, -1].filter_map(side => target_on(race, side).map(target => Aim { target, side }))
}

fn target_on(race: Race, side: Int) -> Line? {
  player = race.cabin(:red)
  var stone = average_spill(player, side), ticks = 0

  // In a tick, a cabin moves before it spills.
  stone.x += player.speed
  while stone.depth < ground_depth and race.course.landing_place(stone) is none {
    stone = stone.moved()
    ticks += 1
    in_the_way = race.cabins.filter(cabin => catches(cabin, stone, ticks))
    rival = in_the_way.min_by(cabin => cabin.roof_depth()) else continue
    return if would_count(race, rival, ticks) { rival.line } else { none }
  }

  none
}

// The cabin keeps its speed and its height for `ticks`, which is the same as moving the stone back.
fn catches(cabin: Cabin, stone: Stone, ticks: Int) -> Bool {
  Stone { ..stone, x: stone.x - cabin.speed * ticks }.lands_on(cabin)
}

fn would_count(race: Race, rival: Cabin, ticks: Int) -> Bool {
  rival.stall == 0
    and not race.ledger.spares(rival.line, race.tick + ticks)
    and [race.cabin(:red), rival].all(it => it.x + it.speed * ticks < race.course.finish())
}
