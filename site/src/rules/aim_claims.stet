// What the claims about a ring are measured by. The game calls none of this.
part of aim

// The rival has room on its roof and isn't standing or delayed, and neither cabin has arrived.
pub spec fn is_fair_game(race: Race, line: Line) -> Bool {
  (player, rival) = (race.cabins[0], race.cabins[Int(line)])
  line != :red
    and rival.heap.size < 100
    and rival.stall == 0
    and max(player.x, rival.x) < race.course.finish()
    and every delay in race.ledger.delays { delay.victim != line or race.tick - delay.tick > 120 }
}

// For each load, how many stones a second's lean spills from upright and still, whichever way
// spills fewer.
const spilled_by_a_lean: List<Int> =
  List.filled_by(capacity + 1, load => min(spilled(load, :back), spilled(load, :forward)))

fn spilled(load: Int, lean: Lean) -> Int {
  var cabin = Cabin(:red, 0)
  for _ in 0..load { cabin.receive(:sky) }
  for _ in 0..ticks_per_second { _ = cabin.rock(lean) }
  load - cabin.load()
}
