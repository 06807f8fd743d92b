import ./helpers { loaded }
import ./swing { Lean }

// Drops a stone from the cloud at `x`, and returns the position of the cabin that catches it.
fn drop_at(x: Int, edit cabins: List<Cabin>) -> Int? {
  var stone = Stone { x, depth: cloud_depth }
  while stone.depth < ground_depth {
    stone = stone.moved()
    if stone.land(edit cabins) is some(at) { return at }
  }

  none
}

test "a roof catches what falls on it at any height, and nothing that falls beside it" {
  load = each(0..100)
  var cabins: List<Cabin> = [loaded(:red, 0, load)]
  expect drop_at(40 * px, edit cabins) is none
  expect drop_at(-40 * px, edit cabins) is none
  expect drop_at(39 * px, edit cabins) == 0
  expect cabins[0].load() == load + 1
}

test "the higher of two roofs shelters the lower" {
  var cabins: List<Cabin> = [loaded(:red, 0, 60), loaded(:yellow, 0, 10)]
  expect drop_at(0, edit cabins) == 1
}

test "a roof shelters one that's only a pixel lower" {
  // The yellow cable is 24 pixels below the red, and ten stones are worth 25.
  load = each(0..10)
  var cabins: List<Cabin> = [loaded(:red, 0, load + 10), loaded(:yellow, 0, load)]
  expect drop_at(0, edit cabins) == 1
}

test "a full roof lets hail through to the cabin below" {
  var cabins: List<Cabin> = [loaded(:red, 0, 100), loaded(:green, 0, 90)]
  expect drop_at(0, edit cabins) == 1
}

test "a stone leaves by the edge that dips" {
  (lean, side) = each((Lean.forward, 1), (Lean.back, -1))
  var cabin = loaded(:red, 0, 80)
  while not cabin.rock(lean) {}
  stone = spilled_from(cabin, 0)
  expect stone.x == side * 39 * px and stone.drift * side > 0
}
