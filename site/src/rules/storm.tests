test "a storm is thickest in the middle, and ends at its fringe" {
  storm = Storm { from: 1000 * px, columns: 10 }
  var stones = List<Stone>()
  for tick in 0..800 { stones.append(storm.stones_at(tick)) }
  expect stones.count(stone => 1000 * px <= stone.x < 1260 * px) == 1000
  expect 1200 < stones.size < 1400
  expect stones.all(stone => 870 * px <= stone.x < 1390 * px)
}
