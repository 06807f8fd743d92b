import ./helpers { loaded }

test "forty stones sink a cabin by a hundred pixels" {
  expect loaded(:red, 0, 0).depth() == 0
  expect loaded(:red, 0, 40).depth() == 100 * px
  expect loaded(:green, 0, 40).depth() == 172 * px
}

test "an upright cabin keeps even a full heap" {
  var cabin = loaded(:red, 0, capacity)
  for _ in 0..600 { expect not cabin.rock(:upright) }
}

// The proof that there's enough hail starts from a steady cabin.
test "however a cabin has been rocked, it's steady after half a second upright" (
  rocks: List<(Lean, u8)>,
) {
  var cabin = Cabin(:red, 0)
  for (lean, ticks) in rocks + [(Lean.upright, u8(30))] {
    for _ in 0..ticks { _ = cabin.rock(lean) }
  }

  expect cabin.swing.is_steady()
}

test "a steady lean spills only the top of the heap" {
  var cabin = loaded(:red, 0, capacity)
  lean = each(Lean.back, Lean.forward)
  for _ in 0..600 { _ = cabin.rock(lean) }
  expect 20 < cabin.load() < 45
}

test "rocking from side to side empties a full roof in four seconds, even out of time" {
  var cabin = loaded(:red, 0, capacity)
  ticks_each_way = each(12, 16, 24, 30, 40, 60)
  for tick in 0..240 {
    _ = cabin.rock(if tick / ticks_each_way % 2 == 0 { :back } else { :forward })
  }

  expect cabin.load() == 0
}

test "a cabin reaches the pace that it's asked for" (pace: Pace) {
  var cabin = Cabin(:red, 0)
  for _ in 0..120 { cabin.travel(pace, false) }
  expect cabin.speed == pace.speed
}

test "after a bump a cabin waits two seconds, and then scrapes on with its heap" {
  var cabin = loaded(:red, 0, 30)
  cabin.bump()
  for _ in 0..120 { cabin.travel(:hurry, true) }
  expect cabin.x == 0
  cabin.travel(:hurry, true)
  expect cabin.x > 0
  for _ in 0..120 { cabin.travel(:hurry, true) }
  expect cabin.speed == scraping_speed and cabin.load() == 30
}
