import ./helpers { loaded }

// The red cable sinks from 0 to 24 pixels over the first span, so it's 12 pixels down at 1100.
const washing = Obstacle { kind: :laundry, from: 1139 * px, edge: 150 * px }
const water_tank = Obstacle { kind: :tank, from: 951 * px, edge: 230 * px }

test "dipping 138 pixels takes 56 stones" {
  expect washing.safe_loads(:red) == Loads { least: 56, most: 100 }
  expect washing.blocks(loaded(:red, 1100 * px, 55))
  expect not washing.blocks(loaded(:red, 1100 * px, 56))
}

test "98 pixels of room allow 39 stones" {
  expect water_tank.safe_loads(:red) == Loads { least: 0, most: 39 }
  expect water_tank.blocks(loaded(:red, 1100 * px, 40))
  expect not water_tank.blocks(loaded(:red, 1100 * px, 39))
}

test "an obstacle blocks only the cabins that are level with it" {
  expect not washing.blocks(loaded(:red, 1099 * px, 0))
  expect washing.blocks(loaded(:red, 1348 * px, 0))
  expect not washing.blocks(loaded(:red, 1349 * px, 0))
}
