// The storm clouds, and the hail in the air.
import ../rules/hail { Stone, cloud_depth, scatter }
import ../rules/storm { Storm, fringe_width }
import ./cabins { stone_color }
import ./camera { Camera, pixels, place, slope }
import ./chalk { Chalk }
import ./heap { stone_radius }

pub fn draw_hail(chalk: Chalk, camera: Camera, stones: [Stone], lag: F64) {
  for stone in stones {
    x = pixels(stone.x) + pixels(stone.drift) * lag
    if not camera.sees(x, 5.0) { continue }
    point = place(x, pixels(stone.depth) + pixels(stone.fall) * lag)

    // No two taps of the chalk are quite alike, and a spill is tapped harder so that it stands out.
    size = if stone.source == :sky { 0.55 + F64(stone.x.floor_mod(8)) * 0.07 } else { 1.25 }
    chalk.dots([point], stone_radius * size, stone_color(stone.source))
  }
}

pub fn draw_cloud(chalk: Chalk, camera: Camera, storm: Storm) {
  corner = place(pixels(storm.from), pixels(cloud_depth) + 44.0)
  if not camera.sees(corner.x, 900.0) { return }
  thick = pixels(storm.to() - storm.from)
  fringe = pixels(fringe_width) + 24.0
  chalk.at(corner.x, corner.y, turn: slope, () => {
    whole = puffs(-fringe, thick + 2.0 * fringe, 46.0, storm.from)
    chalk.outline(whole, :white)
    chalk.faintly(0.25, () => chalk.hatch(whole, :white))
    chalk.at(0.0, 6.0, strength: 0.85, () => chalk.shade(puffs(8.0, thick - 16.0, 62.0, 1), :white))
  })
}

// A cloud's outline, with large puffs along the top and shallow ones underneath.
fn puffs(left: F64, width: F64, height: F64, seed: Int) -> Text {
  count = (width / 70.0).to_int_clamped(2, 20)
  step = width / F64(count)
  var shape = "M{left} 0 c-34 0 -34 {-height} 0 {-height}"
  for i in 0..count {
    rise = 18 + scatter(seed, i, 26)
    shape.add(" c4 {-rise} {step - 4.0} {-rise} {step} 0")
  }

  shape + " c34 0 34 {height} 0 {height}" + " q{-step / 2.0} 16 {-step} 0".repeat(count)
}
