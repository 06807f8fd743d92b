// Puts each obstacle in its place.
import browser
import ../rules/obstacle { Obstacle }
import ../rules/race { Race }
import ./camera { Camera, pixels, place, slope }
import ./chalk { Chalk }
import ./crossings
import ./rooftops

pub fn draw(chalk: Chalk, camera: Camera, race: Race, seconds: F64) {
  for leg in race.course.legs {
    for obstacle in leg.obstacles {
      if not camera.sees(pixels(obstacle.from), 420.0) { continue }
      is_scraped = race.cabins.any(cabin => obstacle.blocks(cabin))
      shake = if is_scraped { 2.5 * (seconds * 40.0).sin() } else { 0.0 }
      from_corner(
        chalk,
        obstacle,
        () => chalk.at(shake, 0.0, () => draw_one(chalk, obstacle, seconds)),
      )
    }
  }
}

// Draws from where the obstacle's edge begins, with level lines following the hill.
pub fn from_corner(chalk: Chalk, obstacle: Obstacle, draw_it: fn()) {
  corner = place(pixels(obstacle.from), pixels(obstacle.edge))
  chalk.at(corner.x, corner.y, () => {
    chalk.pen.transform(1, slope, 0, 1, 0, 0)
    draw_it()
  })
}

fn draw_one(chalk: Chalk, obstacle: Obstacle, seconds: F64) {
  width = pixels(obstacle.kind.width)

  // A crossing reaches up past the highest cable, so that nobody hopes to go over it.
  height = pixels(obstacle.edge) + 50.0
  match obstacle.kind {
    :laundry => crossings.draw_laundry(chalk, width, height + 30.0, seconds)
    :wires => crossings.draw_wires(chalk, width, height, seconds)
    :purple_line => crossings.draw_purple_line(chalk, width, height, seconds)
    :tank => rooftops.draw_tank(chalk)
    :band => rooftops.draw_band(chalk, width, seconds)
    :football => rooftops.draw_football(chalk, width, seconds)
  }
}
