// Puts each obstacle in its place, and marks the height that the next one asks for.
import browser
import ../rules/obstacle { Obstacle }
import ../rules/race { Race }
import ./area { Area }
import ./camera { Camera, pixels, place, slope }
import ./chalk { Chalk, Color }
import ./crossings
import ./lettering
import ./rooftops

pub fn draw(chalk: Chalk, camera: Camera, race: Race, seconds: F64) {
  for leg in race.course.legs {
    for obstacle in leg.obstacles {
      if not camera.sees(pixels(obstacle.from), 420.0) { continue }
      is_scraped = race.cabins.any(cabin => obstacle.blocks(cabin))
      shake = if is_scraped { 2.5 * (seconds * 40.0).sin() } else { 0.0 }
      from_corner(
        chalk,
        obstacle,
        () => chalk.at(shake, 0.0, () => draw_one(chalk, obstacle, seconds)),
      )
    }
  }
}

// Draws from where the obstacle's edge begins, with level lines following the hill.
fn from_corner(chalk: Chalk, obstacle: Obstacle, draw_it: fn()) {
  corner = place(pixels(obstacle.from), pixels(obstacle.edge))
  chalk.at(corner.x, corner.y, () => {
    chalk.pen.transform(1, slope, 0, 1, 0, 0)
    draw_it()
  })
}

fn draw_one(chalk: Chalk, obstacle: Obstacle, seconds: F64) {
  width = pixels(obstacle.kind.width)

  // A crossing reaches up past the highest cable, so that nobody hopes to go over it.
  height = pixels(obstacle.edge) + 50.0
  match obstacle.kind {
    :laundry => crossings.draw_laundry(chalk, width, height + 30.0, seconds)
    :wires => crossings.draw_wires(chalk, width, height, seconds)
    :purple_line => crossings.draw_purple_line(chalk, width, height, seconds)
    :tank => rooftops.draw_tank(chalk)
    :band => rooftops.draw_band(chalk, width, seconds)
    :football => rooftops.draw_football(chalk, width, seconds)
  }
}

// A dashed line leads up to the player's next obstacle, and turns green once the load is right.
pub fn draw_guides(chalk: Chalk, race: Race) {
  player = race.cabin(:red)
  for obstacle in race.course.next_obstacles(player.x) {
    color = if obstacle.safe_loads(:red).has(player.load()) { Color.green } else { Color.yellow }
    from_corner(chalk, obstacle, () => {
      chalk.stroke("M-264 0" + " h11 m11 0".repeat(12), color)
      if obstacle.kind.is_low {
        lettering.write(chalk, "under", -62.0, -26.0, 15.0, color)
        chalk.stroke("M-114 -30 v22 m-7 -8 l7 8 l7 -8", color)
      } else {
        lettering.write(chalk, "over", -56.0, 12.0, 15.0, color)
        chalk.stroke("M-102 31 v-22 m-7 8 l7 -8 l7 8", color)
      }
    })
  }
}

// Where the guides' words and arrows are, with a little room around them.
pub fn guide_words(race: Race) -> List<Area> {
  race.course.next_obstacles(race.cabin(:red).x).map(obstacle => {
    top = if obstacle.kind.is_low { -44.0 } else { -4.0 }
    words = Area { left: -126.0, top, right: -26.0, bottom: top + 38.0 }
    words.moved_to(place(pixels(obstacle.from), pixels(obstacle.edge)))
  })
}
