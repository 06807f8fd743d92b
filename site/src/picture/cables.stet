// The cables, each pulled down by its own cabin, and the pylons that they hang from.
import ../rules/cabin { Cabin }
import ../rules/course { Course }
import ../rules/lines { px, span }
import ../rules/race { Race }
import ./camera { Camera, grip_of, pixels, place }
import ./chalk { Chalk, Point, box, circle, color_of, through }
import ./lettering

// How far along its cable a cabin's weight is felt.
const reach = 900.0
const step = 50.0

// The altitudes of the two stations, in meters.
const top_altitude = 4100
const bottom_altitude = 3600

const mast = "M-30 620 L-9 -70 L9 -70 L30 620 M-44 -70 H44 L36 -58 H-36 Z"
const bracing = "M-9 -58 L11 10 L-13 80 L16 150 L-18 225 L20 300 L-23 380 L25 460 L-27 540"

fn point_on_cable(cabin: Cabin, lag: F64, x: F64) -> Point {
  pull = max(1.0 - (x - grip_of(cabin, lag).x).abs() / reach, 0.0).pow(1.8)
  rest = cabin.line.rest_depth((x * F64(px)).to_int_clamped())
  place(x, pixels(rest) + pixels(cabin.sag()) * pull)
}

pub fn draw_cable(chalk: Chalk, camera: Camera, cabin: Cabin, lag: F64) {
  // The steps are counted from the grip, so that the cable has its corner just there.
  grip = grip_of(cabin, lag)
  first = grip.x + ((camera.left - grip.x) / step).floor() * step
  count = (camera.width / step).to_int_clamped(0, 1000) + 3
  cable = through(List.filled_by(count, i => point_on_cable(cabin, lag, first + F64(i) * step)))
  if cabin.line == :red {
    chalk.stroke(cable, :red, width: 2.8)
  } else {
    chalk.faintly(0.55, () => chalk.stroke(cable, color_of(cabin.line), width: 1.7))
  }
}

pub fn draw_pylons(chalk: Chalk, camera: Camera, race: Race, lag: F64) {
  for pylon in 1..=race.course.legs.size {
    top = place(pixels(pylon * span), 0.0)
    if not camera.sees(top.x, 60.0) { continue }
    chalk.at(top.x, top.y, strength: 0.4, () => {
      chalk.stroke(mast, :white)
      chalk.stroke(bracing, :white, width: 1.3)
    })

    for i, cabin in race.cabins {
      draw_spring(chalk, top.y - 58.0, point_on_cable(cabin, lag, top.x - 30.0 + 20.0 * F64(i)))
    }

    chalk.at(top.x, top.y + 104.0, () => draw_plate(chalk, altitude(race.course, pylon)))
  }
}

fn altitude(course: Course, pylon: Int) -> Int {
  top_altitude - (top_altitude - bottom_altitude) * pylon * span / course.finish()
}

// It's below the empty cables, where no panel hides it.
fn draw_plate(chalk: Chalk, meters: Int) {
  plate = box(-56.0, 0.0, 112.0, 34.0)
  chalk.fill(plate, :slate)
  chalk.faintly(0.4, () => chalk.stroke(plate, :white))
  chalk.faintly(0.6, () => lettering.write(chalk, "{meters} m", 0.0, 8.0, 18.0, :white))
}

// The sheaves hang on springs, which is why a cabin sags as much at a pylon as anywhere else.
fn draw_spring(chalk: Chalk, top: F64, sheave: Point) {
  coils = List.filled_by(17, i => Point {
    x: sheave.x + (if i % 16 == 0 { 0.0 } else if i % 2 == 0 { 4.0 } else { -4.0 }),
    y: top + (sheave.y - top) * F64(i) / 16.0,
  })

  chalk.faintly(0.5, () => {
    chalk.stroke(through(coils) + circle(sheave.x, sheave.y + 4.0, 4.0), :white, width: 1.3)
  })
}
