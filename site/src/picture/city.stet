// La Paz, in three districts. Each has a far strip of buildings and a near one, which are drawn
// once and then repeated down the hill.
import browser
import math { tau }
import random
import ../rules/course { Course }
import ./buildings
import ./camera { Camera, pixels, slope }
import ./chalk { Chalk, spare_pen }

const strip_width = 1800.0

// Buildings at the ends of a strip overhang it by up to this much.
const overhang = 150.0

// How fast the far strip passes, where the near one keeps up with the obstacles.
const far_pace = 0.3

// The distance over which one district's far strip fades into the next's.
const fading = 900.0

table District | least_lot: F64 | row_gap: F64 {
  el_alto      | 92.0           | 140.0
  hillsides    | 46.0           | 62.0
  center       | 50.0           | 120.0
}

// `ground` is the depth of the back row's feet, and `headroom` is enough for what stands on them.
// `sharpness` is how many of the strip's pixels there are to each of the picture's.
data Plan {
  ground: F64,
  headroom: F64,
  rows: Int,
  size: F64 = 1.0,
  strength: F64 = 0.5,
  hills: F64 = 0.0,
  tilt: F64 = slope,
  sharpness: F64 = 1.5,
}

// A near strip is in front of the obstacles, so nothing in it comes up as high as a tank's lid.
table near_plan(district: District) -> Plan {
  :el_alto   => Plan { ground: 585.0, headroom: 180.0, rows: 3 }
  :hillsides => Plan { ground: 515.0, headroom: 110.0, rows: 7, strength: 0.55 }
  :center    => Plan { ground: 790.0, headroom: 380.0, rows: 2 }
}

fn far_plan(district: District) -> Plan {
  far = Plan { ground: 0.0, headroom: 130.0, rows: 0, sharpness: 1.0 }
  match district {
    :el_alto => Plan { ..far, ground: 365.0, rows: 4, size: 0.55, tilt: 0.0 }
    :hillsides => Plan { ..far, ground: 350.0, rows: 14, size: 0.36, hills: 70.0 }
    :center => Plan { ..far, ground: 440.0, headroom: 290.0, rows: 3, size: 0.72, strength: 0.36 }
  }
}

type Strip { image: HTMLCanvasElement, plan: Plan }

pub type City { far: List<Strip>, near: List<Strip> }

pub fn City.new() -> City {
  City {
    far: District.all.map(district => paint_strip(district, far_plan(district))),
    near: District.all.map(district => paint_strip(district, near_plan(district))),
  }
}

// Where the hillsides and the center begin. The near strips change there, so each is at a join.
fn borders(course: Course) -> [F64; 2] {
  strips = pixels(course.finish()) / strip_width
  [(0.3 * strips).round() * strip_width, (0.7 * strips).round() * strip_width]
}

pub fn City.draw_near(self, chalk: Chalk, camera: Camera, course: Course) {
  for x in strip_starts(camera, 0.0) {
    @near[borders(course).count(border => border <= x)].draw(chalk, camera, x)
  }
}

// A far strip passes too slowly to be left behind, so it fades out instead.
pub fn City.draw_far(self, chalk: Chalk, camera: Camera, course: Course) {
  [hills, center] = borders(course)
  progress = [hills, center].map(it => ((camera.middle() - it) / fading + 0.5).clamp(0.0, 1.0))
  for i, strength in [1.0 - progress[0], progress[0] - progress[1], progress[1]] {
    if strength <= 0.0 { continue }
    for x in strip_starts(camera, camera.left * (1.0 - far_pace)) {
      chalk.faintly(strength, () => @far[i].draw(chalk, camera, x))
    }
  }
}

// Where each copy of a strip that's in view begins, if one of them begins at `shift`.
fn strip_starts(camera: Camera, shift: F64) -> List<F64> {
  var starts = List<F64>()
  var x = shift + ((camera.left - shift - overhang) / strip_width).floor() * strip_width
  while x - overhang < camera.right() {
    starts.push(x)
    x += strip_width
  }

  starts
}

// Whatever its own tilt, a strip keeps up with the hill at the middle of the screen.
fn Strip.draw(self, chalk: Chalk, camera: Camera, x: F64) {
  drop = slope * camera.middle() + @plan.tilt * (x - camera.middle())
  chalk.pen.draw_image(
    @image,
    x - overhang,
    @plan.ground - @plan.headroom + drop,
    F64(@image.width) / @plan.sharpness,
    F64(@image.height) / @plan.sharpness,
  )
}

fn paint_strip(district: District, plan: Plan) -> Strip {
  Plan { rows, size, sharpness, .. } = plan
  depth = (F64(rows - 1) * district.row_gap + 24.0) * size + plan.hills + plan.tilt * strip_width
  pen = spare_pen((strip_width + 2.0 * overhang) * sharpness, (plan.headroom + depth) * sharpness)
  chalk = Chalk(pen)
  var rng = random.new(rows)
  chalk.begin(sharpness)
  for row in 0..rows {
    var x = rng.float() * 30.0
    strength = plan.strength * (1.0 - F64(row) / F64(rows))
    level = plan.headroom + F64(row) * district.row_gap * size
    if district == :el_alto {
      street = "M{overhang} {level} l{strip_width} {plan.tilt * strip_width}"
      chalk.faintly(strength, () => chalk.stroke(street, :white))
    }

    while x < strip_width {
      hills = plan.hills * (x / strip_width * 2.0 * tau).sin()
      bumpiness = if district == :el_alto { 0.0 } else { rng.float() * 20.0 * size }
      width = district.least_lot + rng.float() * 44.0
      chalk.at(overhang + x, level + plan.tilt * x + hills + bumpiness, size: size, () => {
        match district {
          :el_alto => buildings.draw_mansion(chalk, width, strength, edit rng)
          :hillsides => buildings.draw_house(chalk, width, strength, edit rng)
          :center => buildings.draw_tower(chalk, width, strength, edit rng)
        }
      })

      x += (width + 4.0 + rng.float().powi(3) * 60.0) * size
    }
  }

  Strip { image: chalk.pen.canvas, plan }
}
