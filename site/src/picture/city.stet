// La Paz, as two strips of brick houses. Each is drawn once, and then repeated down the hill.
import browser
import math { tau }
import random { Rng }
import ./camera { Camera, slope }
import ./chalk { Chalk, Color, box, circle, spare_pen }

const strip_width = 1800.0
const strip_height = 760.0

// Houses at the ends of a strip overhang it by up to this much.
const overhang = 130.0

// How many of the strip's pixels there are to each of the picture's.
const sharpness = 1.5

const wall_colors: List<Color> = [:brick, :brick, :brick, :brick, :white, :white, :yellow, :blue]

// `nearness` is 1 for a strip that passes as fast as the obstacles do.
pub type Strip { image: HTMLCanvasElement, depth: F64, nearness: F64 }

pub fn far_strip() -> Strip {
  Strip { image: paint_strip(0.36, 12, 0.4), depth: 215.0, nearness: 0.3 }
}

pub fn near_strip() -> Strip {
  Strip { image: paint_strip(1.0, 7, 0.55), depth: 365.0, nearness: 1.0 }
}

pub fn Strip.draw(self, chalk: Chalk, camera: Camera) {
  shift = camera.left * (1.0 - @nearness)
  var x = shift + ((camera.left - shift - overhang) / strip_width).floor() * strip_width
  while x - overhang < camera.right() {
    chalk.pen.draw_image(
      @image,
      x - overhang,
      @depth + slope * x,
      strip_width + 2.0 * overhang,
      strip_height,
    )
    x += strip_width
  }
}

fn paint_strip(size: F64, rows: Int, strength: F64) -> HTMLCanvasElement {
  chalk = Chalk(spare_pen((strip_width + 2.0 * overhang) * sharpness, strip_height * sharpness))
  var rng = random.new(rows)
  chalk.begin(sharpness)
  for row in 0..rows {
    var x = rng.float() * 30.0
    while x < strip_width {
      hills = (1.0 - size) * 44.0 * (x / strip_width * 2.0 * tau).sin()
      y = 150.0 + slope * x + hills + (F64(row) * 62.0 + rng.float() * 20.0) * size
      width = 46.0 + rng.float() * 44.0
      fade = 1.0 - F64(row) / F64(rows)
      chalk.at(overhang + x, y, size: size, () => draw_lot(chalk, width, strength * fade, edit rng))
      x += (width + 4.0 + rng.float().powi(3) * 60.0) * size
    }
  }

  chalk.pen.canvas
}

fn draw_lot(chalk: Chalk, width: F64, strength: F64, edit rng: Rng) {
  if rng.chance(0.1) {
    crown = "M14 -22 c-20 -4 -14 -30 0 -28 c0 -24 30 -22 28 -2 c16 4 10 32 -6 30 Z"
    chalk.fill(crown, :slate)
    chalk.faintly(strength * 0.8, () => chalk.shade(crown + " M25 0 v-30", :green))
    return
  }

  height = 38.0 + rng.float() * 42.0
  walls = box(0.0, -height, width, height)
  color = wall_colors[rng.below(wall_colors.size)]
  shading = rng.float().powi(2)
  details = windows(width, height, edit rng) + rooftop(width, height, edit rng)
  chalk.fill(walls, :slate)
  chalk.faintly(strength * shading, () => chalk.hatch(walls, color))
  chalk.faintly(strength, () => chalk.stroke(walls + details, color, width: 2.0))
}

fn windows(width: F64, height: F64, edit rng: Rng) -> Text {
  var shape = ""
  for x in 9..width.to_int_clamped() - 13 by 17 {
    for y in 9..height.to_int_clamped() - 16 by 20 {
      if rng.chance(0.7) {
        shape.add(box(F64(x), F64(y) - height + rng.float() * 2.0, 7.0, 8.0))
      }
    }
  }

  shape
}

fn rooftop(width: F64, height: F64, edit rng: Rng) -> Text {
  match rng.below(6) {
    0 | 1 => "M-5 {-height} L{width / 2.0} {-height - 15.0} L{width + 5.0} {-height}"
    2 => "M-4 {-height - 11.0} L{width + 5.0} {-height} M1 {-height} v-10"

    // Bare steel rods, for the next floor that will be built one day.
    3 => "M2 {-height} v-13 m4 2 v11 M{width - 2.0} {-height} v-12 m-4 -2 v14"
    4 => circle(16.0, -height - 13.0, 5.0) + "M16 {-height} v-8"
    else => ""
  }
}
