// The buildings of the three districts. Each is drawn from its bottom left corner.
import random { Rng }
import ./chalk { Chalk, Color, box, circle }

const wall_colors: List<Color> = [:brick, :brick, :brick, :brick, :brick, :brick, :white]
const paints: List<Color> = [:purple, :green, :yellow, :purple, :green, :red]
const glazing: List<Color> = [:blue, :blue, :white]

// A cholet has shops below, a painted front with great stepped windows, and a house on its roof.
pub fn draw_mansion(chalk: Chalk, width: F64, strength: F64, edit rng: Rng) {
  (height, middle) = (104.0 + rng.float() * 24.0, width / 2.0)
  paint = rng.below(paints.size)
  walls = box(0.0, -height, width, height)
  chalet = "M8 {-height} v-20 h-6 l32 -20 l32 20 h-6 v20"
  shops = [0.2, 0.5, 0.8].map(along => "M{width * along - 9.0} 0 v-13 q9 -12 18 0 v13").join(" ")
  details = "M0 -26 H{width} {shops} M17 {-height - 6.0}" + " v-10 h8 v10 z m13 0".repeat(3)
  motif = if rng.chance(0.5) {
    "M{middle - 8.0} -90 h16 v9 h9 v9 h9 v16 h-9 v9 h-9 v9 h-16 v-9 h-9 v-9 h-9 v-16 h9 v-9 h9 Z"
  } else {
    "M{middle} -96 l24 32 l-24 32 l-24 -32 Z"
  }

  wings = "M7 -94 h18 l-10 30 l10 30 h-18 Z M{width - 7.0} -94 h-18 l10 30 l-10 30 h18 Z"
  chalk.fill(walls + chalet, :slate)
  chalk.faintly(strength * 0.6, () => chalk.hatch(walls, paints[paint]))
  chalk.faintly(strength, () => chalk.stroke(walls + chalet + details, paints[paint]))
  chalk.fill(motif + wings, :slate)
  chalk.faintly(strength, () => {
    chalk.stroke(motif + wings + circle(middle, -64.0, 8.0), paints[(paint + 1) % paints.size])
  })
}

pub fn draw_tower(chalk: Chalk, width: F64, strength: F64, edit rng: Rng) {
  height = 190.0 + rng.float() * 150.0
  color = glazing[rng.below(glazing.size)]
  walls = box(0.0, -height, width, height)
  crown = match rng.below(3) {
    0 => "M{width / 2.0} {-height} v-26"
    1 => box(width * 0.25, -height - 14.0, width * 0.5, 14.0)
    else => "M0 {-height} l{width} -20 v20"
  }

  // The glass runs either up the whole front, or along each floor.
  panes = if rng.chance(0.5) {
    List.filled_by(4, i => "M{width * F64(i + 1) / 5.0} -6 V{10.0 - height}")
  } else {
    List.filled_by(height.to_int_clamped(0, 400) / 17, i => "M8 {-8 - 17 * i} H{width - 8.0}")
  }

  chalk.fill(walls, :slate)
  chalk.faintly(strength * 0.6, () => chalk.stroke(panes.join(" "), color, width: 3.0))
  chalk.faintly(strength, () => chalk.stroke(walls + crown, color, width: 2.4))
}

// On the hillsides, a lot has a house of bare brick, or else a tree.
pub fn draw_house(chalk: Chalk, width: F64, strength: F64, edit rng: Rng) {
  if rng.chance(0.1) {
    crown = "M14 -22 c-20 -4 -14 -30 0 -28 c0 -24 30 -22 28 -2 c16 4 10 32 -6 30 Z"
    chalk.fill(crown, :slate)
    chalk.faintly(strength * 0.8, () => chalk.shade(crown + " M25 0 v-30", :green))
    return
  }

  height = 38.0 + rng.float() * 42.0
  walls = box(0.0, -height, width, height)
  color = wall_colors[rng.below(wall_colors.size)]
  shading = rng.float().powi(2)
  details = windows(width, height, edit rng) + rooftop(width, height, edit rng)
  chalk.fill(walls, :slate)
  chalk.faintly(strength * shading, () => chalk.hatch(walls, color))
  chalk.faintly(strength, () => chalk.stroke(walls + details, color, width: 2.0))
}

fn windows(width: F64, height: F64, edit rng: Rng) -> Text {
  var shape = ""
  for x in 9..width.to_int_clamped() - 13 by 17 {
    for y in 9..height.to_int_clamped() - 16 by 20 {
      if rng.chance(0.7) {
        shape.add(box(F64(x), F64(y) - height + rng.float() * 2.0, 7.0, 8.0))
      }
    }
  }

  shape
}

fn rooftop(width: F64, height: F64, edit rng: Rng) -> Text {
  match rng.below(6) {
    0 | 1 => "M-5 {-height} L{width / 2.0} {-height - 15.0} L{width + 5.0} {-height}"
    2 => "M-4 {-height - 11.0} L{width + 5.0} {-height} M1 {-height} v-10"

    // Bare steel rods, for the next floor that will be built one day.
    3 => "M2 {-height} v-13 m4 2 v11 M{width - 2.0} {-height} v-12 m-4 -2 v14"
    4 => circle(16.0, -height - 13.0, 5.0) + "M16 {-height} v-8"
    else => ""
  }
}
