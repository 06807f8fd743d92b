// The lines that cross the route. Each is drawn from its bottom left corner. Its underside is
// level, since it bumps at the same height all the way across.
import ./chalk { Chalk, Color, circle }

const shirt = "M-9 0 L-19 8 L-14 15 L-9 11 L-10 31 L10 31 L9 11 L14 15 L19 8 L9 0 Q0 5 -9 0 Z"
const skirt = "M-7 0 L7 0 L19 28 Q0 35 -19 28 Z M-15 18 Q0 24 15 18"
const trousers = "M-9 0 L9 0 L12 32 L3 32 L0 11 L-3 32 L-12 32 Z"
const clothes: List<Text> = [shirt, skirt, trousers, skirt, shirt]
const dyes: List<Color> = [:white, :purple, :brick, :blue, :yellow, :white, :green]

const shoes = "M0 0 L-5 18 l-12 8 q-1 5 6 4 l9 -5 l-3 -7 M0 0 L6 24 l11 9 q0 5 -6 3 l-9 -6 l4 -6"
const pigeon = "M-11 -3 L-4 -8 Q0 -12 3 -13 Q8 -17 9 -12 L12 -11 L8 -9 Q6 0 -3 -3 Z M1 -2 V1"

// A line, with how high it is above the obstacle's underside.
fn slack_line(width: F64, height: F64, slack: F64) -> Text {
  "M0 {-height} q{width / 2.0} {slack} {width} 0"
}

// The poles are faint below the lines, since cabins pass between them.
fn draw_poles(chalk: Chalk, width: F64, height: F64) {
  chalk.faintly(0.2, () => chalk.stroke("M0 0 L-2 440 M{width} 0 l2 440", :white))
  chalk.stroke("M0 -4 L1 {-height} M{width} -4 L{width - 1.0} {-height}", :white, width: 3.4)
}

pub fn draw_laundry(chalk: Chalk, width: F64, height: F64, seconds: F64) {
  rows = (height / 52.0).to_int_clamped(1, 9)
  draw_poles(chalk, width, F64(rows) * 52.0)
  for row in 0..rows {
    level = 37.0 + F64(row) * 52.0
    chalk.stroke(slack_line(width, level, 14.0), :white, width: 1.6)
    for peg in 0..4 {
      along = 0.14 + 0.24 * F64(peg)
      y = -level + 28.0 * along * (1.0 - along)
      item = row * 4 + peg
      chalk.at(width * along, y, turn: 0.13 * (seconds * 3.0 + F64(item)).sin() - 0.1, () => {
        chalk.shade(clothes[item % clothes.size], dyes[item % dyes.size], width: 1.8)
      })
    }
  }
}

pub fn draw_wires(chalk: Chalk, width: F64, height: F64, seconds: F64) {
  draw_poles(chalk, width, height)
  for wire in 0..(height / 15.0).to_int_clamped(1, 30) {
    level = 9.0 + F64(wire) * 15.0
    slack = min(20.0 + F64(wire * 37 % 90), 2.0 * level)
    chalk.stroke(slack_line(width, level, slack), :white, width: 1.2 + F64(wire % 3) * 0.4)
    if wire % 3 == 0 {
      chalk.stroke("M-12 {-level} h24 M{width - 12.0} {-level} h24", :brick, width: 4.0)
    }
  }

  chalk.stroke(circle(8.0, -78.0, 19.0) + circle(13.0, -73.0, 16.0), :white, width: 1.5)
  chalk.at(
    width * 0.55,
    -84.0,
    turn: 0.2 * (seconds * 2.5).sin(),
    size: 1.3,
    () => chalk.shade(shoes, :yellow),
  )
  chalk.at(0.0, -height, size: 1.3, () => chalk.shade(pigeon, :blue, width: 1.5))
}

pub fn draw_purple_line(chalk: Chalk, width: F64, height: F64, seconds: F64) {
  rows = (height / 76.0).ceil().to_int_clamped(1, 9)
  draw_poles(chalk, width, F64(rows) * 76.0)
  for row in 0..rows {
    level = 58.0 + F64(row) * 76.0
    chalk.stroke(slack_line(width, level, 0.0), :purple, width: 2.6)
    for cabin in 0..3 {
      travelled = seconds * (if row % 2 == 0 { 0.12 } else { -0.12 })
      along = (travelled + F64(cabin) / 3.0).floor_mod(1.0)
      strength = min(8.0 * min(along, 1.0 - along), 1.0)
      chalk.at(width * along, -level, strength: strength, () => {
        chalk.shade("M0 0 V16 M-21 16 H21 Q27 40 18 57 H-18 Q-27 40 -21 16 Z", :purple)
        chalk.outline(
          "M-16 22 H16 L17 41 H-17 Z" + circle(-6.0, 34.0, 4.0) + circle(7.0, 33.0, 4.0),
          :purple,
          width: 1.5,
        )
      })
    }
  }
}
