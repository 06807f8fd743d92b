// What stands up from the city into the cabins' way. Each is drawn from its top left corner.
import ./chalk { Chalk, Color, box, circle }

// Everything is drawn this far down, which is always into the houses.
const footing = 430.0

pub fn draw_tank(chalk: Chalk) {
  chalk.faintly(0.7, () => {
    chalk.stroke("M14 104 L2 {footing} M96 104 L108 {footing}", :white, width: 2.8)
    chalk.stroke(
      "M14 106 L99 190 L8 275 L105 360 M96 106 L11 190 L102 275 L5 360",
      :white,
      width: 1.4,
    )
  })

  chalk.shade(
    "M1 18 Q4 6 40 5 L41 0 H69 L70 5 Q106 6 109 18 L110 98 Q55 110 0 98 Z",
    :blue,
    width: 2.8,
  )
  chalk.stroke("M1 24 Q55 34 109 24 M0 82 Q55 93 110 82", :blue)
  chalk.outline("M55 38 Q76 68 62 76 Q55 79 48 76 Q34 68 55 38 Z", :white)
}

// A band rehearses on the roof of a cholet, one of El Alto's painted mansions.
pub fn draw_band(chalk: Chalk, width: F64, seconds: F64) {
  chalk.outline(box(0.0, 62.0, width, footing - 62.0), :purple, width: 2.8)
  chalk.shade(box(-4.0, 62.0, width + 8.0, 16.0), :purple)
  for floor in 0..3 {
    chalk.at(width / 2.0, 138.0 + F64(floor) * 108.0, strength: 0.8 - 0.2 * F64(floor), () => {
      chalk.shade(
        "M-14 -44 h28 v15 h15 v15 h15 v28 h-15 v15 h-15 v15 h-28 v-15 h-15 v-15 h-15 v-28 h15 v-15 h15 Z",
        :brick,
      )
      chalk.outline(circle(0.0, 0.0, 15.0), :yellow)
      chalk.shade("M-104 -38 h44 l-16 38 l16 38 h-44 Z M104 -38 h-44 l16 38 l-16 38 h44 Z", :green)
    })
  }

  for i in 0..5 {
    step = (seconds * 6.0 + F64(i)).sin()
    chalk.at(22.0 + F64(i) * 47.0, 61.0 - 3.0 * step.abs(), () => {
      draw_person(chalk, :white, step * 0.5)
      chalk.shade(instrument(i), :yellow, width: 2.0)
    })
  }
}

fn instrument(player: Int) -> Text {
  match player % 3 {
    0 => "M4 -22 Q20 -24 11 -46 L2 -58 L28 -55 L17 -45 Q26 -14 4 -17 Z"
    1 => "M6 -43 L20 -46 L27 -54 L29 -40 L20 -43 Z"
    else => circle(12.0, -24.0, 12.0)
  }
}

// The match is on a terrace, and like everything else in town it slopes.
pub fn draw_football(chalk: Chalk, width: F64, seconds: F64) {
  terrace = "M0 66 H{width} l14 {footing - 66.0} H-14 Z"
  chalk.outline(terrace, :brick)
  chalk.faintly(0.4, () => chalk.stroke(stonework(width), :brick, width: 1.6))
  chalk.shade("M14 50 H{width - 14.0} L{width + 2.0} 78 H-2 Z", :green)
  chalk.stroke(
    "M{width / 2.0} 50 v28 m-34 -14 a34 8 0 1 0 68 0 a34 8 0 1 0 -68 0",
    :white,
    width: 1.5,
  )
  chalk.stroke("M3 70 L6 10 L26 2 V58 M6 10 L20 18 V74", :white, width: 2.6)
  chalk.stroke("M{width - 3.0} 70 l-3 -60 l-20 -8 v56 m20 -48 l-14 8 v56", :white, width: 2.6)

  ball = width / 2.0 + (width / 2.0 - 60.0) * (seconds * 0.9).sin()
  for i in 0..7 {
    home = 44.0 + F64(i) * (width - 88.0) / 6.0
    chalk.at(home + (ball - home) * 0.18, 60.0 + F64(i % 3) * 5.0, () => {
      draw_person(chalk, if i % 2 == 0 { :blue } else { :yellow }, (seconds * 9.0 + F64(i)).sin())
    })
  }

  chalk.fill(circle(ball, 58.0 - 52.0 * (seconds * 2.7).sin().abs(), 6.0), :white)
}

fn stonework(width: F64) -> Text {
  blocks = List.filled_by(22, i => {
    box(12.0 + (F64(i) * 139.0).floor_mod(width - 64.0), 92.0 + F64(i) * 13.0, 38.0, 16.0)
  })

  blocks.join(" ")
}

// Someone who stands at the origin. `stride` is from -1 to 1.
fn draw_person(chalk: Chalk, shirt: Color, stride: F64) {
  reach = 10.0 * stride
  chalk.stroke(
    "M{reach - 2.0} 0 L0 -19 L{2.0 - reach} 0 M-11 {-25.0 + reach * 0.5} L0 -35 L11 {-25.0 - reach * 0.5}",
    :white,
    width: 2.0,
  )
  chalk.fill("M-6 -37 H6 L5 -18 H-5 Z", shirt)
  chalk.outline(circle(0.0, -44.0, 6.0), :white, width: 2.0)
}
