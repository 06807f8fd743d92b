// The cabins, with their heaps and their passengers.
import ../rules/cabin { Cabin, Source, roof_drop, stall_ticks }
import ../rules/lines { Line }
import ../rules/swing { degree }
import ./camera { grip_of, pixels }
import ./chalk { Chalk, Color, circle, color_of, through }
import ./heap

const body = "M-39 0 L39 0 Q44 26 38 52 Q36 62 25 62 L-25 62 Q-36 62 -38 52 Q-43 26 -39 0 Z"
const glass = "M-31 7 L31 7 Q35 24 33 42 L-33 42 Q-35 24 -31 7 Z"
const hanger = "M-12 -1 L12 1 M0 0 C17 3 16 20 2 27 L0 58"

// A spilled stone keeps the color of the roof that it came from, so you can see whom to blame.
pub fn stone_color(source: Source) -> Color {
  match source {
    :sky => :white
    :roof(line) => color_of(line)
  }
}

// The player's cabin is in front of the others.
pub fn draw(chalk: Chalk, cabins: [Cabin], lag: F64) {
  for cabin in reverse cabins { draw_cabin(chalk, cabin, lag) }
}

pub fn draw_heaps(chalk: Chalk, cabins: [Cabin], lag: F64) {
  for cabin in reverse cabins { draw_heap(chalk, cabin, lag) }
}

pub fn tilt_of(cabin: Cabin) -> F64 {
  shudder = 0.24 * F64(cabin.stall) / F64(stall_ticks) * (F64(cabin.stall) * 0.7).sin()
  (F64(cabin.swing.tilt) / F64(degree)).to_radians() + shudder
}

fn draw_cabin(chalk: Chalk, cabin: Cabin, lag: F64) {
  grip = grip_of(cabin, lag)
  color = color_of(cabin.line)
  chalk.at(grip.x, grip.y, () => chalk.stroke(hanger, color, width: 3.6))
  chalk.at(grip.x, grip.y + pixels(roof_drop), turn: tilt_of(cabin), () => {
    chalk.shade(body, color, width: if cabin.line == :red { 3.6 } else { 2.4 })
    if cabin.line == :red { chalk.faintly(0.55, () => chalk.fill(body, color)) }
    chalk.outline(glass, color, width: 1.6)

    // The passenger stays upright, whatever the cabin does.
    chalk.at(0.0, 27.0, turn: -tilt_of(cabin), () => draw_passenger(chalk, cabin.line))
  })
}

// A rim in the cabin's color says whose heap it is, and parts it from any heap behind.
fn draw_heap(chalk: Chalk, cabin: Cabin, lag: F64) {
  if cabin.load() == 0 { return }
  grip = grip_of(cabin, lag)
  chalk.at(grip.x, grip.y + pixels(roof_drop), turn: tilt_of(cabin), () => {
    chalk.outline(through(heap.rim(cabin.load())) + " Z", color_of(cabin.line))
    for (seat, source) in heap.dots(cabin) {
      chalk.dots([seat], heap.stone_radius, stone_color(source))
    }
  })
}

fn draw_passenger(chalk: Chalk, line: Line) {
  match line {
    :red => {
      chalk.stroke(circle(-11.0, -5.0, 5.5) + " M-22 14 Q-20 2 -11 1 L0 8", :white, width: 1.5)
      chalk.fill("M-20 -9 L-2 -10 L-6 -12 L-7 -17 L-15 -17 L-16 -12 Z", :white)
      chalk.fill("M-2 -7 L10 -4 L23 -8 L23 10 L10 13 L-2 10 Z", :white)
      chalk.stroke("M10 -3 V12 M1 -1 h6 M1 3 h6 M1 7 h6 M13 -1 h7 M13 4 h7", :slate, width: 1.2)
    }
    :yellow => {
      chalk.stroke(
        circle(0.0, -3.0, 5.5) + " M-6 -2 Q-10 5 -7 12 M6 -2 Q10 5 7 12",
        :white,
        width: 1.5,
      )
      chalk.stroke("M-16 14 Q-13 3 0 3 Q13 3 16 14 M-8 -10 H8", :white, width: 1.5)
      chalk.fill("M-5 -10 C-6 -20 6 -20 5 -10 Z", :white)
    }
    :green => {
      chalk.stroke(
        circle(0.0, -2.0, 6.0) + " M-14 14 Q0 -3 14 14 M-4 1 Q1 -2 7 1",
        :white,
        width: 1.5,
      )
      chalk.fill("M-8 1 L-7 -7 L0 -17 L7 -7 L8 1 L5 -6 H-5 Z", :white)
    }
    :blue => {
      chalk.stroke(
        "M-13 14 L-8 -9 L-8 -17 L-2 -11 L17 -2 Q19 5 11 5 L2 3 L3 14",
        :white,
        width: 1.5,
      )
      chalk.stroke("M-11 10 l10 1 M-10 4 l8 2 M-9 -2 l6 2 M4 -8 l-1 4 M10 -5 l-2 6", :white)
    }
  }
}
