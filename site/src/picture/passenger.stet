// A close view of the one passenger. The window swings around her and her hat takes the bumps, but
// she goes on reading.
import ../rules/cabin { Cabin, stall_ticks }
import ../rules/lines { ticks_per_second }
import ./cabins { tilt_of }
import ./chalk { Chalk, circle }
import ./lettering

pub const width = 150.0

const ticks_per_page = 9 * ticks_per_second

const headlines: List<(Text, Text)> = [
  ("sunny", "today"), ("all", "calm"), ("ice", "scarce"), ("no", "news"), ("llama", "found"),
]

pub fn draw(chalk: Chalk, cabin: Cabin, tick: Int) {
  chalk.at(75.0, 57.0, turn: tilt_of(cabin) * 0.5, strength: 0.8, () => {
    chalk.stroke("M-62 -42 H62 Q72 0 66 42 H-66 Q-72 0 -62 -42 Z", :red, width: 3.0)
  })

  chalk.shade("M10 108 Q12 66 40 62 Q66 66 72 108 Z", :purple)
  chalk.outline(circle(42.0, 49.0, 15.0), :white)
  chalk.stroke("M41 48 q3 3 6 0 M50 48 q2 3 5 0 M45 57 h6", :white, width: 1.6)
  chalk.stroke("M28 46" + " q-7 5 -2 10 q4 -5 2 -10 m-2 10".repeat(4), :white, width: 1.8)
  draw_hat(chalk, cabin)
  draw_paper(chalk, tick / ticks_per_page)
  chalk.faintly(0.6, () => chalk.roughen(0.0, 0.0, width, width))
}

fn draw_hat(chalk: Chalk, cabin: Cabin) {
  flight = F64(cabin.stall) / F64(stall_ticks)
  askew = F64(min(cabin.bumps, 4)) * (if cabin.bumps % 2 == 0 { 0.16 } else { -0.2 })
  chalk.at(42.0, 49.0 - 50.0 * flight * (1.0 - flight), turn: askew, () => {
    chalk.shade("M-19 -15 Q0 -8 19 -15 L12 -17 C13 -38 -13 -38 -12 -17 Z", :brick)
  })
}

fn draw_paper(chalk: Chalk, page: Int) {
  (first_line, second_line) = headlines[page % headlines.size]
  chalk.fill("M60 44 L72 48 L136 38 L139 98 L74 106 L61 98 Z", :white)
  chalk.stroke("M72 48 L74 106 M81 90 l50 -5 M81 96 l22 -2 m6 -1 l22 -2", :slate, width: 1.4)
  chalk.at(105.0, 50.0, turn: -0.1, () => {
    lettering.write(chalk, first_line, 0.0, 0.0, 12.0, :slate)
    lettering.write(chalk, second_line, 0.0, 18.0, 11.0, :slate)
  })

  chalk.outline(circle(61.0, 84.0, 5.0), :white)
}
