// The words that are chalked beside the cabins: who's who at the start, and the sound of a bump.
import ../rules/cabin { Cabin, stall_ticks }
import ../rules/race { Race }
import ./area { Area }
import ./camera { grip_of }
import ./chalk { Chalk, Point, color_of }
import ./guides
import ./lettering

const introduction_ticks = 90
const noises: List<Text> = ["¡ay!", "¡pum!", "¡zas!", "¡toc!"]

const burst =
  "M-62 -6 l-18 -5 M-48 -24 l-12 -15 M-16 -28 l-4 -18 M18 -28 l5 -18 M48 -24 l13 -14 M62 -4 l19 -4"

// What a noise covers once it's turned, around its own middle.
const noise_area = Area { left: -84.0, top: -53.0, right: 82.0, bottom: 24.0 }

pub fn draw(chalk: Chalk, race: Race, lag: F64) {
  for cabin in race.cabins {
    grip = grip_of(cabin, lag)
    if cabin.stall > 0 { draw_noise(chalk, cabin, grip, guides.word_areas(race)) }
    if race.tick < introduction_ticks {
      strength = 1.0 - F64(race.tick) / F64(introduction_ticks)
      chalk.at(grip.x, grip.y, strength: strength, () => draw_name(chalk, cabin))
    }
  }
}

fn draw_name(chalk: Chalk, cabin: Cabin) {
  height = if cabin.line == :red { 24.0 } else { 13.0 }
  for i, word in cabin.line.driver.split(' ').list() {
    lettering.write(chalk, word, 0.0, 134.0 + 19.0 * F64(i), height, color_of(cabin.line))
  }
}

// A noise is written above the grip, or higher if a guide's word is there.
fn draw_noise(chalk: Chalk, cabin: Cabin, grip: Point, words: [Area]) {
  full_size = if cabin.line == :red { 1.2 } else { 0.7 }
  middle = Point { x: grip.x - 40.0, y: grip.y - 36.0 }
  y = middle.y + noise_area.moved_to(middle, size: full_size).shift_clear_of(words, -1.0)
  left = F64(cabin.stall) / F64(stall_ticks)
  size = full_size * (1.0 - 0.6 * left.powi(12))
  chalk.at(middle.x, y, turn: -0.2, size: size, strength: min(4.0 * left, 1.0), () => {
    chalk.stroke(burst, color_of(cabin.line), width: 3.0)
    lettering.write(
      chalk,
      noises[cabin.bumps % noises.size],
      0.0,
      -16.0,
      28.0,
      color_of(cabin.line),
    )
  })
}
