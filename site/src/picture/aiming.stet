// The ring that shows whom to tip on, and the tally of the player's stones that count. They're all
// long strokes, so that none can be taken for hail.
import ../rules/aim
import ../rules/race { Race }
import ./camera { Camera, grip_of }
import ./chalk { Chalk, circle }

// The ring's middle is this far below the grip. It goes around a full heap, however that's tilted.
const ring_drop = 66.0
const ring_radius = 70.0

// The arrow is across the cabin's window, where no panel or edge of the screen can cut it off. Its
// tail shows the way too, in case a heap is in front of its head.
const arrow = "M-30 -8 l8 8 l-8 8 M-22 0 H24 M10 -13 L24 0 L10 13"
const arrow_drop = 86.0

// How far the nearest tally mark is from the middle of its cabin.
const tally_gap = 80.0

// A tally goes behind its cabin only if that's this far inside the picture. The longest reaches
// about 150 from the cabin's middle, and the rest clears the slate's frame.
const tally_room = 170.0

// The tops of the marks are this far below the grip.
const tally_drop = 72.0

pub fn draw_rings(chalk: Chalk, race: Race, lag: F64) {
  for found in aim.aims(race) {
    grip = grip_of(race.cabin(found.target), lag)
    turn = F64(if found.lean == :forward { 0 } else { 180 }).to_radians()
    chalk.stroke(circle(grip.x, grip.y + ring_drop, ring_radius), :red, width: 3.0)
    chalk.at(grip.x, grip.y + arrow_drop, turn: turn, () => stand_out(chalk, arrow, 5.0))
  }
}

pub fn draw_tallies(chalk: Chalk, camera: Camera, race: Race, lag: F64) {
  for rival in race.cabins {
    count = race.ledger.tally(:red, rival.line)
    if count == 0 { continue }

    // If there's room, it's on the side away from the player's cabin and the falling stones.
    grip = grip_of(rival, lag)
    behind = grip.x - tally_gap - mark_x(count - 1)
    fits_behind = rival.x < race.cabin(:red).x and grip.x > camera.left + tally_room
    left = if fits_behind { behind } else { grip.x + tally_gap }
    chalk.at(left, grip.y + tally_drop, () => stand_out(chalk, tally(count), 3.4))
  }
}

// The slate is wiped first, so that the mark shows even over the red cabin.
fn stand_out(chalk: Chalk, shape: Str, width: F64) {
  chalk.stroke(shape, :slate, width: width + 9.0)
  chalk.stroke(shape, :red, width: width)
}

fn mark_x(mark: Int) -> F64 { 9.0 * F64(mark) }

// Every fifth mark strikes through the four before it.
fn tally(count: Int) -> Text {
  marks = List.filled_by(count, i => {
    if i % 5 == 4 { "M{mark_x(i - 4) - 5.0} 24 l37 -18" } else { "M{mark_x(i)} 0 v30" }
  })

  marks.join(" ")
}
