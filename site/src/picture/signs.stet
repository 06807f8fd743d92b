// The "Minor delay" sign that a delayed cabin wears.
import ../rules/delay { delay_ticks }
import ../rules/lines { Line, ticks_per_second }
import ../rules/race { Race }
import ./area { Area }
import ./camera { grip_of }
import ./chalk { Chalk, Point, box, color_of }
import ./guides
import ./lettering

// Measured from the grip, a sign hangs just under the window. The player's is wider, for a clock.
const board = Area { left: -44.0, top: 104.0, right: 44.0, bottom: 156.0 }
const clock_width = 62.0

data Sign { grip: Point, area: Area, strings: List<Area>, giver: Line, clock: Text? }

// A sign is let down on its strings if a guide's word or another sign is in the way. A string
// that would cross one is left out.
fn signs_in(race: Race, lag: F64) -> List<Sign> {
  var signs = List<Sign>(), taken = guides.word_areas(race)
  for cabin in race.cabins {
    delay = race.ledger.slowing(cabin.line, race.tick + 1) else continue
    (grip, is_player) = (grip_of(cabin, lag), cabin.line == :red)
    var area = board.moved_to(grip)
    if is_player { area.right += clock_width }
    area = area.moved_to(Point { x: 0.0, y: area.shift_clear_of(taken, 1.0) })
    strings = [grip.x - 26.0, grip.x + 26.0]
      .map(x => Area { left: x, top: grip.y + 92.0, right: x, bottom: area.top })
      .filter(string => not taken.any(other => other.overlaps(string)))
    clock = if is_player { some(seconds(delay.tick + delay_ticks - race.tick)) } else { none }
    signs.push(Sign { grip, area, strings, giver: delay.giver, clock })
    taken.push(area)
  }

  signs
}

// This rounds up, so that it never says there's no time left while there is.
fn seconds(ticks: Int) -> Text {
  tenths = (10 * ticks).ceil_div(ticks_per_second)
  "{tenths / 10}.{tenths % 10}"
}

pub fn draw(chalk: Chalk, race: Race, lag: F64) {
  for sign in signs_in(race, lag) {
    (x, area, color) = (sign.grip.x, sign.area, color_of(sign.giver))
    for string in sign.strings {
      chalk.stroke("M{string.left} {string.top} V{string.bottom}", color)
    }

    chalk.outline(
      box(area.left, area.top, area.right - area.left, area.bottom - area.top),
      color,
      width: 3.0,
    )
    lettering.write(chalk, "minor", x, area.top + 7.0, 16.0, color)
    lettering.write(chalk, "delay", x, area.top + 29.0, 16.0, color)
    if sign.clock is some(clock) {
      lettering.write(chalk, clock, area.right - 36.0, area.top + 13.0, 25.0, color)
    }
  }
}

expect [120, 115, 114, 1].map(seconds) == ["2.0", "2.0", "1.9", "0.1"]
