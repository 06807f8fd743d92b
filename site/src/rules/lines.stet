// The four cables that race, and the measures that all the rules share.
//
// The rules use whole numbers, so that they can be proved and a race always plays out the same way.
// An `x` is a distance along the route. A `depth` is measured down from the highest cable, and so
// leaves out the slope of the hill, which only the picture knows about.

// There are a hundred units of length to each pixel of the picture.
pub const px = 100
pub const ticks_per_second = 60

// The distance from one pylon to the next.
pub const span = 2200 * px

// How far the lowest empty cable hangs below the highest.
pub const spread = 72 * px

pub table Line | driver: Str     | berth: Int {
  red          | "You"           | 0
  yellow       | "Doña Remedios" | 100 * px
  green        | "Don Fausto"    | 200 * px
  blue         | "La Cebra"      | 300 * px
}

// The cables change places at each pylon, so that every line has its turn on top.
fn Line.depth_at_pylon(self, pylon: Int) -> Int {
  match (pylon + Int(self)).floor_mod(4) {
    0 => 0
    1 => spread / 3
    2 => spread
    else => spread * 2 / 3
  }
}

// Where this line's cable hangs when there's no hail on its cabin.
pub fn Line.rest_depth(self, x: Int) -> Int {
  claim 0 <= result <= spread

  pylon = x.floor_div(span)
  along = x.floor_mod(span)
  (@depth_at_pylon(pylon) * (span - along) + @depth_at_pylon(pylon + 1) * along) / span
}

// A cable is so nearly level that no tick's travel lifts a cabin by more than half a pixel.
pub proof fn cables_are_gentle(line: Line, from: Int, to: Int) {
  require 0 <= to - from <= 10 * px
  claim line.rest_depth(to) >= line.rest_depth(from) - px / 2
}

expect Line.red.rest_depth(0) == 0
expect Line.red.rest_depth(span + span / 2) == 48 * px

test "each line is on top at one pylon in four" (line: Line) {
  expect [0, 1, 2, 3].count(pylon => line.rest_depth(pylon * span) == 0) == 1
}
