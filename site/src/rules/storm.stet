// A storm stays where it is and never runs out, so a rival can't use up anyone else's hail.
//
// It's a row of narrow columns. On every beat, each column in the thick of it drops a stone, and so
// do a few of those in the fringe on either side.
import ./cabin { Pace, half_width }
import ./hail { Stone, cloud_depth, falling_speed, scatter }
import ./lines { px }

pub const column_width = 26 * px
pub const columns_per_roof = 2 * half_width / column_width
pub const ticks_per_beat = 8
const fringe_columns = 5
pub const fringe_width = fringe_columns * column_width

pub fn is_beat(tick: Int) -> Bool { tick % ticks_per_beat == 0 }

// `from` and `columns` give the thick of the storm.
pub data Storm { from: Int, columns: Size }

pub fn Storm.to(self) -> Int { @from + @columns * column_width }

// The least hail that a cabin gets by lingering all through the thick of the storm. It counts one
// stone for each beat, though an open roof is under three on average.
pub fn Storm.sure_stones(self) -> Int {
  @columns * column_width / (Pace.linger.speed * ticks_per_beat)
}

// The stones that leave the cloud in this tick.
pub fn Storm.stones_at(self, tick: Int) -> List<Stone> {
  claim every stone in result { stone.source == :sky and stone.fall > 0 and stone.depth < 0 }

  if not is_beat(tick) { return [] }
  List.filled_by(@columns, column => @stone_in(column, tick)) + @fringe_at(tick)
}

// The fringe thins out with each step away from the thick.
fn Storm.fringe_at(self, tick: Int) -> List<Stone> {
  var stones = List<Stone>()
  for step in 1..=fringe_columns {
    for column in [-step, @columns - 1 + step] {
      if scatter(column, tick, 1 + step) == 0 { stones.push(@stone_in(column, tick)) }
    }
  }

  stones
}

// Stones start at different heights, or each beat's would fall as a row.
fn Storm.stone_in(self, column: Int, tick: Int) -> Stone {
  Stone {
    x: @from + column * column_width + scatter(tick, column, column_width),
    depth: cloud_depth + scatter(tick + 1, column, falling_speed * ticks_per_beat),
  }
}

// Wherever a cabin is in the thick of a storm, every beat drops a stone straight toward its roof.
pub proof fn every_beat_hails_on(storm: Storm, x: Int, tick: Int) {
  require storm.from <= x < storm.to() and tick % ticks_per_beat == 0
  claim any stone in storm.stones_at(tick) {
    x - column_width < stone.x < x + column_width and stone.drift == 0 and stone.depth < 0
  }

  stone_above = storm.stones_at(tick)[(x - storm.from) / column_width]
  prove x - column_width < stone_above.x < x + column_width
}
