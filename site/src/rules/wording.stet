// How times, places and dignity are written.
import ./lines { ticks_per_second }

pub fn clock(ticks: Int) -> Text {
  tenths = ticks * 10 / ticks_per_second
  "{tenths / 600}:{(tenths / 10 % 60).zero_pad(2)}.{tenths % 10}"
}

pub table ordinal(place: Int) -> Str {
  1    => "1st"
  2    => "2nd"
  3    => "3rd"
  else => "4th"
}

pub table dignity(bumps: Int) -> Str {
  0     => "intact"
  1     => "creased"
  2     => "ruffled"
  3..=4 => "dented"
  5..=7 => "under review"
  else  => "in lost property"
}

expect clock(0) == "0:00.0"
expect clock(3599) == "0:59.9"
expect clock(3930) == "1:05.5"
