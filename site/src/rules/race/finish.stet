// The order in which the cabins arrive, and where they park. What a tick promises about that order
// is in finish_claims.stet.
part of race

// Of the cabins that have just crossed the line, the one that's furthest past it comes first.
fn finishers(cabins: [Cabin], finish: Int, arrivals: [Arrival]) -> List<Line> {
  require cabins.size == Line.all.size
  claim every line: Line {
    result.has(line) == (cabins[Int(line)].x >= finish and every it in arrivals { it.line != line })
  }

  claim every at, later in result {
    every earlier in result[..at] { cabins[Int(earlier)].x >= cabins[Int(later)].x }
  }

  Line.all
    .filter(line => cabins[Int(line)].x >= finish and not arrivals.any(it => it.line == line))
    .sorted_by(line => -cabins[Int(line)].x)
}

// The winner rolls furthest along the platform, to leave room for the rest.
fn roll_in(edit cabin: Cabin, finish: Int, cabins_ahead: Int, is_delayed: Bool) {
  stop = finish + (420 - 100 * cabins_ahead) * px
  if cabin.x >= stop {
    cabin.park()
  } else {
    pace = if stop - cabin.x > 40 * px { Pace.cruise } else { Pace.linger }
    cabin.travel(pace, false, is_delayed: is_delayed)
  }
}
