// Where each stone of a heap sits on the roof.
import ../rules/cabin { Cabin, Source, capacity, sag_per_stone }
import ./chalk { Point }

pub const stone_radius = 2.4
const spacing = 5.2
const row_height = 4.5
const bottom_row = 15

// About how far a heap's rim is from the middles of its outer stones.
const rim_gap = 5.0

// Measured from the middle of the roof, and in the order that they fill, which keeps a mound's
// shape.
const seats: List<Point> = lay_out_seats()

fn lay_out_seats() -> List<Point> {
  var points = List<Point>()
  for row in 0..bottom_row {
    count = bottom_row - row
    for i in 0..count {
      x = (F64(i) - F64(count - 1) / 2.0) * spacing
      points.push(Point { x, y: -4.0 - F64(row) * row_height })
    }
  }

  points.sort_by(point => point.x * point.x / 60.0 - point.y)
  points.truncate(capacity)
  points
}

// One dot for each stone that weighs on the cabin.
pub fn dots(cabin: Cabin) -> List<(Point, Source)> {
  claim result.size * sag_per_stone == cabin.sag()

  List.filled_by(cabin.heap.size, i => (seats[i], cabin.heap[i]))
}

// The corners of a line that runs around a heap of `load` stones, and along the roof under it.
pub fn rim(load: Int) -> List<Point> {
  require 0 < load <= capacity

  var left = List<Point>(), right = List<Point>()
  for seat in seats[..load] {
    if left.find_where(end => end.y == seat.y) is some(row) {
      left[row].x = min(left[row].x, seat.x)
      right[row].x = max(right[row].x, seat.x)
    } else {
      left.push(seat)
      right.push(seat)
    }
  }

  slope_past(left, -1.0) + slope_past(right, 1.0).reversed()
}

// One side of a rim, from the roof up past the end of each row.
fn slope_past(ends: [Point], side: F64) -> List<Point> {
  foot = Point { x: ends[0].x + side * 1.3 * rim_gap, y: 0.0 }
  [foot] + ends.map(end => Point { x: end.x + side * 0.7 * rim_gap, y: end.y - rim_gap })
}

test "no stone of a full heap hides another" {
  expect seats.size == 100
  for i, seat in seats {
    expect seats[..i].all(other => (seat.x - other.x).hypot(seat.y - other.y) > 2.0 * stone_radius)
  }
}

test "each stone rests on the roof, or on two stones that came before it" {
  for i, seat in seats {
    below = seats[..i].count(other => other.y == seat.y + 4.5 and (other.x - seat.x).abs() < 3.0)
    expect seat.y == -4.0 or below == 2
  }
}

test "a rim goes around every stone of its heap, close to the top" {
  for load in 1..=capacity {
    corners = rim(load)
    for seat in seats[..load] {
      higher = corners.filter(it => it.y < seat.y - stone_radius)
      expect higher.any(it => it.x < seat.x - stone_radius)
      expect higher.any(it => it.x > seat.x + stone_radius)
    }

    expect corners.all(it => seats[..load].any(seat => (it.x - seat.x).hypot(it.y - seat.y) < 8.0))
  }
}
