// Where each stone of a heap sits on the roof.
import ../rules/cabin { Cabin, Source, capacity, sag_per_stone }
import ./chalk { Point }

pub const stone_radius = 2.4
const spacing = 5.2
const row_height = 4.5
const bottom_row = 15

// Measured from the middle of the roof, and in the order that they fill, which keeps a mound's
// shape.
const seats: List<Point> = lay_out_seats()

fn lay_out_seats() -> List<Point> {
  var points = List<Point>()
  for row in 0..bottom_row {
    count = bottom_row - row
    for i in 0..count {
      x = (F64(i) - F64(count - 1) / 2.0) * spacing
      points.push(Point { x, y: -4.0 - F64(row) * row_height })
    }
  }

  points.sort_by(point => point.x * point.x / 60.0 - point.y)
  points.truncate(capacity)
  points
}

// One dot for each stone that weighs on the cabin.
pub fn dots(cabin: Cabin) -> List<(Point, Source)> {
  claim result.size * sag_per_stone == cabin.sag()

  List.filled_by(cabin.heap.size, i => (seats[i], cabin.heap[i]))
}

test "no stone of a full heap hides another" {
  expect seats.size == 100
  for i, seat in seats {
    expect seats[..i].all(other => (seat.x - other.x).hypot(seat.y - other.y) > 2.0 * stone_radius)
  }
}

test "each stone rests on the roof, or on two stones that came before it" {
  for i, seat in seats {
    below = seats[..i].count(other => other.y == seat.y + 4.5 and (other.x - seat.x).abs() < 3.0)
    expect seat.y == -4.0 or below == 2
  }
}
