import ../rules/helpers { loaded }
import ../rules/lines { Line }

type Load = Int where 0 <= it <= 100
type Place = Int where -300 * px <= it <= 20_000 * px

test "a cable passes through its cabin's grip, even between ticks" (
  line: Line,
  x: Place,
  load: Load,
) {
  var cabin = loaded(line, x, load)
  for _ in 0..90 { cabin.travel(:hurry, false) }
  for lag in [0.0, 0.5, 0.99] {
    grip = grip_of(cabin, lag)
    expect point_on_cable(cabin, lag, grip.x).y.is_near(grip.y, 0.2)
  }
}
