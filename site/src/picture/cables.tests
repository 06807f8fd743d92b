import test_tabs
import ../rules/helpers { loaded }
import ../rules/lines { Line }
import ../rules/routes { Route }
import ./helpers as picture_helpers { Replay, on_screen }

type Load = Int where 0 <= it <= 100
type Place = Int where -300 * px <= it <= 20_000 * px

test "a cable passes through its cabin's grip, even between ticks" (
  line: Line,
  x: Place,
  load: Load,
) {
  var cabin = loaded(line, x, load)
  for _ in 0..90 { cabin.travel(:hurry, false) }
  for lag in [0.0, 0.5, 0.99] {
    grip = grip_of(cabin, lag)
    expect point_on_cable(cabin, lag, grip.x).y.is_near(grip.y, 0.2)
  }
}

test "each pylon's altitude is lower than the one before" (route: Route, seed: Int) {
  course = route.course(seed)
  for pylon in 1..=course.legs.size {
    expect 3600 < altitude(course, pylon) < altitude(course, pylon - 1) <= 4100
  }
}

// The commute drops 500 meters in 9,300 pixels, and has a pylon every 2,200.
test "each pylon's altitude is chalked on it, more faintly than an obstacle" with test_tabs {
  set_time_limit(5m)
  var replay = Replay(:hurry)
  for (x, text, other) in [(2200 * px, "3982 m", "3864 m"), (4400 * px, "3864 m", "3982 m")] {
    replay.play_until(race => {
      on_screen(race, x, 0).x < 900.0 and race.cabins.all(it => (it.x - x).abs() > 150 * px)
    })

    top = on_screen(replay.race, x, 112 * px)
    expect replay.reads(text, top, 18.0, :white, least: 0.3)
    expect not replay.reads(other, top, 18.0, :white, least: 0.3)
    expect not replay.reads(text, top, 18.0, :white, least: 0.75)
  }
}
