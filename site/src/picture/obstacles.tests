import test_tabs
import ../rules/lines { px }
import ../rules/obstacle { Kind }
import ./helpers { Replay, on_screen }

with test_tabs

// It's among the player's next obstacles, and all in view with no cabin or falling stone in front.
// The marks for rivals that are off the screen take up the last 75 pixels.
fn is_in_plain_sight(race: Race, obstacle: Obstacle) -> Bool {
  (from, to) = (obstacle.from - 30 * px, obstacle.to() + 30 * px)
  is_hidden = on_screen(race, to, 0).x >= 925.0
    or race.cabins.any(it => from - 50 * px < it.x < to + 50 * px)
    or race.stones.any(it => from < it.x < to and (it.depth - obstacle.edge).abs() < 70 * px)
  not is_hidden and race.course.next_obstacles(race.cabin(:red).x).has(obstacle)
}

fn in_plain_sight(race: Race) -> Obstacle? {
  race.course.next_obstacles(race.cabin(:red).x).first_where(it => is_in_plain_sight(race, it))
}

// Looks for bold chalk in a row of pixels, which leaves out the city and the cables. The row is
// measured from where the obstacle begins, and `inside` is how far past its edge a cabin would be.
fn is_chalked(replay: Replay, obstacle: Obstacle, from: Int, to: Int, inside: Int) -> Bool {
  depth = obstacle.edge + (if obstacle.kind.is_low { -inside } else { inside }) * px
  for along in from..to by 2 {
    point = on_screen(replay.race, obstacle.from + along * px, depth)
    if replay.is_bold(point, [:white, :yellow, :blue, :purple, :brick]) { return true }
  }

  false
}

fn expect_drawn_where_it_bumps(replay: Replay, obstacle: Obstacle) {
  width = obstacle.kind.width / px

  // It comes up to its edge, and no further.
  expect [2, 4, 6, 8].any(inside => is_chalked(replay, obstacle, 0, width, inside))
  for outside in [6, 20, 50] { expect not is_chalked(replay, obstacle, 0, width, -outside) }

  // Wherever a cabin is, it has something to hit. A player's head is a little lower than a goal.
  nearby = List.filled_by(if obstacle.kind.is_low { 4 } else { 10 }, i => 2 + 2 * i)
  for from in 0..=width - 78 by 26 {
    expect nearby.any(inside => is_chalked(replay, obstacle, from, from + 78, inside))
  }

  // It fills its width, and no more.
  rows = [10, 20, 30, 40, 50, 62, 75, 92]
  for from in [0, width / 2 - 10, width - 18] {
    expect rows.any(inside => is_chalked(replay, obstacle, from, from + 20, inside))
  }

  for from in [-26, width + 18] {
    expect not rows.any(inside => is_chalked(replay, obstacle, from, from + 8, inside))
  }
}

// The last dash of the guide is level with the edge, and is green if the load is safe.
fn expect_guide_to(replay: Replay, obstacle: Obstacle) {
  dash = on_screen(replay.race, obstacle.from - 16 * px, obstacle.edge)
  is_safe = obstacle.safe_loads(:red).has(replay.race.cabin(:red).load())
  expect replay.shows(dash.x, dash.y, if is_safe { :green } else { :yellow })
}

test "each kind of obstacle is drawn where it bumps" {
  set_time_limit(5m)
  var replay = Replay(:cruise), unseen: List<Kind> = Kind.all
  while not unseen.is_empty() {
    replay.play_until(race => in_plain_sight(race) is some(next) and unseen.has(next.kind))
    obstacle = in_plain_sight(replay.race) else panic("there was one")
    expect_drawn_where_it_bumps(replay, obstacle)
    expect_guide_to(replay, obstacle)
    unseen.retain(kind => kind != obstacle.kind)
  }
}

test "the far end of the laundry hangs as low as it bumps" {
  set_time_limit(5m)
  var replay = Replay(:cruise)
  replay.play_until(race => in_plain_sight(race)?.kind == :laundry)
  laundry = in_plain_sight(replay.race) else panic("there was one")
  expect [2, 4, 6, 8].any(inside => is_chalked(replay, laundry, 110, 170, inside))
}

test "every obstacle on Match Day is drawn where it bumps, including all three of its needle" {
  set_time_limit(10m)
  var replay = Replay(:cruise, route: :match_day)
  legs = copy replay.race.course.legs
  expect legs[4].obstacles.map(it => it.kind) == [:laundry, :tank, :tank]
  for obstacle in legs.flat_map(leg => leg.obstacles) {
    replay.play_until(race => is_in_plain_sight(race, obstacle))
    expect_drawn_where_it_bumps(replay, obstacle)
  }
}
