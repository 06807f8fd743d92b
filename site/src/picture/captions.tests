import test_tabs
import ../rules/lines { Line, px }
import ./helpers { Replay, on_screen }

with test_tabs

// The depth of the player's cable, in pixels.
fn red_cable_at(race: Race, x: Int) -> F64 {
  red = race.cabin(:red)
  pull = max(1.0 - F64((x - red.x).abs()) / F64(900 * px), 0.0).pow(1.8)
  (F64(Line.red.rest_depth(x)) + F64(red.sag()) * pull) / F64(px)
}

// Counts red chalk among a guide's words and the rows from `top` to `bottom`, in pixels below the
// obstacle's edge. This leaves out the player's cable, and the end that its cabin stands over.
fn red_by_guide(replay: Replay, top: Int, bottom: Int) -> Int {
  obstacle = replay.race.course.next_obstacles(replay.race.cabin(:red).x)[0]
  var count = 0
  for x in obstacle.from - 122 * px..obstacle.from - 84 * px by 2 * px {
    for depth in obstacle.edge + top * px..obstacle.edge + bottom * px by 2 * px {
      is_cable = red_cable_at(replay.race, x).is_near(F64(depth / px), 5.0)
      if not is_cable and replay.is_bold(on_screen(replay.race, x, depth), [:red]) { count += 1 }
    }
  }

  count
}

test "a bump's noise is written above the guide's word, and not over it" {
  set_time_limit(5m)
  var replay = Replay(:hurry, route: :gran_poder)
  for (is_low, top) in [(false, 9), (true, -30)] {
    replay.play_until(race => {
      red = race.cabin(:red)
      obstacle = race.course.next_obstacles(red.x).first() else return false

      // Left to itself, the noise is about 90 pixels tall, and its middle is 36 above the grip.
      is_level = (red.depth() - 36 * px - obstacle.edge - top * px).abs() < 70 * px
      60 < red.stall < 100 and obstacle.kind.is_low == is_low and is_level
    })

    expect red_by_guide(replay, top, top + 22) == 0
    expect red_by_guide(replay, top - 60, top - 10) > 10
  }
}
