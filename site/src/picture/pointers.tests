import test_tabs
import ../rules/cabin { Controls }
import ../rules/lines { Line, px }
import ../rules/race { Race }
import ./helpers { Replay, on_screen }

with test_tabs

fn lead_of(race: Race, line: Line) -> Int { (race.cabin(line).x - race.cabin(:red).x) / px }

// Looks near an edge for a solid patch of the rival's color, level with its roof. `edge` is how far
// ahead of the player that edge is.
fn is_marked(replay: Replay, line: Line, edge: Int) -> Bool {
  (race, inward) = (replay.race, if edge < 0 { 1 } else { -1 })
  [28, 45, 62].any(inset => {
    x = race.cabin(:red).x + (edge + inward * inset) * px
    roof = on_screen(race, x, race.cabin(line).roof_depth())
    [-5.0, 0.0, 5.0].all(down => replay.shows(roof.x, roof.y + down, color_of(line)))
  })
}

test "on an upright phone, a rival 300 pixels behind is marked at the left until it's in view" {
  set_time_limit(5m)
  var replay = Replay(:hurry)
  replay.resize(390, 800, pixel_ratio: 3.0)
  replay.play_until(race => lead_of(race, :yellow) <= -300)
  expect is_marked(replay, :yellow, -130) and not is_marked(replay, :yellow, 570)

  replay.hold(Controls { pace: :linger })
  replay.play_until(race => lead_of(race, :yellow) > -230)
  expect is_marked(replay, :yellow, -130)
  replay.play_until(race => lead_of(race, :yellow) > -20)
  expect not is_marked(replay, :yellow, -130)
}

test "in any window, each rival that's off the screen has its own mark, however far away it is" {
  set_time_limit(5m)
  (width, height, left, right) =
    each((390, 800, -130, 570), (640, 360, -462, 1067), (1000, 860, -250, 750))
  rivals = [Line.yellow, :green, :blue]
  var replay = Replay(:linger)
  replay.play_until(race => race.tick == 1200)
  replay.resize(width, height, pixel_ratio: 2.0)
  replay.play_until(race => rivals.all(line => lead_of(race, line) > 2000))
  expect rivals.all(line => is_marked(replay, line, right) and not is_marked(replay, line, left))
}
