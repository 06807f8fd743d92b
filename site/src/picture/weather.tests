import test_tabs
import ../rules/lines { px }
import ../rules/race { Race }
import ./chalk { Color, color_of }
import ./helpers { Replay, on_screen }

with test_tabs

// The stones in view that no cloud, cabin, caption or other stone could be hiding.
fn stones_in_the_open(race: Race) -> List<Stone> {
  race.stones.filter(stone => {
    5.0 < on_screen(race, stone.x, stone.depth).x < 995.0
      and stone.depth > -30 * px
      and race.cabins.all(it => (it.x - stone.x).abs() > (if it.stall > 0 { 150 } else { 70 }) * px)
      and race.stones.count(it => (it.x - stone.x).abs() + (it.depth - stone.depth).abs() < 9 * px)
        == 1
  })
}

fn expect_to_see(replay: Replay, stones: [Stone]) {
  expect not stones.is_empty()
  for stone in stones {
    point = on_screen(replay.race, stone.x, stone.depth)
    color = if stone.source is :roof(line) { color_of(line) } else { Color.white }
    expect replay.shows(point.x, point.y, color)
  }
}

fn spills_in_the_open(race: Race) -> List<Stone> {
  stones_in_the_open(race).filter(stone => stone.source != :sky)
}

test "each spilled stone is drawn where it is as it falls, in its cabin's color" {
  set_time_limit(5m)
  var replay = Replay(:hurry)
  replay.play_until(race => spills_in_the_open(race).size >= 10)
  for _ in 0..4 {
    expect_to_see(replay, spills_in_the_open(replay.race))
    replay.play_until(_ => true)
  }
}

test "each stone from the sky is drawn, under a cloud that's shaded where the storm is thick" {
  set_time_limit(5m)
  var replay = Replay(:cruise)
  replay.play_until(race => race.cabin(:red).x > 200 * px)
  expect_to_see(replay, stones_in_the_open(replay.race).filter(stone => stone.source == :sky))

  // The first storm is thick from 390 to 702.
  for (from, is_thick) in [(320, false), (390, true), (530, true), (682, true), (752, false)] {
    row = List.filled_by(20, i => on_screen(replay.race, (from + i) * px, -90 * px))
    expect row.any(point => replay.chalk_at(point.x, point.y, :white) > 0.3) == is_thick
  }
}
