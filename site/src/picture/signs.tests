import test_tabs { css }
import ../rules/cabin { Controls }
import ../rules/helpers as rule_helpers { drop_on_roof, loaded, stones }
import ../rules/lines { px }
import ../rules/race { staged }
import ../rules/routes { Route }
import ./chalk { Color }
import ./helpers { Replay, autopilot, below_grip, expect_no_heap_hidden, marksman }

fn wears_sign(replay: Replay, line: Line, color: Color) -> Bool {
  replay.reads("minor", below_grip(replay.race, line, 111), 16.0, color)
    and replay.reads("delay", below_grip(replay.race, line, 133), 16.0, color)
}

fn shows_clock(replay: Replay, line: Line, text: Str, color: Color) -> Bool {
  top = below_grip(replay.race, line, 117)
  replay.reads(text, Point { x: top.x + 70.0, y: top.y }, 25.0, color)
}

test "a rival that you delay wears a red sign until the delay is over" with test_tabs {
  set_time_limit(5m)
  var replay = Replay(:cruise)
  replay.drive_until(marksman, race => not race.ledger.delays.is_empty())
  delay = copy replay.race.ledger.delays[0]
  expect delay.giver == :red and wears_sign(replay, delay.victim, :red)
  expect not shows_clock(replay, delay.victim, "2.0", :red) and expect_no_heap_hidden(replay) > 0

  replay.hold(Controls { pace: :linger })
  replay.play_until(race => race.tick >= delay.tick + 108)
  expect signs_in(replay.race, 0.0).size == 1
  replay.play_until(_ => true)
  expect signs_in(replay.race, 0.0).is_empty() and not wears_sign(replay, delay.victim, :red)
}

test "your own sign is in the giver's color, and counts down" with test_tabs {
  set_time_limit(5m)
  var replay = Replay(:cruise, route: :match_day)
  replay.drive_until(autopilot, race => race.ledger.delays.any(it => it.victim == :red))
  delay = copy replay.race.ledger.delays.last() else panic("there was one")
  expect (delay.giver, delay.tick) == (:green, 836)
  expect replay.tab.has_text(css(".notice"), "Don Fausto")
  for (tick, left) in [(852, "1.8"), (888, "1.2"), (924, "0.6")] {
    replay.drive_until(autopilot, race => race.tick == tick)
    expect wears_sign(replay, :red, :green) and shows_clock(replay, :red, left, :green)
  }
}

type Load = Int where 0 <= it <= 92
type Place = Int where -200 <= it <= 100

// Match Day's needle has both words, and starts at 9,960 pixels.
test "wherever delayed cabins are, their signs are clear of the guide's words and of each other" (
  places: [(Place, Load); 4],
) {
  cabins = Line.all.map(line => {
    (place, load) = places[Int(line)]
    loaded(line, (9960 + place) * px, load)
  })

  var race = staged(cabins, course: Route.match_day.course(0))
  for line in Line.all {
    drop_on_roof(edit race, line, stones(8, if line == :red { :blue } else { :red }))
  }

  _ = race.step([Controls {}; 4])
  var taken = guides.word_areas(race)
  expect taken.size == 2 and signs_in(race, 0.0).size == race.ledger.delays.size
  for sign in signs_in(race, 0.0) {
    expect not taken.any(
      other => other.overlaps(sign.area) or sign.strings.any(it => other.overlaps(it))
    )
    taken.push(sign.area)
  }
}
