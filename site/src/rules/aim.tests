import ./advice { describe }
import ./announcer { Announcer }
import ./cabin { Controls, Pace }
import ./course { Course }
import ./helpers { course_of, drop_on_roof, loaded, passing, stones }
import ./lines { px }
import ./race { Event, add_stone, staged }
import ./routes { Route }
import ./swing { Lean }

// Here the cables are in the same order as at the station, and the sky is open for a long way.
const start = -8800 * px

const at_yellow = Aim { target: :yellow, lean: :forward }

fn cruising(line: Line, ahead: Int, load: Int) -> Cabin {
  passing(line, start + ahead * px, load, :cruise)
}

fn chase(load: Int, rival_load: Int, ahead: Int = 80) -> Race {
  staged([cruising(:red, 0, load), cruising(:yellow, ahead, rival_load)])
}

test "red holds forward over the ringed cabin, which is delayed within a second" {
  var race = chase(50, 60), announcer = Announcer(0), tallies = Set<Int>()
  expect (race.cabin(:yellow).roof_depth() - race.cabin(:red).roof_depth()) / px == 50
  expect aims(race) == [at_yellow]
  while race.ledger.delays.is_empty() {
    tallies.add(race.ledger.tally(:red, :yellow))
    events = race.step([Controls { lean: :forward }, Controls {}, Controls {}, Controls {}])
    _ = announcer.listen(events, false)
    expect race.tick <= 60
  }

  expect tallies.size > 4 and aims(race) == [] and announcer.words.contains("Doña Remedios")
  expect race.ledger.slowing(:yellow, race.tick + 1)?.giver == :red
  expect Line.all.map(line => race.ledger.caused_by(line)) == [1, 0, 0, 0]
}

test "a good tip on the way to the finish wins a place" {
  for (lean, place) in [(Lean.upright, 2), (Lean.forward, 1)] {
    var race = staged([passing(:red, 0, 50, :hurry), passing(:yellow, 80 * px, 60, :hurry)])
    hurry = Controls { pace: :hurry }
    while race.arrival_tick(:red) is none {
      _ = race.step([Controls { ..hurry, lean }, hurry, hurry, hurry])
    }

    expect race.place(:red) == place
  }
}

// There's no ring on a roof that's full, higher or out of reach, or with fewer than 22 to tip.
expect aims(chase(90, 99)) == [at_yellow] and aims(chase(90, 100)) == []
expect aims(chase(50, 30)) == [] and aims(chase(50, 59, ahead: 120)) == []
expect aims(chase(22, 31)) == [at_yellow] and aims(chase(21, 31)) == []

// Red is at `x`, and yellow is where a forward tip would land.
fn chase_on(course: Course, x: Int, load: Int) -> Race {
  staged(
    [passing(:red, x * px, load, :cruise), passing(:yellow, (x + 80) * px, load + 10, :cruise)],
    course: course,
  )
}

fn gauge(race: Race) -> Text? { describe(try race.course.outlook(race.cabin(:red))?.loads) }

test "while the gauge asks for a least load, a ring takes twenty stones more than that" {
  needle = course_of(:needle(:laundry), 0)
  for (course, x, words, needed) in [
    (Route.commute.course(0), 100, "at least 50", 70),
    (needle, 100, "50 to 72", 70),
    (Route.commute.course(0), 1400, "at most 44", 22),
  ] {
    expect gauge(chase_on(course, x, needed)) == words
    expect aims(chase_on(course, x, needed)) == [at_yellow]
    expect aims(chase_on(course, x, needed - 1)) == []
  }
}

test "while the gauge asks for no least load, a ring takes 22 stones" {
  for (load, rings) in [(8, 0), (21, 0), (22, 1)] {
    race = chase_on(Route.commute.course(0), 1400, load)
    expect gauge(race) == "at most 44" and target_on(race, :forward) == :yellow
    expect aims(race).size == rings
  }
}

test "one held lean spills eight stones of 22 and seven of 21, which count with or without a ring" {
  for (load, lost, rings) in [(21, 7, 0), (22, 8, 1)] {
    var race = chase(load, load + 10), showers = 0
    expect aims(race).size == rings
    for _ in 0..60 {
      events = race.step([Controls { lean: :forward }, Controls {}, Controls {}, Controls {}])
      showers += events.count(event => event is :showered(:red, :yellow))
    }

    // An eighth stone turns the tally into a delay.
    expect race.cabin(:red).load() == load - lost and showers == lost
    expect (race.ledger.tally(:red, :yellow), race.ledger.caused_by(:red))
      == (if lost == 7 { (7, 0) } else { (0, 1) })
  }
}

// Rocking leaves the next stone partly loosened, and the cabin a hair off upright.
test "under a ring, a held lean spills eight in a second, whatever rocking came before" (
  earlier: List<Lean>,
) {
  var red = cruising(:red, 0, 0), rings = 0
  for lean in earlier {
    for _ in 0..9 { _ = red.rock(lean) }
  }

  for _ in 0..120 { _ = red.rock(:upright) }
  for load in 1..=100 {
    red.receive(:sky)
    for lean in tips {
      if aims(staged([red, cruising(:yellow, lean.direction * 80, min(load + 10, 99))]))
          .is_empty() {
        continue
      }

      var leaning = copy red
      for _ in 0..60 { _ = leaning.rock(lean) }
      expect load - leaning.load() >= 8
      rings += 1
    }
  }

  expect rings > 100
}

test "a tip with no ring still delays a rival" {
  var race = chase_on(Route.commute.course(0), -200, 60)
  for _ in 0..60 {
    expect aims(race) == []
    _ = race.step([Controls { lean: :forward }, Controls {}, Controls {}, Controls {}])
  }

  expect race.ledger.slowing(:yellow, race.tick)?.giver == :red
}

test "each lean has its own ring" {
  race = staged([cruising(:red, 0, 50), cruising(:yellow, 80, 59), cruising(:blue, -80, 55)])
  expect aims(race) == [at_yellow, Aim { target: :blue, lean: :back }]
}

test "the ring goes to the higher of two roofs, unless that's full" {
  for (yellow, green, target) in [(75, 99, Line.yellow), (99, 70, :green), (100, 99, :green)] {
    race =
      staged([cruising(:red, 0, 65), cruising(:yellow, 80, yellow), cruising(:green, 80, green)])
    expect aims(race) == [Aim { target, lean: :forward }]
  }
}

test "a standing cabin has no ring, and shelters the one below it" {
  var yellow = loaded(:yellow, start + 110 * px, 59)
  (red, green) = (cruising(:red, 0, 50), cruising(:green, 80, 70))
  expect aims(staged([red, green])) == [Aim { target: :green, lean: :forward }]
  expect aims(staged([red, green, yellow])) == [at_yellow]
  yellow.bump()
  expect aims(staged([red, green, yellow])) == []
}

test "there's no ring if either cabin would have arrived before the stone lands" {
  for (red, yellow, is_ringed) in [(350, 430, true), (380, 460, false), (460, 380, false)] {
    race =
      staged([passing(:red, red * px, 50, :cruise), passing(:yellow, yellow * px, 56, :cruise)])
    expect aims(race).size == (if is_ringed { 1 } else { 0 })
  }
}

test "the ring comes back for the first stone that would land after the respite" {
  var race = chase(50, 51)
  drop_on_roof(edit race, :yellow, stones(8, :blue))

  // Lingering keeps them together. The stone takes 16 ticks to fall, and the respite ends at 301.
  while race.tick < 320 {
    _ = race.step([Controls { pace: :linger }; 4])
    expect aims(race) == (if race.tick + 16 > 301 { [at_yellow] } else { [] })
  }
}

// Whether a real race lands an average stone on yellow, if it's `nudge` from where red would tip
// it.
fn really_lands(take race: Race, lean: Tip, paces: [Pace], nudge: Int) -> Bool {
  red = copy race.cabin(:red)
  stone = Stone {
    x: red.x + red.speed + lean.direction * 39 * px + nudge,
    depth: red.roof_depth() + 16 * px,
    drift: red.speed + lean.direction * 170,
    fall: 40,
    source: :roof(:red),
  }

  add_stone(edit race, stone)
  controls = [Controls { pace: paces[0] }, Controls { pace: paces[1] }, Controls {}, Controls {}]
  while not race.stones.is_empty() { _ = race.step(controls) }
  race.ledger.tally(:red, :yellow) == 1
}

type Load = Int where 0 <= it <= 100

// A real cable rises or falls a little, so this leaves out stones that graze the edge of the roof.
test "at any speeds, the ring agrees with what a real race does with an average stone" (
  pace: Pace,
  rival_pace: Pace,
  rival_load: Load,
) {
  set_time_limit(5m)
  for ahead in -300..=300 by 30 {
    race = staged([
      passing(:red, start, 22, pace),
      passing(:yellow, start + ahead * px, rival_load, rival_pace),
    ])

    for lean in tips {
      outcomes = [-8 * px, 8 * px].map(nudge => really_lands(race, lean, [pace, rival_pace], nudge))
      expect outcomes.has(aims(race).has(Aim { target: :yellow, lean }))
    }
  }
}
