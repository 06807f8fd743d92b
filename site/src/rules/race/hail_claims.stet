// What a tick of the race promises about hail. None of this runs.
part of race

// What became of one stone in a tick.
pub data Flight { from: Stone, to: Stone, fate: Fate }

pub spec fn keeps_hail_rules(before: Race, after: Race, events: [Event]) -> Bool {
  follows_every_stone(before, after)
    and every flight in after.flights { ends_fairly(before, after, flight) }
    and every flight in after.flights { never_slips_through(before, after, flight) }
    and every flight in after.flights { is_reported(flight, events) }
    and every event in events { is_no_false_alarm(event, after.flights) }
    and every flight in after.flights { remembers_tops(after.course, flight) }
    and every at in 0..after.cabins.size { accounts_for_heap(before, after, at) }
    and every at in 0..after.cabins.size { sheds_in_peace(before, after, at) }
    and every cabin in after.cabins {
      is_hailed_on(cabin.x, after.course, after.tick, followed(after.flights))
    }
}

// The tick followed every stone that was in the air, and those still falling are in the air now.
pub spec fn follows_every_stone(before: Race, after: Race) -> Bool {
  stones = followed(after.flights)
  stones.size >= before.stones.size
    and stones[..before.stones.size] == before.stones
    and after.stones == still_falling(after.flights)
}

pub spec fn followed(flights: [Flight]) -> [Stone] { flights.map(it => it.from) }

pub spec fn still_falling(flights: [Flight]) -> [Stone] {
  flights.filter(it => it.fate == :still_falling).map(it => it.to)
}

// If `x` is under a storm, then `stones` has all that the storm drops in this tick.
pub spec fn is_hailed_on(x: Int, course: Course, tick: Int, stones: [Stone]) -> Bool {
  every leg in course.legs {
    if leg.storm.from <= x < leg.storm.to() {
      every stone in leg.storm.stones_at(tick) { stones.has(stone) }
    }
  }
}

// The stone went down, and it stopped only if it came to a roof, an obstacle or the street. A roof
// rises by less than three pixels in a tick.
pub spec fn ends_fairly(before: Race, after: Race, flight: Flight) -> Bool {
  stone = flight.to
  is_one_step(flight) and match flight.fate {
    :caught(at) => 0 <= at < after.cabins.size
      and is_in_line_with(stone, after.cabins[at])
      and roof_of(before.cabins[at]) - 3 * px <= stone.depth < roof_of(after.cabins[at]) + 16 * px
    else => ends_off_the_roofs(after.course, flight)
  }
}

pub spec fn is_one_step(flight: Flight) -> Bool {
  0 < flight.to.depth - flight.from.depth <= falling_speed
    and flight.to.x == flight.from.x + flight.from.drift
    and flight.to.source == flight.from.source
}

pub spec fn ends_off_the_roofs(course: Course, flight: Flight) -> Bool {
  place = course.landing_place(flight.to)
  match flight.fate {
    :caught(_) => false
    :stopped_by(kind) => place == kind
    :reached_street => place is none and flight.to.depth >= ground_depth
    :still_falling => place is none and flight.to.depth < ground_depth
  }
}

// The stone began the tick above the cabin's roof, and ended it below.
pub spec fn crosses(flight: Flight, was: Cabin, now: Cabin) -> Bool {
  flight.from.depth < roof_of(was)
    and flight.to.depth >= roof_of(now)
    and is_in_line_with(flight.to, now)
}

// The roof has room, and isn't the one that the stone slid off.
pub spec fn can_take(cabin: Cabin, stone: Stone) -> Bool {
  cabin.heap.size < capacity and stone.source != :roof(cabin.line)
}

// If it crossed such a roof, then that roof caught it, or another that was in its way did.
pub spec fn never_slips_through(before: Race, after: Race, flight: Flight) -> Bool {
  every at, cabin in after.cabins {
    if crosses(flight, before.cabins[at], cabin) and can_take(cabin, flight.to) {
      flight.fate is :caught(_)
    }
  }
}

// A stone remembers the last top that it passed over, and nothing else.
pub spec fn remembers_tops(course: Course, flight: Flight) -> Bool {
  flight.to.last_over == match course.top_below(flight.from) {
    some(top) => some(top)
    none => flight.from.last_over
  }
}

// It has stayed within the width of something that it was above, so it didn't come in by the side.
pub spec fn came_from_above(stone: Stone) -> Bool {
  stone.last_over is some(top) and 0 <= stone.x - top.from <= top.kind.width
}

pub spec fn is_reported(flight: Flight, events: [Event]) -> Bool {
  match (flight.to.source, flight.fate) {
    (:roof(from), :stopped_by(kind)) => if came_from_above(flight.to) {
      events.has(:sprinkled(from, kind))
    }
    (:roof(from), :caught(at)) => every onto: Line {
      if Int(onto) == at { events.has(:showered(from, onto)) }
    }
    else => true
  }
}

// If it's reported that a spill landed on something, then one did come down on top of it.
pub spec fn is_no_false_alarm(event: Event, flights: [Flight]) -> Bool {
  if event is :sprinkled(from, kind) {
    any flight in flights {
      flight.to.source == :roof(from)
        and flight.fate == :stopped_by(kind)
        and came_from_above(flight.to)
    }
  }
}

// What the cabin has beyond what it had, less what it spilled, plus what it caught.
pub spec fn blown_onto(before: Race, after: Race, at: Int) -> Int {
  require 0 <= at < before.cabins.size

  (was, now) = (before.cabins[at], after.cabins[at])
  now.heap.size - (was.heap.size - spilled_by(before, after, was.line) + catches(after.flights, at))
}

// The only way to gain such a stone is to be loading, and short of one's share, on a beat.
pub spec fn accounts_for_heap(before: Race, after: Race, at: Int) -> Bool {
  require 0 <= at < before.cabins.size

  (now, blown_in) = (after.cabins[at], blown_onto(before, after, at))
  is_owed =
    is_beat(after.tick) and after.course.is_loading(now) and now.heap.size <= before.shares[at] + 1
  blown_in == 0 or (blown_in == 1 and is_owed)
}

// A cabin that's tilted or spilling gains only the stones that fall on it.
pub spec fn sheds_in_peace(before: Race, after: Race, at: Int) -> Bool {
  require 0 <= at < before.cabins.size

  now = after.cabins[at]
  if spilled_by(before, after, now.line) > 0 or now.swing.tilt.abs() > 4 * degree {
    blown_onto(before, after, at) == 0
  }
}

pub spec fn spilled_by(before: Race, after: Race, line: Line) -> Int {
  spills(followed(after.flights), line) - spills(before.stones, line)
}

pub spec fn spills(stones: [Stone], line: Line) -> Int {
  stones.count(it => it.source == :roof(line))
}

pub spec fn catches(flights: [Flight], at: Int) -> Int {
  flights.count(it => it.fate is :caught(catcher) and catcher == at)
}

pub spec fn roof_of(cabin: Cabin) -> Int {
  cabin.line.rest_depth(cabin.x) + cabin.heap.size * sag_per_stone + roof_drop
}

pub spec fn is_in_line_with(stone: Stone, cabin: Cabin) -> Bool {
  -half_width <= stone.x - cabin.x <= half_width
}

// The rest is for the proofs.

spec fn only_gains_hail(before: [Cabin], after: [Cabin]) -> Bool {
  after.size == before.size and every at, was in before {
    now = after[at]
    now.heap.size >= was.heap.size and now.differs_only_in_heap(was)
  }
}

// The same as ends_fairly and never_slips_through, for the part of a tick in which roofs only sink.
spec fn fell_fairly(course: Course, before: [Cabin], after: [Cabin], flight: Flight) -> Bool {
  stone = flight.to
  before.size == after.size
    and is_one_step(flight)
    and if flight.fate is :caught(at) {
      0 <= at < after.size
        and is_in_line_with(stone, after[at])
        and roof_of(before[at]) <= stone.depth < roof_of(after[at]) + 16 * px
    } else {
      ends_off_the_roofs(course, flight) and every i, cabin in after {
        if can_take(cabin, stone) and is_in_line_with(stone, cabin) {
          not (roof_of(cabin) <= stone.depth < roof_of(before[i]) + 16 * px)
        }
      }
    }
}
