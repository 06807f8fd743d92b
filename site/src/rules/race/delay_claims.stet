// What a tick of the race promises about delays. None of this runs. The numbers are written out, so
// that a slip in one of the code's can't change the promise too.
part of race

pub spec fn keeps_delay_rules(
  before: Race,
  after: Race,
  controls: [Controls],
  events: [Event],
) -> Bool {
  require controls.size == before.cabins.size

  counts_fairly(before, after)
    and delays_fairly(before, after)
    and reports_delays(before, after, events)
    and every at, wanted in controls { is_slowed_fairly(before, after, at, wanted, after.tick) }
}

// The spilled stones that really came down on a roof in these flights.
pub spec fn caught_spills(flights: [Flight], tick: Int) -> [Hit] {
  flights.flat_map(flight => match (flight.to.source, flight.fate) {
    (:roof(from), :caught(at)) if 0 <= at < 4 => [Hit { from, onto: Line.all[at], tick }]
    else => []
  })
}

pub spec fn is_racing(race: Race, line: Line) -> Bool {
  every arrival in race.arrivals { arrival.line != line }
}

// A stone counts for 60 ticks, while both cabins are racing. But it doesn't count on one that has
// stood after a bump in this tick, or whose last delay was given in the five seconds before it.
pub spec fn still_counts(before: Race, after: Race, hit: Hit) -> Bool {
  after.tick - hit.tick < 60
    and is_racing(after, hit.from)
    and is_racing(after, hit.onto)
    and not is_held_by_bump(before.cabins[Int(hit.onto)], after.cabins[Int(hit.onto)])
    and has_had_respite(before.ledger.delays, hit.onto, after.tick)
}

pub spec fn counts_fairly(before: Race, after: Race) -> Bool {
  candidates = before.ledger.hits + caught_spills(after.flights, after.tick)
  after.ledger.hits == candidates.filter(hit => still_counts(before, after, hit))
}

pub spec fn new_delays(before: Race, after: Race) -> [Delay] {
  after.ledger.delays[min(before.ledger.delays.size, after.ledger.delays.size)..]
}

// No delay is ever forgotten, and a tick adds just those that have been earned.
pub spec fn delays_fairly(before: Race, after: Race) -> Bool {
  after.ledger.delays == before.ledger.delays + new_delays(before, after) and every delay: Delay {
    new_delays(before, after).has(delay)
      == (delay.tick == after.tick and has_earned(after.ledger.hits, delay.giver, delay.victim))
  }
}

pub spec fn reports_delays(before: Race, after: Race, events: [Event]) -> Bool {
  every giver: Line {
    every victim: Line {
      events.has(:delayed(giver, victim))
        == new_delays(before, after).has(Delay { giver, victim, tick: after.tick })
    }
  }
}

// A racing cabin that isn't standing after a bump brakes by 18 or gains 7, toward the pace that
// it's asked for, which for Stop is rest. Only scraping and the 120 ticks of a delay hold it below
// that.
pub spec fn is_slowed_fairly(
  before: Race,
  after: Race,
  at: Int,
  controls: Controls,
  tick: Int,
) -> Bool {
  require 0 <= at < before.cabins.size

  (was, now) = (before.cabins[at], after.cabins[at])
  is_delayed = any delay in before.ledger.delays {
    delay.victim == was.line and 0 < tick - delay.tick <= 120
  }

  is_scraping = any leg in before.course.legs {
    any obstacle in leg.obstacles { touches(was, obstacle) }
  }

  limit = if is_scraping { 125 } else if is_delayed { 170 } else { 580 }
  if was.x < before.course.finish() {
    now.x == was.x + now.speed
      and if is_held_by_bump(was, now) {
        now.speed == 0
      } else if controls.pace == :stop {
        now.speed == max(was.speed - 18, 0)
      } else {
        now.speed == min(controls.pace.speed, limit).clamp(was.speed - 18, was.speed + 7)
      }
  }
}

// The rest is for the proofs.

spec fn showers(events: [Event], tick: Int) -> [Hit] {
  events.flat_map(event => match event {
    :showered(from, onto) => [Hit { from, onto, tick }]
    else => []
  })
}

// The same as still_counts, once the cabins have moved.
spec fn counts_now(race: Race, hit: Hit) -> Bool {
  race.tick - hit.tick < 60
    and is_racing(race, hit.from)
    and is_racing(race, hit.onto)
    and not race.cabins[Int(hit.onto)].was_stalled
    and has_had_respite(race.ledger.delays, hit.onto, race.tick)
}

// The events tell of just the spills that were caught, and each cabin knows if it has stood still.
spec fn is_ready_to_judge(before: Race, now: Race, events: [Event]) -> Bool {
  showers(events, now.tick) == caught_spills(now.flights, now.tick)
    and every hit: Hit { counts_now(now, hit) == still_counts(before, now, hit) }
}
