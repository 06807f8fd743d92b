// Delays: which spilled stones count against a cabin, and who has delayed whom.
import ./lines { Line, ticks_per_second }

// This many stones from one roof, within this many ticks, delay a cabin.
pub const stones_to_delay = 8
pub const counting_ticks = 60

pub const delay_ticks = 2 * ticks_per_second
const respite_ticks = 3 * ticks_per_second

// A spilled stone that counted.
pub data Hit { from: Line, onto: Line, tick: Int }

// `tick` is when the eighth stone landed. The delay begins in the next one.
pub data Delay { giver: Line, victim: Line, tick: Int }

// `hits` has only the stones that still count, and `delays` has the whole race's.
pub type Ledger { pub readonly hits: List<Hit> = [], pub readonly delays: List<Delay> = [] }
  // No cabin is delayed again until it has had its two seconds and three more, and so no delay is
  // in the list twice.
  claim every at, later in @delays {
    every earlier in @delays[..at] {
      earlier.victim != later.victim or later.tick - earlier.tick > 5 * 60
    }
  }

pub fn Ledger.new() -> Ledger { Ledger {} }

pub fn Ledger.tally(self, from: Line, onto: Line) -> Int {
  @hits.count(hit => hit.from == from and hit.onto == onto)
}

pub fn Ledger.caused_by(self, line: Line) -> Int { @delays.count(delay => delay.giver == line) }

// Between them, the four lines are credited with every delay just once.
pub proof fn credits_add_up(ledger: Ledger) {
  claim ledger.caused_by(:red)
      + ledger.caused_by(:yellow)
      + ledger.caused_by(:green)
      + ledger.caused_by(:blue)
    == ledger.delays.size
}

// The delay that slows this line's cabin in `tick`.
pub fn Ledger.slowing(self, line: Line, tick: Int) -> Delay? {
  @delays.first_where(delay => delay.victim == line and 0 < tick - delay.tick <= delay_ticks)
}

pub spec fn has_had_respite(delays: [Delay], line: Line, tick: Int) -> Bool {
  every delay in delays { delay.victim != line or tick - delay.tick > 5 * 60 }
}

// No stone counts on this line's cabin in `tick`, because of a delay or the respite after it.
pub fn Ledger.spares(self, line: Line, tick: Int) -> Bool {
  claim result == not has_had_respite(@delays, line, tick)

  @delays.any(delay => delay.victim == line and tick - delay.tick <= delay_ticks + respite_ticks)
}

pub spec fn has_eight(hits: [Hit], from: Line, onto: Line) -> Bool {
  hits.count(hit => hit.from == from and hit.onto == onto) >= 8
}

// The giver has eight stones against the victim, and no line that comes before it has.
pub spec fn has_earned(hits: [Hit], giver: Line, victim: Line) -> Bool {
  has_eight(hits, giver, victim) and every other: Line {
    Int(other) >= Int(giver) or not has_eight(hits, other, victim)
  }
}

// Takes the stones that count in this tick, delays each cabin that has eight of them from one roof,
// and returns those delays.
pub fn Ledger.judge(edit self, take hits: List<Hit>, tick: Int) -> List<Delay> {
  proved require every hit in hits { has_had_respite(@delays, hit.onto, tick) }
  claim @delays == old @delays + result and @hits == hits
  claim every delay: Delay {
    result.has(delay) == (delay.tick == tick and has_earned(@hits, delay.giver, delay.victim))
  }

  @hits = hits
  var fresh = List<Delay>()
  for at, victim in Line.all {
    invariant every delay in fresh {
      Int(delay.victim) < at and has_had_respite(@delays, delay.victim, tick)
    }

    invariant every i, later in fresh {
      every earlier in fresh[..i] { earlier.victim != later.victim }
    }

    invariant every delay: Delay {
      fresh.has(delay)
        == (Int(delay.victim) < at
          and delay.tick == tick
          and has_earned(@hits, delay.giver, delay.victim))
    }

    giver = Line.all.first_where(line => @tally(line, victim) >= stones_to_delay) else continue
    fresh.push(Delay { giver, victim, tick })
  }

  @delays.extend(fresh)
  fresh
}
