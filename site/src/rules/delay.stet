// Delays: which spilled stones count against a cabin, and who has delayed whom.
import ./lines { Line, ticks_per_second }

// This many stones from one roof, within this many ticks, delay a cabin.
pub const stones_to_delay = 8
const counting_ticks = 60

pub const delay_ticks = 2 * ticks_per_second
const respite_ticks = 3 * ticks_per_second

// A spilled stone that counted.
pub data Hit { from: Line, onto: Line, tick: Int }

// `tick` is when the eighth stone landed. The delay begins in the next one.
pub data Delay { giver: Line, victim: Line, tick: Int }

// `hits` has only the stones that still count, and `delays` has the whole race's.
pub type Ledger { pub readonly hits: List<Hit> = [], pub readonly delays: List<Delay> = [] }

pub fn Ledger.new() -> Ledger { Ledger {} }

pub fn Ledger.tally(self, from: Line, onto: Line) -> Int {
  @hits.count(hit => hit.from == from and hit.onto == onto)
}

pub fn Ledger.caused_by(self, line: Line) -> Int { @delays.count(delay => delay.giver == line) }

// The delay that slows this line's cabin in `tick`.
pub fn Ledger.slowing(self, line: Line, tick: Int) -> Delay? {
  @delays.first_where(delay => delay.victim == line and 0 < tick - delay.tick <= delay_ticks)
}

// No stone counts on this line's cabin in `tick`, because of a delay or the respite after it.
pub fn Ledger.spares(self, line: Line, tick: Int) -> Bool {
  @delays.any(delay => delay.victim == line and tick - delay.tick <= delay_ticks + respite_ticks)
}

// Adds the stones that have just landed, and drops all that don't count in this tick. `racing` has
// the cabins that haven't arrived, and `moving` has those of them that aren't standing.
pub fn Ledger.count(edit self, landed: [Hit], tick: Int, racing: [Line], moving: [Line]) {
  spared = Line.all.filter(line => @spares(line, tick))
  @hits.extend(landed)
  @hits.retain(hit => {
    tick - hit.tick < counting_ticks
      and racing.has(hit.from)
      and moving.has(hit.onto)
      and not spared.has(hit.onto)
  })
}

// Delays each cabin that has eight stones against it from one roof, and returns those delays.
pub fn Ledger.judge(edit self, tick: Int) -> List<Delay> {
  var fresh = List<Delay>()
  for victim in Line.all {
    giver = Line.all.first_where(line => @tally(line, victim) >= stones_to_delay) else continue
    fresh.push(Delay { giver, victim, tick })
  }

  @delays.extend(fresh)
  fresh
}
