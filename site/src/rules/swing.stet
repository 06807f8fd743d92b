// How a cabin rocks under its hanger, and when that shakes a hailstone loose.

pub const degree = 1000

// `direction` is which way along the route it sends a spill.
pub table Lean | pull: Int    | direction: Int {
  back         | -20 * degree | -1
  upright      | 0            | 0
  forward      | 20 * degree  | 1
}

// A lean that tips the roof.
pub type Tip = Lean where it != :upright

pub const tips: [Tip; 2] = [:forward, :back]

// A positive tilt dips the front of the roof.
pub type Swing { pub readonly tilt: Int = 0, spin: Int = 0, slip: Int = 0 }
  claim @slip < 14 * degree

pub fn Swing.new() -> Swing { Swing {} }

// The cabin is within four degrees of upright, and isn't swinging fast enough to go further.
pub fn Swing.is_steady(self) -> Bool {
  -4 * degree <= @tilt <= 4 * degree
    and -650 <= @spin <= 650
    and (@tilt + 5 * @spin).abs() <= 4 * degree
}

// The cabin is a pendulum. It's well damped, so that almost any rhythm will rock it.
pub fn Swing.rock(edit self, lean: Lean) {
  @spin += (lean.pull - @tilt) / 40 - @spin / 6
  @tilt += @spin
}

// A tall heap slides at a slight tilt, but the last few stones need a proper swing.
fn sliding_tilt(load: Int) -> Int { 24 * degree - load * 120 }

// Returns true if a stone slides off a heap of `load` stones in this tick.
pub fn Swing.loosen(edit self, load: Int) -> Bool {
  jolt = @tilt.abs() + 12 * @spin.abs()
  @slip += max(jolt - sliding_tilt(load), 0)
  if @slip < 14 * degree { return false }
  @slip = 0
  true
}
