// Hailstones in the air. Every dot of hail in the picture is one of these. A roof gains one by
// being in its way, or else from the wind in `Race.blow_hail_in`.
import ./cabin { Cabin, Source, carried, floor_drop, half_width }
import ./lines { px }
import ./obstacle { Obstacle }
import ./swing { Tip }

const gravity = 22
pub const falling_speed = 540

pub const cloud_depth = -110 * px
pub const ground_depth = 540 * px

// A roof catches the stones that are up to this far below it. That's more than a stone can fall and
// a roof can rise in one tick, so none slips through.
const catching_reach = 16 * px

// A spill leaves its roof with up to this much more drift and fall than the least.
const drift_spread = 260
const fall_spread = 80

pub data Stone {
  x: Int,
  depth: Int,
  drift: Int = 0,
  fall: Int = falling_speed,
  source: Source = :sky,
  // The last tank, band or pitch that it has been straight above.
  last_over: Obstacle? = none,
}

pub fn Stone.moved(self) -> Stone {
  claim if @fall >= 0 {
    @depth < result.depth <= @depth + falling_speed and result.fall > 0
  }

  fall = min(@fall + gravity, falling_speed)
  Stone { ..self, x: @x + @drift, depth: @depth + fall, fall }
}

// A stone that has just slid off the low edge of a cabin's roof. It keeps the cabin's speed, so a
// lean aims it at whoever is just ahead or just behind.
pub fn spilled_from(cabin: Cabin, tick: Int) -> Stone {
  claim result.depth >= cabin.roof_depth() + catching_reach and result.fall >= 0
  claim result.depth <= cabin.depth() + floor_drop and (result.x - cabin.x).abs() == half_width
  claim result.source == :roof(cabin.line) and result.last_over is none

  lean: Tip = if cabin.swing.tilt > 0 { :forward } else { :back }
  drift = scatter(tick, Int(cabin.line), drift_spread)
  off_the_edge(cabin, lean, drift, scatter(tick, 7, fall_spread))
}

pub fn average_spill(cabin: Cabin, lean: Tip) -> Stone {
  off_the_edge(cabin, lean, drift_spread / 2, fall_spread / 2)
}

fn off_the_edge(cabin: Cabin, lean: Tip, drift: Int, fall: Int) -> Stone {
  Stone {
    x: cabin.x + lean.direction * half_width,
    depth: cabin.roof_depth() + catching_reach,
    drift: cabin.speed + lean.direction * (40 + drift),
    fall,
    source: :roof(cabin.line),
  }
}

// A cabin's own spill has already gone over its edge, even if the roof then sinks after it.
pub fn Stone.lands_on(self, cabin: Cabin) -> Bool {
  cabin.x - half_width <= @x <= cabin.x + half_width
    and 0 <= @depth - cabin.roof_depth() < catching_reach
    and cabin.has_room()
    and @source != :roof(cabin.line)
}

// Puts the stone on the highest roof that's in its way, and returns that cabin's position in the
// list.
pub fn Stone.land(self, edit cabins: List<Cabin>) -> Int? {
  claim (result is none) == (every cabin in old cabins { not @lands_on(cabin) })
  claim cabins.size == old cabins.size
  claim carried(cabins) == old carried(cabins) + (if result is none { 0 } else { 1 })
  claim if result is some(at) {
    0 <= at < cabins.size
      and @lands_on((old cabins)[at])
      and cabins[at].heap == (old cabins)[at].heap + [@source]
      and cabins[at].depth() > (old cabins)[at].depth()
  }

  // No stone passes through one roof to reach another.
  claim if result is some(at) {
    every other in old cabins {
      if @lands_on(other) { (old cabins)[at].roof_depth() <= other.roof_depth() }
    }
  }

  claim every at in 0..cabins.size { result == at or identical(cabins[at], (old cabins)[at]) }

  var highest: Int? = none
  for i, cabin in cabins {
    invariant if highest is some(best) { 0 <= best < i and @lands_on(cabins[best]) }
    invariant every done in 0..i {
      if @lands_on(cabins[done]) {
        highest is some(best) and cabins[best].roof_depth() <= cabins[done].roof_depth()
      }
    }

    if not @lands_on(cabin) { continue }
    if highest is some(other) and cabins[other].roof_depth() <= cabin.roof_depth() { continue }
    highest = i
  }

  at = try highest
  cabins[at].receive(@source)
  at
}

// A number below `limit` that looks random, but is always the same for the same `a` and `b`.
pub fn scatter(a: Int, b: Int, limit: Int) -> Int {
  require limit > 0
  claim 0 <= result < limit

  var mixed = u32.wrap(a) *% 0x9e3779b1 +% u32.wrap(b) *% 0x85ebca6b
  mixed = (mixed ^ (mixed >> 15)) *% 0x2c1b3c6d
  Int(mixed ^ (mixed >> 13)) % limit
}
