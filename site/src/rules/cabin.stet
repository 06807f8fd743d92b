// One cabin: its heap, the sag that follows from the heap, and how it moves along its cable.
import ./lines { Line, px }
import ./swing { Lean, Swing }

// The most hailstones that a roof can hold.
pub const capacity = 100
pub const sag_per_stone = 250

pub const half_width = 39 * px

// How far the roof and the floor are below the cable.
pub const roof_drop = 58 * px
pub const floor_drop = 120 * px

// A bump stops a cabin for this many ticks, and then it scrapes past at this speed.
pub const stall_ticks = 120
const scraping_speed = 125

// The fastest that a delayed cabin can go.
const delayed_speed = Pace.cruise.speed / 2

const acceleration = 7
const braking = 18

pub table Pace | speed: Int {
  linger       | 50
  cruise       | 340
  hurry        | 580
  stop         | 0
}

pub data Controls { pace: Pace = :cruise, lean: Lean = :upright }

// Where a hailstone last came from.
pub type Source = sky | roof(Line)

// A cabin has no height of its own. That's always worked out from the heap.
pub type Cabin {
  pub readonly line: Line,
  pub readonly x: Int,
  pub readonly speed: Int = 0,
  pub readonly swing: Swing = Swing(),
  pub readonly heap: List<Source> = [],
  pub readonly bumps: Int = 0,
  pub readonly stall: Int = 0,
  // It spent the last tick standing after a bump, even if that tick ran its stall down to zero.
  pub readonly was_stalled: Bool = false,
}
  claim @heap.size <= capacity
  // What a cabin spills never lands back on its own roof.
  claim every source in @heap { source != :roof(@line) }
  claim 0 <= @speed <= Pace.hurry.speed
  claim 0 <= @stall <= stall_ticks
  claim @stall == 0 or @speed == 0

pub fn Cabin.new(line: Line, x: Int) -> Cabin { Cabin { line, x } }

pub fn Cabin.load(self) -> Int { @heap.size }

pub spec fn carried(cabins: [Cabin]) -> Int { cabins.sum(cabin => cabin.heap.size) }

pub spec fn Cabin.differs_only_in_heap(self, other: Cabin) -> Bool {
  identical(self, Cabin { ..other, heap: @heap })
}

pub spec fn Cabin.is_just_bumped(self, was: Cabin) -> Bool {
  @bumps == was.bumps + 1
    and identical(self, Cabin { ..was, speed: 0, stall: 2 * 60, bumps: @bumps })
}

pub fn Cabin.sag(self) -> Int { @load() * sag_per_stone }

// The depth at which the cabin grips its cable.
pub fn Cabin.depth(self) -> Int {
  claim result - @line.rest_depth(@x) == @heap.size * sag_per_stone

  @line.rest_depth(@x) + @sag()
}

pub fn Cabin.roof_depth(self) -> Int { @depth() + roof_drop }

pub fn Cabin.is_lingering(self) -> Bool { @speed <= Pace.linger.speed }

pub fn Cabin.has_room(self) -> Bool { @load() < capacity }

pub fn Cabin.receive(edit self, source: Source) {
  require @has_room()
  proved require source != :roof(@line)
  claim @heap == old @heap + [source]
  claim @depth() == old @depth() + sag_per_stone
  claim identical(self, Cabin { ..old self, heap: @heap })

  @heap.push(source)
}

// Rocks for one tick, and returns true if a stone left the roof.
pub fn Cabin.rock(edit self, lean: Lean) -> Bool {
  claim @load() == old @load() - (if result { 1 } else { 0 })
  claim @depth() == old @depth() - (if result { sag_per_stone } else { 0 })
  claim identical(self, Cabin { ..old self, heap: @heap, swing: @swing })
  claim if lean == :upright and old @swing.is_steady() { @swing.is_steady() and not result }

  @swing.rock(lean)
  @swing.loosen(@heap.size) and @heap.pop() is not none
}

// Moves along the cable for one tick.
pub fn Cabin.travel(edit self, pace: Pace, is_scraping: Bool, is_delayed: Bool = false) {
  // Only its driver can hold a cabin for good. Otherwise its stall runs down, or it gains ground.
  claim if old @stall > 0 {
    @stall == old @stall - 1 and @x == old @x
  } else {
    @stall == 0 and (@x > old @x or (pace == :stop and @x == old @x))
  }

  claim identical(self, Cabin {
    ..old self,
    x: @x,
    speed: @speed,
    stall: @stall,
    was_stalled: old @stall > 0,
  })

  @was_stalled = @stall > 0
  if @was_stalled {
    @stall -= 1
    return
  }

  var wanted = pace.speed
  if is_scraping { wanted = min(wanted, scraping_speed) }
  if is_delayed { wanted = min(wanted, delayed_speed) }
  @speed = wanted.clamp(@speed - braking, @speed + acceleration)
  @x += @speed
}

pub fn Cabin.park(edit self) { @speed = 0 }

pub fn Cabin.bump(edit self) {
  // A bump costs time and dignity. It takes no hail and no ground.
  claim identical(self, Cabin { ..old self, speed: 0, stall: stall_ticks, bumps: @bumps })
  claim @bumps == old @bumps + 1

  @speed = 0
  @stall = stall_ticks
  @bumps += 1
}
