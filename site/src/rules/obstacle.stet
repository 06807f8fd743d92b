// The things that a cabin has to pass under or over, and the loads with which it can.
import ./cabin { Cabin, capacity, floor_drop, half_width, sag_per_stone }
import ./lines { Line, px, span }

// A low passage is something to dip under.
pub table Kind | is_low: Bool | width: Int | title: Str {
  laundry      | true         | 170 * px   | "the laundry"
  wires        | true         | 170 * px   | "the telephone wires"
  purple_line  | true         | 190 * px   | "the Purple Line"
  tank         | false        | 110 * px   | "the water tank"
  band         | false        | 240 * px   | "the brass band"
  football     | false        | 380 * px   | "the football match"
}

// `edge` is the depth of a low passage's underside, or of the top of anything else.
pub data Obstacle { kind: Kind, from: Int, edge: Int }

pub fn Obstacle.to(self) -> Int { @from + @kind.width }

pub fn Obstacle.spans(self, x: Int) -> Bool { @from <= x <= @to() }

// The first and the last place at which a cabin is level with it.
pub fn Obstacle.entry(self) -> Int { @from - half_width }
pub fn Obstacle.exit(self) -> Int { @to() + half_width }

// Some of the cabin, from its grip to its floor, is inside the obstacle.
pub spec fn touches(cabin: Cabin, obstacle: Obstacle) -> Bool {
  grip = cabin.line.rest_depth(cabin.x) + cabin.heap.size * sag_per_stone
  cabin.x + half_width >= obstacle.from
    and cabin.x - half_width <= obstacle.from + obstacle.kind.width
    and if obstacle.kind.is_low { grip < obstacle.edge } else { grip + floor_drop > obstacle.edge }
}

pub fn Obstacle.blocks(self, cabin: Cabin) -> Bool {
  claim result == touches(cabin, self)

  if not (@entry() <= cabin.x <= @exit()) { return false }
  if @kind.is_low { cabin.depth() < @edge } else { cabin.depth() + floor_drop > @edge }
}

// The loads from `least` to `most`, with both included.
pub data Loads { least: Int = 0, most: Int = capacity }

pub fn Loads.has(self, load: Int) -> Bool { @least <= load <= @most }

pub fn Loads.has_ceiling(self) -> Bool { @most < capacity }

pub fn Loads.shared_with(self, other: Loads) -> Loads {
  Loads { least: max(@least, other.least), most: min(@most, other.most) }
}

pub spec fn Obstacle.least_load(self, line: Line) -> Int {
  highest = min(line.rest_depth(@entry()), line.rest_depth(@exit()))
  if @kind.is_low { max((@edge - highest).ceil_div(sag_per_stone), 0) } else { 0 }
}

// The loads that take a cabin on `line` all the way past. A cable is straight between two pylons,
// so the worst place is at one end.
pub fn Obstacle.safe_loads(self, line: Line) -> Loads {
  claim result.least == @least_load(line)

  at_entry = line.rest_depth(@entry())
  at_exit = line.rest_depth(@exit())
  if @kind.is_low {
    Loads { least: max((@edge - min(at_entry, at_exit)).ceil_div(sag_per_stone), 0) }
  } else {
    room = @edge - floor_drop - max(at_entry, at_exit)
    Loads { most: min(room.floor_div(sag_per_stone), capacity) }
  }
}

// A cabin that carries a safe load doesn't touch the obstacle.
pub proof fn safe_loads_are_safe(obstacle: Obstacle, cabin: Cabin) {
  require obstacle.entry().floor_div(span) == obstacle.exit().floor_div(span)
  require obstacle.safe_loads(cabin.line).has(cabin.load())
  claim not obstacle.blocks(cabin)
}
