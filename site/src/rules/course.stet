// A course is a row of legs from El Alto to the bottom station.
import ./cabin { Cabin, capacity }
import ./hail { Stone }
import ./leg { Layout, Leg, Severity, stands_under }
import ./lines { px, span }
import ./obstacle { Kind, Loads, Obstacle, safe_loads_are_safe, touches }

// The clear run from the last pylon to the finish.
const home_straight = 500 * px

// How far a tank's lid is below its edge, and how far the water, the stage and the pitch are.
const lid_drop = 12 * px
const surface_drop = 50 * px

pub type Course { pub readonly legs: List<Leg> = [] }
  claim every i in 0..@legs.size { @legs[i].start == i * span }

pub fn Course.new() -> Course { Course {} }

pub fn Course.add(edit self, layout: Layout, severity: Severity) {
  @legs.push(Leg(@legs.size * span, layout, severity))
}

pub fn Course.finish(self) -> Int { @legs.size * span + home_straight }

pub fn Course.leg_at(self, x: Int) -> read Leg? { @legs.get(x.floor_div(span)) }

pub spec fn Course.has(self, obstacle: Obstacle) -> Bool {
  any leg in @legs { leg.obstacles.has(obstacle) }
}

// The obstacle that the cabin is touching. There's never more than one.
pub fn Course.blocker(self, cabin: Cabin) -> Obstacle? {
  claim if result is some(obstacle) { @has(obstacle) and touches(cabin, obstacle) }
  claim every leg in @legs {
    every obstacle in leg.obstacles {
      if touches(cabin, obstacle) { result == obstacle }
    }
  }

  leg = try @leg_at(cabin.x)
  leg.obstacles.first_where(obstacle => obstacle.blocks(cabin))
}

// The cabin is lingering in the thick of a storm that comes before a low passage.
pub fn Course.is_loading(self, cabin: Cabin) -> Bool {
  claim result
    == (cabin.is_lingering() and any leg in @legs {
      leg.has_low_passage() and leg.storm.from <= cabin.x < leg.storm.to()
    })

  leg = @leg_at(cabin.x) else return false
  cabin.is_lingering() and leg.storm.from <= cabin.x < leg.storm.to() and leg.has_low_passage()
}

// The water, the stage and the pitch are about a person's height below the top of their obstacle.
pub spec fn has_run_into(stone: Stone, obstacle: Obstacle) -> Bool {
  obstacle.kind is :tank | :band | :football
    and 0 <= stone.x - obstacle.from <= obstacle.kind.width
    and stone.depth - obstacle.edge > 50 * px
}

// The tank, stage or pitch that stops a stone, whether it came from above or from the side.
pub fn Course.landing_place(self, stone: Stone) -> Kind? {
  // No hail falls through one of them, and none stops anywhere else.
  claim (result is none) == every leg in @legs {
    every obstacle in leg.obstacles { not has_run_into(stone, obstacle) }
  }

  claim if result is some(kind) {
    any leg in @legs {
      any obstacle in leg.obstacles { obstacle.kind == kind and has_run_into(stone, obstacle) }
    }
  }

  leg = try @leg_at(stone.x)
  leg.obstacles.first_where(it => {
    not it.kind.is_low and it.spans(stone.x) and stone.depth > it.edge + surface_drop
  })?.kind
}

// The stone is no lower than the lid, the stage or the pitch, and its next move is in line with it.
pub spec fn passes_over(stone: Stone, obstacle: Obstacle) -> Bool {
  0 <= stone.x + stone.drift - obstacle.from <= obstacle.kind.width and match obstacle.kind {
    :tank => stone.depth - obstacle.edge <= 12 * px
    :band | :football => stone.depth - obstacle.edge <= 50 * px
    else => false
  }
}

// The tank, band or pitch that a stone passes over in its next move.
pub fn Course.top_below(self, stone: Stone) -> Obstacle? {
  claim if result is some(obstacle) { @has(obstacle) and passes_over(stone, obstacle) }
  claim every leg in @legs {
    every obstacle in leg.obstacles {
      if passes_over(stone, obstacle) { result == obstacle }
    }
  }

  x = stone.x + stone.drift
  leg = try @leg_at(x)
  leg.obstacles.first_where(it => {
    top = it.edge + (if it.kind == :tank { lid_drop } else { surface_drop })
    not it.kind.is_low and it.spans(x) and stone.depth <= top
  })
}

// The first obstacle that a cabin at `x` hasn't left behind, and then any that stands under it.
pub fn Course.next_obstacles(self, x: Int) -> List<Obstacle> {
  claim every obstacle in result {
    @has(obstacle) and (obstacle == result[0] or stands_under(obstacle, result[0]))
  }

  claim every leg in @legs {
    every obstacle in leg.obstacles {
      if obstacle.entry() <= x <= obstacle.exit() { result.has(obstacle) }
    }
  }

  for leg in @legs {
    next = leg.obstacles.first_where(obstacle => obstacle.exit() >= x) else continue
    return leg.obstacles.filter(obstacle => next.from <= obstacle.from <= next.to())
  }

  []
}

// The next obstacle, and the loads that get a cabin past it and whatever stands under it.
pub data Outlook { obstacle: Obstacle, loads: Loads }

pub fn Course.outlook(self, cabin: Cabin) -> Outlook? {
  // Some load always gets the cabin past, and while it carries one it touches nothing at all.
  claim if result is some(outlook) { 0 <= outlook.loads.least <= outlook.loads.most <= capacity }
  claim if (result?.loads else Loads {}).has(cabin.load()) { @blocker(cabin) is none }

  ahead = @next_obstacles(cabin.x)
  var loads = Loads {}
  for at, obstacle in ahead {
    invariant 0 <= loads.least <= loads.most <= capacity
    invariant if at == 0 {
      loads == Loads {}
    } else {
      loads.least == ahead[0].least_load(cabin.line)
    }

    invariant if loads.has(cabin.load()) {
      every done in ahead[..at] { not touches(cabin, done) }
    }

    safe = obstacle.safe_loads(cabin.line)
    prove if safe.has(cabin.load()) { not touches(cabin, obstacle) } by {
      safe_loads_are_safe(obstacle, cabin)
    }

    loads = loads.shared_with(safe)
  }

  Outlook { obstacle: try ahead.first(), loads }
}
