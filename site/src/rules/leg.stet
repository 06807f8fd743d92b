// The stretch of a course between two pylons: a storm, and then the obstacles that follow it.
import ./cabin { Cabin, capacity, floor_drop, sag_per_stone }
import ./lines { px, span, spread }
import ./obstacle { Kind, Obstacle }
import ./storm { Storm }

// From 0 for the gentlest leg to 100 for the hardest.
pub type Severity = Int where 0 <= it <= 100

pub type LowKind = Kind where it.is_low
pub type HighKind = Kind where not it.is_low

// In a dip, you load up to pass under one thing, and then unload to clear another. In a dash, the
// storm is only a nuisance. A needle is a dip with a water tank under the low passage.
pub type Layout = dip(LowKind, HighKind) | dash(HighKind) | needle(LowKind)

// The room to spare in the eye of a needle.
const needle_slack = 60 * px

pub type Leg {
  pub readonly start: Int,
  pub readonly storm: Storm,
  pub readonly obstacles: List<Obstacle>,
}
  claim @start + 300 * px <= @storm.from and @storm.to() < @start + span
  claim every obstacle in @obstacles {
    @storm.to() < obstacle.entry() and obstacle.exit() < @start + span
  }
  // The storm has enough hail for each low passage, and a roof can hold it.
  claim every low in @obstacles {
    if low.kind.is_low {
      low.edge <= min(@storm.sure_stones(), capacity) * sag_per_stone
    }
  }
  // An empty cabin clears everything else, even on the lowest cable.
  claim every high in @obstacles { high.kind.is_low or high.edge >= spread + floor_drop }
  // Nothing makes a cabin shed its hail before it's through a low passage.
  claim every low in @obstacles {
    every high in @obstacles {
      if low.kind.is_low and not high.kind.is_low {
        high.entry() > low.exit()
          or (high.from >= low.from and high.edge >= low.edge + floor_drop + needle_slack)
      }
    }
  }
  // The obstacles are in order and well apart, unless one stands wholly under a low passage.
  claim every at, later in @obstacles {
    every earlier in @obstacles[..at] {
      earlier.exit() < later.entry() or stands_under(later, earlier)
    }
  }

pub spec fn stands_under(high: Obstacle, low: Obstacle) -> Bool {
  low.kind.is_low
    and not high.kind.is_low
    and low.from < high.from
    and high.to() <= low.to()
    and high.edge >= low.edge + floor_drop + needle_slack
}

pub fn Leg.new(start: Int, layout: Layout, severity: Severity) -> Leg {
  claim result.start == start

  underside = 135 * px + severity * 80
  top = floor_drop + 135 * px - severity * 50

  // A column gives a lingering cabin at least six stones.
  storm = Storm { from: start + 390 * px, columns: underside / (6 * sag_per_stone) + 3 }
  match layout {
    :dip(low, high) => {
      passage = Obstacle { kind: low, from: start + 1060 * px, edge: underside }
      Leg { start, storm, obstacles: [passage, last_in_leg(start, high, top)] }
    }
    :dash(high) => {
      wide_storm = Storm { from: start + 560 * px, columns: 26 }
      Leg { start, storm: wide_storm, obstacles: [last_in_leg(start - 100 * px, high, top)] }
    }
    :needle(low) => {
      passage = Obstacle { kind: low, from: start + 1160 * px, edge: underside }
      edge = underside + floor_drop + needle_slack
      tank = Obstacle { kind: :tank, from: passage.from + 30 * px, edge }
      Leg { start, storm, obstacles: [passage, tank, last_in_leg(start, :tank, top)] }
    }
  }
}

pub fn Leg.has_low_passage(self) -> Bool { @obstacles.any(it => it.kind.is_low) }

fn last_in_leg(start: Int, kind: Kind, edge: Int) -> Obstacle {
  Obstacle { kind, from: start + span - 90 * px - kind.width, edge }
}

// With the hail that a leg's storm is sure to drop, any cabin passes under its low passage.
pub proof fn the_storm_is_enough(leg: Leg, cabin: Cabin) {
  require cabin.load() >= min(leg.storm.sure_stones(), capacity)
  claim every obstacle in leg.obstacles { not (obstacle.kind.is_low and obstacle.blocks(cabin)) }
}

pub proof fn an_empty_roof_clears_the_rest(leg: Leg, cabin: Cabin) {
  require cabin.load() == 0
  claim every obstacle in leg.obstacles { obstacle.kind.is_low or not obstacle.blocks(cabin) }
}
