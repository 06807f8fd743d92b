// How the rivals drive. They have the same two controls as the player, but never choose to stop.
import ./cabin { Cabin, Controls, Pace }
import ./course { Outlook }
import ./hail { scatter }
import ./lines { Line, px }
import ./race { Race }
import ./swing { Lean }

data Habits {
  // The percentage of the time that the driver hurries, while the player is near.
  haste: Int,
  // How many stones the driver likes to have to spare.
  margin: Int,
  // The percentage of obstacles that the driver notices too late.
  carelessness: Int,
  // How much extra hail the driver collects, to tip onto someone.
  spite: Int,
  // How far into a storm the driver goes before slowing down, so that they don't all bunch up.
  patience: Int,
}

// The red line's are for the demonstration behind the menu.
table habits_of(line: Line) -> Habits {
  :red    => Habits { haste: 100, margin: 6, carelessness: 0, spite: 0, patience: -70 * px }
  :yellow => Habits { haste: 62, margin: 8, carelessness: 0, spite: 0, patience: 90 * px }
  :green  => Habits { haste: 82, margin: 2, carelessness: 16, spite: 0, patience: 140 * px }
  :blue   => Habits { haste: 78, margin: 4, carelessness: 8, spite: 18, patience: 20 * px }
}

// The controls for every cabin. The red one drives itself if there's no player.
pub fn field(race: Race, player: Controls?) -> List<Controls> {
  claim every at, controls in result { controls.pace != :stop or (at == 0 and player == controls) }

  race.cabins.map(cabin => {
    if cabin.line == :red and player is some(controls) { controls } else { drive(race, cabin) }
  })
}

pub fn drive(race: Race, cabin: Cabin) -> Controls {
  habits = habits_of(cabin.line).with_lead(cabin.x - race.cabin(:red).x)
  is_hurrying = scatter(race.tick / 50, Int(cabin.line), 100) < habits.haste
  pace = if is_hurrying { Pace.hurry } else { Pace.cruise }
  outlook = race.course.outlook(cabin) else {
    // On the home straight, the roof is cleared so that the cabin comes up to the platform.
    return Controls { pace, lean: if cabin.load() > 0 { rocking(race.tick) } else { :upright } }
  }

  is_distracted = scatter(outlook.obstacle.from, Int(cabin.line), 100) < habits.carelessness
  if is_distracted and cabin.x < outlook.obstacle.entry() { return Controls { pace } }

  should_linger = wants_hail(race, cabin, outlook, habits) or needs_time_to_shed(cabin, outlook)
  Controls {
    pace: if should_linger { :linger } else { pace },
    lean: choose_lean(race, cabin, outlook, habits),
  }
}

// Rivals ease off when they're far ahead of the player, and try harder when they're behind. That
// keeps the field within spilling distance.
fn Habits.with_lead(self, lead: Int) -> Habits {
  if lead > 550 * px { return Habits { ..self, haste: @haste / 3 } }
  if lead < -220 * px {
    return Habits { ..self, haste: 100, margin: 2, carelessness: 0, spite: 0 }
  }

  self
}

fn wants_hail(race: Race, cabin: Cabin, outlook: Outlook, habits: Habits) -> Bool {
  storm = race.course.leg_at(cabin.x)?.storm else return false
  is_in_storm = storm.from + habits.patience <= cabin.x <= storm.to()
  on_the_way_out = (storm.to() - cabin.x) / (14 * px)
  wanted = min(outlook.loads.least + habits.margin + habits.spite, outlook.loads.most)
  outlook.obstacle.kind.is_low and is_in_storm and cabin.load() + on_the_way_out < wanted
}

fn needs_time_to_shed(cabin: Cabin, outlook: Outlook) -> Bool {
  excess = cabin.load() - outlook.loads.most
  excess > 0 and 0 < outlook.obstacle.entry() - cabin.x < 80 * px + excess * 3 * px
}

fn choose_lean(race: Race, cabin: Cabin, outlook: Outlook, habits: Habits) -> Lean {
  loads = outlook.loads
  is_close = outlook.obstacle.entry() - cabin.x < 720 * px
  if is_close and loads.has_ceiling() and cabin.load() > loads.most - habits.margin {
    return rocking(race.tick)
  }

  if cabin.load() < loads.least + habits.margin + 8 { return :upright }
  victim = race.cabins.first_where(other => is_within_spill(cabin, other)) else return :upright
  if victim.x > cabin.x { :forward } else { :back }
}

pub fn rocking(tick: Int) -> Lean {
  if tick / 20 % 2 == 0 { :back } else { :forward }
}

fn is_within_spill(above: Cabin, below: Cabin) -> Bool {
  below.depth() > above.depth() + 20 * px and 20 * px < (below.x - above.x).abs() < 140 * px
}
