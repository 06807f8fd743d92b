// What the player should do next, as the gauge puts it.
import ./cabin { Cabin, Pace }
import ./course { Course }
import ./obstacle { Loads, Obstacle }
import ./pilot
import ./storm { Storm, columns_per_roof, is_beat }
import ./swing { Swing }

// The gauge leaves a player a quarter of a second to react, and a little more to find a rhythm.
const spare_ticks = 24

pub table Advice  | words: Str {
  find_hail       | "Too light. Get under the thick of the cloud."
  linger          | "Too light. Linger here!"
  brace           | "Too light. Brace, politely."
  rock            | "Too heavy. Rock back and forward!"
  linger_and_rock | "Too heavy. Linger and rock!"
  carry_on        | "Just right. Hurry!"
}

// `shown` is what the gauge said a tick ago.
pub fn advise(course: Course, cabin: Cabin, shown: Advice) -> Advice {
  // It never hurries a cabin whose load is wrong, and says to rock just when there's too much.
  spec safe = course.outlook(cabin)?.loads else Loads {}
  claim (result == :carry_on) == safe.has(cabin.load())
  claim (result is :rock | :linger_and_rock) == (cabin.load() > safe.most)

  // Slowing down doesn't take back the advice to slow down. Only reaching the obstacle does.
  claim if shown == :linger_and_rock and result == :rock {
    every obstacle in course.next_obstacles(cabin.x) {
      obstacle.kind.is_low or obstacle.entry() <= cabin.x
    }
  }

  outlook = course.outlook(cabin) else return :carry_on
  if outlook.loads.has(cabin.load()) { return :carry_on }

  storm = course.leg_at(outlook.obstacle.from)?.storm else panic("an obstacle is in a leg")
  if cabin.load() > outlook.loads.most {
    ahead = course.next_obstacles(cabin.x)
    high = ahead.first_where(it => not it.kind.is_low and cabin.x < it.entry()) else return :rock
    should_linger = shown == :linger_and_rock or not sheds_in_time(cabin, high, storm)
    return if should_linger { :linger_and_rock } else { :rock }
  }

  if cabin.x < storm.from { :find_hail } else if cabin.x < storm.to() { :linger } else { :brace }
}

// Rehearses rocking all the way to a tank, band or match. A cabin that's slower than cruising speed
// is taken to speed up, since nothing has told it not to.
fn sheds_in_time(cabin: Cabin, obstacle: Obstacle, storm: Storm) -> Bool {
  speed = max(cabin.speed, Pace.cruise.speed)
  safe = obstacle.safe_loads(cabin.line)
  var swing = Swing(), load = cabin.load()
  for tick in 0..(obstacle.entry() - cabin.x) / speed - spare_ticks {
    swing.rock(pilot.rocking(tick))
    if swing.loosen(load) { load -= 1 }
    if safe.has(load) { return true }
    if is_beat(tick + 1) and storm.from <= cabin.x + speed * tick < storm.to() {
      load += columns_per_roof
    }
  }

  false
}

pub fn describe(loads: Loads) -> Text {
  if not loads.has_ceiling() { return "at least {loads.least}" }
  if loads.least == 0 { "at most {loads.most}" } else { "{loads.least} to {loads.most}" }
}

expect describe(Loads { least: 50 }) == "at least 50"
expect describe(Loads { most: 12 }) == "at most 12"
expect describe(Loads { least: 50, most: 72 }) == "50 to 72"
