// What the player should do next, as the gauge puts it.
import ./cabin { Cabin }
import ./course { Course }
import ./obstacle { Loads }

pub table Advice | words: Str {
  find_hail      | "Too light. Get under the thick of the cloud."
  linger         | "Too light. Linger here!"
  brace          | "Too light. Brace, politely."
  rock           | "Too heavy. Rock back and forward!"
  carry_on       | "Just right. Hurry!"
}

pub fn advise(course: Course, cabin: Cabin) -> Advice {
  outlook = course.outlook(cabin) else return :carry_on
  if outlook.loads.has(cabin.load()) { return :carry_on }
  if cabin.load() > outlook.loads.most { return :rock }

  storm = course.leg_at(outlook.obstacle.from)?.storm else panic("an obstacle is in a leg")
  if cabin.x < storm.from { :find_hail } else if cabin.x < storm.to() { :linger } else { :brace }
}

pub fn describe(loads: Loads) -> Text {
  if not loads.has_ceiling() { return "at least {loads.least}" }
  if loads.least == 0 { "at most {loads.most}" } else { "{loads.least} to {loads.most}" }
}

expect describe(Loads { least: 50 }) == "at least 50"
expect describe(Loads { most: 12 }) == "at most 12"
expect describe(Loads { least: 50, most: 72 }) == "50 to 72"
