// The routes that can be raced.
import random
import ./course { Course }
import ./leg { HighKind, Layout, LowKind }

// A fixed route has the same course every time, so it can be ridden again and its times compared.
pub table Route | title: Str            | terminus: Str | is_fixed: Bool | blurb: Str {
  commute       | "The Morning Commute" | "Central"     | true           | "Short and forgiving"
  match_day     | "Match Day"           | "Miraflores"  | true           | "Three pitches, one band"
  gran_poder    | "Gran Poder"          | "Irpavi"      | true           | "Long, low and narrow"
  unscheduled   | "Unscheduled Service" | "Somewhere"   | false          | "Different every time"
}

pub fn Route.next(self) -> Route { Route.all.get(Int(self) + 1) else self }

// Only the unscheduled service depends on the seed.
pub fn Route.course(self, seed: Int) -> Course {
  var course = Course()
  match self {
    :commute => {
      course.add(:dip(:laundry, :tank), 0)
      course.add(:dip(:wires, :tank), 30)
      course.add(:dash(:football), 20)
      course.add(:dip(:purple_line, :band), 40)
    }
    :match_day => {
      course.add(:dip(:wires, :football), 30)
      course.add(:dash(:band), 40)
      course.add(:dip(:purple_line, :tank), 80)
      course.add(:dash(:football), 70)
      course.add(:needle(:laundry), 30)
      course.add(:dip(:wires, :football), 65)
    }
    :gran_poder => {
      course.add(:dip(:purple_line, :band), 60)
      course.add(:needle(:wires), 60)
      course.add(:dip(:laundry, :football), 100)
      course.add(:dash(:band), 100)
      course.add(:needle(:purple_line), 70)
      course.add(:dash(:football), 85)
      course.add(:needle(:laundry), 100)
      course.add(:dip(:wires, :band), 100)
    }
    :unscheduled => {
      var rng = random.new(seed)
      for i in 0..6 {
        course.add(random_layout(edit rng), 10 * i + rng.between(10, 50))
      }
    }
  }

  course
}

const low_kinds: List<LowKind> = [:laundry, :wires, :purple_line]
const high_kinds: List<HighKind> = [:tank, :band, :football]

fn random_layout(edit rng: random.Rng) -> Layout {
  low = low_kinds[rng.below(low_kinds.size)]
  high = high_kinds[rng.below(high_kinds.size)]
  match rng.below(4) {
    0 => :dash(high)
    1 => :needle(low)
    else => :dip(low, high)
  }
}

expect Route.commute.course(1) == Route.commute.course(2)
expect Route.unscheduled.course(1) != Route.unscheduled.course(2)
