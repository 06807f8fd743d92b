fn one_needle() -> Course {
  var course = Course()
  course.add(:needle(:laundry), 0)
  course
}

test "the outlook for a needle allows for the laundry and for the tank under it" {
  outlook = one_needle().outlook(Cabin(:red, 0)) else panic("there's an obstacle ahead")
  expect outlook.obstacle.kind == :laundry

  // The cable has to be from 135 to 195 pixels down, and it rests from 12.2 to 14.6 down.
  expect outlook.loads == Loads { least: 50, most: 72 }
}

test "the outlook moves on only when the cabin's tail is clear" {
  course = one_needle()
  expect course.outlook(Cabin(:red, 1369 * px))?.obstacle.kind == :laundry
  expect course.outlook(Cabin(:red, 1370 * px))?.obstacle.from == 2000 * px
  expect course.outlook(Cabin(:red, 2150 * px)) is none
}
