// The guides that mark the height that the player's next obstacle asks for.
import ../rules/obstacle { Obstacle }
import ../rules/race { Race }
import ./area { Area }
import ./camera { pixels, place }
import ./chalk { Chalk, Color, Point }
import ./lettering
import ./obstacles { from_corner }

const word_height = 15.0

// `at` is the middle of the word's top, from the obstacle's corner. The arrow, and the room that
// others leave for them both, are measured from there, and so move with the word.
data Label { word: Text, at: Point, arrow: Text, room: Area }

const under = Label {
  word: "under",
  at: Point { x: -62.0, y: -26.0 },
  arrow: "m-52 -4 v22 m-7 -8 l7 8 l7 -8",
  room: Area { left: -64.0, top: -18.0, right: 36.0, bottom: 20.0 },
}

const over = Label {
  word: "over",
  at: Point { x: -56.0, y: 12.0 },
  arrow: "m-46 19 v-22 m-7 8 l7 -8 l7 8",
  room: Area { left: -70.0, top: -16.0, right: 30.0, bottom: 22.0 },
}

fn label_for(obstacle: Obstacle) -> read Label {
  if obstacle.kind.is_low { under } else { over }
}

// A dashed line leads up to the obstacle, and turns green once the load is right.
pub fn draw(chalk: Chalk, race: Race) {
  player = race.cabin(:red)
  for obstacle in race.course.next_obstacles(player.x) {
    color = if obstacle.safe_loads(:red).has(player.load()) { Color.green } else { Color.yellow }
    label = label_for(obstacle)
    from_corner(chalk, obstacle, () => {
      chalk.stroke("M-264 0" + " h11 m11 0".repeat(12), color)
      lettering.write(chalk, label.word, label.at.x, label.at.y, word_height, color)
      chalk.stroke("M{label.at.x} {label.at.y} {label.arrow}", color)
    })
  }
}

// Where the guides' words and arrows are, with a little room around them.
pub fn word_areas(race: Race) -> List<Area> {
  race.course.next_obstacles(race.cabin(:red).x).map(obstacle => {
    label = label_for(obstacle)
    label.room.moved_to(label.at).moved_to(place(pixels(obstacle.from), pixels(obstacle.edge)))
  })
}

test "each word fits in the room that's left for it" {
  for label in [under, over] {
    half_width = lettering.lay_out(label.word).width * word_height / 14.0 / 2.0
    expect label.room.left < -half_width and half_width < label.room.right
    expect label.room.top < 0.0 and word_height < label.room.bottom
  }
}
