// A pointer at the edge of the screen for each rival that's beyond it.
import browser
import ../rules/cabin { Cabin }
import ./camera { Camera, grip_of, pixels, place }
import ./chalk { Chalk, color_of }

// The slate's frame hides up to this much of each edge.
const frame_width = 20.0

// Pointers at the same edge stand side by side, so that none hides another.
const spacing = 17.0

// How far a cabin's sides bulge from its middle.
const bulge = 42.0

// From the grip, and pointing right. It's as tall as a cabin, so a pad can't hide all of it.
const stem = "M-17 0 L-12 58 L-17 120"
const head = "M-14 38 L0 58 L-14 78 Z"

pub fn draw(chalk: Chalk, camera: Camera, cabins: [Cabin], lag: F64) {
  for (side, edge) in [(-1.0, camera.left + frame_width), (1.0, camera.right() - frame_width)] {
    for i, cabin in cabins.filter(it => side * (grip_of(it, lag).x - edge) > bulge) {
      // The hill slopes, so this is the height at which the cabin would come into view.
      tip = place(edge - side * spacing * F64(i), pixels(cabin.depth()))
      chalk.at(tip.x, tip.y, () => {
        chalk.pen.scale(side, 1.0)
        chalk.stroke(stem, color_of(cabin.line), width: 3.6)
        chalk.fill(head, color_of(cabin.line))
      })
    }
  }
}
