// Turns the rules' distances and depths into places on the slate, and chooses the part that shows.
import ../rules/cabin { Cabin }
import ../rules/lines { px }
import ./chalk { Point }

// How far the whole route drops for each pixel along it.
pub const slope = 0.08

// The least of the slate that any screen shows.
const least_width = 700.0
const least_height = 860.0

pub fn pixels(length: Int) -> F64 { F64(length) / F64(px) }

pub fn place(x: F64, depth: F64) -> Point { Point { x, y: depth + slope * x } }

// A frame usually falls between two ticks. `lag` is how far it's past the last one, from 0 to 1.
pub fn grip_of(cabin: Cabin, lag: F64) -> Point {
  place(pixels(cabin.x) + pixels(cabin.speed) * lag, pixels(cabin.depth()))
}

// `scale` is the number of the canvas's pixels to each of the picture's.
pub data Camera { left: F64, top: F64, width: F64, height: F64, scale: F64 }

// The camera follows the hill and not the cabin's height, so that a sag shows as a sag.
pub fn Camera.new(x: F64, canvas_width: F64, canvas_height: F64) -> Camera {
  scale = min(canvas_width / least_width, canvas_height / least_height)
  (width, height) = (canvas_width / scale, canvas_height / scale)
  headroom = 235.0 + (height - least_height) * 0.3
  Camera { left: x - width * 0.4 + 150.0, top: slope * x - headroom, width, height, scale }
}

pub fn Camera.right(self) -> F64 { @left + @width }

pub fn Camera.middle(self) -> F64 { @left + @width / 2.0 }

pub fn Camera.sees(self, x: F64, reach: F64) -> Bool { @left - reach < x < @right() + reach }
