// The part of the slate that some words take up, so that others can keep out of it.
import ./chalk { Point }

pub data Area { left: F64, top: F64, right: F64, bottom: F64 }

pub fn Area.moved_to(self, origin: Point, size: F64 = 1.0) -> Area {
  Area {
    left: origin.x + size * @left,
    top: origin.y + size * @top,
    right: origin.x + size * @right,
    bottom: origin.y + size * @bottom,
  }
}

pub fn Area.overlaps(self, other: Area) -> Bool {
  @left < other.right and other.left < @right and @top < other.bottom and other.top < @bottom
}

// How far it has to move to overlap nothing that's taken. `way` is -1 for up, and 1 for down.
pub fn Area.shift_clear_of(self, taken: [Area], way: F64) -> F64 {
  var shift = 0.0
  while taken.any(other => @moved_to(Point { x: 0.0, y: shift }).overlaps(other)) { shift += way }
  shift
}

const square = Area { left: 0.0, top: 0.0, right: 10.0, bottom: 10.0 }

expect square.shift_clear_of([square.moved_to(Point { x: 10.0, y: 0.0 })], 1.0) == 0.0
expect square.shift_clear_of([square.moved_to(Point { x: 9.0, y: 7.0 })], -1.0) == -3.0
expect square.shift_clear_of([square.moved_to(Point { x: 0.0, y: 15.0 }), square], 1.0) == 25.0
