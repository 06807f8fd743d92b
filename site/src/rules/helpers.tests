import ./cabin { Cabin }
import ./lines { Line }

pub fn loaded(line: Line, x: Int, load: Int) -> Cabin {
  var cabin = Cabin(line, x)
  for _ in 0..load { cabin.receive(:sky) }
  cabin
}
