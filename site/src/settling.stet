// Which presses are ignored by a dialog that opens while the player is driving. A tap, a click or a
// press of Space that begins before it has been open for a second was meant for the cabin, and does
// nothing however late it ends.
import ./levers { Hand }

const settling_ms = 1000.0

// What can press a button. `count` is how many times in a row a pointer has clicked, so it's 0 for
// the click that a key makes.
pub type Press = key(code: Text) | click(count: Int)

pub type Settling {
  opened_at: F64,
  // The keys and pointers that have gone down since that second was over.
  deliberate: Set<Hand> = Set(),
  // Not every browser says which pointer made a click, so this goes by the last to go down or up.
  last_pointer: Hand? = none,
}

pub fn Settling.new(opened_at: F64) -> Settling { Settling { opened_at } }

pub fn Settling.note_down(edit self, hand: Hand, time: F64) {
  if time - @opened_at >= settling_ms { @deliberate.add(hand) }
  if hand is :pointer(_) { @last_pointer = hand }
}

pub fn Settling.note_pointer_up(edit self, id: Int) { @last_pointer = :pointer(id) }

pub fn Settling.ignores(self, press: Press) -> Bool {
  match press {
    :key("Space") => not @deliberate.has(:key("Space"))
    :key(_) | :click(0) => false
    :click(_) => not (@last_pointer is some(hand) and @deliberate.has(hand))
  }
}

test "Space is ignored until it goes down after the first second, and Enter never is" {
  var settling = Settling(5000.0)
  expect not settling.ignores(:key("Enter")) and not settling.ignores(:click(0))
  settling.note_down(:key("Space"), 5999.0)
  settling.note_down(:key("Tab"), 6000.0)
  expect settling.ignores(:key("Space"))
  settling.note_down(:key("Space"), 6000.0)
  expect not settling.ignores(:key("Space")) and settling.ignores(:click(1))
}

test "an early finger's click is ignored, though a later finger's isn't" {
  var settling = Settling(5000.0)
  settling.note_down(:pointer(1), 5999.0)
  settling.note_down(:pointer(2), 6000.0)
  for (id, is_ignored) in [(1, true), (2, false)] {
    settling.note_pointer_up(id)
    expect settling.ignores(:click(1)) == is_ignored
  }
}
