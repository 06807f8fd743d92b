// A dialog that opens while the player is driving. A tap, a click or a press of Space that begins
// before it has been open for a second was meant for the cabin, and does nothing however late it
// ends.
import browser
import widgets/dialog { AlertDialog }
import ../levers { Hand }

const settling_ms = 1000.0

pub view SuddenDialog(on.close, children: view(), ...dialog) {
  var opened_at = window.performance.now()

  // The keys and pointers that have gone down since that second was over.
  var deliberate = Set<Hand>()

  // Not every browser says which pointer made a click, so this goes by the last to go down or up.
  var last_pointer: Hand? = none

  fn begin(take hand: Hand, time: F64) {
    if time - @opened_at >= settling_ms { @deliberate.add(hand) }
  }

  fn guard_space(event: KeyEvent) {
    if event.code == "Space" and not @deliberate.has(:key("Space")) { event.prevent_default() }
  }

  // `detail` counts a pointer's clicks, so it's 0 for one that Enter made.
  fn guard_pointer(event: MouseEvent) {
    if event.detail == 0 or (@last_pointer is some(hand) and @deliberate.has(hand)) { return }
    event.prevent_default()
    event.stop_propagation()
  }

  <AlertDialog
    on.close={on.close()}
    on.keydown={
      if not event.repeat { begin(:key(event.code), event.time_stamp) }
      guard_space(event)
    }
    on.keyup={guard_space(event)}
    on.pointerdown={
      begin(:pointer(event.id), event.time_stamp)
      @last_pointer = :pointer(event.id)
    }
    on.pointerup={@last_pointer = :pointer(event.id)}
    on.mount={
      // A mousedown would move the focus, and so change what Enter presses.
      element.on_mousedown(event => guard_pointer(event), capture: true)
      element.on_click(event => guard_pointer(event), capture: true)
    }
    ...
  >
    children()
  </AlertDialog>
}
