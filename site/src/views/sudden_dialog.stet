// A dialog that opens while the player is driving. It tells `settling` what goes down and comes up,
// and cancels the presses that it says to ignore.
import browser
import widgets/dialog { AlertDialog }
import ../settling { Settling }

pub view SuddenDialog(on.close, children: view(), ...dialog) {
  var settling = Settling(window.performance.now())

  fn guard_key(event: KeyEvent) {
    if @settling.ignores(:key(event.code)) { event.prevent_default() }
  }

  fn guard_click(event: MouseEvent) {
    if not @settling.ignores(:click(event.detail)) { return }
    event.prevent_default()
    event.stop_propagation()
  }

  <AlertDialog
    on.close={on.close()}
    on.pointerdown={@settling.note_down(:pointer(event.id), event.time_stamp)}
    on.pointerup={@settling.note_pointer_up(event.id)}
    on.keydown={
      if not event.repeat { @settling.note_down(:key(event.code), event.time_stamp) }
      guard_key(event)
    }
    on.keyup={guard_key(event)}
    on.mount={
      // These come before a button's own handler. A mousedown would move the focus, and so change
      // what Enter presses.
      element.on_mousedown(event => guard_click(event), capture: true)
      element.on_click(event => guard_click(event), capture: true)
    }
    ...
  >
    children()
  </AlertDialog>
}
