// What the player's keys and pointers do. Everything that holds a lever or lets one go is here.
//
// A driving key holds its lever from when it goes down, in a race or in a pause, and so does a
// pointer on a pad. The lever is let go when that key or pointer comes up. All of them are let go
// when the player leaves the window, arrives or goes back to the menu. A press that was meant for
// a lever may then land on the results, and settling.stet says which of those are ignored.
import browser
import widgets/shortcuts
import ./game
import ./levers { Lever }

// Keys go by their place, so that W, A, S and D are a cross on any keyboard.
table lever_for(key_code: Str) -> Lever? {
  "ArrowLeft" or "KeyA"  => :back
  "ArrowRight" or "KeyD" => :forward
  "ArrowDown" or "KeyS"  => :linger
  "ArrowUp" or "KeyW"    => :hurry
  "Space"                => :stop
  else                   => none
}

type Shortcut = toggle_pause | pause | restart

// These go by their letter. Escape ends a pause too, but by closing its dialog.
table shortcut_on(keys: Str) -> Shortcut? {
  "p"      => :toggle_pause
  "escape" => :pause
  "r"      => :restart
  else     => none
}

fn shortcut_for(event: KeyEvent) -> Shortcut? {
  // A key that drives does nothing else, whatever letter the keyboard has put on it.
  claim result is none or lever_for(event.code) is none

  if event.repeat or lever_for(event.code) is not none { return none }
  shortcut_on(try shortcuts.keys_of(event))
}

// On a Colemak keyboard, the key that lingers types an R.
expect shortcut_for(KeyEvent { key: "r", code: "KeyS" }) is none
expect shortcut_for(KeyEvent { key: "r", code: "KeyR" }) == :restart

// Holds the key's lever, and returns false if it has none. A chord is left to the browser.
fn hold_key(event: KeyEvent) -> Bool {
  if event.ctrl or event.alt or event.meta { return false }
  lever = lever_for(event.code) else return false
  levers.hold(:key(event.code), lever)
  true
}

pub fn press_in_race(event: KeyEvent) {
  if not game.is_driving { return }
  match shortcut_for(event) {
    some(:toggle_pause | :pause) => game.pause()
    some(:restart) => game.start(game.route)
    none => if not hold_key(event) { return }
  }

  event.prevent_default()
}

// A key that's pressed in a dialog never reaches the page, so the pause sends its keys here.
pub fn press_in_pause(event: KeyEvent) {
  if event.repeat {
    // The key that opened the dialog may still be down, and mustn't close it.
    if event.key != "Tab" { event.prevent_default() }
  } else if shortcuts.keys_of(event) is some(keys) and shortcut_on(keys) == :toggle_pause {
    game.resume()
  } else {
    // A key that goes down now may still be down when the race carries on.
    _ = hold_key(event)
  }
}

// A button that holds a lever while a finger or the mouse is down on it.
pub view LeverButton(lever: Lever, children: view(), ...button) {
  <button
    aria-pressed={levers.is_held(lever)}
    on.pointerdown={if event.button == 0 { levers.hold(:pointer(event.id), lever) }}
    // An element with both handlers follows its pointer, so that a release anywhere is reported.
    on.pointermove={}
    on.contextmenu.prevent={}
    ...
  >
    children()
  </button>
}

// The window hears a release even if a dialog has since covered the pad or taken the keys.
pub fn hear_releases() {
  window.on_keyup(event => levers.release(:key(event.code)), capture: true)
  window.on_pointerup(event => levers.release(:pointer(event.pointer_id)), capture: true)
  window.on_pointercancel(event => levers.release(:pointer(event.pointer_id)), capture: true)
}

// A key that's let go in another window is never reported, so this lets go of them all.
task let_go_and_pause_when_away {
  loop {
    await Window.wait_for(["blur", "visibilitychange"])
    levers.release_all()
    game.pause()
  }
}

// Starting again is still driving, so it keeps what's held.
task let_go_after_driving {
  run while not game.is_driving

  levers.release_all()
}
