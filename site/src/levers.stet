// The player's five levers, and the keys and fingers that are holding them.
import browser
import ./rules/cabin { Controls }

pub table Lever | label: Str {
  back          | "Lean back"
  forward       | "Lean forward"
  linger        | "Linger"
  hurry         | "Hurry"
  stop          | "Stop"
}

// Keys go by their place, so that W, A, S and D are a cross on any keyboard.
pub table lever_for(key_code: Str) -> Lever? {
  "ArrowLeft" or "KeyA"  => :back
  "ArrowRight" or "KeyD" => :forward
  "ArrowDown" or "KeyS"  => :linger
  "ArrowUp" or "KeyW"    => :hurry
  "Space"                => :stop
  else                   => none
}

pub type Hand = key(code: Text) | pointer(id: Int)

data Hold { hand: Hand, lever: Lever }

// The oldest is first.
var holds: List<Hold> = []

pub fn is_held(lever: Lever) -> Bool { @holds.any(it => it.lever == lever) }

pub fn hold(take hand: Hand, lever: Lever) {
  // A key that repeats keeps its place.
  if not @holds.any(it => it.hand == hand) { @holds.push(Hold { hand, lever }) }
}

fn release(hand: Hand) { @holds.retain(it => it.hand != hand) }

// The window hears a release even if a dialog has since covered the pad or taken the keys.
pub fn hear_releases() {
  window.on_keyup(event => release(:key(event.code)), capture: true)
  window.on_pointerup(event => release(:pointer(event.pointer_id)), capture: true)
  window.on_pointercancel(event => release(:pointer(event.pointer_id)), capture: true)
}

pub fn release_all() { @holds = [] }

pub fn controls() -> Controls { controls_for(@holds) }

// Someone who rocks quickly presses one key before letting go of the other, so the newer one wins.
fn controls_for(all_held: [Hold]) -> Controls {
  // Stop overrides linger and hurry, even if they're newer, and only while it's held.
  claim (result.pace == :stop) == any held in all_held { held.lever == :stop }

  var wanted = Controls {}
  for held in all_held {
    match held.lever {
      :back => wanted.lean = :back
      :forward => wanted.lean = :forward
      :linger | :hurry if wanted.pace == :stop => continue
      :linger => wanted.pace = :linger
      :hurry => wanted.pace = :hurry
      :stop => wanted.pace = :stop
    }
  }

  wanted
}
