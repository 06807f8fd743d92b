// The player's five levers, and the keys and fingers that are holding them. Only input.stet
// holds a lever or lets one go.
import ./rules/cabin { Controls }

pub table Lever | label: Str {
  back          | "Lean back"
  forward       | "Lean forward"
  linger        | "Linger"
  hurry         | "Hurry"
  stop          | "Stop"
}

pub type Hand = key(code: Text) | pointer(id: Int)

data Hold { hand: Hand, lever: Lever }

// The oldest is first.
var holds: List<Hold> = []

pub fn is_held(lever: Lever) -> Bool { @holds.any(it => it.lever == lever) }

pub fn hold(take hand: Hand, lever: Lever) {
  // A key that repeats keeps its place.
  if not @holds.any(it => it.hand == hand) { @holds.push(Hold { hand, lever }) }
}

pub fn release(hand: Hand) { @holds.retain(it => it.hand != hand) }

pub fn release_all() { @holds = [] }

pub fn controls() -> Controls { controls_for(@holds) }

// Someone who rocks quickly presses one key before letting go of the other, so the newer one wins.
fn controls_for(all_held: [Hold]) -> Controls {
  // Stop overrides linger and hurry, even if they're newer, and only while it's held.
  claim (result.pace == :stop) == any held in all_held { held.lever == :stop }

  var wanted = Controls {}
  for held in all_held {
    match held.lever {
      :back => wanted.lean = :back
      :forward => wanted.lean = :forward
      :linger | :hurry if wanted.pace == :stop => continue
      :linger => wanted.pace = :linger
      :hurry => wanted.pace = :hurry
      :stop => wanted.pace = :stop
    }
  }

  wanted
}
