import widgets/shortcuts
import ./game
import ./levers
import ./views/arrivals { Arrivals }
import ./views/chalked { Chalked }
import ./views/gauge { Gauge }
import ./views/menu { Menu }
import ./views/pads { Pads }
import ./views/pause { Pause }
import ./views/slate { Slate }
import ./views/top_bar { TopBar }

type Shortcut = pause | restart

const commands: List<shortcuts.Command<Shortcut>> = [
  shortcuts.Command { id: :pause, label: "Pause", keys: "p" },
  shortcuts.Command { id: :pause, label: "Pause", keys: "escape" },
  shortcuts.Command { id: :restart, label: "Start again", keys: "r" },
]

fn shortcut_for(event: KeyEvent) -> Shortcut? {
  // A key that drives does nothing else, whatever letter the keyboard has put on it.
  claim result is none or levers.lever_for(event.code) is none

  if event.repeat { return none }

  // No shortcut is a sequence of keys, so the listener has nothing to remember.
  var listener = shortcuts.Listener()
  listener.press(event, commands)
}

// On a Colemak keyboard, the key that lingers types an R.
expect shortcut_for(KeyEvent { key: "r", code: "KeyS" }) is none
expect shortcut_for(KeyEvent { key: "r", code: "KeyR" }) == :restart

fn run(shortcut: Shortcut) {
  match shortcut {
    :pause => game.pause()
    :restart => game.start(game.route)
  }
}

fn press(event: KeyEvent) {
  if not game.is_driving or event.ctrl or event.alt or event.meta { return }
  if shortcut_for(event) is some(shortcut) { run(shortcut) }
  lever = levers.lever_for(event.code) else return
  event.prevent_default()
  levers.hold(:key(event.code), lever)
}

view Page() {
  <main class="dark" on.keydown={press(event)} on.keyup={levers.release(:key(event.code))}>
    <Slate/>
    if game.phase == :menu { <Menu/> }
    if game.is_driving {
      <TopBar/>
      <div class="console">
        <Gauge/>
        <Pads/>
      </div>
    }
    if game.countdown is some(count) { <p class="countdown"><Chalked text="{count}"/></p> }
    if game.is_paused { <Pause/> }
    if game.phase == :arrived { <Arrivals/> }
  </main>
}
