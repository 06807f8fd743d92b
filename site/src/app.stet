import widgets/shortcuts
import ./game
import ./levers
import ./views/arrivals { Arrivals }
import ./views/chalked { Chalked }
import ./views/gauge { Gauge }
import ./views/menu { Menu }
import ./views/pads { Pads }
import ./views/pause { Pause }
import ./views/slate { Slate }
import ./views/top_bar { TopBar }

type Shortcut = pause | restart

table shortcut_on(keys: Str) -> Shortcut? {
  "p" or "escape" => :pause
  "r"             => :restart
  else            => none
}

fn shortcut_for(event: KeyEvent) -> Shortcut? {
  // A key that drives does nothing else, whatever letter the keyboard has put on it.
  claim result is none or levers.lever_for(event.code) is none

  if event.repeat or levers.lever_for(event.code) is not none { return none }
  shortcut_on(try shortcuts.keys_of(event))
}

// On a Colemak keyboard, the key that lingers types an R.
expect shortcut_for(KeyEvent { key: "r", code: "KeyS" }) is none
expect shortcut_for(KeyEvent { key: "r", code: "KeyR" }) == :restart

fn run(shortcut: Shortcut) {
  match shortcut {
    :pause => game.pause()
    :restart => game.start(game.route)
  }
}

fn press(event: KeyEvent) {
  if not game.is_driving or event.ctrl or event.alt or event.meta { return }
  if shortcut_for(event) is some(shortcut) {
    event.prevent_default()
    run(shortcut)
  }

  lever = levers.lever_for(event.code) else return
  event.prevent_default()
  levers.hold(:key(event.code), lever)
}

view Page() {
  <main class="dark" on.keydown={press(event)} on.mount={levers.hear_releases()}>
    <Slate/>
    if game.phase == :menu { <Menu/> }
    if game.is_driving {
      <TopBar/>
      <div class="console">
        <Gauge/>
        <Pads/>
      </div>
    }
    if game.countdown is some(count) { <p class="countdown"><Chalked text="{count}"/></p> }
    if game.is_paused { <Pause/> }
    if game.phase == :arrived { <Arrivals/> }
  </main>
}
