import ./game
import ./levers
import ./views/chalked { Chalked }
import ./views/gauge { Gauge }
import ./views/menu { Menu }
import ./views/pads { Pads }
import ./views/slate { Slate }

fn press(event: KeyEvent) {
  if not game.is_driving or event.ctrl or event.alt or event.meta { return }
  lever = levers.lever_for(event.code) else return
  event.prevent_default()
  levers.hold(:key(event.code), lever)
}

view Page() {
  <main class="dark" on.keydown={press(event)} on.keyup={levers.release(:key(event.code))}>
    <Slate/>
    if game.phase == :menu { <Menu/> }
    if game.is_driving {
      <div class="console">
        <Gauge/>
        <Pads/>
      </div>
    }
    if game.countdown is some(count) { <p class="countdown"><Chalked text="{count}"/></p> }
  </main>
}
