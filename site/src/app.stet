import ./game
import ./input
import ./views/arrivals { Arrivals }
import ./views/chalked { Chalked }
import ./views/gauge { Gauge }
import ./views/menu { Menu }
import ./views/pads { Pads }
import ./views/pause { Pause }
import ./views/slate { Slate }
import ./views/top_bar { TopBar }

view Page() {
  <main class="dark" on.keydown={input.press_in_race(event)} on.mount={input.hear_releases()}>
    <Slate/>
    if game.phase == :menu { <Menu/> }
    if game.is_driving {
      <TopBar/>
      <div class="console">
        <Gauge/>
        <Pads/>
      </div>
    }
    if game.countdown is some(count) { <p class="countdown"><Chalked text="{count}"/></p> }
    if game.is_paused { <Pause/> }
    if game.phase is :arrived(outcome) { <Arrivals outcome={outcome}/> }
  </main>
}
