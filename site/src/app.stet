import ./game
import ./views/chalked { Chalked }
import ./views/menu { Menu }
import ./views/slate { Slate }

view Page() {
  <main class="dark">
    <Slate/>
    if game.phase == :menu { <Menu/> }
    if game.countdown is some(count) { <p class="countdown"><Chalked text="{count}"/></p> }
  </main>
}
