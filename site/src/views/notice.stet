import ../game
import ./slate { Passenger }
import ./wiped { Wiped }

pub view Notice() {
  <div class="notice panel">
    <Passenger/>
    <Wiped><p role="status">"“{game.announcer.words}”"</p></Wiped>
  </div>
}
