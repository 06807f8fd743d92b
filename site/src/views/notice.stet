import ../game
import ./slate { Passenger }

pub view Notice() {
  <div class="notice panel">
    <Passenger/>
    <p role="status">"“{game.announcer.words}”"</p>
  </div>
}
