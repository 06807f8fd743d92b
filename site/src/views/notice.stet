import ../game

pub view Notice() {
  <div class="notice panel">
    <p role="status">"“{game.announcer.words}”"</p>
  </div>
}
