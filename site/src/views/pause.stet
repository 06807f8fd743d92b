import widgets/dialog
import ../game
import ../input
import ./chalked { Chalked }

pub view Pause() {
  <dialog.Dialog
    class="panel"
    aria-label="Paused"
    on.close={game.resume()}
    on.keydown={input.press_in_pause(event)}
  >
    <h2><Chalked text="A scheduled stop"/></h2>
    <p>"The service is pausing to admire Illimani. The hail has agreed to wait."</p>
    <div class="row">
      <button class="primary" autofocus on.click={game.resume()}>"Carry on"</button>
      <button on.click={game.start(game.route)}>"Start again"</button>
      <button on.click={game.show_menu()}>"All routes"</button>
    </div>
  </dialog.Dialog>
}
