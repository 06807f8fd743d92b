import widgets/dialog
import widgets/shortcuts
import ../game
import ../levers
import ./chalked { Chalked }

fn press(event: KeyEvent) {
  if event.repeat {
    // The key that opened the dialog may still be down, and mustn't close it.
    if event.key != "Tab" { event.prevent_default() }
  } else if shortcuts.keys_of(event) == "p" {
    game.resume()
  } else if not (event.ctrl or event.alt or event.meta) {
    // A key that goes down now may still be down when the race carries on.
    lever = levers.lever_for(event.code) else return
    levers.hold(:key(event.code), lever)
  }
}

pub view Pause() {
  <dialog.Dialog
    class="panel"
    aria-label="Paused"
    on.close={game.resume()}
    on.keydown={press(event)}
  >
    <h2><Chalked text="A scheduled stop"/></h2>
    <p>"The service is pausing to admire Illimani. The hail has agreed to wait."</p>
    <div class="row">
      <button class="primary" autofocus on.click={game.resume()}>"Carry on"</button>
      <button on.click={game.start(game.route)}>"Start again"</button>
      <button on.click={game.show_menu()}>"All routes"</button>
    </div>
  </dialog.Dialog>
}
