// The first screen: what the game is, and the routes to choose from.
import ../game
import ../records
import ../rules/routes { Route }
import ../rules/wording
import ./chalked { Chalked }

pub view Menu() {
  <div class="menu">
    <header>
      <h1><Chalked text="Service is"/>" "<Chalked text="operating normally"/></h1>
      <p>"A cable car has no steering. Fortunately, it is hailing."</p>
    </header>
    <div class="departures">
      <ul class="lessons">
        <li>
          <kbd>"↓"</kbd><span><b>"Linger"</b>" under a cloud. Hail piles up, and you sink."</span>
        </li>
        <li>
          <kbd>"← →"</kbd><span><b>"Rock"</b>" to spill it and rise. Aim for a rival's roof."</span>
        </li>
        <li>
          <kbd>"↑"</kbd><span><b>"Hurry"</b>" the rest of the way. Yours is the red cabin."</span>
        </li>
        <li><kbd>"Space"</kbd><span><b>"Stop"</b>" anywhere. The clock keeps running."</span></li>
      </ul>
      <p class="rule">
        <b>"Delay"</b>
        " a rival: lean toward the ring, and land eight stones on its roof within a second."
      </p>
      <nav aria-label="Routes">
        for route in Route.all { <Departure route={route}/> }
      </nav>
    </div>
  </div>
}

view Departure(route: Route) {
  <button class="plain panel" autofocus={route == game.route} on.click={game.start(route)}>
    <strong><Chalked text={route.title}/></strong>
    <span>{route.blurb}</span>
    <small>"Board for {route.terminus} →"</small>
    if records.best(route) is some(best) { <em>"Best {wording.clock(best)}"</em> }
  </button>
}
