// The load on the player's roof, beside the loads that the next obstacle allows.
import ../game
import ../rules/advice
import ../rules/cabin { capacity }
import ../rules/obstacle { Loads }

pub view Gauge() {
  live load = game.race.cabin(:red).load()
  live outlook = game.race.course.outlook(game.race.cabin(:red))
  live safe = @outlook?.loads else Loads {}

  <div class="gauge panel" class.is-safe={@safe.has(@load)}>
    <p class="next">
      if @outlook?.obstacle.kind is some(kind) {
        way = if kind.is_low { "Under" } else { "Over" }
        "{way} {kind.title}: {advice.describe(@safe)}"
      } else {
        "A clear run to {game.route.terminus}"
      }
    </p>
    <p class="load">{@load.with_noun("stone", "stones")}</p>
    <div class="scale" aria-hidden="true">
      <div
        class="safe"
        style.left="{percent(@safe.least)}%"
        style.right="{100 - percent(@safe.most)}%"
      ></div>
      <div class="level" style.width="{percent(@load)}%"></div>
    </div>
    <p class="advice">{game.next_step.words}</p>
  </div>
}

fn percent(load: Int) -> Int { 100 * load / capacity }
