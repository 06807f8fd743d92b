// How the race stands: the player's place, time and dignity, and where everyone is on the route.
import icons { Icon }
import ../game
import ../picture/chalk { color_of }
import ../rules/wording
import ../sound
import ./chalked { Chalked }
import ./notice { Notice }
import ./wiped { Wiped }

pub view TopBar() {
  <div class="top-bar">
    <div class="place"><Wiped><Chalked text={wording.ordinal(game.race.place(:red))}/></Wiped></div>
    <div class="figures">
      <Wiped>
        <p class="clock">{wording.clock(game.race.tick)}</p>
        <p class="dignity">"Dignity {wording.dignity(game.race.cabin(:red).bumps)}"</p>
      </Wiped>
    </div>
    <RouteMap/>
    <Notice/>
    <div class="buttons">
      <button
        class="plain panel"
        aria-label="Sound"
        aria-pressed={sound.is_on}
        on.click={sound.toggle()}
      >
        <Icon name={if sound.is_on { icons.volume_2 } else { icons.volume_x }}/>
      </button>
      <button class="plain panel" aria-label="Pause" on.click={game.pause()}>
        <Icon name={icons.pause}/>
      </button>
    </div>
  </div>
}

view RouteMap() {
  <div class="route-map" aria-hidden="true">
    <div class="track">
      for cabin in game.race.cabins key cabin.line {
        <i
          class.player={cabin.line == :red}
          style.left="{progress(cabin.x)}%"
          style.color={color_of(cabin.line).css}
        ></i>
      }
    </div>
    <Wiped>{game.route.terminus}</Wiped>
  </div>
}

fn progress(x: Int) -> F64 {
  F64((1000 * x / game.race.course.finish()).clamp(0, 1000)) / 10.0
}
