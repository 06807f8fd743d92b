// One frame of the race, drawn from the back to the front.
import browser
import ../rules/lines { ticks_per_second }
import ../rules/race { Race }
import ./aiming
import ./cabins
import ./cables
import ./camera { Camera, grip_of }
import ./captions
import ./chalk { Chalk }
import ./city { City }
import ./guides
import ./obstacles
import ./pointers
import ./signs
import ./stations
import ./weather

pub type Scene { chalk: Chalk, city: City }

pub fn Scene.new(pen: CanvasRenderingContext2D) -> Scene {
  Scene { chalk: Chalk(pen), city: City() }
}

pub fn Scene.draw(self, race: Race, terminus: Str, lag: F64) {
  canvas = @chalk.pen.canvas
  camera = Camera(grip_of(race.cabin(:red), lag).x, F64(canvas.width), F64(canvas.height))
  @chalk.begin(camera.scale)
  @chalk.at(-camera.left, -camera.top, () => {
    @city.draw_far(@chalk, camera, race.course)
    cables.draw_pylons(@chalk, camera, race, lag)
    stations.draw(@chalk, camera, race.course, terminus)
    obstacles.draw(@chalk, camera, race, (F64(race.tick) + lag) / F64(ticks_per_second))
    @city.draw_near(@chalk, camera, race.course)
    guides.draw(@chalk, race)
    for cabin in reverse race.cabins { cables.draw_cable(@chalk, camera, cabin, lag) }
    weather.draw_hail(@chalk, camera, race.stones, lag)
    cabins.draw(@chalk, race.cabins, lag)
    pointers.draw(@chalk, camera, race.cabins, lag)
    signs.draw(@chalk, race, lag)
    aiming.draw_rings(@chalk, race, lag)
    aiming.draw_tallies(@chalk, camera, race, lag)

    // No cabin hides a heap, and nor does any mark beside one.
    cabins.draw_heaps(@chalk, race.cabins, lag)
    for leg in race.course.legs { weather.draw_cloud(@chalk, camera, leg.storm) }
    captions.draw(@chalk, race, lag)
    @chalk.roughen(camera.left, camera.top, camera.width, camera.height)
  })
}
