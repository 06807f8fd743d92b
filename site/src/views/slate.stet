// The canvases that the race is drawn on.
import browser
import ../game
import ../picture/backdrop
import ../picture/camera { Camera }
import ../picture/chalk { Chalk }
import ../picture/passenger
import ../picture/scene { Scene }

// More pixels than this cost frames, and chalk doesn't need them.
const most_pixels = 3_000_000.0

pub view Slate() {
  <Canvas aria-hidden="true" painter={:backdrop}/>
  <Canvas
    id="race"
    role="img"
    aria-label="Four cable cars racing over La Paz in a hailstorm"
    painter={:race}
  />
}

pub view Passenger() {
  <Canvas role="img" aria-label="Your passenger, reading the paper" painter={:passenger}/>
}

type Painter = backdrop | race | passenger

// When the browser resets its graphics, it also wipes what a painter has made off the page, such as
// its hatchings and the city. So the painter starts again from nothing, on a new canvas.
view Canvas(painter: Painter, ...canvas) {
  var resets = 0

  <canvas
    key={@resets}
    on.mount={
      element.on_contextrestored(_ => @resets += 1)
      match painter {
        :backdrop => await paint_backdrop(element)
        :race => await paint_race(element)
        :passenger => await paint_passenger(element)
      }
    }
    ...
  ></canvas>
}

fn paint_backdrop(canvas: HTMLCanvasElement) {
  chalk = Chalk(canvas.get_context("2d") else return)
  loop {
    if fit(canvas) {
      backdrop.draw(chalk, Camera(0.0, F64(canvas.width), F64(canvas.height)))
    }

    _ = await Window.next_frame()
  }
}

fn paint_race(canvas: HTMLCanvasElement) {
  scene = Scene(canvas.get_context("2d") else return)
  loop {
    _ = fit(canvas)
    scene.draw(game.race, game.route.terminus, game.lag)
    _ = await Window.next_frame()
  }
}

fn paint_passenger(canvas: HTMLCanvasElement) {
  chalk = Chalk(canvas.get_context("2d") else return)
  loop {
    _ = fit(canvas)
    chalk.begin(F64(canvas.width) / passenger.width)
    passenger.draw(chalk, game.race.cabin(:red), game.race.tick)
    _ = await Window.next_frame()
  }
}

// Sizes the canvas's pixels to its place on the screen, and returns true if that changed them.
fn fit(canvas: HTMLCanvasElement) -> Bool {
  (across, down) = (F64(max(canvas.client_width, 1)), F64(max(canvas.client_height, 1)))
  density = min(window.device_pixel_ratio, (most_pixels / (across * down)).sqrt())
  (width, height) = ((across * density).to_int_clamped(1), (down * density).to_int_clamped(1))
  if canvas.width == width and canvas.height == height { return false }
  canvas.width = width
  canvas.height = height
  true
}
