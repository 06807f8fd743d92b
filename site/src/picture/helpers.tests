// Plays a race on the page and by the rules alone, so that a test can compare the canvas with what
// it should show. Places on the canvas are worked out afresh here. Only the shapes of heaps and
// letters, and a cabin's tilt, come from the picture's own code.
import test_tabs { BrowserTab, TestColor, css, wait }
import ../helpers { board, load, open_game, text_of }
import ../rules/aim
import ../rules/cabin { Controls, Pace }
import ../rules/lines { Line, px }
import ../rules/pilot
import ../rules/race { Race }
import ../rules/routes { Route }
import ./cabins { stone_color, tilt_of }
import ./chalk { Color, Point }
import ./heap
import ./lettering

pub data Replay {
  tab: BrowserTab,
  race: Race,
  held: Controls = Controls {},
  width: Int = 1000,
  height: Int = 860,
}

// Starts a route and holds a pace. The first route has every kind of obstacle.
pub fn Replay.new(pace: Pace, route: Route = :commute) -> Replay {
  tab = open_game()
  board(tab, position: Int(route) + 1)
  var replay = Replay { tab, race: Race(route.course(0)) }
  replay.hold(Controls { pace })
  replay
}

fn keys_for(controls: Controls) -> List<Text> {
  var keys = List<Text>()
  if controls.pace == :linger { keys.push("down") }
  if controls.pace == :hurry { keys.push("up") }
  if controls.pace == :stop { keys.push("space") }
  if controls.lean != :upright {
    keys.push(if controls.lean == :back { "left" } else { "right" })
  }

  keys
}

pub fn Replay.hold(edit self, controls: Controls) {
  for key in keys_for(@held) { @tab.key_up(key) }
  for key in keys_for(controls) { @tab.key_down(key) }
  @held = controls
}

// The picture follows in the next frame.
pub fn Replay.resize(edit self, width: Int, height: Int, pixel_ratio: F64 = 1.0) {
  @tab.resize(width, height, pixel_ratio: pixel_ratio)
  @width = width
  @height = height
}

// Goes on to the next frame that suits a test, so that tests needn't know how the rivals drive.
pub fn Replay.play_until(edit self, suits: fn(Race) -> Bool) {
  held = copy @held
  @drive_until(_ => held, suits)
}

// Keeps the player among the rivals, by driving as the demonstration does.
pub fn autopilot(race: Race) -> Controls { pilot.drive(race, race.cabin(:red)) }

// Drives as the demonstration does, but loads enough hail for a ring, and leans toward any ring.
pub fn marksman(race: Race) -> Controls {
  me = race.cabin(:red)
  is_loading = race.course.legs.any(leg => {
    leg.has_low_passage() and leg.storm.from - 70 * px <= me.x < leg.storm.to() and me.load() < 75
  })

  controls = if is_loading { Controls { pace: :linger } } else { autopilot(race) }
  lean = aim.aims(race).first()?.lean else return controls
  Controls { ..controls, lean }
}

// The same as play_until, with the controls chosen afresh in each frame.
pub fn Replay.drive_until(edit self, driver: fn(Race) -> Controls, suits: fn(Race) -> Bool) {
  var frames_owed = 0
  loop {
    controls = driver(@race)
    if controls != @held {
      wait(200ms * frames_owed)
      frames_owed = 0
      @hold(controls)
    }

    for _ in 0..12 { _ = @race.step(pilot.field(@race, controls)) }
    frames_owed += 1
    if @race.arrival_tick(:red) is not none { panic("no frame of the race suits this test") }
    if suits(@race) { break }
  }

  wait(200ms * frames_owed)
  tenths = @race.tick / 6
  expect text_of(@tab, ".clock") == "{tenths / 600}:{(tenths / 10 % 60).zero_pad(2)}.{tenths % 10}"
  expect load(@tab) == @race.cabin(:red).load()
}

// Where a place in the rules should be on the canvas. The player's cabin is 250 pixels from the
// left, where the highest cable is 235 from the top, and the hill drops 8 in 100.
pub fn on_screen(race: Race, x: Int, depth: Int) -> Point {
  ahead = F64(x - race.cabin(:red).x) / 100.0
  Point { x: 250.0 + ahead, y: 235.0 + 0.08 * ahead + F64(depth) / 100.0 }
}

// Each stone sinks the grip by 2.5 pixels. The roof is 58 below that, and the floor 120.
pub fn below_grip(race: Race, line: Line, drop: Int) -> Point {
  cabin = race.cabin(line)
  on_screen(race, cabin.x, line.rest_depth(cabin.x) + 250 * cabin.heap.size + drop * px)
}

// Where a point that's `up` above a seat of a heap is on the canvas. It tilts with the cabin.
pub fn above_seat(race: Race, line: Line, seat: Point, up: F64) -> Point {
  (roof, tilt) = (below_grip(race, line, 58), tilt_of(race.cabin(line)))
  Point {
    x: roof.x + seat.x * tilt.cos() - (seat.y - up) * tilt.sin(),
    y: roof.y + seat.x * tilt.sin() + (seat.y - up) * tilt.cos(),
  }
}

// Where a point from `on_screen` goes in this window. The picture is as large as it can be with 700
// by 860 of it showing. Of any room to spare, 40% goes to the left of the player and 30% above.
pub fn Replay.in_window(self, point: Point) -> Point {
  (width, height) = (F64(@width), F64(@height))
  scale = min(width / 700.0, height / 860.0)
  Point {
    x: scale * point.x + 0.4 * (width - 1000.0 * scale),
    y: scale * point.y + 0.3 * (height - 860.0 * scale),
  }
}

fn Replay.pixel_at(self, point: Point) -> TestColor {
  place = @in_window(point)
  @tab.color_at(css("#race"), place.x, place.y)
}

// How much of one chalk a pixel has, from 0 to 1. The grain mixes a chalk with the slate, and any
// other mixture counts as none.
fn chalk_in(pixel: TestColor, color: Color) -> F64 {
  seen = above_slate([pixel.r, pixel.g, pixel.b])
  full = above_slate(channels(color))
  amount = seen.sum() / full.sum()
  is_that_chalk = [0, 1, 2].all(i => seen[i].is_near(amount * full[i], 14.0))
  if is_that_chalk { amount * F64(pixel.a) / 255.0 } else { 0.0 }
}

pub fn Replay.chalk_at(self, x: F64, y: F64, color: Color) -> F64 {
  chalk_in(@pixel_at(Point { x, y }), color)
}

pub fn Replay.is_bold(self, point: Point, colors: [Color]) -> Bool {
  pixel = @pixel_at(point)
  colors.any(color => chalk_in(pixel, color) > 0.75)
}

// The chalk whose hue is nearest to a pixel's, and how much of it there is.
pub fn Replay.nearest_chalk(self, point: Point) -> (Color, F64) {
  pixel = @pixel_at(point)
  seen = above_slate([pixel.r, pixel.g, pixel.b])
  nearest = Color.all.filter(color => color != :slate).min_by(color => {
    full = above_slate(channels(color))
    [0, 1, 2].sum(i => (seen[i] - full[i] * seen.sum() / full.sum()).abs()).to_int_clamped()
  })

  color = nearest else panic("there's chalk in the box")
  (color, chalk_in(pixel, color))
}

// The grain dims single pixels, so this takes the brightest of a few.
pub fn Replay.shows(self, x: F64, y: F64, color: Color, least: F64 = 0.6) -> Bool {
  nearby = [0.0, -1.0, 1.0]
  nearby.any(across => nearby.any(down => @chalk_at(x + across, y + down, color) > least))
}

// Whether `text` is written with the middle of its top at `at`. This looks at both ends of each
// line and curve, for chalk that's stronger than `least`.
pub fn Replay.reads(
  self,
  text: Str,
  at: Point,
  height: F64,
  color: Color,
  least: F64 = 0.6,
) -> Bool {
  (writing, size) = (lettering.lay_out(text), height / 14.0)
  writing.letters.all(letter => {
    ends_of(letter.strokes).all(end => {
      x = at.x + (letter.x + end.x - writing.width / 2.0) * size
      @shows(x, at.y + (letter.y + end.y) * size, color, least: least)
    })
  })
}

fn ends_of(path: Str) -> List<Point> {
  commands = path.replace("L", "M").replace("C", "M").split('M').list()
  commands.filter(command => command != "").map(command => {
    numbers = command.trim().split(' ').list().map(it => it.to_float() else panic("not a number"))
    Point { x: numbers[numbers.size - 2], y: numbers[numbers.size - 1] }
  })
}

fn channels(color: Color) -> List<Int> {
  code = "{color.css}"
  [1, 3, 5].map(at => code[at..at + 2].parse_digits(16) else panic("a color is in hex"))
}

fn above_slate(color: [Int]) -> List<F64> {
  slate = channels(:slate)
  [0, 1, 2].map(i => F64(color[i] - slate[i]))
}

// Every stone of every heap in view can be seen, unless another heap is in front. This returns how
// many there are.
pub fn expect_no_heap_hidden(replay: Replay) -> Int {
  var in_front = List<Point>(), seen = 0
  for cabin in replay.race.cabins {
    dots = heap.dots(cabin)
      .map(((seat, source)) => (above_seat(replay.race, cabin.line, seat, 0.0), source))
    for (dot, source) in dots {
      is_covered = in_front.any(it => (it.x - dot.x).hypot(it.y - dot.y) < 12.0)
      if is_covered or not (5.0 < dot.x < 995.0) { continue }
      expect replay.shows(dot.x, dot.y, stone_color(source))
      seen += 1
    }

    in_front.append(dots.map(it => it.0))
  }

  seen
}
