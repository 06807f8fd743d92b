// A box of chalk, and the few kinds of mark that the whole picture is made of. A shape is written
// as SVG path data.
import browser
import math { tau }
import random
import ../rules/lines { Line }

pub table Color | css: Literal {
  white         | "#f3f1e7"
  red           | "#ff8070"
  yellow        | "#f9dc6e"
  green         | "#92dfa0"
  blue          | "#86cff7"
  purple        | "#c9a6f7"
  brick         | "#e9a578"
  slate         | "#1d2629"
}

pub table color_of(line: Line) -> Color {
  :red    => :red
  :yellow => :yellow
  :green  => :green
  :blue   => :blue
}

pub data Point { x: F64, y: F64 }

pub type Chalk {
  pub readonly pen: CanvasRenderingContext2D,
  hatchings: List<CanvasPattern>,
  grain: CanvasPattern,
}

pub fn Chalk.new(pen: CanvasRenderingContext2D) -> Chalk {
  Chalk { pen, hatchings: Color.all.map(color => hatching(color)), grain: grain() }
}

// Wipes the canvas, and draws from now on with `scale` of its pixels to each of the picture's.
pub fn Chalk.begin(self, scale: F64) {
  @pen.reset_transform()
  @pen.clear_rect(0, 0, @pen.canvas.width, @pen.canvas.height)
  @pen.scale(scale, scale)
  @pen.line_cap = :round
  @pen.line_join = :round
}

// Runs `draw` with the origin moved, and perhaps turned, resized or fainter.
pub fn Chalk.at(
  self,
  x: F64,
  y: F64,
  turn: F64 = 0.0,
  size: F64 = 1.0,
  strength: F64 = 1.0,
  draw: fn(),
) {
  @pen.save()
  @pen.translate(x, y)
  @pen.rotate(turn)
  @pen.scale(size, size)
  @pen.global_alpha = @pen.global_alpha * strength
  draw()
  @pen.restore()
}

pub fn Chalk.faintly(self, strength: F64, draw: fn()) {
  before = @pen.global_alpha
  @pen.global_alpha = before * strength
  draw()
  @pen.global_alpha = before
}

pub fn Chalk.inside(self, shape: Str, draw: fn()) {
  @pen.save()
  @pen.clip(Path2D(shape))
  draw()
  @pen.restore()
}

pub fn Chalk.stroke(self, shape: Str, color: Color, width: F64 = 2.2) {
  @pen.stroke_style = color.css
  @pen.line_width = width
  @pen.stroke(Path2D(shape))
}

pub fn Chalk.fill(self, shape: Str, color: Color) {
  @pen.fill_style = color.css
  @pen.fill(Path2D(shape))
}

pub fn Chalk.hatch(self, shape: Str, color: Color) {
  @pen.fill_style = @hatchings[Int(color)]
  @pen.fill(Path2D(shape))
}

// An outline that hides whatever is behind it.
pub fn Chalk.outline(self, shape: Str, color: Color, width: F64 = 2.2) {
  @fill(shape, :slate)
  @stroke(shape, color, width: width)
}

// An outline that's shaded in, and gone over twice as a hand would.
pub fn Chalk.shade(self, shape: Str, color: Color, width: F64 = 2.2) {
  @outline(shape, color, width: width)
  @hatch(shape, color)
  @at(1.3, -0.9, strength: 0.4, () => @stroke(shape, color, width: width * 0.6))
}

pub fn Chalk.dots(self, points: [Point], radius: F64, color: Color) {
  @pen.fill_style = color.css
  for point in points {
    @pen.begin_path()
    @pen.arc(point.x, point.y, radius, 0, tau)
    @pen.fill()
  }
}

// Lets the slate show through all that's been drawn in an area, which is what makes it look like
// chalk.
pub fn Chalk.roughen(self, left: F64, top: F64, width: F64, height: F64) {
  @at(0.0, 0.0, size: grain_size, () => {
    @pen.global_composite_operation = :source_atop
    @pen.image_smoothing_enabled = false
    @pen.fill_style = @grain
    @pen.fill_rect(left / grain_size, top / grain_size, width / grain_size, height / grain_size)
  })
}

pub fn box(left: F64, top: F64, width: F64, height: F64) -> Text {
  "M{left} {top} l{width} -0.8 l0.7 {height} l{-width - 1.2} 0.9 Z"
}

pub fn circle(x: F64, y: F64, radius: F64) -> Text {
  "M{x - radius} {y} a{radius} {radius} 0 1 0 {2.0 * radius} 0 a{radius} {radius} 0 1 0 {-2.0 * radius} 0"
}

pub fn through(points: [Point]) -> Text {
  "M" + points.map(point => "{point.x} {point.y}").join(" L")
}

// A pen for a canvas that isn't on the page.
pub fn spare_pen(width: F64, height: F64) -> CanvasRenderingContext2D {
  canvas = document.create_element("canvas")
  canvas.width = width
  canvas.height = height
  canvas.get_context("2d") else panic("a new canvas can be drawn on")
}

fn pattern_of(pen: CanvasRenderingContext2D) -> CanvasPattern {
  pen.create_pattern(pen.canvas, "repeat") else panic("the canvas isn't empty")
}

fn hatching(color: Color) -> CanvasPattern {
  pen = spare_pen(120.0, 120.0)
  var rng = random.new(Int(color))
  pen.stroke_style = color.css
  for x in 0..120 by 4 {
    pen.global_alpha = 0.3 + 0.45 * rng.float()
    pen.line_width = 1.0 + 1.4 * rng.float()
    pen.stroke(Path2D("M{x + 2} -2 l-124 124 M{x + 122} -2 l-124 124"))
  }

  pattern_of(pen)
}

const grain_size = 0.9

fn grain() -> CanvasPattern {
  pen = spare_pen(128.0, 128.0)
  var rng = random.new(1)
  pen.fill_style = Color.slate.css
  for _ in 0..4200 {
    pen.global_alpha = 0.15 + 0.5 * rng.float()
    pen.fill_rect(rng.below(128), rng.below(128), 1 + rng.below(2), 1)
  }

  pattern_of(pen)
}
