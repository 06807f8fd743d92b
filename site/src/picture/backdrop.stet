// What never moves: the half-wiped slate, and Illimani rubbed in with the side of the chalk.
import random { Rng }
import ./camera { Camera }
import ./chalk { Chalk, Point, through }

// The mountain's skyline as it's seen from the city, with its three summits. Each pair is a
// distance across and a distance below the top.
const skyline: List<(F64, F64)> = [
  (-900, 450), (-620, 330), (-470, 250), (-400, 228), (-320, 140), (-270, 112), (-215, 34),
  (-185, 18), (-140, 52), (-95, 64), (-45, 26), (-10, 20), (40, 58), (85, 46), (135, 0), (175, 16),
  (235, 88), (280, 100), (350, 180), (430, 222), (620, 330), (900, 500),
]

pub fn draw(chalk: Chalk, camera: Camera) {
  var rng = random.new(6438)
  chalk.begin(camera.scale)
  chalk.fill("M0 0 H{camera.width} V{camera.height} H0 Z", :slate)
  draw_wipe_marks(chalk, camera, edit rng)
  chalk.at(camera.width * 0.64, -5.0 - camera.top, () => draw_illimani(chalk, edit rng))
  chalk.faintly(0.7, () => chalk.roughen(0.0, 0.0, camera.width, camera.height))
}

fn draw_wipe_marks(chalk: Chalk, camera: Camera, edit rng: Rng) {
  for _ in 0..18 {
    (x, y, turn) = (rng.float() * camera.width, rng.float() * camera.height, rng.normal() * 0.3)
    for _ in 0..7 {
      sweep = "M-260 {rng.between(0, 90)} q260 -110 520 0"
      width = 6.0 + rng.float() * 50.0
      chalk.at(x, y, turn: turn, strength: 0.007, () => chalk.stroke(sweep, :white, width: width))
    }
  }
}

fn draw_illimani(chalk: Chalk, edit rng: Rng) {
  ridge = skyline.map(((x, y)) => Point { x, y })
  chalk.inside(through(ridge) + " v200 H-900 Z", () => {
    for i in 1..ridge.size { smudge_face(chalk, ridge[i - 1], ridge[i], edit rng) }
  })

  for (width, strength) in [(30.0, 0.015), (16.0, 0.03), (7.0, 0.06), (2.0, 0.2)] {
    chalk.faintly(strength, () => chalk.stroke(through(ridge), :white, width: width))
  }
}

// Drags chalk down from one stretch of the ridge. The faces that look left catch more light.
fn smudge_face(chalk: Chalk, from: Point, to: Point, edit rng: Rng) {
  is_lit = to.y < from.y
  for _ in 0..(if is_lit { 44 } else { 18 }) {
    along = rng.float()
    (x, y) = (from.x + (to.x - from.x) * along, from.y + (to.y - from.y) * along)
    length = 20.0 + rng.float().powi(2) * (330.0 - y * 0.8)
    slant = length * ((if is_lit { -0.4 } else { 0.35 }) + rng.normal() * 0.14)
    width = 3.0 + rng.float() * 26.0
    is_snow = y + length < 190.0
    chalk.faintly(if is_snow { 0.032 } else { 0.012 }, () => {
      chalk.stroke("M{x} {y} l{slant} {length}", if is_snow { :white } else { :blue }, width: width)
    })
  }
}
