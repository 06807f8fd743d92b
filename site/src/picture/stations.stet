// The station at each end of the route.
import ../rules/course { Course }
import ./camera { Camera, pixels, place, slope }
import ./chalk { Chalk, box }
import ./lettering

const length = 500.0

pub fn draw(chalk: Chalk, camera: Camera, course: Course, terminus: Str) {
  finish = pixels(course.finish())
  if camera.sees(0.0, length) { draw_station(chalk, 70.0 - length, "El Alto") }
  if camera.sees(finish, length) {
    draw_station(chalk, finish, terminus)
    draw_finish_line(chalk, finish)
  }
}

fn draw_station(chalk: Chalk, x: F64, name: Str) {
  corner = place(x, 0.0)
  chalk.at(corner.x, corner.y, turn: slope, () => {
    chalk.faintly(0.5, () => chalk.stroke("M14 -40 L38 260 M470 -40 L494 260", :white))
    chalk.shade("M-20 -40 Q250 -165 520 -40 Z", :red, width: 2.8)
    chalk.outline(box(125.0, -88.0, 250.0, 42.0), :white)
    lettering.write(chalk, name, 250.0, -79.0, 24.0, :white)
    chalk.faintly(0.5, () => {
      chalk.outline(
        "M54 278 L90 700 H130 Q110 330 270 325 Q440 330 480 700 H520 L484 278 Z",
        :white,
      )
    })

    chalk.faintly(0.8, () => chalk.shade(box(14.0, 260.0, length, 18.0), :white))
  })
}

fn draw_finish_line(chalk: Chalk, x: F64) {
  top = place(x, -30.0)
  squares = List.filled_by(40, i => box(F64(i % 2) * 12.0 - 12.0, F64(i) * 12.0, 11.0, 11.0))
  chalk.at(top.x, top.y, strength: 0.75, () => chalk.fill(squares.join(" "), :white))
}
