// The basket. Its sheets are painted between its back and its front.
import browser
import math { pi }
import ../yard/basket { Stand }
import ../yard/space { mix }
import ./pen { Pen }

const dark = "#7d5328"
const straw = "#c9964f"
const pale = "#e6bf7d"

const rim = 0.47

pub fn paint_back(pen: Pen, stand: Stand, is_hovered: Bool) {
  within(pen, stand, () => {
    if is_hovered { pen.disc("rgb(255 250 215 / 0.55)", 0.5, 0.45, 0.62) }
    pen.oval("rgb(25 70 60 / 0.3)", 0.54, 0.08, 0.46, 0.08)
    pen.oval(straw, 0.5, rim, 0.49, 0.13)
    pen.oval("#5e3d1d", 0.5, rim - 0.01, 0.45, 0.105)
  })
}

pub fn paint_front(pen: Pen, stand: Stand) {
  within(pen, stand, () => {
    pen.shape(dark, course(1.0) + course(0.0).reversed())
    for row in 0..6 {
      strand = course((F64(row) + 0.4) / 6.0)
      for over in 0..strand.size - 1 {
        pen.stroke(if (row + over) % 2 == 0 { pale } else { straw }, 0.05, strand[over..over + 2])
      }
    }

    pen.stroke(dark, 0.07, course(1.0))
    pen.stroke(pale, 0.04, course(1.0))
  })
}

// A curve round the front of the basket, from 0 at its foot to 1 at its rim.
fn course(up: F64) -> List<(F64, F64)> {
  List.filled_by(15, step => {
    angle = pi * F64(step) / 14.0
    (0.5 - mix(0.37, 0.465, up) * angle.cos(), mix(0.1, rim, up) - 0.08 * angle.sin())
  })
}

// While `draw` runs, the stand goes from 0 to 1 each way.
fn within(pen: Pen, stand: Stand, draw: fn()) {
  pen.at(stand.at(0.0, 0.0), () => {
    pen.context.scale(stand.width, stand.height)
    draw()
  })
}
