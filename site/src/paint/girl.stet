// The child herself. She's always painted, and only the sheets in front of her keep her hidden.
import browser
import math { pi }
import ../child/pose { Limb, Pose, head_radius, outward }
import ../yard/space { Point }
import ./pen { Pen }

const skin = "#eab893"
const hair = "#5b3522"
const dress = "#d9483b"
const boots = "#f6c531"

pub fn paint_girl(pen: Pen, body: Pose) {
  pen.oval("rgb(25 70 60 / 0.25)", 0.06, 0.01, 0.24, 0.055)
  for side, limb in body.legs {
    leg(pen, body.hip(side), limb, body.turn + 0.5 * outward(side))
  }

  frock(pen, body)
  for side, limb in body.arms { arm(pen, body.shoulder(side), limb) }
  pen.context.translate(body.head.x, body.head.y)
  head(pen, body.turn, flap: 6.0 * (body.hips.y - 0.52))
}

fn line(pen: Pen, color: Str, width: F64, points: [Point]) {
  pen.stroke(color, width, points.map(point => (point.x, point.y)))
}

fn leg(pen: Pen, hip: Point, limb: Limb, toes: F64) {
  line(pen, skin, 0.07, [hip, limb.joint, limb.end])
  boot_top = limb.end + (limb.joint - limb.end) * 0.55
  line(pen, boots, 0.092, [boot_top, limb.end, limb.end + Point { x: 0.05 * toes }])
}

fn arm(pen: Pen, shoulder: Point, limb: Limb) {
  line(pen, skin, 0.055, [shoulder, limb.joint, limb.end])
  pen.disc(skin, limb.end.x, limb.end.y, 0.042)
  line(pen, dress, 0.09, [shoulder, shoulder + (limb.joint - shoulder) * 0.3])
}

fn frock(pen: Pen, body: Pose) {
  (neck, hem) = (body.neck(), body.hips + Point { x: -0.06 * body.turn, y: -0.11 })
  pen.oval("#fff6e6", hem.x, hem.y - 0.018, 0.215, 0.05)
  pen.oval(dress, hem.x, hem.y, 0.22, 0.045)
  pen.shape(dress, [
    (neck.x - 0.09, neck.y + 0.02),
    (neck.x + 0.09, neck.y + 0.02),
    (hem.x + 0.22, hem.y),
    (hem.x - 0.22, hem.y),
  ])
  for down in [0.22, 0.38, 0.54] {
    button = neck + (hem - neck) * down
    pen.disc("#fff6e6", button.x + 0.05 * body.turn, button.y, 0.012)
  }

  line(pen, skin, 0.06, [neck, body.head])
  for side in [-1.0, 1.0] {
    pen.oval("#fff6e6", neck.x + 0.045 * side, neck.y - 0.005, 0.055, 0.03, tilt: 0.4 * side)
  }
}

// `flap` lifts her pigtails as she bounces.
fn head(pen: Pen, turn: F64, flap: F64 = 0.0) {
  for side in [-1.0, 1.0] {
    pen.oval(
      hair,
      0.205 * side - 0.03 * turn,
      0.07 * flap - 0.02,
      0.09,
      0.045,
      tilt: (2.0 * flap - 0.8) * side,
    )
    pen.disc(boots, 0.155 * side - 0.02 * turn, 0.035, 0.028)
  }

  pen.disc(hair, 0.0, 0.008, head_radius)
  pen.context.translate(0.022 * turn, 0)
  pen.oval(skin, 0.0, -0.025, 0.128, 0.122)
  pen.oval(hair, -0.05, 0.075, 0.095, 0.048, tilt: 0.45)
  pen.oval(hair, 0.065, 0.075, 0.08, 0.042, tilt: -0.6)
  pen.context.translate(0.025 * turn, 0)
  face(pen)
}

fn face(pen: Pen) {
  for side in [-1.0, 1.0] {
    pen.oval("#33211a", 0.048 * side, -0.015, 0.012, 0.017)
    pen.disc("rgb(226 100 90 / 0.4)", 0.078 * side, -0.058, 0.024)
  }

  pen.context.fill_style = "#8f3530"
  pen.context.begin_path()
  pen.context.arc(0, -0.066, 0.038, pi, 0)
  pen.context.fill()
}
