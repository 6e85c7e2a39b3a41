// Everything that stands still. It's painted once for each size of canvas.
import browser
import random { Rng }
import ../yard/space { Point, Vector, mix }
import ./pen { Pen }

pub fn paint_garden(pen: Pen, fence_depth: F64) {
  var rng = random.new(7)
  fence = Vector { z: fence_depth }
  reach = pen.viewport.width / 2.0 / pen.viewport.meter(fence_depth) + 1.0
  pen.at(fence, () => {
    hills(pen, reach, "#b9d5c9", 1.62, 0.4)
    hills(pen, reach, "#9cc39d", 1.32, 2.9)
    tree(pen, -1.5, 0.5, edit rng)
    tree(pen, 6.9, 1.05, edit rng)
    tree(pen, -7.4, 0.55, edit rng)
    cottage(pen, 1.2)
    tree(pen, 2.45, 0.42, edit rng)
    hedge(pen, reach, edit rng)
  })

  lawn(pen, fence_depth, edit rng)
  pen.at(fence, () => {
    palings(pen, reach, edit rng)
    border(pen, reach, edit rng)
  })
}

// Evenly spaced places from one side of the picture to the other.
fn spaced(reach: F64, gap: F64) -> List<F64> {
  count = (reach / gap).to_int_clamped(low: 0)
  List.filled_by(2 * count + 1, index => F64(index - count) * gap)
}

fn between(low: F64, high: F64, edit rng: Rng) -> F64 { mix(low, high, rng.float()) }

fn hills(pen: Pen, reach: F64, color: Str, height: F64, phase: F64) {
  ridge = spaced(reach, 0.2)
    .map(x => (x, height + 0.17 * (0.55 * x + phase).sin() + 0.05 * (1.4 * x).sin()))
  pen.shape(color, ridge + [(reach, 0.0), (-reach, 0.0)])
}

fn cottage(pen: Pen, x: F64) {
  pen.box("#f5ecd9", x - 0.75, 0.0, 1.5, 1.55)
  pen.box("#b9705a", x + 0.3, 1.9, 0.17, 0.32)
  pen.box("#dcd2c0", x - 0.75, 1.47, 1.5, 0.08)
  pen.shape("#c98166", [(x - 0.87, 1.53), (x - 0.6, 2.05), (x + 0.6, 2.05), (x + 0.87, 1.53)])
  for left in [-0.52, -0.38, 0.26, 0.4] { pen.box("#7697ad", x + left, 1.14, 0.12, 0.26) }
}

fn tree(pen: Pen, x: F64, size: F64, edit rng: Rng) {
  crown = 1.2 + 0.7 * size
  pen.stroke("#6d5741", 0.2 * size, [(x, 0.2), (x, crown)])

  // Each layer of leaves is smaller, lighter and nearer to the sun.
  for layer, color in ["#4d8558", "#5f9a60", "#7ab06a", "#98c47a"] {
    (spread, shift) = (size * (1.0 - 0.17 * F64(layer)), size * 0.1 * F64(layer))
    for _ in 0..90 - 18 * layer {
      (angle, out) = (between(0.0, 6.3, edit rng), spread * rng.float().sqrt())
      radius = spread * between(0.1, 0.22, edit rng)
      pen.disc(
        color,
        x - shift + out * angle.cos(),
        crown + shift + 0.8 * out * angle.sin(),
        radius,
      )
    }
  }
}

fn hedge(pen: Pen, reach: F64, edit rng: Rng) {
  pen.box("#467a52", -reach, 0.0, 2.0 * reach, 0.85)
  for (color, radius) in [("#467a52", 0.2), ("#5a925c", 0.11), ("#72a866", 0.05)] {
    for x in spaced(reach, 0.8 * radius) {
      pen.disc(color, x, between(0.82, 1.08, edit rng) - radius + 0.05 * (2.0 * x).sin(), radius)
    }
  }
}

fn palings(pen: Pen, reach: F64, edit rng: Rng) {
  for height in [0.18, 0.54] { pen.box("#8d7658", -reach, height, 2.0 * reach, 0.06) }
  for x in spaced(reach, 0.19) {
    top = between(0.74, 0.79, edit rng)
    wood = "hsl(36 32% {between(58.0, 66.0, edit rng)}%)"
    pen.shape(wood, [(x, 0.0), (x, top), (x + 0.07, top + 0.07), (x + 0.14, top), (x + 0.14, 0.0)])
  }
}

// Hollyhocks and low leaves grow along the fence.
fn border(pen: Pen, reach: F64, edit rng: Rng) {
  for x in spaced(reach, 0.21) {
    if rng.chance(0.55) { continue }
    (height, lean) = (between(0.45, 0.9, edit rng), between(-0.1, 0.1, edit rng))
    petals = ["#e9819b", "#fbeee0", "#c95f86", "#f4b9c4"][rng.below(4)]
    pen.stroke("#4b8350", 0.02, [(x, 0.0), (x + lean, height)])
    for bloom in 0..6 {
      up = 1.0 - 0.1 * F64(bloom)
      pen.disc(
        petals,
        x + lean * up + between(-0.03, 0.03, edit rng),
        height * up,
        0.075 - 0.055 * up,
      )
    }
  }

  for x in spaced(reach, 0.02) {
    leaf = "hsl({between(100.0, 130.0, edit rng)} 30% {between(34.0, 48.0, edit rng)}%)"
    pen.oval(leaf, x, between(-0.06, 0.18, edit rng), 0.09, 0.04, tilt: between(0.3, 2.8, edit rng))
  }
}

fn lawn(pen: Pen, fence_depth: F64, edit rng: Rng) {
  (width, height) = (pen.viewport.width, pen.viewport.height)
  top = pen.viewport.pixel(Vector { z: fence_depth }).y
  green = pen.context.create_linear_gradient(0, top, 0, height)
  green.add_color_stop(0, "#9cc36d")
  green.add_color_stop(1, "#679f4e")
  pen.context.fill_style = green
  pen.context.fill_rect(0, top, width, height)

  square_meters = width * (height - top) / pen.viewport.zoom.powi(2)
  for index in 0..(45.0 * square_meters).to_int_clamped(0, 4000) {
    pixel = Point { x: between(0.0, width, edit rng), y: between(top, height, edit rng) }
    pen.at(pen.viewport.eye.ground_at(pen.viewport.point_at(pixel)), () => match index % 20 {
      0 => pen.oval("rgb(225 235 140 / 0.06)", 0.0, -0.15, between(0.3, 0.9, edit rng), 0.15)
      1 => daisy(pen)
      else => tuft(pen, edit rng)
    })
  }
}

fn tuft(pen: Pen, edit rng: Rng) {
  color = if rng.chance(0.6) { "rgb(58 118 62 / 0.3)" } else { "rgb(205 230 140 / 0.4)" }
  for lean in [-0.025, 0.005, 0.035] {
    pen.stroke(color, 0.009, [(0.4 * lean, 0.0), (lean, between(0.03, 0.08, edit rng))])
  }
}

fn daisy(pen: Pen) {
  for tilt in [0.0, 1.05, 2.1] { pen.oval("#fbfaf0", 0.0, 0.0, 0.026, 0.008, tilt: tilt) }
  pen.disc("#efb93f", 0.0, 0.0, 0.008)
}
