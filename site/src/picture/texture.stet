// The print on each fabric, worked out once and then looked up for every pixel.
import ../yard/plan { Fabric }
import ../yard/space { ramp }
import ./color { Color, hex, to_byte }

const side = 448

// `thirst` varies from thread to thread, which gives a wet patch its ragged edge.
pub data Texel { red: u8, green: u8, blue: u8, thirst: u8 }

pub type Texture { texels: List<Texel> }

pub fn Texture.new(fabric: Fabric) -> Texture {
  texels = List.filled_by(side * side, index => {
    (column, row) = (index % side, index / side)
    (u, v) = (F64(column) / F64(side - 1), F64(row) / F64(side - 1))
    weave = 1.0 - 0.016 * scatter(column) - 0.016 * scatter(row + side)
    dyed = print(fabric, u, v) * (weave * stitching(u, v))
    Texel {
      red: to_byte(dyed.red),
      green: to_byte(dyed.green),
      blue: to_byte(dyed.blue),
      thirst: to_byte(
        0.55 * streaks(26.0 * u + 1.5 * v)
          + 0.35 * streaks(70.0 * u - 2.0 * v + 99.0)
          + 0.1 * scatter(column)
      ),
    }
  })

  Texture { texels }
}

pub fn Texture.at(self, u: F64, v: F64) -> Texel {
  column = (u * F64(side)).to_int_clamped(0, side - 1)
  @texels[(v * F64(side)).to_int_clamped(0, side - 1) * side + column]
}

pub fn Texel.color(self) -> Color {
  Color { red: F64(@red), green: F64(@green), blue: F64(@blue) } * (1.0 / 255.0)
}

const white = hex(0xfffdf7)

fn print(fabric: Fabric, u: F64, v: F64) -> Color {
  match fabric {
    :ticking =>
      white.toward(hex(0x7fa9d8), 0.85 * stripe(u, 9.0, 0.3) + 0.5 * stripe(u + 0.5, 9.0, 0.06))
    :linen => white.toward(
      hex(0x8fb0cc),
      band(v, 0.86, 0.008) + band(v, 0.93, 0.008) + band(v, 0.895, 0.018) * stripe(u, 36.0, 0.5),
    )
    :gingham => white.toward(hex(0xe8705f), 0.36 * (stripe(u, 13.0, 0.5) + stripe(v, 12.0, 0.5)))
    :daisies => daisy(u, v)
    :mint => hex(0xbfe6d2).toward(
      white,
      band(v, 0.14, 0.06) + band(v, 0.21, 0.02) + band(v, 0.79, 0.02) + band(v, 0.86, 0.06),
    )
    :dots => {
      (x, y) = in_repeat(u, v, 9.0)
      hex(0xf9c3cb).toward(white, ramp(x.hypot(y), 0.19, 0.14))
    }
    :lavender =>
      hex(0xd6cbf2).toward(white, 0.8 * max(stripe(u + 0.1, 5.0, 0.06), stripe(v + 0.1, 5.0, 0.06)))
  }
}

fn daisy(u: F64, v: F64) -> Color {
  (x, y) = in_repeat(u, v, 6.0)
  petal = 0.15 + 0.12 * (3.0 * y.atan2(x)).cos().abs()
  flower = hex(0xfbe08a).toward(white, ramp(x.hypot(y), petal + 0.02, petal - 0.02))
  flower.toward(hex(0xeea13c), ramp(x.hypot(y), 0.09, 0.06))
}

// The offset from the middle of a motif that repeats like bricks.
fn in_repeat(u: F64, v: F64, repeats: F64) -> (F64, F64) {
  row = (v * repeats).floor()
  (fraction(u * repeats + row / 2.0) - 0.5, v * repeats - row - 0.5)
}

fn stripe(position: F64, repeats: F64, share: F64) -> F64 {
  band(position, (position * repeats).round() / repeats, share / repeats)
}

fn band(position: F64, middle: F64, width: F64) -> F64 {
  ramp((position - middle).abs() - width / 2.0, 0.003, -0.003)
}

// The hem is folded double, so it's a little darker.
fn stitching(u: F64, v: F64) -> F64 {
  inward = min(min(u, 1.0 - u), min(v, 1.0 - v))
  1.0 - 0.03 * ramp(inward, 0.022, 0.016) - 0.05 * band(inward, 0.02, 0.003)
}

fn streaks(position: F64) -> F64 {
  before = position.floor().to_int_clamped()
  space.mix(scatter(before), scatter(before + 1), ramp(fraction(position), 0.0, 1.0))
}

// A number from 0 to 1 that looks unrelated to those of its neighbors.
fn scatter(number: Int) -> F64 {
  F64((number * number * 7919 + number * 104_729) % 1009) / 1009.0
}

fn fraction(number: F64) -> F64 { number - number.floor() }

test "the ticking is blue on its stripes, and white between them" {
  ticking = Texture(:ticking)
  expect ticking.at(4.0 / 9.0, 0.5).red < 160 and ticking.at(4.3 / 9.0, 0.5).red > 240
}
