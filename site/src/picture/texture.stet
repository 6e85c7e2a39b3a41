// How each fabric looks. All of it is worked out beforehand, so that a pixel takes two lookups: one
// for the thread that it shows, and one for that thread's color at its wetness and in its light.
import ../yard/plan { Fabric }
import ../yard/space { ramp }
import ./color { Color, Pixel, hex }
import ./raster { Surface, nearest }

const side = 512
const dye_steps = 17
const wet_steps = 48
const light_steps = 96

// The most steps by which a thread's own thirst and shine can change its color.
const most_thirst = 6
const most_shine = 8

const white = hex(0xfffdf7)
const shadow = Color { red: 0.5, green: 0.56, blue: 0.72 }
const sunlight = Color { red: 1.1, green: 1.07, blue: 1.02 }
const soaked_tint = Color { red: 0.74, green: 0.81, blue: 0.89 }

// `thirst` varies from thread to thread, which gives a wet patch its ragged edge.
data Thread { dye: u8, thirst: u8, shine: u8 }

pub type Texture { threads: List<Thread>, colors: List<Pixel>, stretched_dyes: List<F64> }

pub fn Texture.new(fabric: Fabric) -> Texture {
  var colors = List<Pixel>()
  for dye in 0..dye_steps {
    for wet in 0..wet_steps {
      wetness = F64(wet - most_thirst) / F64(wet_steps - 1 - most_thirst)
      damp = dampened(dyed(fabric, F64(dye) / F64(dye_steps - 1)), wetness)
      for light in 0..light_steps {
        colors.push(damp.under(shadow.toward(sunlight, F64(light) / F64(light_steps - 1))).pixel())
      }
    }
  }

  Texture {
    threads: List.filled_by(side * side, index => thread_of(fabric, index % side, index / side)),
    colors,
    stretched_dyes: List.filled_by(light_steps, light => {
      stretched_dye(fabric, F64(light) / F64(light_steps - 1)) * F64(dye_steps - 1)
    }),
  }
}

// All but the surface's depth have to be from 0 to 1. Cloth that's stretched over the child loses
// its print, which would hide her shape.
pub inline fn Texture.pixel(self, surface: Surface, stretch: F64 = 0.0) -> Pixel {
  thread = @threads[step(surface.v, side) * side + step(surface.u, side)]
  wet = step(surface.wetness, wet_steps - most_thirst) + thread.thirst
  light = step(surface.light, light_steps - most_shine) + thread.shine
  var dye = Int(thread.dye)
  if stretch > 0.0 {
    dye = nearest(space.mix(F64(dye), @stretched_dyes[light], stretch))
  }

  @colors[(dye * wet_steps + wet) * light_steps + light]
}

inline fn step(share: F64, steps: Int) -> Int { nearest(share * F64(steps - 1)) }

// Water deepens the dye and darkens the cloth: at once at its tide line, and then gradually.
fn dampened(dry: Color, wetness: F64) -> Color {
  soaked = dry.toward(dry.under(dry), 0.55).under(soaked_tint)
  dry.toward(soaked, 0.5 * ramp(wetness, 0.03, 0.11) + 0.5 * max(wetness, 0.0))
}

fn thread_of(fabric: Fabric, column: Int, row: Int) -> Thread {
  (u, v) = (F64(column) / F64(side - 1), F64(row) / F64(side - 1))
  thirst = 0.6 * streaks(26.0 * u + 1.5 * v) + 0.4 * streaks(70.0 * u - 2.0 * v + 99.0)
  shine = 1.0 - 0.2 * scatter(column) - 0.2 * scatter(row + side) - 0.6 * stitching(u, v)
  Thread {
    dye: u8(step(print(fabric, u, v), dye_steps)),
    thirst: u8(step(thirst, most_thirst + 1)),
    shine: u8(step(shine, most_shine + 1)),
  }
}

fn dyed(fabric: Fabric, dye: F64) -> Color {
  match fabric {
    :ticking => white.toward(hex(0x86b0de), dye)
    :linen => white.toward(hex(0x8fb0cc), dye)
    :gingham => white.toward(hex(0xee9385), dye)
    :mint => white.toward(hex(0xbfe6d2), dye)
    :dots => white.toward(hex(0xf9c3cb), dye)
    :lavender => white.toward(hex(0xd9cff4), dye)
    :daisies =>
      hex(0xeea13c).toward(white, ramp(dye, 0.0, 0.5)).toward(hex(0xfbe08a), ramp(dye, 0.5, 1.0))
  }
}

// Stretched cloth is plain. It's pale in the light, and keeps its dye in the shade, which draws her
// outline. The linen is plain already.
fn stretched_dye(fabric: Fabric, light: F64) -> F64 {
  palest = match fabric {
    :linen => return 0.0
    :ticking | :gingham => 0.0
    :mint | :dots | :lavender => 0.45
    :daisies => 0.72
  }

  space.mix(1.0, palest, ramp(light, 0.1, 0.85))
}

// How much dye there is at a place on the cloth, from 0 to 1.
fn print(fabric: Fabric, u: F64, v: F64) -> F64 {
  match fabric {
    :ticking => stripe(u, 9.0, 0.3) + 0.6 * stripe(u + 0.5, 9.0, 0.06)
    :linen => band((v - 0.895).abs(), 0.035, 0.008) + band(v, 0.895, 0.018) * stripe(u, 36.0, 0.5)
    :gingham => (stripe(u, 13.0, 0.5) + stripe(v, 12.0, 0.5)) / 2.0
    :mint => 1.0 - band((v - 0.5).abs(), 0.36, 0.06) - band((v - 0.5).abs(), 0.29, 0.02)
    :lavender => 1.0 - 0.8 * max(stripe(u + 0.1, 5.0, 0.06), stripe(v + 0.1, 5.0, 0.06))
    :dots => {
      (x, y) = in_repeat(u, v, 9.0)
      ramp(x.hypot(y), 0.14, 0.19)
    }
    :daisies => daisy(u, v)
  }
}

fn daisy(u: F64, v: F64) -> F64 {
  (x, y) = in_repeat(u, v, 6.0)
  petal = 0.15 + 0.12 * (3.0 * y.atan2(x)).cos().abs()
  (ramp(x.hypot(y), 0.06, 0.09) + ramp(x.hypot(y), petal - 0.02, petal + 0.02)) / 2.0
}

// The offset from the middle of a motif that repeats like bricks.
fn in_repeat(u: F64, v: F64, repeats: F64) -> (F64, F64) {
  row = (v * repeats).floor()
  (fraction(u * repeats + row / 2.0) - 0.5, v * repeats - row - 0.5)
}

fn stripe(position: F64, repeats: F64, share: F64) -> F64 {
  band(position, (position * repeats).round() / repeats, share / repeats)
}

fn band(position: F64, middle: F64, width: F64) -> F64 {
  ramp((position - middle).abs() - width / 2.0, 0.003, -0.003)
}

// The hem is folded double, so it's a little darker.
fn stitching(u: F64, v: F64) -> F64 {
  inward = min(min(u, 1.0 - u), min(v, 1.0 - v))
  max(0.6 * ramp(inward, 0.022, 0.016), band(inward, 0.02, 0.005))
}

fn streaks(position: F64) -> F64 {
  before = position.floor().to_int_clamped()
  space.mix(scatter(before), scatter(before + 1), ramp(fraction(position), 0.0, 1.0))
}

// A number from 0 to 1 that looks unrelated to those of its neighbors.
fn scatter(number: Int) -> F64 {
  F64((number * number * 7919 + number * 104_729) % 1009) / 1009.0
}

fn fraction(number: F64) -> F64 { number - number.floor() }

test "the ticking is blue on its stripes, and white between them" {
  ticking = Texture(:ticking)
  expect u8.wrap(ticking.pixel(Surface { u: 4.0 / 9.0, v: 0.5, light: 0.85 })) < 160
  expect u8.wrap(ticking.pixel(Surface { u: 4.3 / 9.0, v: 0.5, light: 0.85 })) > 240
}

test "every thread has a color" {
  expect Texture(Fabric.all[each(0..7)]).threads.all(
    thread => thread.dye < dye_steps and thread.thirst <= most_thirst and thread.shine <= most_shine
  )
}
