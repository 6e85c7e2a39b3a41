// What shows the sun, the water and the wind: shadows, drops, puddles, long grass and thistledown.
import browser
import math { tau }
import ../yard/basket { Stand }
import ../yard/rain { Drip, Rain, splash_seconds }
import ../yard/space { Vector, mix, ramp }
import ../yard/wind { Wind }
import ./pen { Pen }

pub fn paint_shadow(pen: Pen, outline: [Vector]) {
  on_grass = outline.map(at => pen.viewport.pixel(Vector {
    x: at.x + 0.33 * at.y,
    z: at.z + 0.3 * at.y - 0.03,
  }))

  pen.shape("rgb(25 70 60 / 0.24)", on_grass.map(pixel => (pixel.x, pixel.y)))
}

pub fn paint_puddles(pen: Pen, fallen: Rain) {
  // Each layer is one path, so that puddles run together and don't darken where they overlap.
  for (color, spread) in [("rgb(40 90 65 / 0.25)", 1.25), ("rgb(176 214 232 / 0.6)", 1.0)] {
    pen.context.fill_style = color
    pen.context.begin_path()
    for puddle in fallen.puddles {
      radius = spread * 0.055 * (puddle.drops - 0.5).cbrt()
      pen.at(puddle.at, () => {
        pen.context.move_to(radius, 0)
        pen.context.ellipse(0, 0, radius, 0.36 * radius, 0, 0, tau)
      })
    }

    pen.context.fill()
  }

  for splash in fallen.splashes {
    pen.at(splash.at, () => ripple(pen, splash.age / splash_seconds))
  }
}

fn ripple(pen: Pen, progress: F64) {
  radius = 0.015 + 0.07 * progress
  pen.context.stroke_style = "rgb(240 250 255 / {0.8 * (1.0 - progress)})"
  pen.context.line_width = 0.007
  pen.context.begin_path()
  pen.context.ellipse(0, 0, radius, 0.4 * radius, 0, 0, tau)
  pen.context.stroke()
}

pub fn paint_drip(pen: Pen, drip: Drip) {
  pen.at(
    drip.at,
    () => pen.oval(
      "rgb(218 240 255 / 0.85)",
      0.0,
      0.0,
      0.009,
      0.013 + 0.012 * drip.velocity.y.abs(),
    ),
  )
}

// The grass along the bottom of the picture bends as each gust goes by. It's trodden down by the
// basket.
pub fn paint_long_grass(pen: Pen, wind: Wind, stand: Stand) {
  (meter, ground) = (pen.viewport.zoom, pen.viewport.height)
  blades = (pen.viewport.width / meter / 0.06).to_int_clamped(1, 300)
  for (color, tallest) in [("#56924a", 0.3), ("#3f7a43", 0.21)] {
    pen.context.fill_style = color
    pen.context.begin_path()
    for blade in -2..blades {
      variety = (F64(blade * blade) * tallest * 7.1).sin()
      x = (F64(blade) + variety) / F64(blades) * pen.viewport.width
      along = (x - pen.viewport.origin.x) / meter
      grown = mix(0.3, 1.0, ramp((along - stand.at(0.5, 0.0).x).abs() / stand.width, 0.5, 0.9))
      height = grown * tallest * meter * (0.7 + 0.3 * (F64(blade) * 2.4 + 3.0 * variety).sin())
      sway = wind.gust(along) * (1.0 + 0.25 * (7.0 * wind.time + 5.0 * variety).sin())
      (tip_x, tip_y) = (x + height * (sway + 0.3 * variety).sin(), ground - height * sway.cos())
      pen.context.move_to(x - 0.014 * meter, ground)
      pen.context.quadratic_curve_to(x - 0.01 * meter, ground - 0.6 * height, tip_x, tip_y)
      pen.context.quadratic_curve_to(
        x + 0.01 * meter,
        ground - 0.5 * height,
        x + 0.014 * meter,
        ground,
      )
    }

    pen.context.fill()
  }
}

pub fn paint_thistledown(pen: Pen, wind: Wind) {
  for seed in 0..14 {
    phase = F64(seed) * 2.399
    across = (phase + wind.traveled * (0.3 + 0.1 * phase.sin())).floor_mod(1.1) - 0.05
    down =
      (0.37 * phase).floor_mod(0.8) + 0.1 + 0.03 * (0.7 * wind.time + 9.0 * across + phase).sin()
    (x, y) = (across * pen.viewport.width, down * pen.viewport.height)
    pen.disc("rgb(255 255 250 / 0.25)", x, y, 0.026 * pen.viewport.zoom)
    pen.disc("rgb(255 255 250 / 0.8)", x, y, 0.009 * pen.viewport.zoom)
  }
}
