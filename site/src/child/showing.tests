import ../engine { Engine, Scene, advance, move_to, scene_of, start, yard_in }
import ../picture/probes { is_painted }
import ../picture/viewport { Viewport }
import ../rules/hiding { Refuge }
import ../yard/helpers { unpeg }
import ../yard/yard { Yard }
import ./child { Child }

// Whether a part of her is on the canvas, with no sheet painted over it. It's measured from her
// feet.
fn is_in_view(part: Point, scene: Scene, fitted: Viewport) -> Bool {
  pixel = fitted.pixel(scene.feet + Vector { x: part.x, y: part.y })
  is_covered = scene.her_line is some(line)
    and scene.sheets.any(picture => picture.line <= line and is_painted(picture.sprite, pixel))
  0.0 < pixel.x < fitted.width and 0.0 < pixel.y < fitted.height and not is_covered
}

// Whether you can see both of her eyes and her chin.
fn shows_face(engine: Engine) -> Bool {
  fitted = Viewport(yard_in(engine).plan, 200.0, 200.0)
  scene = scene_of(engine, fitted, fitted.zoom)
  [Point { x: -0.06 }, Point { x: 0.06 }, Point { y: -0.12 }].all(
    feature => is_in_view(scene.pose.head + feature, scene, fitted)
  )
}

fn only_cover(sheet: Int?) -> List<Refuge> {
  List.filled_by(7, index => Refuge { hides: 100, distance: 0, is_up: sheet == index })
}

test "wherever on a run she's found, her face is in the picture a second later" {
  set_time_limit(2m)
  layout = each(plan.wide, plan.narrow)
  var engine = start(layout, 1), hidden = 0
  for from in 0..7 {
    var runner = Child(layout, yard_in(engine).sheets, from)
    runner.think(only_cover((from + 3) % 7))
    while runner.doing is :running(_) {
      yard_in(edit engine).child = runner
      yard_in(edit engine).child.think(only_cover(none))
      hidden += Int(not shows_face(engine))
      for _ in 0..60 {
        yard_in(edit engine).child.tick(layout, yard_in(engine).sheets)
      }

      expect yard_in(engine).child.doing == :found and shows_face(engine)
      for _ in 0..15 { runner.tick(layout, yard_in(engine).sheets) }
    }
  }

  expect hidden > 20
}

test "if you hold up a sheet from a nearer line to hide her face, she shows it again" {
  (layout, behind, nearer) = each((plan.wide, 6, 2), (plan.narrow, 3, 1), (plan.narrow, 5, 2))
  var engine = start(layout, 1)

  // By the last peg, she's as near to the side of the picture as she gets.
  unpeg(edit yard_in(edit engine), behind, leaving: [3])
  yard_in(edit engine).child = Child(layout, yard_in(engine).sheets, behind)
  yard_in(edit engine).child.think(only_cover(none))
  for _ in 0..60 {
    yard_in(edit engine).child.tick(layout, yard_in(engine).sheets)
  }

  aim = layout.eye.unproject(
    layout.eye.project(yard_in(engine).child.feet),
    layout.spans[layout.places[nearer].line].depth,
  )
  shift = Vector { x: aim.x - layout.places[nearer].middle(), y: 1.1 }
  for edit knot in yard_in(edit engine).sheets[nearer].cloth.knots { knot.at += shift }
  expect not shows_face(engine)
  for _ in 0..60 {
    yard_in(edit engine).child.tick(layout, yard_in(engine).sheets)
  }

  expect shows_face(engine)
}

test "a move never hides her face once she's been found" {
  (from, to) = each((plan.wide, plan.narrow), (plan.narrow, plan.wide))
  var engine = start(from, 1)
  for behind in 0..7 {
    yard_in(edit engine).child = Child(from, yard_in(engine).sheets, behind)
    yard_in(edit engine).child.think(only_cover(none))
    for _ in 0..60 {
      yard_in(edit engine).child.tick(from, yard_in(engine).sheets)
    }

    for layout in [to, from] {
      move_to(edit engine, layout)
      expect yard_in(engine).child.doing == :found and shows_face(engine)
    }
  }
}

test "she ducks back behind her sheet before she's said to be hiding again" {
  var engine = start(plan.wide, 1)
  yard_in(edit engine).child.think(only_cover(none))
  _ = advance(edit engine, [], 0.0, 179)
  for _ in 0..5 {
    yard_in(edit engine).child.tick(plan.wide, yard_in(engine).sheets)
  }

  yard_in(edit engine).child.think(only_cover(1))
  expect yard_in(engine).child.doing == :running(1) and shows_face(engine)
  while yard_in(engine).child.doing == :running(1) { yard_in(edit engine).tick() }
  expect yard_in(engine).child.doing == :hiding(1) and not shows_face(engine)
  expect yard_in(engine).ticks < 179 + 30
}

test "wherever she runs behind the lines, even ducking, her face is clear of the basket" {
  layout = each(plan.wide, plan.narrow)
  stands = [(360.0, 266.0), (360.0, 421.0), (540.0, 296.0), (1280.0, 592.0)].map(
    ((width, height)) => Viewport(layout, width, height).basket_stand(layout)
  )
  var sheets = Yard(layout, 1).sheets

  // Behind the first peg of the first sheet, she's as near to the basket as she gets.
  for peg in 1..4 { sheets[0].pegs.toggle(peg) }
  for trip in 0..7 * 7 {
    var runner = Child(layout, sheets, trip / 7)
    runner.think(only_cover(trip % 7))
    while runner.doing is :running(_) {
      runner.tick(layout, sheets)
      for chin in [Vector { x: -0.15, y: 0.27 }, Vector { x: -0.15, y: 0.9 }] {
        expect not stands.any(stand => stand.has(layout.eye.project(runner.feet + chin)))
      }
    }
  }
}
