// The page's one way in to the yard. This module runs as Wasm, and the yard stays inside it.
import ./child/child { Child }
import ./child/pose { Pose }
import ./picture/raster { Sprite }
import ./picture/relief { Relief }
import ./picture/shading
import ./picture/texture { Texture }
import ./picture/viewport { Viewport }
import ./report { Report, report_on }
import ./rules/pegs { Pegs }
import ./rules/water { follows }
import ./yard/basket { Stand, folding }
import ./yard/commands { Command }
import ./yard/hand { Tool }
import ./yard/picking { Target }
import ./yard/plan { Fabric, Plan }
import ./yard/rain { Rain }
import ./yard/sheet { Sheet }
import ./yard/space { Point, Vector }
import ./yard/wind { Wind }
import ./yard/yard { PegSpot, Yard, has_same_totals, is_tidy }

// There's a texture for each fabric, in the order of `Fabric.all`.
pub unique type Engine { yard: Yard, textures: List<Texture> }
  claim is_tidy(@yard)

// All that's needed to paint one frame.
pub data Scene {
  lines: List<List<Vector>>,
  sheets: List<SheetPicture>,
  // The sheets' numbers, in the order that they're painted. Those in the basket come last.
  back_to_front: List<Int>,
  pile: List<Int>,
  stand: Stand,
  pegs: List<PegSpot>,
  feet: Vector,
  // She's painted behind this line's sheets and those of nearer lines, and over all the rest.
  // It's none if she has come out in front of them all.
  her_line: Int?,
  pose: Pose,
  rain: Rain,
  wind: Wind,
  // The day wears on as the washing dries, from 0 to 1.
  lateness: F64,
}

pub data SheetPicture {
  line: Int,
  sprite: Sprite,
  enlargement: F64,
  outline: List<Vector>,
  // Where its check is, if it's ready to fold.
  check: Vector?,
}

export fn start(layout: Plan, seed: Int) -> Engine {
  Engine { yard: Yard(layout, seed), textures: Fabric.all.map(fabric => Texture(fabric)) }
}

export fn move_to(edit engine: Engine, layout: Plan) {
  claim identical(engine.yard.plan, layout)
  claim has_same_totals(engine.yard.sheets, old engine.yard.sheets)

  engine.yard.move_to(layout)
}

export fn stand_basket(edit engine: Engine, stand: Stand) { engine.yard.stand = stand }

export fn advance(
  edit engine: Engine,
  orders: List<Command>,
  wind_strength: F64,
  ticks: Int,
) -> Report {
  // A whole frame keeps every drop, and reports where they are at its end.
  spec before = old engine.yard.sheets
  claim engine.yard.sheets.size == before.size
  claim every index, sheet in engine.yard.sheets { follows(sheet.water, before[index].water) }
  claim result.in_cloth == engine.yard.sheets.sum(sheet => sheet.water.patches.sum())
  claim result.fallen == engine.yard.sheets.sum(sheet => sheet.water.fallen)
  claim result.evaporated == engine.yard.sheets.sum(sheet => sheet.water.evaporated)

  // A card that says "In the basket" has no drop and no peg.
  claim every card in result.sheets {
    if card.is_folded { card.drops == 0 and not card.is_up }
  }

  // However hard the wind blows, no peg moves unless you did something.
  claim if orders.is_empty() {
    every index, sheet in engine.yard.sheets { identical(sheet.pegs, before[index].pegs) }
  }

  // Nor does a frame move a peg, or the child, except by a command or a tick.
  claim never uses Pegs.toggle except [commands.obey]
  claim never uses Sheet.fold except [commands.obey]
  claim never uses Sheet.hang_out except [commands.obey]
  claim never uses Child.new
  claim never uses Child.tick except [Yard.tick]
  claim never uses Child.think except [Yard.tick]

  for order in orders { commands.obey(edit engine.yard, order) }
  engine.yard.wind.strength = wind_strength
  for _ in 0..ticks { engine.yard.tick() }
  report_on(engine.yard)
}

export fn target_at(engine: Engine, point: Point, tool: Tool) -> Target? {
  picking.target_at(engine.yard, point, tool)
}

// Cloth is drawn with at most `detail` pixels to the meter.
export fn scene_of(engine: Engine, fitted: Viewport, detail: F64) -> Scene {
  enlargement = max(fitted.zoom / detail, 1.0)
  coarse = fitted.scaled(1.0 / enlargement)
  pile = engine.yard.pile()
  var sheets = List<SheetPicture>()
  for index, sheet in engine.yard.sheets {
    print = engine.textures[Int(sheet.place.fabric)]
    sprite = if sheet.folded is some(folded) and pile.find(index) is some(below) {
      bundle = folding(sheet.cloth, engine.yard.ticks - folded.tick, below, engine.yard.stand)
      shading.sprite_of(bundle, print, coarse)
    } else {
      shading.sprite_of(sheet.cloth, print, coarse, behind: relief_in(sheet, engine.yard, coarse))
    }

    sheets.push(SheetPicture {
      line: sheet.place.line,
      sprite,
      enlargement,
      outline: sheet.cloth.outline(),
      check: sheet.check(),
    })
  }

  feet = engine.yard.child.seen_at(engine.yard.plan.eye)
  Scene {
    lines: engine.yard.lines.map(line => line.points()),
    sheets,
    back_to_front: engine.yard.back_to_front(),
    pile,
    stand: engine.yard.stand,
    pegs: engine.yard.peg_spots().filter(spot => not engine.yard.sheets[spot.sheet].is_folded()),
    feet,
    her_line: engine.yard.plan.spans.find_last_where(span => span.depth <= feet.z),
    pose: engine.yard.child.pose,
    rain: engine.yard.rain,
    wind: engine.yard.wind,
    lateness: engine.yard.dryness().powi(4),
  }
}

fn relief_in(shelter: Sheet, world: Yard, fitted: Viewport) -> Relief? {
  if not world.child.is_against(shelter, world.plan) { return none }
  Relief(world.child.feet, world.child.pose, shelter.cloth.wetness(), fitted)
}
