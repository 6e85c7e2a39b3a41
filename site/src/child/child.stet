// The child looks over the sheets, asks rules/hiding.stet what to do, and does it.
import ../rules/hiding { Doing, Percent, Refuge, reconsider }
import ../yard/cloth { tick_seconds }
import ../yard/plan { Plan }
import ../yard/sheet { Sheet }
import ../yard/space { Eye, Vector, ramp }
import ./cover { percent_hidden }
import ./pose { Pose }
import ./route { behind_line, length_of, next_corner }
import ./shapes
import ./showing { Showing, step_out, toward_you }

// Speeds are in meters a second.
const running_speed = 3.0
const shuffling_speed = 0.8

// Once she's found, she enjoys it for this long before she looks for cover again.
const found_seconds = 3.0

pub type Child {
  pub readonly feet: Vector,
  pub readonly doing: Doing,
  // How long she's been doing it.
  pub readonly seconds: F64 = 0.0,
  // At how many looks running the sheet that she's behind has hidden under half of her.
  pub readonly exposed_looks: Int = 0,
  pub readonly pose: Pose = pose.standing,
  // How far she's come from `feet` to show herself, if she's had to.
  pub readonly out: Showing? = none,
  pub readonly runs: Int = 0,
  // For each sheet, the number of the run on which she last got there.
  pub readonly last_visits: List<Int>,
  pub readonly times_found: Int = 0,
}
  // She's never still hiding after six such looks, and the count starts afresh at each sheet.
  claim if @doing is :hiding(_) { 0 <= @exposed_looks < 6 } else { @exposed_looks == 0 }

  // She's never hiding while she's out in front.
  claim if @doing is :hiding(_) { @out is none }

  // The sheet that she's behind is always the one that she remembers being behind last.
  claim if @doing is :hiding(behind) {
    0 <= behind < @last_visits.size
      and every other, visit in @last_visits { other == behind or visit < @last_visits[behind] }
  }
  claim every visit in @last_visits {
    visit < @runs or (visit == @runs and @doing is not :running(_))
  }

pub fn Child.new(layout: Plan, sheets: [Sheet], behind: Int) -> Child {
  last_visits = List.filled_by(sheets.size, index => Int(index == behind))
  Child { feet: spot_behind(sheets[behind], layout), doing: :hiding(behind), runs: 1, last_visits }
}

pub fn spot_behind(shelter: Sheet, layout: Plan) -> Vector {
  Vector { x: shelter.middle(), z: layout.spans[shelter.place.line].depth + behind_line }
}

// Takes her to another layout, where `sources` has the number that each sheet had before. She lands
// behind the sheet that she's behind or running to, or behind `nearest` if she's been found.
pub fn Child.move_to(edit self, layout: Plan, sheets: [Sheet], sources: [Int], nearest: Int) {
  proved require sources.all_distinct(former => former)

  // She remembers each sheet as she did.
  claim every index, former in sources { @last_visits[index] == (old @last_visits)[former] }

  shelter = match @doing {
    :hiding(former) | :running(former) => sources.find(former) else panic("every sheet has moved")
    :found => nearest
  }

  @feet = spot_behind(sheets[shelter], layout)
  @last_visits = sources.map(former => @last_visits[former])
  @out = none
  match @doing {
    :hiding(_) => @doing = :hiding(shelter)
    :running(_) => @doing = :running(shelter)
    :found => @out = step_out(none, @feet, layout, sheets).map(out => out.finished())
  }
}

// How much of her a sheet would hide, from her place behind it.
pub fn would_hide(shelter: Sheet, layout: Plan) -> Percent {
  percent_hidden(shelter.cloth, spot_behind(shelter, layout), layout.eye)
}

// Where her feet are in the picture.
pub fn Child.seen_at(self, eye: Eye) -> Vector { toward_you(@feet, @out?.so_far else 0.0, eye) }

// Whether she's close enough behind a sheet to show in it.
pub fn Child.is_against(self, shelter: Sheet, layout: Plan) -> Bool {
  is_beside = shelter.place.left - 1.0 < @feet.x < shelter.place.right + 1.0
  is_behind = @out is none and (@feet.z - spot_behind(shelter, layout).z).abs() < 0.1
  shelter.is_up() and is_beside and is_behind
}

// Sizes up every sheet. `held` is the one that's in your hand.
pub fn Child.survey(self, layout: Plan, sheets: [Sheet], held: Int?) -> List<Refuge> {
  claim is_survey(result, self, @doing, layout, sheets, held)

  List.filled_by(sheets.size, index => {
    is_hers = @doing == :hiding(index)
    spot = if is_hers { @feet } else { spot_behind(sheets[index], layout) }
    meters = length_of(@feet, route.route(layout, @feet, spot))
    Refuge {
      hides: would_hide(sheets[index], layout),
      hides_here: if is_hers {
        percent_hidden(sheets[index].cloth, @feet, layout.eye)
      } else {
        none
      },
      distance: (100.0 * meters).round().to_int_clamped(),
      is_up: sheets[index].is_up(),
      is_held: held == index,
      last_visit: @last_visits[index],
    }
  })
}

// Whether `refuges` are the figures for these sheets, from your eye and from her feet. `doing` is
// what she was doing when she looked.
pub spec fn is_survey(
  refuges: [Refuge],
  hider: Child,
  doing: Doing,
  layout: Plan,
  sheets: [Sheet],
  held: Int?,
) -> Bool {
  refuges.size == sheets.size and every index, refuge in refuges {
    spot = if doing == :hiding(index) { hider.feet } else { spot_behind(sheets[index], layout) }
    meters = length_of(hider.feet, route.route(layout, hider.feet, spot))
    refuge.hides == would_hide(sheets[index], layout)
      and refuge.hides_now() == percent_hidden(sheets[index].cloth, spot, layout.eye)
      and refuge.distance == (100.0 * meters).round().to_int_clamped()
      and refuge.is_up == sheets[index].is_up()
      and refuge.is_held == (held == index)
      and hider.last_visits.get(index) == refuge.last_visit
  }
}

pub fn Child.think(edit self, refuges: [Refuge]) {
  claim if @doing is :running(to) and @doing != old @doing { hiding.is_best(refuges, to) }
  claim if is_cheering(old @doing, old @seconds) {
    identical(self, old self)
  } else {
    hiding.is_right_choice(@doing, old @doing, refuges, old @exposed_looks)
  }

  claim @exposed_looks == exposed_after(old @exposed_looks, @doing, refuges)

  // Each find is counted once, and starts her three seconds afresh.
  claim @times_found == old @times_found + Int(@doing == :found and old @doing != :found)
  claim if @doing == old @doing {
    identical(self, Child { ..old self, exposed_looks: @exposed_looks })
  } else {
    @seconds == 0.0
  }

  claim identical(@feet, old @feet) and @last_visits == old @last_visits

  if @doing == :found and @seconds < found_seconds { return }
  next = reconsider(@doing, refuges, exposed_looks: @exposed_looks)
  is_exposed = next is :hiding(behind) and refuges[behind].hides_now() < hiding.least_cover
  @exposed_looks = if is_exposed { @exposed_looks + 1 } else { 0 }
  if next == @doing { return }
  if next == :found { @times_found += 1 }
  if next is :running(_) { @runs += 1 }
  @doing = next
  @seconds = 0.0
}

// Her count of looks in plain view, after one more that leaves her `doing` this.
pub spec fn exposed_after(looks: Int, doing: Doing, refuges: [Refuge]) -> Int {
  :hiding(behind) = doing else return 0
  if refuges.get(behind) is some(own) and own.hides_now() < 50 { looks + 1 } else { 0 }
}

pub spec fn is_cheering(doing: Doing, seconds: F64) -> Bool { doing == :found and seconds < 3.0 }

pub fn Child.tick(edit self, layout: Plan, sheets: [Sheet]) {
  claim @doing == carrying_on(old self, layout, sheets) and @times_found == old @times_found
  claim if @doing == old @doing { identical(@seconds, old @seconds + 1.0 / 60.0) }
  claim @exposed_looks == old @exposed_looks

  // Showing herself leaves her reach as it was.
  claim if @doing == :found { identical(@feet, old @feet) }

  // A run ends only behind its sheet, as that's pegged now.
  claim if @doing is :hiding(behind) and @doing != old @doing {
    @feet == spot_behind(sheets[behind], layout)
  }

  // She keeps her memory of every sheet but the one that she's behind.
  claim every index, visit in old @last_visits {
    @doing == :hiding(index) or @last_visits.get(index) == visit
  }

  @seconds += tick_seconds
  match @doing {
    // If her sheet loses a peg and swings aside, she shuffles after it.
    :hiding(behind) =>
      @feet = spot_behind(sheets[behind], layout).tied_to(@feet, shuffling_speed * tick_seconds)
    :running(to) => @run(to, spot_behind(sheets[to], layout), layout)
    :found => @out = step_out(@out, @feet, layout, sheets)
  }

  @pose += (@wanted_pose(layout, sheets) - @pose) * (if @doing is :hiding(_) { 0.1 } else { 0.3 })
}

// What she'll be doing a tick later, if she makes no choice. A run ends when she's there.
pub spec fn carrying_on(hider: Child, layout: Plan, sheets: [Sheet]) -> Doing {
  :running(to) = hider.doing else return hider.doing
  is_there = sheets.get(to) is some(shelter) and hider.feet == spot_behind(shelter, layout)
  if is_there and hider.out is none { :hiding(to) } else { hider.doing }
}

fn Child.wanted_pose(self, layout: Plan, sheets: [Sheet]) -> Pose {
  if @out is some(out) and out.is_ducking() { return pose.ducking }
  match @doing {
    :hiding(behind) => shapes.pose_at(@runs, @seconds, sheets[behind].pegs.bunch_sheet())
    :running(to) => {
      corner = next_corner(layout, @feet, spot_behind(sheets[to], layout))
      pose.running(@seconds, (corner - @feet).direction().x)
    }
    :found => pose.cheering(@seconds)
  }
}

// She finds her way afresh at each step, since her sheet swings aside if it loses a peg.
fn Child.run(edit self, to: Int, spot: Vector, layout: Plan) {
  proved require @doing == :running(to)

  if @out is some(out) {
    @out = out.step_back()
    return
  }

  if @feet == spot { return @arrive(to) }
  corner = next_corner(layout, @feet, spot)

  // She's rooted to the spot for a moment, which gives you a look at her.
  @feet = corner.tied_to(@feet, running_speed * ramp(@seconds, 0.35, 0.7) * tick_seconds)
}

// A visit counts only once she's there, since she may be turned back on the way.
fn Child.arrive(edit self, to: Int) {
  proved require @doing == :running(to) and @out is none

  @last_visits[to] = @runs
  @doing = :hiding(to)
  @seconds = 0.0
}
