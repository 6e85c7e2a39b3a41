// When the child leaves her hiding place, and where she goes.

// She won't risk a longer run than this, in centimeters.
pub const longest_dash = 500

// A sheet that hides less than this percentage of her is no cover.
pub const least_cover = 50

// She feels safe while this percentage of her is hidden.
pub const enough_cover = 75

// She only gives up a sheet that's been left alone for one that hides this much more of her.
// Otherwise every gust would send her back and forth.
const worthwhile_gain = 20

pub type Percent = Int where 0 <= it <= 100

// One sheet, as she sees it from where she stands.
pub data Refuge {
  hides: Percent,
  // The length of the path round the other sheets, in centimeters.
  distance: Int,
  is_up: Bool = true,
  is_held: Bool = false,
  // The number of the run on which she last got there, or 0 if she never has.
  last_visit: Int = 0,
}

pub type Doing = hiding(behind: Int) | running(to: Int) | found

type Move = stay | run(to: Int) | give_up

pub fn Refuge.is_reachable(self) -> Bool {
  claim result == (@is_up and not @is_held and @distance <= 500)

  @is_up and not @is_held and @distance <= longest_dash
}

// Finds the reachable sheet that hides the most of her. Of equals, she takes the freshest.
pub fn best_refuge(refuges: [Refuge]) -> Int? {
  claim (result is none) == every refuge in refuges { not refuge.is_reachable() }
  claim if result is some(best) { is_best(refuges, best) }

  var best: Int? = none
  for index, refuge in refuges {
    // There's a leader as soon as any sheet so far is in reach.
    invariant (best is none) == every earlier in refuges[..index] { not earlier.is_reachable() }

    // It's the best of those.
    invariant if best is some(leader) { is_best(refuges[..index], leader) }

    if not refuge.is_reachable() { continue }
    if best is some(leader) and not refuge.beats(refuges[leader]) { continue }
    best = index
  }

  best
}

fn Refuge.beats(self, other: Refuge) -> Bool {
  @hides > other.hides or (@hides == other.hides and @last_visit < other.last_visit)
}

// Decides what she does next. Once she's running she keeps going, unless that sheet falls or you
// take hold of it.
pub fn reconsider(doing: Doing, refuges: [Refuge]) -> Doing {
  claim is_right_choice(result, doing, refuges)

  // Every run is to the reachable sheet that hides the most of her.
  claim if result is :running(to) and result != doing { is_best(refuges, to) }

  // She's never found while there's a sheet that she could reach.
  claim if result == :found {
    every refuge in refuges { not refuge.is_reachable() }
  }

  // She can't get behind another sheet without running there.
  claim if result is :hiding(_) { result == doing }

  // She's never left running to a sheet that's on the grass or in your hand.
  claim if result is :running(to) { refuges[to].is_up and not refuges[to].is_held }

  match doing {
    :hiding(behind) => match next_move(refuges, behind) {
      :stay => doing
      :run(to) => :running(to)
      :give_up => :found
    }
    :running(to) if refuges[to].is_up and not refuges[to].is_held => doing
    :running(_) | :found => :running(best_refuge(refuges) else return :found)
  }
}

// Decides what she does while she's behind the sheet numbered `behind`.
fn next_move(refuges: [Refuge], behind: Int) -> Move {
  require 0 <= behind < refuges.size
  spec own = refuges[behind]
  spec is_safe = own.is_up and own.hides >= enough_cover
  claim if is_safe { result == :stay }
  claim if result is :run(to) { to != behind and is_best(refuges, to) }

  // Lifting her sheet off her, or dropping it, always flushes her out.
  claim if not is_safe and (own.is_held or not own.is_up) { result != :stay }

  // She gives up just when she's exposed and has nowhere to go.
  claim (result == :give_up)
    == (not is_safe and every refuge in refuges { not refuge.is_reachable() })

  // She never stays exposed with much better cover in reach.
  claim if not is_safe and result == :stay {
    every other in refuges {
      if other.is_reachable() { other.hides < own.hides + worthwhile_gain }
    }
  }

  // She never runs to a sheet that's on the grass, in your hand or too far away.
  claim if result is :run(to) {
    refuges[to].is_up and not refuges[to].is_held and refuges[to].distance <= longest_dash
  }

  here = refuges[behind]
  if here.is_up and here.hides >= enough_cover { return :stay }
  best = best_refuge(refuges) else return :give_up
  if here.is_reachable() and refuges[best].hides < here.hides + worthwhile_gain { return :stay }
  :run(best)
}

// Whether `next` is what the rule has her do: she carries on just when she may, and otherwise runs
// to the best sheet, or is found if there's none.
pub spec fn is_right_choice(next: Doing, doing: Doing, refuges: [Refuge]) -> Bool {
  if may_carry_on(doing, refuges) { return next == doing }
  match next {
    :running(to) => next != doing and is_best(refuges, to)
    :found => every refuge in refuges { not refuge.is_reachable() }
    :hiding(_) => false
  }
}

// The figures are written out as README.md gives them, so that a slip in a constant is refused.
spec fn may_carry_on(doing: Doing, refuges: [Refuge]) -> Bool {
  match doing {
    :hiding(behind) => {
      own = refuges.get(behind) else return false
      is_outdone = any other in refuges { other.is_reachable() and other.hides >= own.hides + 20 }
      (own.is_up and own.hides >= 75) or (own.is_reachable() and not is_outdone)
    }
    :running(to) => refuges.get(to) is some(goal) and goal.is_up and not goal.is_held
    :found => false
  }
}

pub spec fn is_best(refuges: [Refuge], chosen: Int) -> Bool {
  0 <= chosen < refuges.size and refuges[chosen].is_reachable() and every other in refuges {
    if other.is_reachable() {
      other.hides <= refuges[chosen].hides
        and (other.hides < refuges[chosen].hides or other.last_visit >= refuges[chosen].last_visit)
    }
  }
}
