// When the child leaves her hiding place, and where she goes.

// She won't risk a longer run than this, in centimeters.
pub const longest_dash = 500

// A sheet that hides less than this percentage of her is no cover.
pub const least_cover = 50

// She leaves her own sheet once it has hidden less than that at this many looks running.
const looks_to_leave = 6

// She feels safe while this percentage of her is hidden.
pub const enough_cover = 75

// She only gives up a sheet that's been left alone for one that hides this much more of her.
// Otherwise every gust would send her back and forth.
const worthwhile_gain = 20

pub type Percent = Int where 0 <= it <= 100

// One sheet, as she sees it from where she stands.
pub data Refuge {
  // How much of her it would hide, from her place behind it.
  hides: Percent,
  // Her own sheet is also measured where she stands, since she may still be shuffling after it.
  hides_here: Percent? = none,
  // The length of the path round the other sheets, in centimeters.
  distance: Int,
  is_up: Bool = true,
  is_held: Bool = false,
  // The number of the run on which she last got there, or 0 if she never has.
  last_visit: Int = 0,
}

pub type Doing = hiding(behind: Int) | running(to: Int) | found

type Move = stay | run(to: Int) | give_up

pub fn Refuge.is_reachable(self) -> Bool {
  claim result == (@is_up and not @is_held and @distance <= 500)

  @is_up and not @is_held and @distance <= longest_dash
}

pub fn Refuge.hides_now(self) -> Percent { @hides_here else @hides }

pub fn Refuge.is_cover(self) -> Bool {
  claim result == (@is_reachable() and @hides >= 50)

  @is_reachable() and @hides >= least_cover
}

// Finds the cover that hides the most of her. Of equals, she takes the freshest.
pub fn best_refuge(refuges: [Refuge]) -> Int? {
  claim (result is none) == every refuge in refuges { not refuge.is_cover() }
  claim if result is some(best) { is_best(refuges, best) }

  var best: Int? = none
  for index, refuge in refuges {
    // There's a leader as soon as any sheet so far is cover.
    invariant (best is none) == every earlier in refuges[..index] { not earlier.is_cover() }

    // It's the best of those.
    invariant if best is some(leader) { is_best(refuges[..index], leader) }

    if not refuge.is_cover() { continue }
    if best is some(leader) and not refuge.beats(refuges[leader]) { continue }
    best = index
  }

  best
}

fn Refuge.beats(self, other: Refuge) -> Bool {
  @hides > other.hides or (@hides == other.hides and @last_visit < other.last_visit)
}

// Decides what she does next. Once she's running she keeps going, unless that sheet falls or you
// take hold of it. `exposed_looks` counts the looks just before this one at which her own sheet hid
// under half of her.
pub fn reconsider(doing: Doing, refuges: [Refuge], exposed_looks: Int = 0) -> Doing {
  claim is_right_choice(result, doing, refuges, exposed_looks)

  // Every run is to the reachable sheet that hides the most of her, and that's at least half.
  claim if result is :running(to) and result != doing {
    is_best(refuges, to) and refuges[to].hides >= 50
  }

  // She's never found while she could reach a sheet that would hide half of her.
  claim if result == :found {
    every refuge in refuges { not refuge.is_reachable() or refuge.hides < 50 }
  }

  // She can't get behind another sheet without running there.
  claim if result is :hiding(_) { result == doing }

  // She's never left running to a sheet that's on the grass or in your hand.
  claim if result is :running(to) { refuges[to].is_up and not refuges[to].is_held }

  match doing {
    :hiding(behind) => match next_move(refuges, behind, exposed_looks: exposed_looks) {
      :stay => doing
      :run(to) => :running(to)
      :give_up => :found
    }
    :running(to) if refuges[to].is_up and not refuges[to].is_held => doing
    :running(_) | :found => :running(best_refuge(refuges) else return :found)
  }
}

// Decides what she does while she's behind the sheet numbered `behind`.
fn next_move(refuges: [Refuge], behind: Int, exposed_looks: Int = 0) -> Move {
  require 0 <= behind < refuges.size
  spec own = refuges[behind]
  spec is_safe = own.is_up and own.hides_now() >= enough_cover
  spec is_given_away = own.hides_now() < 50 and exposed_looks + 1 >= 6
  claim if is_safe { result == :stay }

  // She runs only to the best cover, so never to a sheet that's down, in your hand or too far away.
  claim if result is :run(to) { is_best(refuges, to) }

  // She runs to her own sheet only if it would hide more of her than it does where she stands.
  claim if result == :run(behind) { own.hides > own.hides_now() }

  // Lifting her sheet off her, or dropping it, always flushes her out.
  claim if not is_safe and (own.is_held or not own.is_up) { result != :stay }

  // She gives up just when she has to leave and has nowhere to go.
  spec has_to_leave = is_given_away or (not is_safe and not own.is_reachable())
  claim (result == :give_up) == (has_to_leave and every refuge in refuges { not refuge.is_cover() })

  // She never stays exposed with much better cover in reach.
  claim if not is_safe and result == :stay {
    every index, other in refuges {
      if index != behind and other.is_cover() { other.hides < own.hides_now() + worthwhile_gain }
    }
  }

  here = refuges[behind]
  hidden = here.hides_now()
  if here.is_up and hidden >= enough_cover { return :stay }
  is_seen = hidden < least_cover and exposed_looks >= looks_to_leave - 1
  is_tempted = tempts(refuges[..behind], hidden) or tempts(refuges[behind + 1..], hidden)
  if here.is_reachable() and not is_seen and not is_tempted { return :stay }
  :run(best_refuge(refuges) else return :give_up)
}

fn tempts(others: [Refuge], hidden: Percent) -> Bool {
  others.any(other => other.is_cover() and other.hides >= hidden + worthwhile_gain)
}

// Whether `next` is what the rule has her do: she carries on just when she may, and otherwise runs
// to the best cover, or is found if there's none.
pub spec fn is_right_choice(
  next: Doing,
  doing: Doing,
  refuges: [Refuge],
  exposed_looks: Int,
) -> Bool {
  if may_carry_on(doing, refuges, exposed_looks) { return next == doing }
  match next {
    :running(to) => next != doing and is_best(refuges, to)
    :found => every refuge in refuges { not refuge.is_cover() }
    :hiding(_) => false
  }
}

// The figures are written out as README.md gives them, so that a slip in a constant is refused.
spec fn may_carry_on(doing: Doing, refuges: [Refuge], exposed_looks: Int) -> Bool {
  match doing {
    :hiding(behind) => {
      own = refuges.get(behind) else return false
      is_outdone = any index, other in refuges {
        index != behind and other.is_cover() and other.hides >= own.hides_now() + 20
      }

      is_given_away = own.hides_now() < 50 and exposed_looks + 1 >= 6
      (own.is_up and own.hides_now() >= 75)
        or (own.is_reachable() and not is_outdone and not is_given_away)
    }
    :running(to) => refuges.get(to) is some(goal) and goal.is_up and not goal.is_held
    :found => false
  }
}

pub spec fn is_best(refuges: [Refuge], chosen: Int) -> Bool {
  0 <= chosen < refuges.size and refuges[chosen].is_cover() and every other in refuges {
    if other.is_reachable() {
      other.hides <= refuges[chosen].hides
        and (other.hides < refuges[chosen].hides or other.last_visit >= refuges[chosen].last_visit)
    }
  }
}
