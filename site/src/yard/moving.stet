// A turn of the screen moves the yard to its other layout.
part of yard

// Carries the same day on in another layout of the same fabrics, and lets go of whatever you held.
pub fn Yard.move_to(edit self, plan: Plan) {
  require plan.places.size == @sheets.size

  // Each fabric goes to its own place, and takes its water, its pegs and its layer of the pile.
  claim identical(@plan, plan) and @sheets.size == plan.places.size
  claim every index, sheet in @sheets { identical(sheet.place, plan.places[index]) }
  claim is_permutation(@sheets.map(belongings), (old @sheets).map(belongings))
  claim every sheet in @sheets { is_hung(sheet, @lines) }

  // No drop is made or lost, or goes back into a cloth.
  claim has_same_totals(@sheets, old @sheets)
  claim if is_tidy(old self) { is_tidy(self) }

  // It's the same day, and your hand is empty.
  claim @ticks == old @ticks and identical(@wind, old @wind)
  claim @hand is :empty

  // She keeps to the same fabric, and a move neither finds her nor ends her cheering.
  claim match (@child.doing, old @child.doing) {
    (:hiding(now), :hiding(then)) | (:running(now), :running(then)) => @sheets[now].place.fabric
        == (old @sheets)[then].place.fabric
      and identical(@child.feet, spot_behind(@sheets[now], plan))
    (:found, :found) => true
    else => false
  }

  claim every index, sheet in @sheets {
    any former, earlier in old @sheets {
      earlier.place.fabric == sheet.place.fabric
        and @child.last_visits.get(index) == (old @child.last_visits).get(former)
    }
  }

  claim @child.times_found == old @child.times_found
  claim identical(@child.seconds, old @child.seconds)
  claim @child.exposed_looks == old @child.exposed_looks
  claim is_survey(@refuges, @child, @child.doing, plan, @sheets, none)

  // For each place, the number that its sheet has had until now.
  sources = List
    .filled_by(@sheets.size, index => index)
    .sorted_by(index => plan.number_of(@sheets[index].place.fabric))

  (lines, sheets) = hang_at_rest(plan, on => @moved_sheets(plan, on, sources))
  proof reordering_keeps_belongings(sheets, @sheets, sources)
  @child.move_to(plan, sheets, sources, plan.number_of(@plan.nearest_place(@child.feet).fabric))
  @refuges = @child.survey(plan, sheets, none)
  if edit @refusal is some(refusal) {
    refusal.sheet = plan.number_of(@sheets[refusal.sheet].place.fabric)
  }

  @rain.move(@plan, plan)
  @plan = plan
  @lines = lines
  @sheets = sheets
  @hand = :empty
}

fn Yard.moved_sheets(self, plan: Plan, lines: [Line], sources: [Int]) -> List<Sheet> {
  claim result.size == sources.size
  claim every index, sheet in result {
    identical(sheet.place, plan.places[index])
      and identical(belongings(sheet), belongings(@sheets[sources[index]]))
  }

  List.filled_by(sources.size, index => {
    (sheet, place) = (@sheets[sources[index]], plan.places[index])
    sheet.moved_to(place, lines[place.line], plan.foot_of(place).z - @plan.foot_of(sheet.place).z)
  })
}

// What a sheet has wherever it hangs.
spec fn belongings(sheet: Sheet) -> (Fabric, Water, Pegs, Folded?) {
  (sheet.place.fabric, sheet.water, sheet.pegs, sheet.folded)
}

pub spec fn has_same_totals(later: [Sheet], earlier: [Sheet]) -> Bool {
  later.sum(sheet => sheet.water.patches.sum()) == earlier.sum(sheet => sheet.water.patches.sum())
    and later.sum(sheet => sheet.water.fallen) == earlier.sum(sheet => sheet.water.fallen)
    and later.sum(sheet => sheet.water.evaporated) == earlier.sum(sheet => sheet.water.evaporated)
}

proof fn reordering_keeps_belongings(later: [Sheet], earlier: [Sheet], sources: [Int]) {
  require is_permutation(sources, range_list(0, earlier.size)), later.size == earlier.size
  require every index, former in sources {
    0 <= former < earlier.size and identical(belongings(later[index]), belongings(earlier[former]))
  }

  claim is_permutation(later.map(belongings), earlier.map(belongings))
  claim has_same_totals(later, earlier)

  before = earlier.map(belongings)
  after = later.map(belongings)
  if earlier.is_empty() { return }
  numbers = range_list(0, earlier.size)
  permutation_map(sources, numbers, former => before.get(former) else before[0])
  prove identical(sources.map(former => before.get(former) else before[0]), after)
  prove identical(numbers.map(former => before.get(former) else before[0]), before)
  prove is_permutation(after, before)
  permutation_sum(after, before, kept => kept.1.patches.sum())
  permutation_sum(after, before, kept => kept.1.fallen)
  permutation_sum(after, before, kept => kept.1.evaporated)
}
