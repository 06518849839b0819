// Finds the plan with the lowest bill, and shows that none is lower.
//
// The bill only depends on which spaces are kept. So this goes through every choice of spaces that
// would cost less than the best plan so far, and asks for an allotment within each.
import ../trip { Money }
import ./allotment { Allotment, Supply }
import ./choices { Choices }
import ./effort { Effort }
import ./puzzle { Puzzle }

// A space for each party. With the right empty spaces kept, that costs no more than `cost`.
pub data Priced { spaces: List<Size>, cost: Money }

// `is_lowest` is false if the effort ran out before every cheaper choice was ruled out.
pub data Outcome { best: Priced, is_lowest: Bool }

// Returns `start` unless it finds a better plan.
pub fn improve(puzzle: Puzzle, start: Priced, effort: Size) -> Outcome {
  allotment = Allotment.new(puzzle, :saving) else panic("everyone has a place")
  var hunt = Hunt { puzzle, allotment, best: start }, left = Effort(effort)
  is_lowest = hunt.lower_the_cost(edit left)
  hunt.lower_the_moves(effort / 4)
  Outcome { best: hunt.best, is_lowest }
}

type Hunt {
  puzzle: read Puzzle,
  allotment: Allotment,
  best: Priced,
  too_small: List<Supply> = [],  // These can't hold everyone.
}

// The effort that one choice may take at first. It grows as choices go undecided, since on a large
// trip they all take more, and a pass may never end.
const first_allowance = 1_000_000

// Returns true once no plan can cost less. A choice that's hard to decide mustn't hold up the
// others, so it's left for another pass, which allows more.
fn Hunt.lower_the_cost(edit self, edit effort: Effort) -> Bool {
  var allowance = first_allowance

  // Most hunts are soon over, so the table is only made once one has taken as long as that would.
  // It isn't charged to the effort, so that a hunt that it doesn't help gets no less far.
  var table_effort = @allotment.effort_to_tabulate()
  given = effort.left
  loop {
    var choices = Choices.new(@puzzle, @allotment.classes)
    var undecided = List<Supply>(), is_sure = true
    while choices.next(@best.cost - 0.01, edit effort) is some(choice) {
      if table_effort is some(needed) and needed <= given - effort.left {
        @allotment.tabulate()
        table_effort = none
      }

      if not @allotment.may_hold(choice.supply, edit effort) { continue }
      if is_within_any(choice.supply, edit @too_small, edit effort) { continue }
      if is_within_any(choice.supply, edit undecided, edit effort) { continue }
      before = effort.left
      allowed = min(allowance, before)
      match effort.lend(allowed, (edit lent) => @allotment.place_within(choice.supply, edit lent)) {
        :found(spaces) => @best = Priced { spaces: @in_cheapest_spaces(spaces), cost: choice.cost }
        // If it was quick to decide, looking through a longer list would cost more than it saved.
        :impossible => if before - effort.left > 50 * @too_small.size {
          remember(choice.supply, edit @too_small, @puzzle.memory)
        }
        :unknown => {
          remember(choice.supply, edit undecided, @puzzle.memory)
          is_sure = false
          allowance += allowed / 16
        }
      }
    }

    if is_sure and choices.is_finished() { return true }
    if effort.is_spent() { return false }
    allowance = min(2 * allowance, effort.left)
    @allotment.grow_patience()
  }
}

// Looks for fewer moves, among all the choices that cost the same as the best plan.
fn Hunt.lower_the_moves(edit self, effort: Size) {
  if allotment.moves_in(@puzzle.parties, @best.spaces) == 0 { return }
  var moving = Allotment.new(@puzzle, :moving) else panic("everyone has a place")
  var choices = Choices.new(@puzzle, @allotment.classes), supplies = List<Supply>()
  var listing = Effort(effort / 4)
  while choices.next(@best.cost, edit listing) is some(choice) {
    if choice.cost < @best.cost or not @allotment.table_allows(choice.supply) { continue }
    if is_within_any(choice.supply, edit @too_small, edit listing) { continue }

    supplies.push(moving.supply_of(@kept_in(choice.supply)))
    listing.spend(50 * @puzzle.spaces.size)  // `kept_in` sorts the spaces of every class.
    if supplies.size * @puzzle.spaces.size >= @puzzle.memory { break }
  }

  var searching = Effort(effort)
  @best.spaces = moving.with_fewer_moves(@best.spaces, supplies, edit searching)
}

// Says of each space whether it's kept, if the supply is made up of those that save the least.
fn Hunt.kept_in(self, supply: Supply) -> List<Bool> {
  var is_kept = List.filled(@puzzle.spaces.size, false)
  for at, class in @allotment.classes {
    ranked = class.spaces.sorted_by(space => @puzzle.spaces[space].saving)
    for space in ranked[..supply[at]] { is_kept[space] = true }
  }

  is_kept
}

fn remember(supply: Supply, edit known: List<Supply>, memory: Size) {
  if known.size * supply.size >= memory { known.remove_range(0, known.size / 2) }
  known.push(supply)
}

// Says whether one of `known` is at least as roomy as this supply. That one goes to the end, which
// is looked at first, since the next supply is likely to be much the same.
fn is_within_any(supply: Supply, edit known: List<Supply>, edit effort: Effort) -> Bool {
  for at in reverse 0..known.size {
    effort.spend(1 + supply.size / 4)  // This is only arithmetic, and often stops early.
    if is_within(supply, known[at]) {
      known.push(known.remove(at))
      return true
    }
  }

  false
}

// Says whether each of these spaces can be matched with one of the others that's at least as large.
fn is_within(supply: Supply, other: Supply) -> Bool {
  var unmatched = 0
  for class, count in supply {
    unmatched += other[class] - count
    if unmatched < 0 { return false }
  }

  true
}

// An allotment treats the spaces of one capacity as alike. This takes roommates out of those that
// are better released, and puts them in empty ones that save less.
fn Hunt.in_cheapest_spaces(self, spaces: [Size]) -> List<Size> {
  used = Set.of(spaces)
  var instead = Map<Size, Size>()
  for class in @allotment.classes {
    ranked = class.spaces.sorted_by(space => (@puzzle.spaces[space].saving, not used.has(space)))
    count = ranked.count(space => used.has(space))
    empty = ranked[..count].filter(space => not used.has(space))
    for at, space in ranked[count..].filter(space => used.has(space)) { instead[space] = empty[at] }
  }

  spaces.map(space => instead.get(space) else space)
}
