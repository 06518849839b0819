// Gives up the savings that are no use, once the discounts on guests pay the whole bill.
//
// The bill is then zero for any plans whose rooms and vans together cost no more than those
// discounts cover. So the two are no longer independent: each may cost what the other leaves.
import ../trip { Money }
import ./allotment
import ./puzzle { Puzzle }
import ./search { Plan }

// The rooms or the vans, with a plan that places everyone.
pub data Side { puzzle: Puzzle, plan: Plan }

pub type Sides = [Side; 2]

// Lower is better, and moves matter more.
data Upheaval { moves: Int, kept: Int }

Upheaval is Ordered

// Returns plans that together cost no more than `covered`, as the cheapest do. They have as few
// moves as it readily finds, and keep no empty space that they can do without.
pub fn with_fewer_moves(cheapest: Sides, covered: Money, effort: Size) -> Sides {
  require cost_of(cheapest) <= covered

  unmoved = [cheapest[0].unmoved(), cheapest[1].unmoved()]
  start = if cost_of(unmoved) <= covered { unmoved } else { cheapest }
  var best = try_splits(cheapest, start, covered, effort)

  // If the effort ran out, one side may still be saving more than the other needs it to.
  loop {
    var has_improved = false
    for at in 0..2 {
      eased = best[at].within(covered - best[1 - at].cost(), 0)
      if eased.upheaval() < best[at].upheaval() { (best[at], has_improved) = (eased, true) }
    }

    if not has_improved { return best }
  }
}

// Returns `best`, or better plans for some way to split `covered` between the sides. They take
// turns to spend all that the other can spare, and then the other is allowed a cent more than that
// left it. So the splits are gone through from both ends, until none that's left can be better.
fn try_splits(cheapest: Sides, take best: Sides, covered: Money, effort: Size) -> Sides {
  // In the splits that are left, each side is allowed at least so much, and has at least so much
  // upheaval.
  var allowed = cheapest.map(side => side.cost())
  var least = [Upheaval { moves: 0, kept: 0 }; 2]
  var left: Int = effort, turn = 0
  one_sweep = cheapest.sum(side => side.puzzle.spaces.size * side.puzzle.parties.size)
  while allowed.sum() <= covered and total(least) < upheaval_of(best) {
    share = left / 8
    if turn >= 2 and share <= one_sweep { break }
    (first, other) = (turn % 2, 1 - turn % 2)
    var tried = copy cheapest
    tried[first] = cheapest[first].within(covered - allowed[other], share)
    rest = covered - tried[first].cost()
    tried[other] = cheapest[other].within(rest, share)
    allowed[other] = rest + 0.01
    least[first] = tried[first].upheaval()
    if upheaval_of(tried) < upheaval_of(best) { best = tried }
    left -= share
    turn += 1
  }

  best
}

fn total(parts: [Upheaval]) -> Upheaval {
  Upheaval { moves: parts.sum(part => part.moves), kept: parts.sum(part => part.kept) }
}

fn upheaval_of(sides: Sides) -> Upheaval { total(sides.map(side => side.upheaval())) }

pub fn cost_of(sides: Sides) -> Money { sides.sum(side => side.cost()) }

// What the spaces cost, after their refunds and their own discounts.
fn Side.cost(self) -> Money {
  var saved: Money = 0
  for at, space in @puzzle.spaces {
    if not @plan.is_kept[at] { saved += space.saving }
  }

  @puzzle.cost(saved, @kept())
}

fn Side.kept(self) -> Size { @plan.is_kept.count(is_kept => is_kept) }

fn Side.upheaval(self) -> Upheaval {
  Upheaval { moves: allotment.moves_in(@puzzle.parties, @plan.spaces()), kept: @kept() }
}

// Leaves everyone where they were booked, unless the bookings break the rules.
fn Side.unmoved(self) -> Side {
  Side { puzzle: @puzzle, plan: search.unmoved_plan(@puzzle) else @plan }
}

// Plans again, as if no cost below `allowance` were any better than that.
fn Side.within(self, allowance: Money, effort: Size) -> Side {
  require @cost() <= allowance

  relaxed = Puzzle { ..@puzzle, cost_floor: allowance }
  Side { puzzle: @puzzle, plan: search.find_plan(relaxed, effort, known: @plan) }
}
