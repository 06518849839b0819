// Gives up the savings that are no use, once the discounts on guests pay the whole bill.
//
// The bill is then zero for any plans whose rooms and vans together cost no more than those
// discounts cover. So the two are no longer independent: each may cost what the other leaves.
import arrays
import ./allotment
import ./search { Plan }
import ./seating { Puzzle }
import ./trip { Money }

// The rooms or the vans, with a plan that places everyone. The puzzle's `most_off` is what they
// cost as booked.
pub data Side { puzzle: Puzzle, plan: Plan }

pub type Sides = [Side; 2]

// Lower is better, and moves matter more.
data Upheaval { moves: Int, kept: Int }

Upheaval is Ordered

// Returns plans that together cost no more than `covered`, as the cheapest do. They have as few
// moves as it readily finds, and keep no empty space that they can do without.
pub fn spend(cheapest: Sides, covered: Money, effort: Size) -> Sides {
  require cost_of(cheapest) <= covered

  unmoved = arrays.map(cheapest, side => side.unmoved())
  var best = if cost_of(unmoved) <= covered { unmoved } else { cheapest }
  loop {
    var has_improved = false
    for at in 0..2 {
      eased = best[at].within(covered - best[1 - at].cost(), effort)
      if eased.upheaval() < best[at].upheaval() { (best[at], has_improved) = (eased, true) }
    }

    if not has_improved { return best }
  }
}

pub fn cost_of(sides: Sides) -> Money { sides.sum(side => side.cost()) }

// What the spaces cost, after their refunds and their own discounts.
fn Side.cost(self) -> Money {
  var saved: Money = 0
  for at, space in @puzzle.spaces {
    if not @plan.is_kept[at] { saved += space.saving }
  }

  @puzzle.most_off + @puzzle.cost(saved, @kept())
}

fn Side.kept(self) -> Size { @plan.is_kept.count(is_kept => is_kept) }

fn Side.upheaval(self) -> Upheaval {
  Upheaval { moves: allotment.moves_in(@puzzle.parties, @plan.spaces()), kept: @kept() }
}

// Leaves everyone where they were booked, unless the bookings break the rules.
fn Side.unmoved(self) -> Side {
  Side { puzzle: @puzzle, plan: search.unmoved_plan(@puzzle) else @plan }
}

// Plans again, as if no cost below `allowance` were any better than that.
fn Side.within(self, allowance: Money, effort: Size) -> Side {
  require @cost() <= allowance

  relaxed = Puzzle { ..@puzzle, most_off: @puzzle.most_off - allowance }
  Side { puzzle: @puzzle, plan: search.find_plan(relaxed, effort, known: @plan) }
}
