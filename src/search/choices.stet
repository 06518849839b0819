// Goes through the choices of spaces to keep that are cheap enough, and have a place for everyone
// by numbers alone.
//
// Spaces of one capacity hold the same people, so of those it's always the ones that save the most
// that are released. A choice is then just a supply: how many of each capacity are kept.
import ../trip { Money }
import ./allotment { Class, Supply }
import ./effort { Effort }
import ./puzzle { Puzzle }

// A cost is as in `Puzzle.cost`.
pub data Choice { supply: Supply, cost: Money }

pub type Choices {
  puzzle: read Puzzle,
  offers: List<Offer>,          // One for each class.
  best_discounts: List<Money>,  // The most that comes off the bill with up to n spaces kept.
  supply: Supply,
  to_try: List<Partial>,
}

data Offer {
  capacity: Int,
  savings: List<Money>,  // From the largest.
  // What this class and the later ones save in all, and the most that one of their places saves.
  total: Money,
  rate: Money,
}

// The earlier classes are decided, and at least `released` spaces of this one go.
data Partial { class: Size = 0, released: Size = 0, spare: Int, saved: Money = 0, kept: Size }

// There's one class for each capacity.
pub fn Choices.new(puzzle: Puzzle, classes: [Class]) -> Choices {
  from puzzle

  var offers = List<Offer>(), total: Money = 0, rate: Money = 0
  for class in reverse classes {
    savings = class.spaces.map(space => puzzle.spaces[space].saving).sorted().reversed()
    total += savings.sum()
    rate = max(rate, savings[0].div(class.capacity, :up))
    offers.push(Offer { capacity: class.capacity, savings, total, rate })
  }

  var best_discounts = copy puzzle.discounts
  for kept in 1..best_discounts.size {
    best_discounts[kept] = max(best_discounts[kept], best_discounts[kept - 1])
  }

  spare = puzzle.spaces.sum(space => space.capacity) - puzzle.parties.sum(party => party.size())
  Choices {
    puzzle,
    offers: offers.reversed(),
    best_discounts,
    supply: List.filled(classes.size, 0),
    to_try: if spare < 0 { [] } else { [Partial { spare, kept: puzzle.spaces.size }] },
  }
}

// Returns the next choice that costs at most `max_cost`, which mustn't rise from call to call.
// Those that keep more of the earlier classes come first. It returns none at the end, or when the
// effort is spent.
pub fn Choices.next(edit self, max_cost: Money, edit effort: Effort) -> Choice? {
  while @to_try.pop() is some(partial) {
    if @lowest_cost(partial) > max_cost { continue }
    if effort.is_spent() {
      @to_try.push(partial)
      return none
    }

    effort.spend(5)  // A partial choice is priced, and leads to two more. None holds a list.
    offer = @offers.get(partial.class) else {
      effort.spend(10 + @supply.size)  // The supply is copied.
      return Choice { supply: @supply, cost: @lowest_cost(partial) }
    }

    @supply[partial.class] = offer.savings.size - partial.released
    if offer.savings.get(partial.released) is some(saving) and offer.capacity <= partial.spare {
      @to_try.push(Partial {
        class: partial.class,
        released: partial.released + 1,
        spare: partial.spare - offer.capacity,
        saved: partial.saved + saving,
        kept: partial.kept - 1,
      })
    }

    @to_try.push(Partial { ..partial, class: partial.class + 1, released: 0 })
  }

  none
}

// Says whether no choice was left out for lack of effort.
pub fn Choices.is_finished(self) -> Bool { @to_try.is_empty() }

// Returns a cost that no choice from here on is below. It's exact once every class is decided.
fn Choices.lowest_cost(self, partial: Partial) -> Money {
  offer = @offers.get(partial.class) else return @puzzle.cost(partial.saved, partial.kept)
  further = min(i128(offer.total.units), i128(offer.rate.units) * partial.spare)
  @puzzle.cost_with(partial.saved + Money.units(Int(further)) + @best_discounts[partial.kept])
}
