// What the search is asked: which of these spaces to keep, and where to put these parties. A space
// is a room or a van. Spaces and parties are known by their positions in the Puzzle.
import ../trip { Money }

// A search forgets what it has seen beyond this many states, so that effort can't use up memory.
pub const max_remembered = 500_000

pub data Puzzle {
  spaces: List<Space>,
  parties: List<Party>,
  group_count: Size,
  full_cost: Money,        // What the bookings cost if every space is kept, before any discount.
  discounts: List<Money>,  // discounts[n] comes off the bill if exactly n spaces are kept.
  // No plan counts as costing less than this, so nobody is moved to get below it.
  cost_floor: Money = 0,
  memory: Size = max_remembered,  // How many states a search remembers. Tests make it small.
} where discounts.size == spaces.size + 1

// Returns what the bookings cost if so many spaces are kept, and the others save so much.
pub fn Puzzle.cost(self, saved: Money, kept: Size) -> Money { @cost_with(saved + @discounts[kept]) }

// The same, for a plan whose refunds and discounts come to `off`.
pub fn Puzzle.cost_with(self, off: Money) -> Money { max(@full_cost - off, @cost_floor) }

// `saving` is what the vendor gives back if the space is released.
pub data Space { capacity: Int, saving: Money }

// People who move as one: a family, or one person.
pub data Party {
  booked: List<Size>,  // The space that each member was booked in, unless that's gone.
  // How many more members there are, whose space is gone. Optionals in `booked` would slow a large
  // search by a quarter.
  displaced: Size = 0,
  group: Size = 0,          // Only parties of the same group share a space.
  avoids: List<Size> = [],  // Parties that this one never shares with. They avoid it too.
}

pub fn Party.size(self) -> Size { @booked.size + @displaced }

// The work of looking at a party once. One step covers a family of up to nine.
pub fn Party.steps(self) -> Int { max(@size() - 8, 1) }

pub fn Party.moves_to(self, space: Size) -> Size {
  @displaced + @booked.count(booked => booked != space)
}
