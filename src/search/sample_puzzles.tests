// A short way to write a puzzle in a test.
import ../trip { Money }
import ./puzzle { Party, Puzzle, Space }

// This is more than any test saves, so no plan's cost reaches the floor.
pub const full_cost: Money = 100_000

// Returns a puzzle with no discounts.
pub fn puzzle_from(spaces: [Space], parties: [Party], group_count: Size = 1) -> Puzzle {
  Puzzle {
    spaces: copy spaces,
    parties: copy parties,
    group_count,
    full_cost,
    discounts: List.filled(spaces.size + 1, 0),
  }
}
