import random
import ./puzzle { Party, Space }
import ./sample_puzzles { full_cost, puzzle_from }

// Each room has so many beds, which save 1.00 each, and so many guests, all of one group.
fn rooms_with(rooms: [(Int, Size)]) -> Puzzle {
  var parties = List<Party>()
  for at, (_, guests) in rooms { parties.grow_by(guests, Party { booked: [at] }) }
  spaces = rooms.map(((capacity, _)) => Space { capacity, saving: Money.units(100 * capacity) })
  puzzle_from(spaces, parties)
}

test "of two ways to give up four beds, the one with fewer moves is taken" {
  puzzle = rooms_with([(4, 3), (2, 1), (2, 1), (5, 4)])
  without_the_four = Priced { spaces: [1, 2, 3, 1, 2, 3, 3, 3, 3], cost: full_cost - 4 }
  outcome = improve(puzzle, without_the_four, 100_000)
  expect outcome.is_lowest and outcome.best.cost == full_cost - 4
  expect Set.of(outcome.best.spaces) == Set.of([0, 3])
  expect allotment.moves_in(puzzle.parties, outcome.best.spaces) == 2
}

test "of two rooms of one size, the one that saves more is released, though it's the fuller" {
  var puzzle = rooms_with([(4, 3), (4, 1)])
  puzzle.spaces[0].saving += 0.01
  as_booked = Priced { spaces: [0, 0, 0, 1], cost: full_cost }
  expect improve(puzzle, as_booked, 0) == Outcome { best: as_booked, is_lowest: false }
  expect improve(puzzle, as_booked, 100_000)
    == Outcome { best: Priced { spaces: [1, 1, 1, 1], cost: full_cost - 4.01 }, is_lowest: true }
}

test "a plan isn't called the cheapest while one cent can be saved" {
  var puzzle = rooms_with([(4, 3), (4, 1)])
  puzzle.spaces[0].saving += 0.01
  expect improve(puzzle, Priced { spaces: [0, 0, 0, 0], cost: full_cost - 4 }, 100_000).best.cost
    == full_cost - 4.01
}

// Guest n can have room n % 20, so one of the 21 can go. They're all booked in the first.
test "a choice that's too hard for the first pass is decided in a later one" {
  set_time_limit(120s)
  var rng = random.new(1), puzzle = rooms_with([(6, 120)] + List.filled(20, (6, 0)))
  for _ in 0..30 {
    rooms = rng.sample(List.filled_by(20, at => at), 18)
    apart = rooms.map(room => Size(room + 20 * rng.below(6)))
    for party in apart {
      puzzle.parties[party].avoids.append(apart.filter(other => other != party))
    }
  }

  var first_pass = Allotment.new(puzzle, :saving) else panic("everyone fits")
  var allowed = Effort(first_allowance)
  expect first_pass.place_within([20], edit allowed) == :unknown

  start = Priced { spaces: List.filled_by(120, at => at % 20), cost: full_cost }
  var hunt = Hunt { puzzle, allotment: first_pass, best: start }, effort = Effort(300_000_000)
  expect hunt.lower_the_cost(edit effort)
  expect hunt.best.cost == full_cost - 6
}

// The classes go from the largest.
test is_within {
  [1, 1], [1, 1] => true
  [0, 2], [1, 1] => true
  [1, 1], [0, 2] => false
  [0, 2], [1, 0] => false
  [1, 0], [0, 9] => false
}
