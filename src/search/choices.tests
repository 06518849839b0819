import random
import ./allotment { Allotment }
import ./puzzle { Party, Space }
import ./sample_puzzles { full_cost }

// Tries every set of spaces, and returns the lowest cost of each supply that has enough places.
fn costs_by_brute_force(puzzle: Puzzle, allotment: Allotment) -> Map<Supply, Money> {
  var costs = Map<Supply, Money>()
  for keeping in 0..1 << puzzle.spaces.size {
    is_kept = List.filled_by(puzzle.spaces.size, at => ((keeping >> at) & 1) == 1)
    var places = 0, cost = full_cost - puzzle.discounts[is_kept.count(kept => kept)]
    for at, space in puzzle.spaces {
      if is_kept[at] { places += space.capacity } else { cost -= space.saving }
    }

    if places < puzzle.parties.size { continue }
    edit lowest = costs.get_or_insert(allotment.supply_of(is_kept), cost)
    lowest = min(lowest, cost)
  }

  costs
}

test "every supply that's cheap enough comes up once, unless it says that it didn't finish" {
  var rng = random.new(each(0..300))
  spaces = List.filled_by(rng.below(8), _ => Space {
    capacity: rng.between(1, 5),
    saving: Money.units(rng.below(12)),
  })

  puzzle = Puzzle {
    parties: List.filled(rng.between(0, spaces.sum(space => space.capacity)), Party {
      booked: [0],
    }),
    group_count: 1,
    full_cost,
    discounts: List.filled_by(spaces.size + 1, _ => Money.units(rng.below(3) * rng.below(10))),
    spaces,
  }

  allotment = Allotment.new(puzzle, :saving) else panic("everyone fits")
  max_cost = full_cost - Money.units(rng.below(30))
  var expected = costs_by_brute_force(puzzle, allotment)
  expected.retain((_, cost) => cost <= max_cost)
  for given in [rng.below(100), 100_000] {
    var choices = Choices.new(puzzle, allotment.classes)
    var found = Map<Supply, Money>()
    var effort = Effort(given)
    while choices.next(max_cost, edit effort) is some(choice) {
      expect not found.has(choice.supply)
      found[choice.supply] = choice.cost
    }

    expect if choices.is_finished() { found == expected } else { given < 100 }
  }
}
