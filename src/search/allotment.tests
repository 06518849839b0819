import ./puzzle { Space }
import ./sample_puzzles { puzzle_from }

// Rooms 0 and 1 have two beds, and room 2 has three. Each has one guest, of a group of their own
// in room 2.
fn three_rooms() -> Puzzle {
  puzzle_from(
    spaces: [
      Space { capacity: 2, saving: 10 },
      Space { capacity: 2, saving: 20 },
      Space { capacity: 3, saving: 30 },
    ],
    parties: [Party { booked: [0] }, Party { booked: [1] }, Party { booked: [2], group: 1 }],
    group_count: 2,
  )
}

test "everyone is placed within a supply, if it has enough spaces" {
  (is_kept, spaces): (List<Bool>, List<Size>?) = each(
    ([false, true, true], [1, 1, 2]),
    ([true, false, true], [0, 0, 2]),
    ([false, false, true], none),
  )
  puzzle = three_rooms()
  var allotment = Allotment.new(puzzle, :moving) else panic("each group fits")
  var effort = Effort(100_000)
  answer = allotment.place_within(allotment.supply_of(is_kept), edit effort)
  expect answer == if spaces is some(found) { :found(found) } else { :impossible }
}

test "of several supplies, the one that takes the fewest moves is used" {
  puzzle = three_rooms()
  var allotment = Allotment.new(puzzle, :moving) else panic("each group fits")
  var supplies =
    [[true, true, false], [false, true, true]].map(is_kept => allotment.supply_of(is_kept))
  if each(false, true) { supplies.reverse() }
  var effort = Effort(100_000)
  expect allotment.with_fewer_moves([1, 1, 0], supplies, edit effort) == [1, 1, 2]
}

test "each of two groups can take many small spaces" {
  count = each(1..=10)
  puzzle = puzzle_from(
    spaces: List.filled(2 * count, Space { capacity: 1, saving: 0 }),
    parties: List.filled_by(2 * count, at => Party { booked: [0], group: at % 2 }),
    group_count: 2,
  )

  expect place_everyone(puzzle, 100_000) is :found(spaces) and Set.of(spaces).size == 2 * count
}
