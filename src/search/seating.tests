import ./puzzle { Space }
import ./sample_puzzles { puzzle_from }

fn two_groups_in(capacities: [Int], parties: [Party]) -> Puzzle {
  puzzle_from(capacities.map(capacity => Space { capacity, saving: 50 }), parties, group_count: 2)
}

test "a booking that breaks a rule leaves its party unplaced" {
  newcomer = each(
    Party { booked: [0, 0] },  // Too many for the room.
    Party { booked: [0], group: 1 },
    Party { booked: [0], avoids: [0] },
    Party { booked: [1, 0] },  // A family in two rooms.
  )
  puzzle = two_groups_in([2, 2], [Party { booked: [0] }, newcomer])
  seating = Seating.as_booked(puzzle)
  expect seating.space_of == [0, none] and seating.unplaced == 1
}

test "a single guest makes way for a family, and nobody else moves" {
  parties = [
    Party { booked: [0, 0] },
    Party { booked: [1] },
    Party { booked: [1] },
    Party { booked: [2] },
  ]
  puzzle = two_groups_in([2, 3, 2], parties)
  var seating = Seating.as_booked(puzzle)
  for party in 0..4 { seating.place(party, none) }
  seating.set_kept(0, false)
  expect seating.saved == 50 and seating.kept == 2

  expect seating.pack([0, 1, 2, 3], max_moves: 9, max_tries: 99)?.moves == 3
  expect seating.pack([0, 1, 2, 3], max_moves: 3, max_tries: 99)?.moves == 3
  expect seating.pack([0, 1, 2, 3], max_moves: 2, max_tries: 99) is none
  expect seating.pack([0, 1, 2, 3], max_moves: 9, max_tries: 3) is none
  expect seating.unplaced == 4 and seating.moves == 0
}

test "a free bed is no use to another group, or to someone who has to be kept apart" {
  (group, avoids, fits): (Size, List<Size>, Bool) =
    each((0, [], true), (1, [], false), (0, [0], false))
  puzzle = two_groups_in([2, 2], [Party { booked: [0] }, Party { booked: [1], group, avoids }])
  var seating = Seating.as_booked(puzzle)
  seating.place(1, none)
  seating.set_kept(1, false)
  expect (seating.pack([1], max_moves: 9, max_tries: 99) == Packing { spaces: [0], moves: 1 })
    == fits
}
