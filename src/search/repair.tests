fn repair_with(parties: [Party], capacities: [Int]) -> List<Size>? {
  var effort = Effort(100_000)
  repair(parties, capacities, parties.map(party => some(party.booked[0])), edit effort)
}

test "two who are kept apart in a full space are parted by one swap" {
  parties = [
    Party { booked: [0], avoids: [1] },
    Party { booked: [0], avoids: [0] },
    Party { booked: [1] },
    Party { booked: [1] },
  ]
  expect repair_with(parties, [2, 2]) == [1, 0, 0, 1]
}

test "several moves are made, where no single one would mend it" {
  parties = [
    Party { booked: [0, 0, 0], avoids: [1] },
    Party { booked: [0], avoids: [0, 2, 3] },
    Party { booked: [1], avoids: [1] },
    Party { booked: [1], avoids: [1] },
  ]
  expect repair_with(parties, [5, 1]) == [0, 1, 0, 0]
}

test "where there's no way, it stops when the effort is spent" {
  expect repair_with(List.filled(3, Party { booked: [0, 0] }), [3, 3]) is none
}
