import random
import ./puzzle { Space }
import ./sample_puzzles { puzzle_from }

fn one_group_in(capacities: [Int], parties: [Party]) -> Puzzle {
  spaces = capacities.sorted().reversed().map(capacity => Space { capacity, saving: 0 })
  puzzle_from(spaces, parties)
}

fn fit_with(effort: Int, puzzle: Puzzle) -> Answer {
  var left = Effort(effort)
  groups_of(puzzle)[0].fit(puzzle, List.filled_by(puzzle.spaces.size, at => at), edit left)
}

fn keep_apart(edit parties: [Party], apart: [Size]) {
  for party in apart {
    parties[party].avoids.append(apart.filter(other => other != party))
  }
}

// Says whether the first parties may have these spaces.
fn keeps_the_rules(puzzle: Puzzle, spaces: [Size]) -> Bool {
  var free = puzzle.spaces.map(space => space.capacity)
  for at, space in spaces {
    free[space] -= puzzle.parties[at].size()
    if free[space] < 0 or puzzle.parties[at].avoids.any(other => spaces.get(other) == space) {
      return false
    }
  }

  true
}

fn fits_by_brute_force(puzzle: Puzzle, spaces: [Size] = []) -> Bool {
  if not keeps_the_rules(puzzle, spaces) { return false }
  if spaces.size == puzzle.parties.size { return true }
  for space in 0..puzzle.spaces.size {
    if fits_by_brute_force(puzzle, spaces + [space]) { return true }
  }

  false
}

fn small_puzzle(edit rng: random.Rng) -> Puzzle {
  capacities = List.filled_by(rng.between(1, 4), _ => rng.between(1, 7))
  var parties = List.filled_by(rng.between(1, 8), _ => Party {
    booked: List.filled(max(1, rng.between(-1, 3)), rng.below(capacities.size)),
  })

  for _ in 0..rng.below(8) {
    keep_apart(edit parties, rng.sample(List.filled_by(parties.size, at => at), rng.between(1, 3)))
  }

  one_group_in(capacities, parties)
}

test "a group fits just when brute force says so, and too little effort leaves that unknown" {
  var rng = random.new(each(0..1000))
  puzzle = small_puzzle(edit rng)
  parties = puzzle.parties
  for effort in [rng.below(1500), 1_000_000] {
    match fit_with(effort, puzzle) {
      :found(spaces) => expect spaces.size == parties.size and keeps_the_rules(puzzle, spaces)
      :impossible => expect not fits_by_brute_force(puzzle)
      :unknown => expect effort < 1500
    }
  }
}

// A small group never gets as far as this search, so it's called by itself.
fn fill_with(effort: Int, puzzle: Puzzle) -> Answer {
  (group, capacities) = (groups_of(puzzle)[0], puzzle.spaces.map(space => space.capacity))
  if group.people > capacities.sum() { return :impossible }
  var fitting = Fitting {
    parties: group.parties,
    homes: group.parties.map(_ => none),
    spaces: List.filled_by(capacities.size, at => at),
    capacities,
    free: capacities,
    slot_of: List.filled(group.parties.size, none),
    memory: puzzle.memory,
  }

  var left = Effort(effort)
  fitting.fill_space_by_space(group.cliques, edit left)
}

// It only starts from the largest space when the effort runs out from the smallest.
test "filling a space at a time finds a way just when brute force does" {
  var rng = random.new(each(0..2000))
  puzzle = small_puzzle(edit rng)
  fits = fits_by_brute_force(puzzle)
  for effort in [1000, 1500, 2000, 3000, 5000, 1_000_000] {
    match fill_with(effort, puzzle) {
      :found(spaces) =>
        expect spaces.size == puzzle.parties.size and keeps_the_rules(puzzle, spaces)
      :impossible => expect not fits
      :unknown => expect effort < 1_000_000
    }
  }
}

// Filling a space at a time remembers more states than `memory` if they're small, so this goes down
// to 0.
test "forgetting what it has seen doesn't change whether a group fits" {
  var rng = random.new(each(0..1000))
  puzzle = Puzzle { ..small_puzzle(edit rng), memory: each(0, 1) }
  fits = fits_by_brute_force(puzzle)
  for answer in [fit_with(1_000_000, puzzle), fill_with(1_000_000, puzzle)] {
    expect if answer is :found(spaces) {
      spaces.size == puzzle.parties.size and keeps_the_rules(puzzle, spaces)
    } else {
      answer is :impossible and not fits
    }
  }
}

test "21 people can't be kept apart in 20 spaces, which takes no effort to see" {
  var parties = List.filled(21, Party { booked: [0] })
  keep_apart(edit parties, List.filled_by(21, at => at))
  expect fit_with(0, one_group_in(List.filled_by(20, at => at + 1), parties)) == :impossible
}

// Guest n can have space n % 20, though they're all booked in the first.
test "120 people fill 20 spaces, though most of them are on several lists to keep apart" {
  var rng = random.new(each(0..10)), parties = List.filled(120, Party { booked: [0] })
  for _ in 0..15 {
    spaces = rng.sample(List.filled_by(20, at => at), 18)
    keep_apart(edit parties, spaces.map(space => Size(space + 20 * rng.below(6))))
  }

  puzzle = one_group_in(List.filled(20, 6), parties)
  expect fit_with(10_000_000, puzzle) is :found(spaces) and keeps_the_rules(puzzle, spaces)
}

// The first party is on both lists, and the shorter one has the people who avoid the most.
test "a list needs a space for each family on it, though it overlaps another" {
  var parties = List.filled(16, Party { booked: [0, 0] })
  keep_apart(edit parties, [0, 1, 2, 3, 4])
  keep_apart(edit parties, [0, 5, 6])
  for other in 7..16 { keep_apart(edit parties, [5 + other % 2, other]) }
  expect fit_with(0, one_group_in([40, 40, 40, 40] + List.filled(each(0, 1), 1), parties))
    == :impossible
  expect fit_with(1_000_000, one_group_in([40, 40, 40, 40, 2], parties)) is :found(_)
}

test "it's soon decided whether families on overlapping lists fill spaces of many sizes" {
  var rng = random.new(each(0..30))
  var parties = List.filled_by(18, _ => Party { booked: List.filled(rng.between(2, 8), 0) })
  for _ in 0..3 {
    keep_apart(edit parties, rng.sample(List.filled_by(18, at => at), 8))
  }

  capacities: List<Int> = [4, 5, 6, 7, 8, 10, 12, 14]
  rest = max(parties.sum(party => party.size()) - capacities.sum(), 1)
  expect fit_with(2_000_000, one_group_in(capacities + [rest], parties)) is not :unknown
}

test "thousands of families that fit at the first try take little effort each" {
  parties = List.filled_by(2000, at => Party { booked: List.filled(3 + at % 2, 0) })
  expect fill_with(1_000_000, one_group_in(List.filled(1000, 7), parties)) is :found(_)
}
