import random
import ./puzzle { Party, Space }
import ./sample_puzzles { full_cost, puzzle_from }

const effort = 2_000_000

// Rooms of four beds, each with this many single guests of one group.
fn rooms_of_four(occupants: [Size], saving: Money = 100) -> Puzzle {
  var parties = List<Party>()
  for room, count in occupants { parties.grow_by(count, Party { booked: [room] }) }
  spaces = occupants.map(_ => Space { capacity: 4, saving })
  puzzle_from(spaces, parties)
}

// Scores a plan from scratch, or returns none if it breaks a rule.
fn judge(puzzle: Puzzle, plan: Plan) -> Score? {
  var score = Score {
    unplaced: plan.space_of.count(at => at is none),
    cost: full_cost,
    moves: 0,
    kept: 0,
  }

  for at, space in puzzle.spaces {
    var here = List<Size>(), people = 0
    for index, party in puzzle.parties {
      if plan.space_of[index] != at { continue }
      if here.any(other => puzzle.parties[other].group != party.group or party.avoids.has(other)) {
        return none
      }

      here.push(index)
      people += party.booked.size + party.displaced
      score.moves += party.booked.count(home => home != at) + party.displaced
    }

    if people > if plan.is_kept[at] { space.capacity } else { 0 } { return none }
    if plan.is_kept[at] { score.kept += 1 } else { score.cost -= space.saving }
  }

  score.cost -= puzzle.discounts[score.kept]
  score
}

// Tries every space for every party, and every choice of spaces to keep.
fn best_by_brute_force(puzzle: Puzzle) -> Score? {
  count = puzzle.spaces.size
  var best: Score? = none
  for placing in 0..count.pow(puzzle.parties.size) {
    space_of: List<Size?> =
      List.filled_by(puzzle.parties.size, at => placing / count.pow(at) % count)
    for keeping in 0..1 << count {
      is_kept = List.filled_by(count, at => ((keeping >> at) & 1) == 1)
      score = judge(puzzle, Plan { space_of, is_kept }) else continue
      best = min(best else score, score)
    }
  }

  best
}

// Up to four spaces and six parties, whose bookings often break the rules.
fn small_puzzle(seed: u64) -> Puzzle {
  var rng = random.new(seed), spaces = List<Space>(), parties = List<Party>()
  for _ in 0..1 + rng.below(4) {
    spaces.push(Space { capacity: 1 + rng.below(5), saving: Money.units(rng.below(4)) })
  }

  for at in 0..rng.below(7) {
    var party = Party { booked: [rng.below(spaces.size)], group: rng.below(4) / 3 }
    while rng.below(4) == 0 {
      party.booked.push(if rng.below(4) == 0 { rng.below(spaces.size) } else { party.booked[0] })
    }

    if at > 0 and rng.below(4) == 0 {
      other = rng.below(at)
      party.avoids.push(other)
      parties[other].avoids.push(at)
    }

    parties.push(party)
  }

  minimum = rng.below(8)
  discounts = List.filled_by(
    spaces.size + 1,
    kept => Money.units(if kept >= minimum { rng.below(5) } else { 0 }),
  )
  Puzzle { spaces, parties, group_count: 2, full_cost, discounts }
}

// Takes away the last space, so that those who were booked in it have none.
fn without_last_space(take puzzle: Puzzle) -> Puzzle {
  last = puzzle.spaces.size - 1
  for edit party in puzzle.parties {
    party.displaced = party.booked.count(home => home == last)
    party.booked.retain(home => home != last)
  }

  Puzzle {
    ..puzzle,
    spaces: copy puzzle.spaces[..last],
    discounts: copy puzzle.discounts[..last + 1],
  }
}

fn each_small_puzzle() -> Puzzle {
  puzzle = small_puzzle(u64(each(0..600)))
  if each(false, true) { without_last_space(puzzle) } else { puzzle }
}

test "on a small trip, the plan is the cheapest and then has the fewest moves" {
  set_time_limit(120s)
  puzzle = each_small_puzzle()
  plan = find_plan(puzzle, effort)
  score = judge(puzzle, plan) else panic("the plan breaks a rule")
  if best_by_brute_force(puzzle) is some(best) {
    expect score == best and plan.is_cheapest and not plan.is_impossible
  } else {
    expect score.unplaced > 0 and plan.is_impossible
  }
}

test "an allotment is found just when brute force finds a plan, or the effort runs out" {
  set_time_limit(120s)
  puzzle = each_small_puzzle()
  for given in [0, 500, 2000, effort] {
    match allotment.place_everyone(puzzle, given) {
      :found(spaces) => {
        plan = Plan {
          space_of: spaces.map(space => some(space)),
          is_kept: puzzle.spaces.map(_ => true),
        }

        expect judge(puzzle, plan)?.unplaced == 0
      }
      :impossible => expect best_by_brute_force(puzzle) is none
      :unknown => expect given < effort
    }
  }
}

test "the emptiest room is the one that's released" {
  plan = find_plan(rooms_of_four([3, 1, 3]), effort)
  expect plan.is_kept == [true, false, true] and plan.space_of == [0, 0, 0, 0, 2, 2, 2]
}

test "nobody moves if it would save nothing, but an empty room is still released" {
  plan = find_plan(rooms_of_four([1, 0, 1], saving: 0), effort)
  expect plan == Plan { space_of: [0, 2], is_kept: [true, false, true], is_cheapest: true }
}

test "among 200 like rooms, the fewest are kept with the fewest moves, even with no effort" {
  var rng = random.new(1)
  occupants: List<Size> = List.filled_by(200, _ => rng.below(5))
  puzzle = rooms_of_four(occupants)
  kept = occupants.sum().ceil_div(4)
  moves = occupants.sorted()[..200 - kept].sum()
  expect judge(puzzle, find_plan(puzzle, each(0, effort)))
    == Score { unplaced: 0, cost: full_cost - Money.units(10_000 * (200 - kept)), moves, kept }
}

// Forty rooms have one guest each, so ten would do. Each saves 100.00.
test "rooms are kept for a discount only while it's worth more than they are" {
  (off_at_40, off_at_20, kept): (Money, Money, Int) = each(
    (3500, 0, 40),
    (3000, 0, 40),  // It's a tie, so nobody is moved.
    (2999, 0, 10),
    (2999, 1001, 20),
  )
  var puzzle = rooms_of_four(List.filled(40, 1))
  for count in 20..40 { puzzle.discounts[count] = off_at_20 }
  puzzle.discounts[40] = off_at_40
  score = judge(puzzle, find_plan(puzzle, effort)) else panic("the plan breaks a rule")
  expect score.kept == kept and score.moves == 40 - kept
}

// The discount lets just one room go. The first saves the most for each bed, so it's tried first.
test "with no effort, nobody is moved out of a room if an empty one would save as much" {
  var puzzle = rooms_of_four([1, 1, 0])
  puzzle.spaces[0].capacity = 1
  puzzle.spaces[2].saving = each(100, 150)
  puzzle.discounts = [0, 0, 500, 500]
  plan = find_plan(puzzle, 0)
  expect plan.space_of == [0, 1] and plan.is_kept == [true, true, false]
}

// Each of 100 full rooms has a newcomer of another group, and 25 more rooms have one guest each.
test "rooms are cleared for many substitutes of another group, even with no effort" {
  var puzzle = rooms_of_four(List.filled(100, 3) + List.filled(25, 1))
  for room in 0..100 { puzzle.parties.push(Party { booked: [room], group: 1 }) }
  puzzle.group_count = 2
  expect judge(puzzle, find_plan(puzzle, 0))?.unplaced == 0
}

test "those whose room is gone take the spare beds, and nobody else moves, even with no effort" {
  var puzzle = rooms_of_four(List.filled(100, 3))
  puzzle.parties.grow_by(100, Party { booked: [], displaced: 1 })
  expect judge(puzzle, find_plan(puzzle, 0))
    == Score { unplaced: 0, cost: full_cost, moves: 100, kept: 100 }
}

test "a room is cleared for someone of another group whose own is gone, even with no effort" {
  var puzzle = Puzzle { ..rooms_of_four([3, 1]), group_count: 2 }
  puzzle.parties.push(Party { booked: [], displaced: 1, group: 1 })
  expect judge(puzzle, find_plan(puzzle, 0))
    == Score { unplaced: 0, cost: full_cost, moves: 2, kept: 2 }
}

test "a room with three groups in it is sorted out, though that takes two more rooms" {
  var puzzle = Puzzle { ..rooms_of_four([2, 1, 1]), group_count: 3 }
  for group in 1..3 { puzzle.parties.push(Party { booked: [0], group }) }
  expect judge(puzzle, find_plan(puzzle, 0))
    == Score { unplaced: 0, cost: full_cost, moves: 4, kept: 3 }
}

// Its bookings are drawn with no regard for the rules, often among just a few of the spaces, and
// there may be too few places.
fn large_broken_puzzle(seed: u64) -> Puzzle {
  var rng = random.new(seed), puzzle = rooms_of_four(List.filled(400, 0))
  for edit space in puzzle.spaces { space.capacity = rng.between(3, 6) }
  (used, largest_party) = (400 / 20.pow(rng.below(3)), rng.between(1, 4))
  puzzle.group_count = rng.between(1, 4)
  var people = rng.between(1500, 2000)
  while people > 0 {
    booked: List<Size> = List.filled(rng.between(1, largest_party), rng.below(used))
    people -= booked.size
    puzzle.parties.push(Party { booked, group: rng.below(puzzle.group_count) })
  }

  puzzle
}

test "however broken the bookings, mending them takes little more than the effort that's given" {
  set_time_limit(120s)
  puzzle = large_broken_puzzle(u64(each(0..20)))
  given = each(0, effort)
  var search = Search.new(puzzle)
  search.run(given)
  expect search.seating.steps <= given + 20_000_000
}
