import random
import ./puzzle { max_remembered }

fn fits_with(effort: Int, sizes: [Int], frees: [Int], memory: Size = max_remembered) -> Bool {
  var left = Effort(effort)
  may_fit(sizes, frees, memory, edit left)
}

// Tries every space for every family.
fn fits_by_brute_force(sizes: [Int], edit frees: [Int]) -> Bool {
  [size, ..] = sizes else return true
  for at in 0..frees.size {
    frees[at] -= size
    fits = frees[at] >= 0 and fits_by_brute_force(sizes[1..], edit frees)
    frees[at] += size
    if fits { return true }
  }

  false
}

test "families fit just when brute force says so, and too little effort never rules them out" {
  var rng = random.new(each(0..1000))
  sizes = List.filled_by(rng.below(9), _ => rng.between(2, 6))
  var frees = List.filled_by(rng.below(6), _ => rng.below(12))
  fits = fits_by_brute_force(sizes, edit frees)
  expect fits_with(1_000_000, sizes, frees) == fits
  expect fits_with(rng.below(400), sizes, frees) or not fits
}

test "forgetting what it has seen doesn't change whether families fit" {
  var rng = random.new(each(0..300))
  sizes = List.filled_by(rng.between(4, 8), _ => rng.between(2, 6))
  var frees = List.filled_by(rng.between(3, 6), _ => rng.between(2, 10))
  expect fits_with(1_000_000, sizes, frees, memory: each(1, 3))
    == fits_by_brute_force(sizes, edit frees)
}

test "couples and fours can't fill vans with an odd number of seats" {
  vans = List.filled_by(20, at => 3 + at % 5 * 2)  // These have 140 seats, and 120 can be used.
  families = List.filled(30, 2) + List.filled(15, 4)
  expect fits_with(1_000_000, families, vans)
  expect not fits_with(1_000_000, families + [2], vans)
}

// There are 120 places for 117 people, but four of the places are no use to a family.
test "spaces that are too small rule a tight fit out with little effort" {
  frees: List<Int> = [1, 1, 1, 1, 2, 3, 3, 3, 4, 5, 5, 5, 5, 5, 7, 8, 9, 11, 12, 29]
  families = List.filled_by(24, at => 2 + at % 6) + [4, 5]
  expect not fits_with(10_000, families, frees)
}
