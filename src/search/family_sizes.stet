// Decides whether families fit in the free places of some spaces, going by their sizes alone.
//
// It fills one space at a time, from the smallest, which has the fewest ways to be filled. Families
// of one size are alike, so all that matters at the next space is how many of each size still wait,
// and an ordinary retreat has few such states.
import ./effort { Effort }

// The families that have yet to be placed, part of the way through filling a space.
data Filling {
  waiting: List<Size>,  // How many there are of each size, from the largest.
  space: Size,
  free: Int,
  from: Size = 0,  // The space takes no more of the sizes before this one.
  spare: Int,      // How many more places can be left empty.
}

// Returns false if the families can't fit. It's exact unless `effort` runs out, and then it's true.
// It remembers up to `memory` states.
pub fn may_fit(family_sizes: [Int], free_places: [Int], memory: Size, edit effort: Effort) -> Bool {
  runs = family_sizes.sorted_by(size => -size).group_by(size => size).entry_list()
  sizes = runs.map(run => run.key)
  frees = free_places.filter(free => free > 0).sorted()
  effort.spend(50 + 10 * (family_sizes.size + free_places.size))  // Both were copied and sorted.

  var seen = Set<(Size, List<Size>)>()
  var to_try: List<Filling> = [
    Filling {
      waiting: runs.map(run => run.value.size),
      space: 0,
      free: frees.first() else 0,
      spare: frees.sum() - family_sizes.sum(),
    },
  ]
  while to_try.pop() is some(filling) {
    largest = filling.waiting.find_where(count => count > 0) else return true
    if filling.spare < 0 or sizes[largest] > frees[frees.size - 1] { continue }
    effort.spend(15 + sizes.size)  // A filling has its own list, and looks at each size.
    if effort.is_overspent() { return true }

    var is_full = true
    for at, size in reverse sizes {
      if filling.waiting[at] == 0 or size > filling.free { continue }
      is_full = false
      if at < filling.from { continue }
      var next = Filling { ..filling, free: filling.free - size, from: at }
      next.waiting[at] -= 1
      to_try.push(next)
    }

    // It never helps to leave out a family that fits.
    if not is_full { continue }
    space = filling.space + 1
    free = frees.get(space) else continue
    if seen.size >= memory { seen.clear() }
    if seen.add((space, filling.waiting)) {
      to_try.push(Filling { ..filling, space, free, from: 0, spare: filling.spare - filling.free })
    }
  }

  false
}
