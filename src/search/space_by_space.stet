// Decides whether one group fits, when there's little room to spare and many are kept apart.
//
// Like `family_sizes`, it fills one space at a time from the smallest, which has the fewest ways to
// be filled. Placing one party at a time only finds out at the end that a small space goes to
// waste. If that doesn't decide it, it starts from the largest, which needs the most who get along.
import ./effort { Effort }
import ./family_sizes
import ./puzzle { Party }

// `found` holds a slot, which is a position in the capacities, for each party. It's none for a
// single guest who avoids nobody, since any free place will do.
pub type Filled = found(List<Size?>) | impossible | unknown

// Parties that can stand in for each other. `avoids` holds positions in the list of sorts.
data Sort { size: Int, members: List<Size>, avoids: List<Size> }

// The parties that have yet to be placed, part of the way through filling a slot.
data Filling {
  waiting: List<Size>,  // How many there are of each sort.
  slot: Size,
  here: List<Size> = [],  // The sorts that the slot has taken.
  free: Int,
  from: Size = 0,  // The slot takes no more of the sorts before this one.
  spare: Int,      // How many more places can be left empty, or to single guests.
}

// The capacities are sorted from the largest, and have a place for everyone. The parties in each
// clique all avoid each other. `memory` is as in a Puzzle.
pub fn fill(
  parties: [Party],
  cliques: [List<Size>],
  capacities: [Int],
  memory: Size,
  edit effort: Effort,
) -> Filled {
  filled = effort.lend_all_but(
    effort.left / 2,
    (edit lent) => fill_from(:smallest, parties, cliques, capacities, memory, edit lent),
  )
  if filled is not :unknown { return filled }
  fill_from(:largest, parties, cliques, capacities, memory, edit effort)
}

// The space that's filled first.
type Start = smallest | largest

// A depth-first search, which is exact unless the effort runs out.
fn fill_from(
  start: Start,
  parties: [Party],
  cliques: [List<Size>],
  capacities: [Int],
  memory: Size,
  edit effort: Effort,
) -> Filled {
  effort.spend(parties.sum(party => 50 + 5 * party.avoids.size))
  (sorts, sort_of) = sorts_of(parties)
  lists = cliques
    .filter(clique => clique.size > 1)
    .map(
      clique => Set.of(clique.map(party => sort_of.get(party) else panic("they avoid someone")))
        .keys()
        .sorted()
    )
  var seen = Set<(Size, List<Size>)>(), taken = List.filled(capacities.size, List<Size>())
  var may_fit = Map<(Size, List<Int>), Bool>()  // By a slot, and the families who wait after it.
  (first, step) = if start is :smallest { (capacities.size - 1, -1) } else { (0, 1) }
  var to_try: List<Filling> = [
    Filling {
      waiting: sorts.map(sort => sort.members.size),
      slot: first,
      free: capacities[first],
      spare: capacities.sum() - sorts.sum(sort => sort.size * sort.members.size),
    },
  ]
  while to_try.pop() is some(filling) {
    effort.spend(20 + 2 * sorts.size)
    if effort.is_overspent() { return :unknown }
    is_open = filling.open_sorts(sorts)
    if is_open[filling.from..].find(true) is some(skipped) {
      sort = filling.from + skipped
      if is_open[sort + 1..].has(true) { to_try.push(Filling { ..filling, from: sort + 1 }) }
      var next = Filling { ..filling, free: filling.free - sorts[sort].size, from: sort }
      next.waiting[sort] -= 1
      next.here.push(sort)
      to_try.push(next)
      continue
    }

    // It never helps to leave out a party that the slot could take.
    if is_open.has(true) or filling.free > filling.spare { continue }
    taken[filling.slot] = filling.here
    if filling.waiting.all(count => count == 0) {
      return :found(
        slots_of(parties.size, sorts, taken, min(first, filling.slot), max(first, filling.slot))
      )
    }

    effort.spend(lists.sum(list => list.size))
    later = if start is :smallest {
      capacities[..filling.slot]
    } else {
      capacities[filling.slot + 1..]
    }

    if later.is_empty() or not lists.all(list => filling.can_part(list, sorts, later)) { continue }
    if seen.size * sorts.size >= 20 * memory { seen.clear() }
    if not seen.add((filling.slot, filling.waiting)) { continue }

    // Checking the families' sizes is slow for a large group, so it waits until the search is
    // stuck.
    if seen.size > capacities.size {
      sizes = filling.family_sizes(sorts)
      effort.spend(sizes.size)
      if may_fit.size * parties.size >= 20 * memory { may_fit.clear() }
      has_room = may_fit.get_or_insert_by(
        (filling.slot, sizes),
        () => family_sizes.may_fit(sizes, later, memory, edit effort),
      )
      if not has_room { continue }
    }

    slot = filling.slot + step
    spare = filling.spare - filling.free
    to_try.push(Filling { waiting: filling.waiting, slot, free: capacities[slot], spare })
  }

  :impossible
}

// Returns the sorts from the largest, and the sort of each party that has one.
fn sorts_of(parties: [Party]) -> (List<Sort>, Map<Size, Size>) {
  var alike = Map<(Int, List<Size>), List<Size>>()
  for at, party in parties {
    if party.avoids.is_empty() {
      if party.size() > 1 { alike.get_or_insert((party.size(), []), []).push(at) }
    } else {
      // Those who are only on one list avoid the same people, once each is counted among them.
      alike.get_or_insert((party.size(), (party.avoids + [Size(at)]).sorted()), []).push(at)
    }
  }

  entries = alike.entry_list().sorted_by(entry => (-entry.key.0, -entry.key.1.size))
  var sort_of = Map<Size, Size>()
  for at, entry in entries {
    for member in entry.value { sort_of[member] = at }
  }

  sorts = entries.map(entry => Sort {
    size: entry.key.0,
    members: entry.value,
    avoids: Set.of(entry.key.1.map(other => sort_of.get(other) else panic("they avoid someone")))
      .keys(),
  })

  (sorts, sort_of)
}

// Says of each sort whether the slot could take one more.
fn Filling.open_sorts(self, sorts: [Sort]) -> List<Bool> {
  var is_open = List.filled_by(sorts.size, at => @waiting[at] > 0 and sorts[at].size <= @free)
  for sort in @here {
    for other in sorts[sort].avoids { is_open[other] = false }
  }

  is_open
}

// Returns the size of each family that still waits.
fn Filling.family_sizes(self, sorts: [Sort]) -> List<Int> {
  var sizes = List<Int>()
  for at, sort in sorts {
    if sort.size > 1 { sizes.grow_by(@waiting[at], sort.size) }
  }

  sizes
}

// Says whether those on the list who still wait can each have one of these spaces, which are sorted
// from the largest.
fn Filling.can_part(self, list: [Size], sorts: [Sort], capacities: [Int]) -> Bool {
  var count = 0
  for sort in list {
    if @waiting[sort] == 0 { continue }
    count += @waiting[sort]
    if sorts[sort].size > (capacities.get(count - 1) else 0) { return false }
  }

  true
}

fn slots_of(
  party_count: Size,
  sorts: [Sort],
  taken: [List<Size>],
  first: Size,
  last: Size,
) -> List<Size?> {
  var slots: List<Size?> = List.filled(party_count, none), used = List.filled(sorts.size, 0)
  for slot in first..=last {
    for sort in taken[slot] {
      slots[sorts[sort].members[used[sort]]] = slot
      used[sort] += 1
    }
  }

  slots
}
