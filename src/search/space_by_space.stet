// Decides whether one group fits, when there's little room to spare and many are kept apart.
//
// Like `family_sizes`, it fills one space at a time from the smallest, which has the fewest ways to
// be filled. Placing one party at a time only finds out at the end that a small space goes to
// waste. If that doesn't decide it, it starts from the largest, which needs the most who get along.
import ./effort { Effort }
import ./family_sizes
import ./puzzle { Party }

// `found` holds a slot, which is a position in the capacities, for each party. It's none for a
// single guest who avoids nobody, since any free place will do.
pub type Filled = found(List<Size?>) | impossible | unknown

// Parties that can stand in for each other. `avoids` holds positions in the list of sorts.
data Sort { size: Int, members: List<Size>, avoids: List<Size> }

// The parties that have yet to be placed, part of the way through filling a slot.
data Filling {
  waiting: List<Size>,  // How many there are of each sort.
  slot: Size,
  here: List<Size> = [],  // The sorts that the slot has taken.
  free: Int,
  from: Size = 0,  // The slot takes no more of the sorts before this one.
  spare: Int,      // How many more places can be left empty, or to single guests.
}

// The capacities are sorted from the largest, and have a place for everyone. The parties in each
// clique all avoid each other. `memory` is as in a Puzzle.
pub fn fill(
  parties: [Party],
  cliques: [List<Size>],
  capacities: [Int],
  memory: Size,
  edit effort: Effort,
) -> Filled {
  filled = effort.lend_all_but(effort.left / 2, (edit lent) => {
    var upward = Filler.new(:smallest, parties, cliques, capacities, memory, edit lent)
    upward.search(edit lent)
  })

  if filled is not :unknown { return filled }
  var downward = Filler.new(:largest, parties, cliques, capacities, memory, edit effort)
  downward.search(edit effort)
}

// The space that's filled first.
type Start = smallest | largest

type Filler {
  start: Start,
  capacities: [Int],
  party_count: Size,
  sorts: List<Sort>,
  lists: List<List<Size>>,  // The sorts in each clique of several parties, from the largest.
  memory: Size,
  seen: Set<(Size, List<Size>)> = Set(),  // Each slot that was filled, with who still waited.
  families_fit: Map<(Size, List<Int>), Bool> = Map(),  // By a slot, and the families after it.
}

fn Filler.new(
  start: Start,
  parties: [Party],
  cliques: [List<Size>],
  capacities: [Int],
  memory: Size,
  edit effort: Effort,
) -> Filler {
  from capacities

  // Each party goes into two maps, and the list of those that it avoids is sorted and hashed.
  effort.spend(parties.sum(party => 50 + 5 * party.avoids.size))
  (sorts, sort_of) = sorts_of(parties)
  lists =
    cliques.filter(clique => clique.size > 1).map(clique => sorts_among(clique, sort_of).sorted())
  Filler { start, capacities, party_count: parties.size, sorts, lists, memory }
}

// A depth-first search, which is exact unless the effort runs out.
fn Filler.search(edit self, edit effort: Effort) -> Filled {
  var taken = List.filled(@capacities.size, List<Size>())  // The sorts in each slot.
  var to_try: List<Filling> = [@first_filling()]
  while to_try.pop() is some(filling) {
    effort.spend(20 + 2 * @sorts.size)  // A filling has its own lists, two with every sort.
    if effort.is_overspent() { return :unknown }
    is_open = filling.open_sorts(@sorts)
    if is_open[filling.from..].find(true) is some(skipped) {
      sort = filling.from + skipped
      if is_open[sort + 1..].has(true) { to_try.push(Filling { ..filling, from: sort + 1 }) }
      var next = Filling { ..filling, free: filling.free - @sorts[sort].size, from: sort }
      next.waiting[sort] -= 1
      next.here.push(sort)
      to_try.push(next)
      continue
    }

    // It never helps to leave out a party that the slot could take.
    if is_open.has(true) or filling.free > filling.spare { continue }
    taken[filling.slot] = filling.here
    if filling.waiting.all(count => count == 0) { return :found(@slots_of(taken, filling.slot)) }
    if not @is_worth_going_on(filling, edit effort) { continue }

    slot = if @start is :smallest { filling.slot - 1 } else { filling.slot + 1 }
    spare = filling.spare - filling.free
    to_try.push(Filling { waiting: filling.waiting, slot, free: @capacities[slot], spare })
  }

  :impossible
}

fn Filler.first_slot(self) -> Size {
  if @start is :smallest { @capacities.size - 1 } else { 0 }
}

fn Filler.first_filling(self) -> Filling {
  Filling {
    waiting: @sorts.map(sort => sort.members.size),
    slot: @first_slot(),
    free: @capacities[@first_slot()],
    spare: @capacities.sum() - @sorts.sum(sort => sort.size * sort.members.size),
  }
}

// The slot is full. Returns false if the later ones plainly can't hold those who wait, or if that's
// been tried already.
fn Filler.is_worth_going_on(edit self, filling: Filling, edit effort: Effort) -> Bool {
  later = if @start is :smallest {
    @capacities[..filling.slot]
  } else {
    @capacities[filling.slot + 1..]
  }

  effort.spend(@lists.sum(list => list.size))
  not later.is_empty()
    and @lists.all(list => filling.can_part(list, @sorts, later))
    and @mark_as_seen(filling)
    and @may_fit_families(filling, later, edit effort)
}

// Returns false if it was seen before.
fn Filler.mark_as_seen(edit self, filling: Filling) -> Bool {
  if @fills_memory(@seen.size * @sorts.size) { @seen.clear() }
  @seen.add((filling.slot, filling.waiting))
}

// Checking the families' sizes is slow for a large group, so it waits until the search is stuck.
fn Filler.may_fit_families(edit self, filling: Filling, later: [Int], edit effort: Effort) -> Bool {
  if @seen.size <= @capacities.size { return true }
  sizes = filling.family_sizes(@sorts)
  effort.spend(sizes.size)
  if @fills_memory(@families_fit.size * @party_count) { @families_fit.clear() }
  @families_fit.get_or_insert_by(
    (filling.slot, sizes),
    () => family_sizes.may_fit(sizes, later, @memory, edit effort),
  )
}

// What's remembered here grows with the group, so every 20 numbers count as one state.
fn Filler.fills_memory(self, numbers: Int) -> Bool { numbers >= 20 * @memory }

// Returns each party's slot, once the slots up to `last` have taken everyone.
fn Filler.slots_of(self, taken: [List<Size>], last: Size) -> List<Size?> {
  var slots: List<Size?> = List.filled(@party_count, none), used = List.filled(@sorts.size, 0)
  for slot in min(@first_slot(), last)..=max(@first_slot(), last) {
    for sort in taken[slot] {
      slots[@sorts[sort].members[used[sort]]] = slot
      used[sort] += 1
    }
  }

  slots
}

// Returns the sorts from the largest, and the sort of each party that has one.
fn sorts_of(parties: [Party]) -> (List<Sort>, Map<Size, Size>) {
  var alike = Map<(Int, List<Size>), List<Size>>()
  for at, party in parties {
    if party.avoids.is_empty() {
      if party.size() > 1 { alike.get_or_insert((party.size(), []), []).push(at) }
    } else {
      // Those who are only on one list avoid the same people, once each is counted among them.
      alike.get_or_insert((party.size(), (party.avoids + [Size(at)]).sorted()), []).push(at)
    }
  }

  entries = alike.entry_list().sorted_by(entry => (-entry.key.0, -entry.key.1.size))
  var sort_of = Map<Size, Size>()
  for at, entry in entries {
    for member in entry.value { sort_of[member] = at }
  }

  sorts = entries.map(entry => Sort {
    size: entry.key.0,
    members: entry.value,
    avoids: sorts_among(entry.key.1, sort_of),
  })

  (sorts, sort_of)
}

fn sorts_among(parties: [Size], sort_of: Map<Size, Size>) -> List<Size> {
  Set.of(parties.map(party => sort_of.get(party) else panic("they avoid someone"))).keys()
}

// Says of each sort whether the slot could take one more.
fn Filling.open_sorts(self, sorts: [Sort]) -> List<Bool> {
  var is_open = List.filled_by(sorts.size, at => @waiting[at] > 0 and sorts[at].size <= @free)
  for sort in @here {
    for other in sorts[sort].avoids { is_open[other] = false }
  }

  is_open
}

// Returns the size of each family that still waits.
fn Filling.family_sizes(self, sorts: [Sort]) -> List<Int> {
  var sizes = List<Int>()
  for at, sort in sorts {
    if sort.size > 1 { sizes.grow_by(@waiting[at], sort.size) }
  }

  sizes
}

// Says whether those on the list who still wait can each have one of these spaces, which are sorted
// from the largest.
fn Filling.can_part(self, list: [Size], sorts: [Sort], capacities: [Int]) -> Bool {
  var count = 0
  for sort in list {
    if @waiting[sort] == 0 { continue }
    count += @waiting[sort]
    if sorts[sort].size > (capacities.get(count - 1) else 0) { return false }
  }

  true
}
