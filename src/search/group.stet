// Fits one group, whose parties may share, into the spaces that it's given.
import ./effort { Effort }
import ./family_sizes
import ./puzzle { Party, Puzzle }
import ./repair
import ./space_by_space

// `found` holds a space for each party. `unknown` means that the effort ran out.
pub type Answer = found(List<Size>) | impossible | unknown

pub type Group {
  pub readonly members: List<Size>,   // The parties' positions in the Puzzle.
  pub readonly parties: List<Party>,  // Here, `avoids` holds positions in this list.
  pub readonly people: Int,
  // No k spaces can hold more than most_in[k] of the people, since some are kept apart. The list
  // ends once that's everyone.
  most_in: List<Int>,
  // The group needs a different space for each of these, with at least so many places. They're
  // sorted from the largest.
  least_places: List<Int>,
  cliques: List<List<Size>>,  // The parties in each all avoid each other.
}

pub fn groups_of(puzzle: Puzzle) -> List<Group> {
  var members = List.filled(puzzle.group_count, List<Size>()), position = List<Size>()
  for at, party in puzzle.parties {
    position.push(members[party.group].size)
    members[party.group].push(at)
  }

  members.filter(list => not list.is_empty()).map(list => {
    parties = list.map(at => {
      party = puzzle.parties[at]
      in_group = party.avoids.filter(other => puzzle.parties[other].group == party.group)
      Party { ..party, avoids: Set.of(in_group.map(other => position[other])).keys() }
    })

    cliques = cliques_of(parties)
    Group {
      members: list,
      people: parties.sum(party => party.size()),
      most_in: most_in_spaces(parties),
      least_places: least_places(parties, cliques),
      cliques,
      parties,
    }
  })
}

// Returns `first` and some of the candidates, who all avoid each other. The candidates have to
// avoid `first`.
fn clique_around(parties: [Party], first: Size, take candidates: List<Size>) -> List<Size> {
  var clique = List<Size>()
  candidates.sort_by(at => parties[at].avoids.size)
  candidates.push(first)
  while candidates.pop() is some(next) {
    clique.push(next)
    avoided = Set.of(parties[next].avoids)
    candidates.retain(other => avoided.has(other))
  }

  clique
}

// Returns cliques, which may overlap, with each party in at least one. It starts from those who
// avoid the fewest, since someone who is on a single list leads to the whole of that list.
fn cliques_of(parties: [Party]) -> List<List<Size>> {
  var cliques = List<List<Size>>(), covered = Set<Size>()
  for first in List.filled_by(parties.size, at => at).sorted_by(at => parties[at].avoids.size) {
    if covered.has(first) { continue }
    clique = clique_around(parties, first, parties[first].avoids)
    covered.extend(clique)
    cliques.push(clique)
  }

  cliques
}

fn least_places(parties: [Party], cliques: [List<Size>]) -> List<Int> {
  var least = List<Int>()
  for clique in cliques {
    least.grow_to(clique.size, 0)
    for rank, size in clique.map(at => parties[at].size()).sorted_by(size => -size) {
      least[rank] = max(least[rank], size)
    }
  }

  least
}

// Splits the parties into sets that all avoid each other. Each space takes at most one of a set.
fn most_in_spaces(parties: [Party]) -> List<Int> {
  var most_in: List<Int> = [0], is_used = List.filled(parties.size, false)
  for first in List.filled_by(parties.size, at => at).sorted_by(at => -parties[at].avoids.size) {
    if is_used[first] { continue }
    clique =
      clique_around(parties, first, parties[first].avoids.filter(other => not is_used[other]))
    for at in clique { is_used[at] = true }
    sizes = clique.map(at => parties[at].size())
    most_in.grow_to(sizes.size + 1, 0)
    for rank, size in sizes.sorted_by(size => -size) { most_in[rank + 1] += size }
  }

  for count in 1..most_in.size { most_in[count] += most_in[count - 1] }
  most_in
}

// Adds up the whole lots of this many people that each party makes.
pub fn Group.lots_of(self, lot_size: Int) -> Int { @parties.sum(party => party.size() / lot_size) }

// Returns a number of spaces below which the group can't fit, or none if even all of these are too
// few. The capacities are sorted from the largest.
pub fn Group.spaces_needed(self, capacities: [Int]) -> Size? {
  for rank, places in @least_places {
    if places > (capacities.get(rank) else 0) { return none }
  }

  // However many of the largest spaces are counted, those whom they can't hold need further places.
  var places = 0, needed = 0
  for count, capacity in capacities {
    if @most_in.get(count) is some(most) { needed = max(needed, places + @people - most) }
    places += capacity
    if count + 2 >= @most_in.size and places >= needed { return max(count + 1, @least_places.size) }
  }

  none
}

// Looks for any way to fit the group in these spaces, which are sorted from the largest. Parties
// stay where they were booked if they readily can. `spares_moves` leaves out the search that
// ignores the bookings.
pub fn Group.fit(
  self,
  puzzle: Puzzle,
  spaces: [Size],
  edit effort: Effort,
  spares_moves: Bool = false,
) -> Answer {
  capacities = spaces.map(space => puzzle.spaces[space].capacity)
  effort.spend(50 + spaces.size + @parties.size)  // A fitting takes a map and several lists.
  if @spaces_needed(capacities) is none { return :impossible }

  slot_at = Map.of_pairs(List.filled_by(spaces.size, slot => (spaces[slot], Size(slot))))
  homes = @parties.map(party => slot_at.get(try party.booked.first()))
  var fitting = Fitting {
    parties: @parties,
    homes,
    spaces,
    capacities,
    free: capacities,
    slot_of: List.filled(@parties.size, none),
    memory: puzzle.memory,
  }

  // The first search soon decides most groups, and the second most tight ones. For the rest, a
  // repair is the better hope. So they get a quarter, a quarter and a half of the effort, and each
  // passes on what it doesn't use.
  quarter = effort.left / 4
  var answer = effort.lend_all_but(3 * quarter, (edit lent) => fitting.search(edit lent))
  if answer is :unknown and not spares_moves {
    answer = effort.lend_all_but(
      2 * quarter,
      (edit lent) => fitting.fill_space_by_space(@cliques, edit lent),
    )
  }

  if answer is not :unknown { return answer }
  slots = repair.repair(@parties, capacities, homes, edit effort) else return :unknown
  :found(slots.map(slot => spaces[slot]))
}

// A slot is a position in `spaces`.
type Fitting {
  parties: [Party],
  homes: [Size?],  // The slot where each party was booked, if that space is one of these.
  spaces: [Size],
  capacities: [Int],
  free: List<Int>,
  slot_of: List<Size?>,
  memory: Size,
}

// A depth-first search, which is exact unless the effort runs out. Only those who avoid
// someone can lead it to a dead end, since the families' sizes are checked at each step. So they go
// first.
fn Fitting.search(edit self, edit effort: Effort) -> Answer {
  order = List.filled_by(@parties.size, at => at).sorted_by(at => {
    party = @parties[at]
    (party.avoids.is_empty(), -party.size(), -party.avoids.size)
  })

  searched = order.count(at => not @parties[at].avoids.is_empty() or @parties[at].size() > 1)
  effort.spend(30 * order.size)  // The parties were sorted, by three keys.

  // untried[i] holds the slots that order[i] has yet to try.
  var untried = List<List<Size>>()
  while not effort.is_spent() {
    depth = untried.size
    sizes = order[depth..searched].map(at => Int(@parties[at].size())).filter(size => size > 1)
    effort.spend(searched - depth)
    if sizes.is_empty() or family_sizes.may_fit(sizes, @free, @memory, edit effort) {
      if depth == searched { return :found(@finish(order[depth..])) }
      untried.push(@choices(order[depth], edit effort))
    }

    while untried.last() is some(slots) and slots.is_empty() {
      @place(order[untried.size - 1], none)
      untried.truncate(untried.size - 1)
    }

    if untried.is_empty() { return :impossible }
    @place(order[untried.size - 1], untried[untried.size - 1].pop())
  }

  :unknown
}

fn Fitting.fill_space_by_space(edit self, cliques: [List<Size>], edit effort: Effort) -> Answer {
  match space_by_space.fill(@parties, cliques, @capacities, @memory, edit effort) {
    :found(slots) => {
      for party, slot in slots { @place(party, slot) }
      :found(@finish(List.filled_by(slots.size, at => at).filter(at => slots[at] is none)))
    }
    :impossible => :impossible
    :unknown => :unknown
  }
}

fn Fitting.place(edit self, party: Size, slot: Size?) {
  if @slot_of[party] is some(from) { @free[from] += @parties[party].size() }
  if slot is some(to) { @free[to] -= @parties[party].size() }
  @slot_of[party] = slot
}

// Returns the slots that a party can take, with the most promising last: where it was booked, and
// then the roomiest.
fn Fitting.choices(self, party: Size, edit effort: Effort) -> List<Size> {
  moving = @parties[party]
  var is_open = @free.map(free => free >= moving.size())
  for other in moving.avoids {
    if @slot_of[other] is some(slot) { is_open[slot] = false }
  }

  var ranked = List<(Int, Int, Size)>()
  for slot, space in @spaces {
    if not is_open[slot] { continue }
    ranked.push((moving.moves_to(space), -@free[slot], slot))
  }

  // This makes a few lists, looks at each space and each party to avoid, and sorts the open slots.
  effort.spend(20 + @spaces.size + moving.avoids.size + 10 * ranked.size)
  ranked.sort()

  // Empty spaces of one size are alike, so one of them is enough to try.
  var empty_sizes = Set<Int>()
  ranked
    .map(choice => choice.2)
    .filter(slot => @free[slot] < @capacities[slot] or empty_sizes.add(@capacities[slot]))
    .reversed()
}

// Places the single guests who avoid nobody, for whom any free place will do, and returns
// everyone's space.
fn Fitting.finish(edit self, singles: [Int]) -> List<Size> {
  for party in singles {
    home = @homes[party] else continue
    if @free[home] > 0 { @place(party, home) }
  }

  var slot = 0
  for party in singles {
    if @slot_of[party] is not none { continue }
    while @free[slot] == 0 { slot += 1 }
    @place(party, slot)
  }

  @slot_of.map(placed => @spaces[placed else panic("everyone is placed")])
}
