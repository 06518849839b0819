// Finds everyone a place, or shows that there's no way to, by allotting the spaces among the
// groups.
//
// It gives one group its spaces at a time. Spaces of one capacity, a class, are alike, so all that
// matters to the next group is how many of each class are left. That keeps the search small.
import ../trip { Money }
import ./capacity_table { CapacityTable }
import ./effort { Effort }
import ./group { Answer, Group, groups_of }
import ./puzzle { Party, Puzzle }

// Any plan that it finds has as few moves as the rest of the effort could get it down to.
pub fn place_everyone(puzzle: Puzzle, effort: Size) -> Answer {
  var allotment = Allotment.new(puzzle, :placing) else return :impossible
  everything = allotment.supply_of(puzzle.spaces.map(_ => true))
  var left = Effort(effort)
  var answer = allotment.place_within(everything, edit left)
  while answer is :unknown and not left.is_spent() {
    allotment.grow_patience()
    answer = allotment.place_within(everything, edit left)
  }

  :found(first) = answer else return answer
  :found(allotment.with_fewer_moves(first, [everything], edit left))
}

pub fn moves_in(parties: [Party], spaces: [Size]) -> Int {
  var moves = 0
  for at, party in parties { moves += party.moves_to(spaces[at]) }
  moves
}

// What an allotment is for.
// - `placing` looks for any way, and prefers one that's near the bookings.
// - `saving` asks about many supplies that are barely too small. To show that sooner, it gives a
//   group no larger a space than it needs, whatever that does to the moves.
// - `moving` has to keep the very spaces that it's given, so a class has just one saving.
pub type Purpose = placing | saving | moving

// `holdings` is sorted from the most people.
pub data Class { capacity: Int, spaces: List<Size>, holdings: List<Holding> }

// How many people of one group were booked in a space.
pub data Holding { group: Size, space: Size, people: Int }

pub type Allotment {
  puzzle: read Puzzle,
  purpose: Purpose,
  groups: List<Group>,  // From the smallest, so that the largest can just take what's left.
  pub readonly classes: List<Class>,  // From the largest.
  // By a group and a class, the spaces where that group was booked, from the one with most of it.
  homes: Map<(Size, Size), List<Size>>,
  lot_sizes: List<Int>,
  needs: List<Need>,                                // needs[g] is for all the groups from g on.
  fitted: Map<(Size, List<Size>), Answer> = Map(),  // By a group, and its spaces in each class.
  // The effort that one fit may take, for each party and space. It grows as fits go undecided.
  patience: Int = 64,
  // Made by `tabulate`. It takes the groups from the last, so it covers all those from any one on.
  table: CapacityTable? = none,
}

// `lots` has a count for each of the lot sizes.
data Need { people: Int, spaces: Int, lots: List<Int> }

// Counting people alone overlooks the places that no family can use. So both are also counted in
// whole lots: a room of nine holds one lot of five, and a family of five or six takes one.
fn lot_sizes_for(parties: [Party]) -> List<Int> {
  sizes = Set.of(parties.map(party => Int(party.size()))).keys()
  List.filled_by(sizes.max() else 0, at => at + 1).filter(lot => sizes.any(size => size % lot == 0))
}

// Returns none if some group wouldn't fit even with every space to itself.
pub fn Allotment.new(puzzle: Puzzle, purpose: Purpose) -> Allotment? {
  groups = groups_of(puzzle).sorted_by(each => each.people)
  capacities = puzzle.spaces.map(space => space.capacity).sorted_by(capacity => -capacity)
  lot_sizes = lot_sizes_for(puzzle.parties)
  var needs =
    List.filled(groups.size + 1, Need { people: 0, spaces: 0, lots: lot_sizes.map(_ => 0) })
  var booked = List.filled(puzzle.spaces.size, Map<Size, Int>())
  for at, each in reverse groups {
    spaces = try each.spaces_needed(capacities)
    needs[at] = Need {
      people: needs[at + 1].people + each.people,
      spaces: needs[at + 1].spaces + spaces,
      lots: List.filled_by(
        lot_sizes.size,
        lot => needs[at + 1].lots[lot] + each.lots_of(lot_sizes[lot]),
      ),
    }

    for home in each.parties.flat_map(party => party.booked) { booked[home].increment(at) }
  }

  var alike = Map<(Int, Money), Class>()
  for space, holders in booked {
    capacity = puzzle.spaces[space].capacity
    saving: Money = if purpose is :moving { puzzle.spaces[space].saving } else { 0 }
    edit class =
      alike.get_or_insert((capacity, saving), Class { capacity, spaces: [], holdings: [] })
    class.spaces.push(space)
    for holder, people in holders {
      class.holdings.push(Holding { group: holder, space, people })
    }
  }

  var classes = alike.values().sorted_by(class => -class.capacity)
  var homes = Map<(Size, Size), List<Size>>()
  for at in 0..classes.size {
    classes[at].holdings.sort_by(holding => -holding.people)
    for holding in classes[at].holdings {
      homes.get_or_insert((holding.group, at), []).push(holding.space)
    }
  }

  Allotment { puzzle, purpose, groups, classes, homes, lot_sizes, needs }
}

// How many spaces of each class may be used. Which ones they are is left to the allotment.
pub type Supply = List<Size>

pub fn Allotment.supply_of(self, is_kept: [Bool]) -> Supply {
  @classes.map(class => class.spaces.count(space => is_kept[space]))
}

// Returns the effort that `tabulate` takes, or none if it would take too much memory.
pub fn Allotment.effort_to_tabulate(self) -> Int? {
  capacity_table.effort_for(@party_sizes(), @classes, max_supplies: 4 * @puzzle.memory)
}

// Has later searches look up how many people a supply can hold, and skip those that are too small.
pub fn Allotment.tabulate(edit self) { @table = CapacityTable.new(@party_sizes(), @classes) }

fn Allotment.party_sizes(self) -> List<List<Int>> {
  @groups.map(each => each.parties.map(party => Int(party.size()))).reversed()
}

// Returns false if the table shows that the supply can't hold all the groups from this one on.
pub fn Allotment.table_allows(self, supply: [Size], group: Size = 0) -> Bool {
  if @table is some(table) { table.most_people(supply) >= @needs[group].people } else { true }
}

// Returns false if the numbers alone show that the supply can't hold everyone.
pub fn Allotment.may_hold(self, supply: Supply, edit effort: Effort) -> Bool {
  if supply.sum() < @needs[0].spaces or not @table_allows(supply) { return false }
  for at, lot_size in reverse @lot_sizes {
    effort.spend(supply.size / 4)  // This is only arithmetic.
    if @lots_in(supply, lot_size) < @needs[0].lots[at] { return false }
  }

  true
}

// Looks for any way to place everyone in the supply.
pub fn Allotment.place_within(edit self, supply: Supply, edit effort: Effort) -> Answer {
  @search([supply], edit effort, max_moves: none)
}

// Has later searches try harder at the fits that are still undecided.
pub fn Allotment.grow_patience(edit self) {
  @patience *= 2
  @fitted.retain((_, fit) => fit is not :unknown)
}

// Returns `first`, or a plan with fewer moves that's within one of the supplies.
pub fn Allotment.with_fewer_moves(
  edit self,
  first: [Size],
  supplies: [Supply],
  edit effort: Effort,
) -> List<Size> {
  // A low limit is quick to try, so this works up from one until it can bisect.
  var best = copy first, fewest = 0
  while fewest < moves_in(@puzzle.parties, best) and not effort.is_spent() {
    max_moves = min(2 * fewest, (fewest + moves_in(@puzzle.parties, best)) / 2)
    if @search(supplies, edit effort, max_moves) is :found(better) {
      best = better
    } else {
      fewest = max_moves + 1
    }
  }

  best
}

// The earlier groups are fitted, and this one has taken some spaces.
data State {
  group: Size,
  taken: List<Size>,  // How many spaces of each class it has.
  left: List<Size>,
  from: Size = 0,  // It takes no more of the classes before this one.
  moves: Int,      // The earlier groups' moves.
}

// A depth-first search. Without a limit on the moves, it's exact unless it answers `unknown`.
fn Allotment.search(edit self, supplies: [Supply], edit effort: Effort, max_moves: Int?) -> Answer {
  var fits = List<List<Size>>(), seen = Map<(Size, List<Size>), Int>(), is_sure = true
  var to_try = supplies.map(supply => @first_state(0, supply, 0))
  while to_try.pop() is some(state) {
    fits.truncate(state.group)
    if state.group == @groups.size {
      spaces = @combine(fits, edit effort)
      if max_moves is some(limit) and moves_in(@puzzle.parties, spaces) > limit { continue }
      return :found(spaces)
    }

    if not @has_enough(state) { continue }
    if effort.is_spent() { return :unknown }
    effort.spend(20 + 3 * @classes.size)  // A state is checked, and looked up by its classes.
    if max_moves is some(limit) and @fewest_moves(state, edit effort) > limit { continue }
    answer = @fit(state.group, state.taken, edit effort)
    if answer is :unknown { is_sure = false }

    // A group that already fits only takes more spaces to save moves.
    if answer is not :found(_) or max_moves is not none {
      to_try.append(@with_one_more(state, edit effort))
    }

    :found(spaces) = answer else continue
    if @purpose is :saving and @fits_in_less(state, edit effort) { continue }

    // What's left is only searched again if that's with fewer moves, and they count.
    moves = if max_moves is none {
      0
    } else {
      state.moves + moves_in(@groups[state.group].parties, spaces)
    }

    if seen.get((state.group, state.left)) is some(before) and before <= moves { continue }
    if seen.size >= @puzzle.memory { seen.clear() }
    if state.group + 1 < @groups.size { seen[(state.group, state.left)] = moves }
    fits.push(spaces)
    to_try.push(@first_state(state.group + 1, state.left, moves))
  }

  if is_sure { :impossible } else { :unknown }
}

fn Allotment.first_state(self, group: Size, left: [Size], moves: Int) -> State {
  nothing = List.filled(left.size, Size(0))
  if group + 1 == @groups.size {
    return State { group, taken: copy left, left: nothing, moves }
  }

  State { group, taken: nothing, left: copy left, moves }
}

// Adds up the places in so many spaces of each class.
fn Allotment.places(self, counts: [Size]) -> Int { @lots_in(counts, 1) }

fn Allotment.lots_in(self, counts: [Size], lot_size: Int, from: Size = 0) -> Int {
  var lots = 0
  for at in from..counts.size { lots += counts[at] * (@classes[at].capacity / lot_size) }
  lots
}

// Returns false if the numbers alone leave this group or the later ones short.
fn Allotment.has_enough(self, state: State) -> Bool {
  (all, later) = (@needs[state.group], @needs[state.group + 1])
  for at, lot_size in reverse @lot_sizes {
    short = max(all.lots[at] - later.lots[at] - @lots_in(state.taken, lot_size), 0)
    if short > @lots_in(state.left, lot_size, state.from) { return false }
    if short + later.lots[at] > @lots_in(state.left, lot_size) { return false }
  }

  later.spaces <= state.left.sum()
    and all.spaces <= state.left.sum() + state.taken.sum()
    and @table_allows(state.left, state.group + 1)
}

// Returns the states that take one more space, with the most promising last: one where the group
// was booked, and then the largest that it would fill, or else the smallest.
fn Allotment.with_one_more(self, state: State, edit effort: Effort) -> List<State> {
  taking = @groups[state.group]
  if state.taken.sum() >= taking.parties.size { return [] }
  short = taking.people - @places(state.taken)
  var classes = List<Size>()
  for class in state.from..@classes.size {
    if state.left[class] > 0 { classes.push(class) }
  }

  classes.sort_by(class => {
    capacity = @classes[class].capacity
    is_home = state.taken[class] < (@homes.get((state.group, class))?.size else 0)
    (is_home, capacity <= short, -(capacity - short).abs())
  })

  effort.spend(30 * classes.size)  // Each new state copies two lists.
  classes.map(class => {
    var next = State { ..state, from: class }
    next.taken[class] += 1
    next.left[class] -= 1
    next
  })
}

// Says whether the group would also fit with the next smaller space in place of the last that it
// took. The search tries that state too, and it leaves the later groups more.
fn Allotment.fits_in_less(edit self, state: State, edit effort: Effort) -> Bool {
  skipped = state.left[state.from + 1..].find_where(count => count > 0) else return false
  smaller = state.from + 1 + skipped
  var taken = copy state.taken
  taken[state.from] -= 1
  taken[smaller] += 1
  @fit(state.group, taken, edit effort) is :found(_)
}

// Returns a number of moves that no plan from this state on is below. In each class, it supposes
// that the spaces go to whoever has the most people booked in them.
fn Allotment.fewest_moves(self, state: State, edit effort: Effort) -> Int {
  var moves = state.moves + @needs[state.group].people
  for at, class in @classes {
    var taken = state.taken[at], left = state.left[at]
    for holding in class.holdings {
      if holding.group == state.group and taken > 0 {
        taken -= 1
      } else if left > 0
          and (holding.group > state.group or (holding.group == state.group and at >= state.from)) {
        left -= 1
      } else {
        continue
      }

      moves -= min(holding.people, class.capacity)
    }

    effort.spend(class.holdings.size)
  }

  moves
}

// Fits the group in what it has taken, using the spaces where most of it was booked.
fn Allotment.fit(edit self, group: Size, taken: List<Size>, edit effort: Effort) -> Answer {
  fitting = @groups[group]
  if @places(taken) < fitting.people { return :impossible }
  if @fitted.get((group, taken)) is some(answer) { return answer }

  var spaces = Set<Size>()
  for at, class in @classes {
    wanted = spaces.size + taken[at]
    if @homes.get((group, at)) is some(homes) { spaces.extend(homes.first_items(taken[at])) }

    for space in class.spaces {
      if spaces.size == wanted { break }
      _ = spaces.add(space)
    }
  }

  // A fit that's hard to decide mustn't hold up the search, since another may be easy.
  allowed = @patience * (fitting.parties.size + 20) * (spaces.size + 20)
  spares_moves = @purpose is :moving
  answer = effort.lend(
    allowed,
    (edit lent) => fitting.fit(@puzzle, spaces.keys(), edit lent, spares_moves),
  )
  if answer is :unknown { @patience += 1 }

  // An answer grows with the trip, so a trip of over 100 parties keeps fewer.
  if @fitted.size * @puzzle.parties.size >= 100 * @puzzle.memory { @fitted.clear() }
  @fitted[(group, taken)] = answer
  answer
}

// Each group was fitted as if it had first pick in each class. Where several picked one space,
// those with the most people booked there get it, and the others get another of that class.
fn Allotment.combine(self, fits: [List<Size>], edit effort: Effort) -> List<Size> {
  var sharing = Map<(Size, Size), List<Size>>()  // By a group and a space.
  for at, spaces in fits {
    for member, space in spaces {
      sharing.get_or_insert((at, space), []).push(@groups[at].members[member])
    }
  }

  var roommates = sharing.entry_list().map(entry => (entry.key.1, entry.value))
  roommates.sort_by(
    ((space, parties)) => -parties.sum(
      party => @puzzle.parties[party].booked.count(home => home == space)
    )
  )
  picked = Set.of(roommates.map(((space, _)) => space))
  var unpicked = List<List<Size>>(), class_of = List.filled(@puzzle.spaces.size, 0)
  for at, class in @classes {
    unpicked.push(class.spaces.filter(space => not picked.has(space)))
    for space in class.spaces { class_of[space] = at }
  }

  var space_of = List.filled(@puzzle.parties.size, Size(0)), given = Set<Size>()
  for (space, parties) in roommates {
    final = if given.add(space) {
      space
    } else {
      unpicked[class_of[space]].pop() else panic("no class is overdrawn")
    }

    for party in parties { space_of[party] = final }
  }

  effort.spend(50 * (space_of.size + @puzzle.spaces.size))  // Each goes through maps and a sort.
  space_of
}
