// Chooses which spaces to release, and where everyone goes. This folder's README.md is a map.
//
// Finding the best plan is bin packing, so this starts from the bookings and improves on them. It
// reconsiders each space alone, then each pair and each triple, and at last all of them at once. On
// a small trip that last pass finishes, and the plan is the best there is. On a large one, the
// search stops when its effort is spent. If that leaves someone without a place, it starts over
// from an allotment, which is slower to find but misses nothing. Savings that take a wider
// rearrangement are left to `cheapest`, whose plan is then tidied here.
import ../trip { Money }
import ./allotment
import ./cheapest { Priced }
import ./puzzle { Puzzle }
import ./seating { Packing, Seating }

// A party's space is none if the search found nowhere for it. That may only be for lack of effort,
// unless `is_impossible` says that there's no way to place everyone.
pub data Plan {
  space_of: List<Size?>,
  is_kept: List<Bool>,
  is_impossible: Bool = false,
  is_cheapest: Bool = false,  // It's known that no plan costs less.
}

pub fn Plan.spaces(self) -> List<Size> {
  @space_of.map(space => space else panic("everyone has a place"))
}

// `effort` is about how many times the search may look at a party or a space. If a plan that
// places everyone is `known`, the result is no worse.
pub fn find_plan(puzzle: Puzzle, effort: Size, known: Plan? = none) -> Plan {
  var placed = Search.new(puzzle)
  if placed.seating.unplaced > 0 { placed.run(effort) }
  if placed.seating.unplaced > 0 {
    match allotment.place_everyone(puzzle, effort) {
      :found(spaces) => for party, space in spaces { placed.seating.place(party, space) }
      :impossible => return Plan { ..placed.plan(), is_impossible: true }
      :unknown => placed.start_over((known else return placed.plan()).spaces())
    }
  }

  // Finding everyone a place doesn't use up the effort that's meant for saving money.
  var search = save_nearby(placed, effort)
  if known is some(plan) {
    var from_known = copy placed
    from_known.start_over(plan.spaces())
    from_known.run(effort)
    if from_known.score() < search.score() { search = from_known }
  }

  start = Priced { spaces: search.spaces(), cost: search.score().cost }
  outcome = cheapest.improve(puzzle, start, effort)
  if outcome.best != start {
    search.start_over(outcome.best.spaces)
    search.run(effort)
  }

  // A search that ran out of effort may have kept an empty space, or moved people, for no gain.
  for spaces in [search.spaces(), placed.spaces()] {
    var plain = copy placed
    plain.start_over(spaces)
    if plain.score() < search.score() { search = plain }
  }

  Plan {
    ..search.plan(),
    is_cheapest: outcome.is_lowest and search.score().cost == outcome.best.cost,
  }
}

// Returns the cheapest plan in which nobody moves, or none if the bookings break the rules.
pub fn unmoved_plan(puzzle: Puzzle) -> Plan? {
  var search = Search.new(puzzle)
  if search.seating.unplaced > 0 { return none }
  search.start_over(search.spaces())
  search.plan()
}

// Finds the savings that come from rearranging a few spaces at a time. On a large trip, they may be
// all that there's effort for.
fn save_nearby(placed: Search, effort: Size) -> Search {
  var search = copy placed
  search.run(effort)
  if placed.puzzle.discounts.all(discount => discount == 0) { return search }

  // A few spaces at a time can't get past a discount's minimum, even if it pays to go well below
  // it. So a second search releases all that it can, and then takes back what's worth keeping.
  var from_below = Search { ..placed, counts_discounts: false }
  from_below.run(effort)
  from_below.counts_discounts = true
  from_below.keep_spaces_for_discounts()
  from_below.run(effort)
  if from_below.score() < search.score() { from_below } else { search }
}

// Lower is better, and an earlier field matters more.
data Score { unplaced: Int, cost: Money, moves: Int, kept: Int }

Score is Ordered

type Search {
  puzzle: read Puzzle,
  seating: Seating,
  order: List<Size>,
  scan_steps: Int,  // The work of looking at every party once.
  counts_discounts: Bool = true,
}

// How many spaces are reconsidered at once.
type Pass = singles | pairs | triples | all_quickly | all_patiently

const unlimited = Int.max_value()

// How far past the effort a search may go to give someone a place nearby.
const placing_allowance = 10_000_000

// How many placings to try for one choice of spaces, beyond one for each party. These trade the
// time spent on a hard choice against the number of choices that are looked at.
const quick_tries = 100
const patient_tries = 50_000

fn Search.new(puzzle: Puzzle) -> Search {
  Search {
    puzzle,
    seating: Seating.as_booked(puzzle),
    order: order_to_try(puzzle),
    scan_steps: puzzle.parties.sum(party => party.steps()),
  }
}

fn Search.plan(self) -> Plan {
  Plan { space_of: @seating.space_of, is_kept: @seating.is_kept }
}

fn Search.spaces(self) -> List<Size> { @plan().spaces() }

// Spaces that save the most for each place come first, and among those the emptiest.
fn order_to_try(puzzle: Puzzle) -> List<Size> {
  var booked = List.filled(puzzle.spaces.size, 0)
  for party in puzzle.parties {
    for space in party.booked { booked[space] += 1 }
  }

  every_space(puzzle)
    .sorted_by(at => (-puzzle.spaces[at].saving.div(puzzle.spaces[at].capacity, :down), booked[at]))
}

fn every_space(puzzle: Puzzle) -> List<Size> { List.filled_by(puzzle.spaces.size, at => at) }

fn Search.score(self) -> Score {
  discount: Money = if @counts_discounts { @puzzle.discounts[@seating.kept] } else { 0 }
  Score {
    unplaced: @seating.unplaced,
    cost: @puzzle.cost_with(@seating.saved + discount),
    moves: @seating.moves,
    kept: @seating.kept,
  }
}

// Puts each party in its space, and only keeps an empty one for a discount.
fn Search.start_over(edit self, spaces: [Size]) {
  for party in 0..spaces.size { @seating.place(party, none) }
  used = Set.of(spaces)
  for space in every_space(@puzzle) { @seating.set_kept(space, used.has(space)) }
  for party, space in spaces { @seating.place(party, space) }
  @keep_spaces_for_discounts()
}

// Takes back the released spaces that save the least, as many as makes the bill lowest.
fn Search.keep_spaces_for_discounts(edit self) {
  released = every_space(@puzzle)
    .filter(space => not @seating.is_kept[space])
    .sorted_by(space => @puzzle.spaces[space].saving)
  var best = @score(), best_count = 0
  for at, space in released {
    @seating.set_kept(space, true)
    if @score() < best {
      best = @score()
      best_count = at + 1
    }
  }

  for space in released[best_count..] { @seating.set_kept(space, false) }
}

// Goes through the passes from the cheapest, and starts again whenever one improves the plan. If
// it begins with people unplaced, it stops once they all have a place.
fn Search.run(edit self, effort: Size) {
  stop_at = @seating.steps + effort
  var pass = Pass.singles
  loop {
    before = @score()

    // No effort is too small to release an empty room, or to look for a substitute's bed.
    is_placing = before.unplaced > 0
    match pass {
      :singles => @sweep(1, if is_placing { stop_at + placing_allowance } else { unlimited })
      :pairs => @sweep(2, if is_placing { stop_at + placing_allowance } else { stop_at })
      :triples => @sweep(3, stop_at)
      :all_quickly => @reconsider(every_space(@puzzle), quick_tries, stop_at)
      :all_patiently => @reconsider(every_space(@puzzle), patient_tries, stop_at)
    }

    if is_placing and @seating.unplaced == 0 { return }
    pass = if @score() < before { :singles } else { Pass.all.get(Int(pass) + 1) else return }
  }
}

// Reconsiders each set of `width` spaces. Until everyone has a place, it only looks at the sets
// that include a space where someone unplaced was booked, even one that's gone.
fn Search.sweep(edit self, width: Int, stop_at: Int) {
  if @seating.unplaced == 0 { return @sweep_around([], 0, width, stop_at, for_party: none) }
  for party in 0..@puzzle.parties.size {
    if @seating.steps >= stop_at { return }
    match @puzzle.parties[party].booked.first() {
      some(home) => @sweep_around([home], 0, width, stop_at, for_party: party)
      none => @sweep_around([], 0, width - 1, stop_at, for_party: party)
    }
  }
}

// Reconsiders each set of `width` spaces that adds some of order[from..] to `chosen`. If that's on
// behalf of a party, it stops once the party has a place.
fn Search.sweep_around(
  edit self,
  chosen: [Size],
  from: Size,
  width: Int,
  stop_at: Int,
  for_party: Size?,
) {
  if for_party is some(party) and @seating.space_of[party] is not none { return }
  if chosen.size == width { return @reconsider(chosen, quick_tries, stop_at, for_party) }
  for at in from..@order.size {
    if @seating.steps >= stop_at { return }
    if chosen.has(@order[at]) { continue }
    @sweep_around(chosen + [@order[at]], at + 1, width, stop_at, for_party)
  }
}

// Takes out everyone who is in these spaces or was booked in them, tries each choice of which to
// keep, and adopts the best plan that it finds. The score never gets worse.
fn Search.reconsider(
  edit self,
  spaces: [Size],
  extra_tries: Int,
  stop_at: Int,
  for_party: Size? = none,
) {
  var parties = @parties_tied_to(spaces, for_party)

  // A room may have lost people of several groups, who are easier to place a group at a time.
  if for_party is some(target) {
    group = @puzzle.parties[target].group
    parties.retain(
      party => @seating.space_of[party] is not none or @puzzle.parties[party].group == group
    )
  }

  var best = @score()
  var best_spaces = parties.map(party => @seating.space_of[party])
  var best_kept = spaces.map(space => @seating.is_kept[space])

  is_placing = best.unplaced > 0
  for party in parties { @seating.place(party, none) }
  for space in spaces { @seating.set_kept(space, true) }
  while @seating.steps < stop_at {
    outlook = Score { ..@score(), unplaced: @seating.unplaced - parties.size }
    if moves_allowed(outlook, best) is some(max_moves) {
      ordered = @hardest_first(parties)
      if @seating.pack(ordered, max_moves, parties.size + extra_tries) is some(packing) {
        best = Score { ..outlook, moves: packing.moves }
        parties = ordered
        best_spaces = packing.spaces
        best_kept = spaces.map(space => @seating.is_kept[space])
      }
    }

    // Nothing is released while it might be needed to give someone a place.
    if is_placing or not @next_choice(spaces) { break }
  }

  for at, space in spaces { @seating.set_kept(space, best_kept[at]) }
  for at, party in parties { @seating.place(party, best_spaces[at]) }
}

// Returns the most moves with which `outlook` would beat `best`, or none if it can't.
fn moves_allowed(outlook: Score, best: Score) -> Int? {
  if (outlook.unplaced, outlook.cost) > (best.unplaced, best.cost) { return none }
  if (outlook.unplaced, outlook.cost) < (best.unplaced, best.cost) { return unlimited }
  if outlook.kept < best.kept { best.moves } else { best.moves - 1 }
}

// Someone unplaced may be tied to no space at all, if theirs is gone. So this also returns the
// party that the search is for, or else everyone who's unplaced.
fn Search.parties_tied_to(edit self, spaces: [Size], for_party: Size?) -> List<Size> {
  var is_chosen = List.filled(@puzzle.spaces.size, false), parties = List<Size>()
  for space in spaces { is_chosen[space] = true }
  for at, party in @puzzle.parties {
    is_wanted = match @seating.space_of[at] {
      some(space) => is_chosen[space]
      none => for_party is none or for_party == at
    }

    if is_wanted or party.booked.any(home => is_chosen[home]) { parties.push(at) }
  }

  @seating.steps += @scan_steps + 20 * parties.size  // Each will be taken out and put back.
  parties
}

// Large parties are placed first, and among equals those who can stay where they were booked.
fn Search.hardest_first(edit self, parties: [Size]) -> List<Size> {
  // Sorting takes about 20 steps for each party, and more for a large family.
  @seating.steps += parties.sum(party => 19 + @puzzle.parties[party].steps())
  parties.sorted_by(party => (-@puzzle.parties[party].size(), @seating.fewest_moves(party)))
}

// Counts down in binary from keeping all the spaces to keeping none. Returns false at the end.
fn Search.next_choice(edit self, spaces: [Size]) -> Bool {
  @seating.steps += 4  // A couple of spaces change, and the choice will be scored.
  for space in spaces {
    was_kept = @seating.is_kept[space]
    @seating.set_kept(space, not was_kept)
    if was_kept { return true }
  }

  false
}
