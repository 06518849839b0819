// Tracks who is where during a search, and packs people into the spaces that are kept.
import ../trip { Money }
import ./puzzle { Party, Puzzle }

pub type Seating {
  puzzle: read Puzzle,
  pub readonly space_of: List<Size?>,
  pub readonly is_kept: List<Bool>,
  load: List<Int>,
  group_in: List<Size>,  // This only means something while a space has someone in it.
  // Running totals, so that a search can compare plans without adding them up.
  pub readonly unplaced: Int,
  pub readonly moves: Int = 0,
  pub readonly kept: Int,
  pub readonly saved: Money = 0,
  pub steps: Int = 0,  // The work done so far, in the same steps as an Effort.
}
  claim @is_kept.size == @puzzle.spaces.size and @kept == @is_kept.count_of(true)
  claim @saved == range_list(0, @is_kept.size)
    .sum(at => if @is_kept[at] { 0 } else { @puzzle.spaces[at].saving })
  claim @unplaced == @space_of.count(space => space is none)

// Keeps every space, and leaves each party where it was booked if the rules allow that. The others
// are unplaced.
pub fn Seating.as_booked(puzzle: Puzzle) -> Seating {
  var seating = Seating {
    puzzle,
    space_of: List.filled(puzzle.parties.size, none),
    is_kept: List.filled(puzzle.spaces.size, true),
    load: List.filled(puzzle.spaces.size, 0),
    group_in: List.filled(puzzle.spaces.size, 0),
    unplaced: puzzle.parties.size,
    kept: puzzle.spaces.size,
  }

  for at, party in puzzle.parties {
    home = party.booked.first() else continue
    if party.moves_to(home) == 0 and seating.admits(home, at) { seating.place(at, home) }
  }

  seating
}

fn Seating.free_places(self, space: Size) -> Int { @puzzle.spaces[space].capacity - @load[space] }

fn Seating.admits(self, space: Size, party: Size) -> Bool {
  joining = @puzzle.parties[party]
  @has_room_for(joining, space) and joining.avoids.all(other => @space_of[other] != space)
}

// Says whether the party may have the space, if nobody that it avoids is there.
fn Seating.has_room_for(self, joining: Party, space: Size) -> Bool {
  @is_kept[space]
    and joining.size() <= @free_places(space)
    and (@load[space] == 0 or @group_in[space] == joining.group)
}

// Takes the party out of wherever it is, and puts it in `space` if there is one.
pub fn Seating.place(edit self, party: Size, space: Size?) {
  moving = @puzzle.parties[party]
  if @space_of[party] is some(from) {
    @load[from] -= moving.size()
    @moves -= moving.moves_to(from)
    @unplaced += 1
  }

  @space_of[party] = space
  if space is some(to) {
    @load[to] += moving.size()
    @group_in[to] = moving.group
    @moves += moving.moves_to(to)
    @unplaced -= 1
  }
}

pub fn Seating.set_kept(edit self, space: Size, is_kept: Bool) {
  require is_kept or @load[space] == 0

  if @is_kept[space] == is_kept { return }
  change = if is_kept { 1 } else { -1 }
  @is_kept[space] = is_kept
  @kept += change
  @saved -= @puzzle.spaces[space].saving * change
}

// A space for each of some parties, and the whole seating's moves once they're there.
pub data Packing { spaces: List<Size?>, moves: Int }

// Looks for the way to place these unplaced parties that leaves the fewest moves, and at most
// `max_moves`. It's exact unless it runs out of tries, and it leaves them unplaced.
pub fn Seating.pack(edit self, parties: [Size], max_moves: Int, max_tries: Int) -> Packing? {
  // forced[i] is how many moves the parties from i on need, whatever else happens.
  var forced = List.filled(parties.size + 1, 0)
  for at, party in reverse parties { forced[at] = forced[at + 1] + @fewest_moves(party) }
  @steps += parties.sum(party => @puzzle.parties[party].steps()) + 1
  if @moves + forced[0] > max_moves or not @has_places_for(parties) { return none }
  if parties.is_empty() { return Packing { spaces: [], moves: @moves } }

  // A depth-first search. untried[i] holds the spaces that parties[i] has yet to try.
  var best: Packing? = none, limit = max_moves, tries = 0
  var untried: List<List<Size>> = [@choices(parties[0], limit - @moves - forced[1])]
  while not untried.is_empty() and tries < max_tries {
    depth = untried.size - 1
    next = depth + 1
    @place(parties[depth], none)
    space = untried[depth].pop() else {
      untried.truncate(depth)
      continue
    }

    tries += 1
    was_empty = @load[space] == 0
    @place(parties[depth], space)
    if @moves + forced[next] > limit { continue }

    // Places are only lost to other groups when one of them takes an empty space.
    if was_empty and not @has_places_for(parties[next..]) { continue }
    if next < parties.size {
      untried.push(@choices(parties[next], limit - @moves - forced[next + 1]))
    } else {
      best = Packing { spaces: parties.map(party => @space_of[party]), moves: @moves }
      limit = @moves - 1
    }
  }

  for party in parties { @place(party, none) }
  @steps += tries
  best
}

// Returns how many of a party have to move, given which spaces are kept and who is in them.
pub fn Seating.fewest_moves(self, party: Size) -> Size {
  moving = @puzzle.parties[party]
  var fewest = moving.size()
  for at, home in moving.booked {
    // Members mostly share a booking, and each booking is only looked at once.
    if moving.booked[..at].find_last_where(earlier => earlier == home) is not none { continue }
    if @admits(home, party) { fewest = min(fewest, moving.moves_to(home)) }
  }

  fewest
}

// Returns the spaces that a party can take with at most `max_moves`, with the most promising last:
// where it was booked, then the tightest fit among those in use, and then the empty ones.
fn Seating.choices(edit self, party: Size, max_moves: Int) -> List<Size> {
  moving = @puzzle.parties[party]
  var spaces = List<Size>()
  if max_moves < moving.size() {
    for home in moving.booked {
      if @admits(home, party) { spaces.push_unique(home) }
    }
  } else {
    // A list to keep apart can be as long as the list of spaces, so it's only gone through once.
    var is_avoided = List.filled(@load.size, false)
    for other in moving.avoids {
      if @space_of[other] is some(space) { is_avoided[space] = true }
    }

    for space in 0..@load.size {
      if not is_avoided[space] and @has_room_for(moving, space) { spaces.push(space) }
    }

    // Every space is looked at, and those that are open are sorted by the party's moves.
    @steps += @load.size + (7 + moving.steps()) * spaces.size
  }

  @steps += moving.avoids.size
  spaces.sort_by(space => (-moving.moves_to(space), @load[space] > 0, -@free_places(space), -space))
  spaces
}

// Returns false if the parties can't fit by numbers alone. Those whom their own group's spaces
// can't take need empty ones.
fn Seating.has_places_for(edit self, parties: [Size]) -> Bool {
  var waiting = List.filled(@puzzle.group_count, 0), in_empty_spaces = 0
  for party in parties {
    waiting[@puzzle.parties[party].group] += @puzzle.parties[party].size()
  }

  for space, load in @load {
    if load > 0 {
      waiting[@group_in[space]] -= @free_places(space)
    } else if @is_kept[space] {
      in_empty_spaces += @free_places(space)
    }
  }

  @steps += parties.size + @load.size + waiting.size
  waiting.sum(people => max(people, 0)) <= in_empty_spaces
}
