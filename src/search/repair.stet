// Looks for a way to fit one group by mending its bookings. It can't show that there is none, but
// where many people are kept apart, it finds one far sooner than trying every way in order does.
//
// Everyone starts somewhere, rules or no rules, and each broken rule has a penalty. Whoever breaks
// one makes the move or the swap that helps most. When nothing helps, the rules that are still
// broken get higher penalties, until it pays to break others in their place.
import ./effort { Effort }
import ./puzzle { Party }

// A slot is a position in `free`.
type Repair {
  parties: [Party],
  slot_of: List<Size>,
  free: List<Int>,              // This is negative in a slot that's overfilled.
  crowding: List<Int>,          // A slot's penalty for each person too many.
  clashing: List<List<Int>>,    // A party's penalty for sharing with each one that it avoids.
  clashes_in: List<List<Int>>,  // The sum of those that a party would pay in each slot.
}

// Returns a slot for each party, or none if `effort` runs out first. A party starts in its home, if
// it has one.
pub fn repair(
  parties: [Party],
  capacities: [Int],
  homes: [Size?],
  edit effort: Effort,
) -> List<Size>? {
  setup = 10 * parties.size * capacities.size  // There's a penalty for each party in each slot.
  if effort.left < setup { return none }
  effort.spend(setup)
  start: List<Size> = List.filled_by(parties.size, at => homes[at] else (at % capacities.size))
  var state = Repair {
    parties,
    slot_of: start,
    free: copy capacities,
    crowding: List.filled(capacities.size, 1),
    clashing: parties.map(party => List.filled(party.avoids.size, 1)),
    clashes_in: List.filled(parties.size, List.filled(capacities.size, 0)),
  }

  for at, party in parties {
    state.free[start[at]] -= party.size()
    for other in party.avoids { state.clashes_in[at][start[other]] += 1 }
  }

  while not effort.is_spent() {
    var is_sound = true, has_improved = false
    effort.spend(2 * parties.size)  // Each party is checked for crowding and for clashes.
    for party in 0..parties.size {
      if not state.breaks_a_rule(party) { continue }
      is_sound = false

      // Each move and each swap is weighed, at up to three changes in the penalties.
      effort.spend(3 * (parties.size + capacities.size + parties[party].avoids.size))
      if state.improve(party) { has_improved = true }
    }

    if is_sound { return state.slot_of }
    if not has_improved { state.raise_penalties() }
  }

  none
}

fn Repair.breaks_a_rule(self, party: Size) -> Bool {
  slot = @slot_of[party]
  @free[slot] < 0 or @clashes_in[party][slot] > 0
}

// Makes this party's best move or swap. Returns false if none would lower the penalties.
fn Repair.improve(edit self, party: Size) -> Bool {
  (from, size) = (@slot_of[party], @parties[party].size())
  var best: (Size, Size?)? = none, lowest = 0
  for to in 0..@free.size {
    if to == from { continue }
    change = @crowding_change(from, to, size) + @clash_change(party, to)
    if change < lowest { (best, lowest) = ((to, none), change) }
  }

  // Two who swap don't end up together, though each one's change counts that they would.
  var mutual = List.filled(@parties.size, 0)
  for at, other in @parties[party].avoids { mutual[other] = 2 * @clashing[party][at] }
  for other, to in @slot_of {
    if to == from { continue }
    change = @crowding_change(from, to, size - @parties[other].size())
      + @clash_change(party, to)
      + @clash_change(other, from)
      - mutual[other]
    if change < lowest { (best, lowest) = ((to, other), change) }
  }

  (to, swapped) = best else return false
  @move(party, to)
  if swapped is some(other) { @move(other, from) }
  true
}

fn Repair.crowding_change(self, from: Size, to: Size, people: Int) -> Int {
  @crowding[from] * (min(@free[from], 0) - min(@free[from] + people, 0))
    + @crowding[to] * (min(@free[to], 0) - min(@free[to] - people, 0))
}

fn Repair.clash_change(self, party: Size, to: Size) -> Int {
  @clashes_in[party][to] - @clashes_in[party][@slot_of[party]]
}

fn Repair.move(edit self, party: Size, to: Size) {
  from = @slot_of[party]
  @slot_of[party] = to
  @free[from] += @parties[party].size()
  @free[to] -= @parties[party].size()
  for at, other in @parties[party].avoids {
    @clashes_in[other][from] -= @clashing[party][at]
    @clashes_in[other][to] += @clashing[party][at]
  }
}

fn Repair.raise_penalties(edit self) {
  for slot, free in @free {
    if free < 0 { @crowding[slot] += 1 }
  }

  for party, slot in @slot_of {
    if @clashes_in[party][slot] == 0 { continue }
    for at, other in @parties[party].avoids {
      if @slot_of[other] != slot { continue }
      @clashing[party][at] += 1
      @clashes_in[party][slot] += 1
    }
  }
}
