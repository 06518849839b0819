// Regroups a trip's rooms or its vans: poses the puzzle for the search, and checks its answer.
import ./bill
import ./placement { Placement, is_allowed }
import ./rules
import ./search/puzzle { Party, Puzzle, Space }
import ./search/search { Plan }
import ./search/zero_bill { Side }
import ./trip { Booking, Guest, Kind, Money, Traveler, Trip }

// There's no way to place everyone within the rules. `people` are those who were left over.
pub data NoPlace { kind: Kind, people: List<Text> }

NoPlace is Shown {
  fn text(self) -> Text {
    names = @people.join(", ")
    "found no {@kind.name} for {names} without overfilling one, splitting a family or breaking a sharing restriction"
  }
}

// The effort ran out with these people unplaced, and it isn't known whether they could be placed.
pub data GaveUp { kind: Kind, people: List<Text> }

GaveUp is Shown {
  fn text(self) -> Text {
    names = @people.join(", ")
    "gave up looking for a {@kind.name} for {names}; there may still be a way to place everyone, so try a larger --effort"
  }
}

pub data Move { person: Text, kind: Kind, from: Text, to: Text }

// The puzzle for the rooms or the vans, and what its spaces and parties stand for.
data Posed {
  puzzle: Puzzle,
  booking_of: List<Size>,            // Each space's position among the bookings.
  members_of: List<List<Traveler>>,  // The people in each party.
}

// There's a placement for each booking, as the plan has it.
pub type Regrouping { pub placements: List<Placement>, pub plan: Plan, posed: Posed }

// Regroups the rooms and the vans for the lowest bill. The trip has to be free of mistakes.
pub fn regroup_both(trip: Trip, effort: Size) -> (Regrouping, Regrouping) {
  claim if succeeds {
    is_allowed(trip, :room, result.0.placements) and is_allowed(trip, :van, result.1.placements)
  }

  (rooms, vans) = (regroup(trip, :room, effort), regroup(trip, :van, effort))
  covered = bill.covered_by_guest_discounts(trip)
  if covered <= 0 { return (rooms, vans) }
  cheapest = [
    Side { puzzle: rooms.posed.puzzle, plan: rooms.plan },
    Side { puzzle: vans.posed.puzzle, plan: vans.plan },
  ]
  if covered <= zero_bill.cost_of(cheapest) { return (rooms, vans) }
  eased = zero_bill.with_fewer_moves(cheapest, covered, effort)
  (adopt(trip, :room, rooms.posed, eased[0].plan), adopt(trip, :van, vans.posed, eased[1].plan))
}

// Regroups the bookings of this kind for their own lowest cost.
fn regroup(trip: Trip, kind: Kind, effort: Size) -> Regrouping {
  claim if succeeds { is_allowed(trip, kind, result.placements) }

  posed = pose(trip, kind)
  plan = search.find_plan(posed.puzzle, effort)
  unplaced = posed.unplaced_in(plan)
  if plan.is_impossible { fail NoPlace { kind, people: unplaced } }
  if not unplaced.is_empty() { fail GaveUp { kind, people: unplaced } }
  adopt(trip, kind, posed, plan)
}

// Turns a plan that places everyone into placements, and checks those against the rules.
fn adopt(trip: Trip, kind: Kind, take posed: Posed, take plan: Plan) -> Regrouping {
  claim if succeeds { is_allowed(trip, kind, result.placements) }

  placements = posed.placements_in(plan, trip.bookings(kind))
  if not is_allowed(trip, kind, placements) {
    panic("the search only makes plans within the rules")
  }

  Regrouping { placements, plan, posed }
}

// Each move takes someone from their booking to their place, and anyone without a move stays put.
pub spec fn lead_to(moved: [Move], trip: Trip, kind: Kind, places: [Placement]) -> Bool {
  (every move in moved {
    if move.kind == kind {
      move.from != move.to and is_in(move.person, move.to, places) and any guest in trip.guests {
        rules.occupant(guest, kind) == move.person and rules.booking(guest, kind) == move.from
      }
    }
  })
    and every guest in trip.guests {
      if rules.occupant(guest, kind) is some(person)
          and rules.booking(guest, kind) is some(booked) {
        is_in(person, booked, places)
          or any move in moved { move.kind == kind and move.person == person }
      }
    }
}

spec fn is_in(person: Text, place_name: Text, places: [Placement]) -> Bool {
  any place in places { place.name == place_name and place.people.has(person) }
}

// Lists those who aren't where they were booked, in the guests' order.
pub fn moves(trip: Trip, kind: Kind, placements: [Placement]) -> List<Move> {
  claim lead_to(result, trip, kind, placements) and every move in result { move.kind == kind }

  var place_of = Map<Text, Text>(), moved = List<Move>()
  for place in placements {
    invariant every name, to in place_of { is_in(name, to, placements) }

    for person in place.people { place_of[person] = place.name }
  }

  for traveler in trip.travelers(kind) {
    to = place_of.get(traveler.name) else panic("every traveler is placed")
    if to != traveler.booked {
      moved.push(Move { person: traveler.name, kind, from: traveler.booked, to })
    }
  }

  moved
}

fn Posed.placements_in(self, plan: Plan, bookings: [Booking]) -> List<Placement> {
  // A booking is released unless it's a space that the plan keeps.
  var placements = bookings.map(booking => Placement {
    name: booking.name,
    is_released: true,
    was_released: booking.was_released(),
    people: [],
  })

  for space, at in @booking_of { placements[at].is_released = not plan.is_kept[space] }
  for party, members in @members_of {
    space = plan.space_of[party] else panic("everyone has a place")
    placements[@booking_of[space]].people.append(members.map(member => member.name))
  }

  placements
}

fn Posed.unplaced_in(self, plan: Plan) -> List<Text> {
  var names = List<Text>()
  for party, members in @members_of {
    if plan.space_of[party] is none { names.append(members.map(member => member.name)) }
  }

  names
}

// A booking that was released in an earlier round isn't a space, so no plan can use it or count it
// toward a discount.
fn pose(trip: Trip, kind: Kind) -> Posed {
  spec left = trip.bookings(kind).filter(booking => booking.released_on is none)

  // The search weighs each choice at the amounts that the bill will charge for it.
  claim result.puzzle.spaces.size == left.size and every at, booking in left {
    result.puzzle.spaces[at].capacity == booking.capacity
      and result.puzzle.spaces[at].saving == bill.refund_on(trip.settled_on, booking.deadlines)
  }

  claim every kept, amount in result.puzzle.discounts {
    amount == bill.earned_by_keeping(trip, kind, kept)
  }

  claim result.puzzle.full_cost == trip.bookings(kind).sum(booking => match booking.released_on {
    some(date) => booking.cost - bill.refund_on(date, booking.deadlines)
    none => booking.cost
  })

  var spaces = List<Space>(), booking_of = List<Size>(), space_named = Map<Text, Size>()
  for at, booking in trip.bookings(kind) {
    if booking.was_released() { continue }
    space_named[booking.name] = spaces.size
    saving = bill.refund_on(trip.settled_on, booking.deadlines)
    spaces.push(Space { capacity: booking.capacity, saving })
    booking_of.push(at)
  }

  members_of = form_parties(trip, kind)
  var parties = List<Party>(), groups = Map<Sharing, Size>(), party_of = Map<Text, Size>()
  for at, members in members_of {
    booked = members.filter_map(member => space_named.get(member.booked))
    group = groups.get_or_insert(sharing(kind, members), groups.size)
    parties.push(Party { booked, displaced: members.size - booked.size, group })
    for member in members { party_of[member.name] = at }
  }

  for people in trip.keep_apart {
    apart = people.filter_map(name => party_of.get(name))
    for party in apart {
      parties[party].avoids.append(apart.filter(other => other != party))
    }
  }

  discounts = List.filled_by(spaces.size + 1, kept => bill.discounts_for_keeping(trip, kind, kept))
  full_cost = bill.cost_of_keeping_all(trip, kind)
  puzzle = Puzzle { spaces, parties, group_count: groups.size, full_cost, discounts }
  Posed { puzzle, booking_of, members_of }
}

// Returns the members of each party. In vans, a family has a party for each van that it's booked
// in.
fn form_parties(trip: Trip, kind: Kind) -> List<List<Traveler>> {
  var family_of = Map<Text, Int>()
  for family, members in trip.families {
    for name in members { family_of[name] = family }
  }

  var parties = List<List<Traveler>>(), party_of = Map<(Int, Text?), Int>()
  for traveler in trip.travelers(kind) {
    var party = parties.size
    if family_of.get(traveler.name) is some(family) {
      van: Text? = if kind is :van { traveler.booked } else { none }
      party = party_of.get_or_insert((family, van), party)
    }

    if party == parties.size { parties.push([]) }
    parties[party].push(traveler)
  }

  parties
}

// Parties may share a space if this is the same for both.
type Sharing = anyone | label(Text) | family_of(Text)

fn sharing(kind: Kind, members: [Traveler]) -> Sharing {
  first = members[0]
  if kind is :van { return :anyone }
  if members.all(member => member.shares_with == first.shares_with) {
    return :label(first.shares_with)
  }

  :family_of(first.name)
}
