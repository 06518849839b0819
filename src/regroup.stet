// Regroups a trip's rooms or its vans: poses the puzzle for the search, and checks its answer.
import ./bill
import ./placement { Placement, is_allowed }
import ./rules
import ./search/puzzle { Party, Puzzle, Space }
import ./search/search { Plan }
import ./search/zero_bill { Side }
import ./trip { Booking, Guest, Kind, Money, Traveler, Trip }

// There's no way to place everyone within the rules. `people` are those who were left over.
pub data NoPlace { kind: Kind, people: List<Text> }

NoPlace is Shown {
  fn text(self) -> Text {
    names = @people.join(", ")
    "found no {@kind.name} for {names} without overfilling one, splitting a family or breaking a sharing restriction"
  }
}

// The effort ran out with these people unplaced, and it isn't known whether they could be placed.
pub data GaveUp { kind: Kind, people: List<Text> }

GaveUp is Shown {
  fn text(self) -> Text {
    names = @people.join(", ")
    "gave up looking for a {@kind.name} for {names}; there may still be a way to place everyone, so try a larger --effort"
  }
}

pub data Move { person: Text, kind: Kind, from: Text, to: Text }

// There's a placement for each booking, as the plan has it.
pub data Regrouping { placements: List<Placement>, plan: Plan }

// Regroups the rooms and the vans for the lowest bill. The trip has to be free of mistakes.
pub fn regroup_both(trip: Trip, effort: Size) -> (Regrouping, Regrouping) {
  claim if succeeds {
    is_allowed(trip, :room, result.0.placements) and is_allowed(trip, :van, result.1.placements)
  }

  (rooms, vans) = (regroup(trip, :room, effort), regroup(trip, :van, effort))
  covered = bill.covered_by_guest_discounts(trip)
  if covered <= 0 { return (rooms, vans) }
  cheapest = [
    Side { puzzle: puzzle_of(trip, :room), plan: rooms.plan },
    Side { puzzle: puzzle_of(trip, :van), plan: vans.plan },
  ]
  if covered <= zero_bill.cost_of(cheapest) { return (rooms, vans) }
  eased = zero_bill.with_fewer_moves(cheapest, covered, effort)
  (carry_out(trip, :room, eased[0].plan), carry_out(trip, :van, eased[1].plan))
}

// Regroups the bookings of this kind for their own lowest cost.
fn regroup(trip: Trip, kind: Kind, effort: Size) -> Regrouping {
  claim if succeeds { is_allowed(trip, kind, result.placements) }

  carry_out(trip, kind, search.find_plan(puzzle_of(trip, kind), effort))
}

fn carry_out(trip: Trip, kind: Kind, plan: Plan) -> Regrouping {
  claim if succeeds { is_allowed(trip, kind, result.placements) }

  placements = placements_in(trip, kind, plan)
  if not is_allowed(trip, kind, placements) {
    panic("the search only makes plans within the rules")
  }

  Regrouping { placements, plan }
}

// Each move takes someone from their booking to their place, and anyone without a move stays put.
pub spec fn lead_to(moved: [Move], trip: Trip, kind: Kind, places: [Placement]) -> Bool {
  (every move in moved {
    if move.kind == kind {
      move.from != move.to and is_in(move.person, move.to, places) and any guest in trip.guests {
        rules.occupant(guest, kind) == move.person and rules.booking(guest, kind) == move.from
      }
    }
  })
    and every guest in trip.guests {
      if rules.occupant(guest, kind) is some(person)
          and rules.booking(guest, kind) is some(booked) {
        is_in(person, booked, places)
          or any move in moved { move.kind == kind and move.person == person }
      }
    }
}

spec fn is_in(person: Text, place_name: Text, places: [Placement]) -> Bool {
  any place in places { place.name == place_name and place.people.has(person) }
}

// Lists those who aren't where they were booked, in the guests' order.
pub fn moves(trip: Trip, kind: Kind, placements: [Placement]) -> List<Move> {
  claim lead_to(result, trip, kind, placements) and every move in result { move.kind == kind }

  var place_of = Map<Text, Text>(), moved = List<Move>()
  for place in placements {
    invariant every name, to in place_of { is_in(name, to, placements) }

    for person in place.people { place_of[person] = place.name }
  }

  for traveler in trip.travelers(kind) {
    to = place_of.get(traveler.name) else panic("every traveler is placed")
    if to != traveler.booked {
      moved.push(Move { person: traveler.name, kind, from: traveler.booked, to })
    }
  }

  moved
}

fn placements_in(trip: Trip, kind: Kind, plan: Plan) -> List<Placement> {
  var placements = List<Placement>(), unplaced = List<Text>()
  var position_of = List<Size>()  // Where each of the plan's spaces is among the bookings.
  for at, booking in trip.bookings(kind) {
    was_released = booking.was_released()
    is_released = was_released or not plan.is_kept[position_of.size]
    placements.push(Placement { name: booking.name, is_released, was_released, people: [] })
    if not was_released { position_of.push(at) }
  }

  for at, members in form_parties(trip, kind) {
    edit people = if plan.space_of[at] is some(space) {
      placements[position_of[space]].people
    } else {
      unplaced
    }

    people.append(members.map(member => member.name))
  }

  if plan.is_impossible { fail NoPlace { kind, people: unplaced } }
  if not unplaced.is_empty() { fail GaveUp { kind, people: unplaced } }
  placements
}

// Returns the members of each party. In vans, a family has a party for each van that it's booked
// in.
fn form_parties(trip: Trip, kind: Kind) -> List<List<Traveler>> {
  var family_of = Map<Text, Int>()
  for family, members in trip.families {
    for name in members { family_of[name] = family }
  }

  var parties = List<List<Traveler>>(), party_of = Map<(Int, Text?), Int>()
  for traveler in trip.travelers(kind) {
    var party = parties.size
    if family_of.get(traveler.name) is some(family) {
      van: Text? = if kind is :van { traveler.booked } else { none }
      party = party_of.get_or_insert((family, van), party)
    }

    if party == parties.size { parties.push([]) }
    parties[party].push(traveler)
  }

  parties
}

// A booking that was released in an earlier round isn't a space, so no plan can use it or count it
// toward a discount.
fn puzzle_of(trip: Trip, kind: Kind) -> Puzzle {
  spec left = trip.bookings(kind).filter(booking => booking.released_on is none)

  // The search weighs each choice at the amounts that the bill will charge for it.
  claim result.spaces.size == left.size and every at, booking in left {
    result.spaces[at].capacity == booking.capacity
      and result.spaces[at].saving == bill.refund_on(trip.settled_on, booking.deadlines)
  }

  claim every kept, amount in result.discounts {
    amount == bill.earned_by_keeping(trip, kind, kept)
  }

  claim result.full_cost == trip.bookings(kind).sum(booking => match booking.released_on {
    some(date) => booking.cost - bill.refund_on(date, booking.deadlines)
    none => booking.cost
  })

  var spaces = List<Space>(), space_named = Map<Text, Size>()
  for at, booking in trip.bookings(kind).filter(one => not one.was_released()) {
    saving = bill.refund_on(trip.settled_on, booking.deadlines)
    spaces.push(Space { capacity: booking.capacity, saving })
    space_named[booking.name] = at
  }

  var parties = List<Party>(), groups = Map<Sharing, Size>(), party_of = Map<Text, Size>()
  for at, members in form_parties(trip, kind) {
    booked = members.filter_map(member => space_named.get(member.booked))
    group = groups.get_or_insert(sharing(kind, members), groups.size)
    parties.push(Party { booked, displaced: members.size - booked.size, group })
    for member in members { party_of[member.name] = at }
  }

  for people in trip.keep_apart {
    apart = people.filter_map(name => party_of.get(name))
    for party in apart {
      parties[party].avoids.append(apart.filter(other => other != party))
    }
  }

  discounts = List.filled_by(spaces.size + 1, kept => bill.discounts_for_keeping(trip, kind, kept))
  full_cost = trip.bookings(kind).sum(cost_so_far)
  Puzzle { spaces, parties, group_count: groups.size, discounts, full_cost }
}

// Returns what a booking costs unless this round releases it.
fn cost_so_far(booking: Booking) -> Money {
  date = booking.released_on else return booking.cost
  booking.cost - bill.refund_on(date, booking.deadlines)
}

// Parties may share a space if this is the same for both.
type Sharing = anyone | label(Text) | family_of(Text)

fn sharing(kind: Kind, members: [Traveler]) -> Sharing {
  first = members[0]
  if kind is :van { return :anyone }
  if members.all(member => member.shares_with == first.shares_with) {
    return :label(first.shares_with)
  }

  :family_of(first.name)
}
