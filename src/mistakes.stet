// Finds the entries in a trip that contradict each other, before anything is worked out from them.
import ./trip { Amount, Deadline, Kind, Trip, have_distinct_names }

pub type Mistake =
  | price_above_ceiling
  | repeated_booking(kind: Kind, name: Text)
  | repeated_person(name: Text)
  | unknown_booking(guest: Text, kind: Kind, name: Text)
  | unknown_person(name: Text)
  | refund_above_cost(name: Text)
  | in_two_families(name: Text)
  | together_and_apart(first: Text, second: Text)
  | discounts_above_costs
  | too_large

Mistake is Shown {
  fn text(self) -> Text {
    match self {
      :price_above_ceiling => "the price is above the promised ceiling"
      :repeated_booking(kind, name) => "two {kind.name}s are named {name}"
      :repeated_person(name) => "two people are named {name}"
      :unknown_booking(guest, kind, name) => "{guest}'s {kind.name}, {name}, isn't booked"
      :unknown_person(name) => "{name} is in a family or kept apart, but isn't on the trip"
      :refund_above_cost(name) => "a deadline for {name} refunds more than it costs"
      :in_two_families(name) => "{name} is in two families"
      :together_and_apart(first, second) =>
        "{first} and {second} are marked both to stay together and to be kept apart"
      :discounts_above_costs => "the discounts come to more than the costs"
      :too_large => "the amounts are too large to add up"
    }
  }
}

// Fails with the first mistake that it finds.
pub fn refuse_mistakes(trip: Trip) {
  claim if succeeds {
    trip.price <= trip.ceiling and have_distinct_names(trip.guests)
  }

  if trip.price > trip.ceiling { fail Mistake.price_above_ceiling }
  for kind in Kind.all { check_bookings(trip, kind) }
  for extra in trip.extras { check_deadlines(extra.name, extra.cost, extra.deadlines) }
  check_people(trip)
  if largest_bill_in_cents(trip) > Int.max_value() / 4 { fail Mistake.too_large }
}

// An amount's own limit keeps a sum from overflowing, but these amounts are multiplied first.
fn largest_bill_in_cents(trip: Trip) -> i128 {
  each = trip.extras.sum(extra => extra.cost) + trip.discounts.sum(discount => discount.off_each)
  i128(each.units) * max(trip.guests.size, max(trip.rooms.size, trip.vans.size))
}

fn check_bookings(trip: Trip, kind: Kind) {
  var names = Set<Text>()
  for booking in trip.bookings(kind) {
    if not names.add(booking.name) { fail Mistake.repeated_booking(kind, booking.name) }
    check_deadlines(booking.name, booking.cost, booking.deadlines)
  }

  for guest in trip.guests {
    name = guest.booked(kind) else continue
    if not names.has(name) { fail Mistake.unknown_booking(guest.name, kind, name) }
  }
}

fn check_deadlines(name: Str, cost: Amount, deadlines: [Deadline]) {
  if deadlines.any(deadline => deadline.refund > cost) { fail Mistake.refund_above_cost(name) }
}

fn check_people(trip: Trip) {
  claim if succeeds { have_distinct_names(trip.guests) }

  var names = Set<Text>()
  for at, guest in trip.guests {
    invariant have_distinct_names(trip.guests[..at])
    invariant every earlier in trip.guests[..at] {
      names.has(earlier.name) and if earlier.status is :replaced_by(other) { names.has(other.name) }
    }

    if not names.add(guest.name) { fail Mistake.repeated_person(guest.name) }
    if guest.status is :replaced_by(substitute) and not names.add(substitute.name) {
      fail Mistake.repeated_person(substitute.name)
    }
  }

  var family_of = Map<Text, Int>()
  for family, members in trip.families {
    for name in members {
      if not names.has(name) { fail Mistake.unknown_person(name) }
      if family_of.get_or_insert(name, family) != family { fail Mistake.in_two_families(name) }
    }
  }

  for people in trip.keep_apart {
    var first_in_family = Map<Int, Text>()
    for name in people {
      if not names.has(name) { fail Mistake.unknown_person(name) }
      family = family_of.get(name) else continue
      first = first_in_family.get_or_insert(family, name)
      if first != name { fail Mistake.together_and_apart(first, name) }
    }
  }
}
