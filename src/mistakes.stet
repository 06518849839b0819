// Finds the entries in a trip that contradict each other, before anything is worked out from them.
import ./trip { Amount, Deadline, Kind, Trip, have_distinct_names, refunds_at_most }

pub type Mistake =
  | price_above_ceiling
  | repeated_booking(kind: Kind, name: Text)
  | repeated_person(name: Text)
  | unknown_booking(guest: Text, kind: Kind, name: Text)
  | unknown_person(name: Text)
  | refund_above_cost(name: Text)
  | refunded_above_paid(name: Text)
  | released_after_settling(kind: Kind, name: Text)
  | withdrew_after_settling(name: Text)
  | in_two_families(name: Text)
  | together_and_apart(first: Text, second: Text)
  | discounts_above_costs
  | too_large

Mistake is Shown {
  fn text(self) -> Text {
    match self {
      :price_above_ceiling => "the price is above the promised ceiling"
      :repeated_booking(kind, name) => "two {kind.name}s are named {name}"
      :repeated_person(name) => "two people are named {name}"
      :unknown_booking(guest, kind, name) => "{guest}'s {kind.name}, {name}, isn't booked"
      :unknown_person(name) => "{name} is in a family or kept apart, but isn't on the trip"
      :refund_above_cost(name) => "a deadline for {name} refunds more than it costs"
      :refunded_above_paid(name) => "{name} has been refunded more than they paid"
      :released_after_settling(kind, name) =>
        "the {kind.name} {name} has a released_on that's after settled_on"
      :withdrew_after_settling(name) => "{name} has a withdrew_on that's after settled_on"
      :in_two_families(name) => "{name} is in two families"
      :together_and_apart(first, second) =>
        "{first} and {second} are marked both to stay together and to be kept apart"
      :discounts_above_costs => "the discounts come to more than the costs"
      :too_large => "the amounts are too large to add up"
    }
  }
}

pub spec fn is_consistent(trip: Trip) -> Bool {
  trip.price <= trip.ceiling
    and has_consistent_bookings(trip, :room)
    and has_consistent_bookings(trip, :van)
    and (every extra in trip.extras { refunds_at_most(extra.cost, extra.deadlines) })
    and has_consistent_people(trip)
    and has_consistent_rounds(trip)
}

spec fn has_consistent_rounds(trip: Trip) -> Bool {
  every guest in trip.guests {
    guest.is_refunded_within_payments()
      and if guest.attendance() is :withdrew_on(date) { date <= trip.settled_on }
  }
}

spec fn has_consistent_bookings(trip: Trip, kind: Kind) -> Bool {
  bookings = trip.bookings(kind)
  (every at, booking in bookings {
    refunds_at_most(booking.cost, booking.deadlines)
      and (if booking.released_on is some(date) { date <= trip.settled_on })
      and every earlier in 0..at { bookings[earlier].name != booking.name }
  })
    and every guest in trip.guests {
      if guest.booked(kind) is some(name) {
        any booking in bookings { booking.name == name }
      }
    }
}

spec fn has_consistent_people(trip: Trip) -> Bool {
  have_distinct_names(trip.guests)
    and (every at, family in trip.families {
      every name in family {
        is_known(name, trip) and every earlier in 0..at { not trip.families[earlier].has(name) }
      }
    })
    and every people in trip.keep_apart { can_be_apart(people, trip) }
}

spec fn can_be_apart(people: [Text], trip: Trip) -> Bool {
  every name in people {
    is_known(name, trip) and every other in people {
      name == other
        or every family in trip.families { not (family.has(name) and family.has(other)) }
    }
  }
}

spec fn is_known(name: Text, trip: Trip) -> Bool {
  any guest in trip.guests { guest.involves(name) }
}

// Fails with the first mistake that it finds.
pub fn refuse_mistakes(trip: Trip) {
  claim if succeeds { is_consistent(trip) }
  claim if is_consistent(trip) { succeeds or fails Mistake.too_large }
  claim never fails Mistake.discounts_above_costs

  if trip.price > trip.ceiling { fail Mistake.price_above_ceiling }
  for kind in Kind.all { check_bookings(trip, kind) }
  for extra in trip.extras { check_deadlines(extra.name, extra.cost, extra.deadlines) }
  check_people(trip)
  check_earlier_rounds(trip)
  if largest_bill_in_cents(trip) > Int.max_value() / 4 { fail Mistake.too_large }
}

// An amount's own limit keeps a sum from overflowing, but these amounts are multiplied first.
fn largest_bill_in_cents(trip: Trip) -> i128 {
  each = trip.extras.sum(extra => extra.cost) + trip.discounts.sum(discount => discount.off_each)
  i128(each.units) * max(trip.guests.size, max(trip.rooms.size, trip.vans.size))
}

fn check_bookings(trip: Trip, kind: Kind) {
  claim succeeds == has_consistent_bookings(trip, kind)

  var names = Set<Text>()
  for booking in trip.bookings(kind) {
    if not names.add(booking.name) { fail Mistake.repeated_booking(kind, booking.name) }
    check_deadlines(booking.name, booking.cost, booking.deadlines)
    if booking.released_on is some(date) and date > trip.settled_on {
      fail Mistake.released_after_settling(kind, booking.name)
    }
  }

  for guest in trip.guests {
    name = guest.booked(kind) else continue
    if not names.has(name) { fail Mistake.unknown_booking(guest.name, kind, name) }
  }
}

fn check_deadlines(name: Str, cost: Amount, deadlines: [Deadline]) {
  if deadlines.any(deadline => deadline.refund > cost) { fail Mistake.refund_above_cost(name) }
}

fn check_earlier_rounds(trip: Trip) {
  claim succeeds == has_consistent_rounds(trip)
  claim never fails Mistake.discounts_above_costs

  for guest in trip.guests {
    if guest.attendance() is :withdrew_on(date) and date > trip.settled_on {
      fail Mistake.withdrew_after_settling(guest.last_holder())
    }

    if guest.held() < 0 { fail Mistake.refunded_above_paid(guest.name) }
    if guest.status is :replaced_by(substitute) and substitute.held() < 0 {
      fail Mistake.refunded_above_paid(substitute.name)
    }
  }
}

fn check_people(trip: Trip) {
  claim succeeds == has_consistent_people(trip)
  claim never fails Mistake.discounts_above_costs

  names = distinct_names(trip)
  family_of = family_of_each(trip.families, names)
  for people in trip.keep_apart { check_apart(people, names, family_of) }
}

fn distinct_names(trip: Trip) -> Set<Text> {
  claim succeeds == have_distinct_names(trip.guests)
  claim if succeeds {
    every name: Text { result.has(name) == is_known(name, trip) }
  }

  var names = Set<Text>()
  for at, guest in trip.guests {
    invariant every name: Text {
      names.has(name) == any earlier in 0..at { trip.guests[earlier].involves(name) }
    }

    if not names.add(guest.name) { fail Mistake.repeated_person(guest.name) }
    if guest.status is :replaced_by(substitute) and not names.add(substitute.name) {
      fail Mistake.repeated_person(substitute.name)
    }
  }

  names
}

// Returns the position of each member's family.
fn family_of_each(families: [List<Text>], names: Set<Text>) -> Map<Text, Int> {
  claim succeeds == every at, family in families {
    every name in family {
      names.has(name) and every earlier in 0..at { not families[earlier].has(name) }
    }
  }

  claim if succeeds {
    (every at, family in families {
      every name in family { result.get(name) == at }
    }) and every name, at in result { 0 <= at < families.size and families[at].has(name) }
  }

  var family_of = Map<Text, Int>()
  for family, members in families {
    for done, name in members {
      invariant every known, at in family_of { 0 <= at <= family and families[at].has(known) }
      invariant every at in 0..family {
        every known in families[at] { names.has(known) and family_of.get(known) == at }
      }

      invariant every known in members[..done] {
        names.has(known) and family_of.get(known) == family
      }

      if not names.has(name) { fail Mistake.unknown_person(name) }
      if family_of.get_or_insert(name, family) != family { fail Mistake.in_two_families(name) }
    }
  }

  family_of
}

fn check_apart(people: [Text], names: Set<Text>, family_of: Map<Text, Int>) {
  claim succeeds == every name in people {
    names.has(name) and every other in people {
      name == other or not family_of.has(name) or family_of.get(name) != family_of.get(other)
    }
  }

  var first_in_family = Map<Int, Text>()
  for done, name in people {
    invariant every at, known in first_in_family {
      people.has(known) and family_of.get(known) == at
    }

    invariant every known in people[..done] {
      names.has(known) and if family_of.get(known) is some(at) { first_in_family.get(at) == known }
    }

    if not names.has(name) { fail Mistake.unknown_person(name) }
    family = family_of.get(name) else continue
    first = first_in_family.get_or_insert(family, name)
    if first != name { fail Mistake.together_and_apart(first, name) }
  }
}
