// Checks a plan against `rules`. It goes by the trip's own names, and not by the search's parties
// and groups, so that it can check each of the search's answers.
import ./rules
import ./trip { Booking, Guest, Kind, Traveler, Trip }

// What becomes of one room or van. If it `was_released` in an earlier round, it `is_released` too.
pub data Placement { name: Text, is_released: Bool, was_released: Bool = false, people: List<Text> }

pub fn is_allowed(trip: Trip, kind: Kind, placements: [Placement]) -> Bool {
  claim result == rules.are_kept(trip, kind, placements)

  travelers = trip.travelers(kind)

  // The search uses this list too, so it's compared with the guests' own entries.
  prove every guest in trip.guests {
    rules.occupant(guest, kind) is none
      or any traveler in travelers { stands_for(traveler, guest, kind) }
  }

  prove every traveler in travelers {
    any guest in trip.guests { stands_for(traveler, guest, kind) }
  }

  prove every name: Text {
    travelers.map(traveler => traveler.name).count_of(name)
      == trip.guests.count(guest => rules.occupant(guest, kind) == name)
  }

  fits(trip.bookings(kind), placements)
    and places_everyone(travelers, placements)
    and trip.families.all(family => keeps_together(family, kind, travelers, placements))
    and trip.keep_apart.all(people => keeps_apart(people, placements))
    and (kind is :van or placements.all(room => may_share(room.people, travelers, trip)))
}

spec fn stands_for(traveler: Traveler, guest: Guest, kind: Kind) -> Bool {
  rules.occupant(guest, kind) == traveler.name
    and rules.occupant_label(guest) == traveler.shares_with
    and rules.booking(guest, kind) == traveler.booked
}

// There's a placement for each booking, and it holds no more people than it has room for. One that
// was released stays so.
fn fits(bookings: [Booking], placements: [Placement]) -> Bool {
  if placements.size != bookings.size { return false }
  for at, placement in placements {
    capacity = if placement.is_released { 0 } else { bookings[at].capacity }
    if placement.name != bookings[at].name or placement.people.size > capacity { return false }
    if placement.was_released != bookings[at].was_released() { return false }
    if placement.was_released and not placement.is_released { return false }
  }

  true
}

// Each traveler has exactly one place, and nobody else has any.
fn places_everyone(travelers: [Traveler], placements: [Placement]) -> Bool {
  spec placed = placements.flat_map(placement => placement.people)
  spec going = travelers.map(traveler => traveler.name)

  claim result == every name: Text { placed.count_of(name) == going.count_of(name) }

  placements.flat_map(placement => placement.people).sorted()
    == travelers.map(traveler => traveler.name).sorted()
}

// A family has one room. Its members may have been booked in several vans, perhaps to drive them,
// so there it's those who were booked together who stay together.
fn keeps_together(
  family: [Text],
  kind: Kind,
  travelers: [Traveler],
  placements: [Placement],
) -> Bool {
  claim if kind is :room { result == rules.has_one_room(family, placements) }
  claim if kind is :van {
    result == every first in travelers {
      every second in travelers {
        if first.booked == second.booked and family.has(first.name) and family.has(second.name) {
          rules.are_together(first.name, second.name, placements)
        }
      }
    }
  }

  match kind {
    :room => are_in_one_place(family, placements)
    :van => {
      riders = travelers.filter(traveler => family.has(traveler.name))
      vans = Set.of(riders.map(rider => rider.booked))
      prove every rider in riders { vans.has(rider.booked) }
      for van in vans {
        if not stay_together(riders, van, placements) { return false }
      }

      true
    }
  }
}

// Those of the riders who were booked in this van are still in one.
fn stay_together(riders: [Traveler], van: Text, placements: [Placement]) -> Bool {
  claim result == every first in riders {
    every second in riders {
      if first.booked == van and second.booked == van {
        rules.are_together(first.name, second.name, placements)
      }
    }
  }

  are_in_one_place(riders.filter(rider => rider.booked == van).map(rider => rider.name), placements)
}

fn are_in_one_place(people: [Text], placements: [Placement]) -> Bool {
  claim result == rules.has_one_room(people, placements)

  placements.count(placement => placement.people.any(name => people.has(name))) <= 1
}

fn keeps_apart(people: [Text], placements: [Placement]) -> Bool {
  claim result == rules.are_apart(people, placements)

  placements.all(placement => placement.people.count(name => people.has(name)) <= 1)
}

// Roommates all have the same label, or are all one family.
fn may_share(people: [Text], travelers: [Traveler], trip: Trip) -> Bool {
  roommates = travelers.filter(traveler => people.has(traveler.name))
  roommates.all(roommate => roommate.shares_with == roommates[0].shares_with)
    or trip.families.any(family => people.all(name => family.has(name)))
}
