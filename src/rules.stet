// The rules for who may be put where, for claims to use. They're read from the guests' own entries
// and call none of the program's code, so that a slip in that code can't change them too.
import ./placement { Placement }
import ./trip { Guest, Kind, Trip }

pub spec fn are_kept(trip: Trip, kind: Kind, places: [Placement]) -> Bool {
  none_is_overfilled(trip, kind, places)
    and each_is_placed_once(trip, kind, places)
    and (every family in trip.families {
      match kind {
        :room => has_one_room(family, places)
        :van => rides_together(family, trip, places)
      }
    })
    and (every people in trip.keep_apart { are_apart(people, places) })
    and (kind is :van or every room in places { suits_their_labels(room.people, trip) })
}

// The name of whoever takes this guest's bed or seat, if anyone does.
pub spec fn occupant(guest: Guest, kind: Kind) -> Text? {
  if kind is :van and guest.van is none { return none }
  match guest.status {
    :attending => guest.name
    :replaced_by(substitute) if substitute.status is :attending => substitute.name
    :replaced_by(_) | :withdrew | :withdrew_on(_) => none
  }
}

pub spec fn occupant_label(guest: Guest) -> Text {
  if guest.status is :replaced_by(substitute) { substitute.shares_with } else { guest.shares_with }
}

pub spec fn booking(guest: Guest, kind: Kind) -> Text? {
  if kind is :room { guest.room } else { try guest.van }
}

pub spec fn is_among(people: [Text], guest: Guest, kind: Kind) -> Bool {
  occupant(guest, kind) is some(name) and people.has(name)
}

pub spec fn none_is_overfilled(trip: Trip, kind: Kind, places: [Placement]) -> Bool {
  bookings = if kind is :room { trip.rooms } else { trip.vans }
  places.size == bookings.size and every at, place in places {
    place.name == bookings[at].name
      and place.people.size <= bookings[at].capacity
      and (not place.is_released or place.people.size == 0)
      and place.was_released == (bookings[at].released_on is not none)
      and (not place.was_released or place.is_released)
  }
}

// A name is listed once for each bed or seat that its owner is due, so nobody else is listed.
pub spec fn each_is_placed_once(trip: Trip, kind: Kind, places: [Placement]) -> Bool {
  every name: Text {
    places.flat_map(place => place.people).count_of(name)
      == trip.guests.count(guest => occupant(guest, kind) == name)
  }
}

pub spec fn has_one_room(family: [Text], rooms: [Placement]) -> Bool {
  every first in family {
    every second in family { are_together(first, second, rooms) }
  }
}

// Members of the family who were booked in one van are still in one.
pub spec fn rides_together(family: [Text], trip: Trip, vans: [Placement]) -> Bool {
  every guest in trip.guests {
    every other in trip.guests {
      if guest.van == other.van
          and occupant(guest, :van) is some(first)
          and occupant(other, :van) is some(second)
          and family.has(first)
          and family.has(second) {
        are_together(first, second, vans)
      }
    }
  }
}

pub spec fn are_together(first: Text, second: Text, places: [Placement]) -> Bool {
  every at, place in places {
    every other_at, other in places {
      if place.people.has(first) and other.people.has(second) { at == other_at }
    }
  }
}

pub spec fn are_apart(people: [Text], places: [Placement]) -> Bool {
  every place in places {
    every at, first in place.people {
      every other_at, second in place.people {
        at == other_at or not (people.has(first) and people.has(second))
      }
    }
  }
}

// Two people with different labels only share a room that's all one family's.
pub spec fn suits_their_labels(roommates: [Text], trip: Trip) -> Bool {
  (any family in trip.families {
    every name in roommates { family.has(name) }
  })
    or every guest in trip.guests {
      every other in trip.guests {
        if is_among(roommates, guest, :room) and is_among(roommates, other, :room) {
          occupant_label(guest) == occupant_label(other)
        }
      }
    }
}
