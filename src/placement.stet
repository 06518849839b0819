// The rules for who may be put where. They're stated on the trip's own names, and not on the
// search's parties and groups, so that they can check each of its answers.
import ./trip { Booking, Kind, Traveler, Trip }

// What becomes of one room or van.
pub data Placement { name: Text, is_released: Bool, people: List<Text> }

pub fn is_allowed(trip: Trip, kind: Kind, placements: [Placement]) -> Bool {
  travelers = trip.travelers(kind)
  fits(trip.bookings(kind), placements)
    and places_everyone(travelers, placements)
    and trip.families.all(family => keeps_together(family, kind, travelers, placements))
    and trip.keep_apart.all(people => keeps_apart(people, placements))
    and (kind is :van or placements.all(room => may_share(room.people, travelers, trip)))
}

// There's a placement for each booking, and it holds no more people than it has room for.
fn fits(bookings: [Booking], placements: [Placement]) -> Bool {
  if placements.size != bookings.size { return false }
  for at, placement in placements {
    capacity = if placement.is_released { 0 } else { bookings[at].capacity }
    if placement.name != bookings[at].name or placement.people.size > capacity { return false }
  }

  true
}

// Each traveler has exactly one place, and nobody else has any.
fn places_everyone(travelers: [Traveler], placements: [Placement]) -> Bool {
  placements.flat_map(placement => placement.people).sorted()
    == travelers.map(traveler => traveler.name).sorted()
}

// A family has one room. Its members may have been booked in several vans, perhaps to drive them,
// so there it's those who were booked together who stay together.
fn keeps_together(
  family: [Text],
  kind: Kind,
  travelers: [Traveler],
  placements: [Placement],
) -> Bool {
  match kind {
    :room => are_in_one_place(family, placements)
    :van => {
      riders = travelers.filter(traveler => family.has(traveler.name))
      riders.all(
        rider => are_in_one_place(
          riders.filter(other => other.booked == rider.booked).map(other => other.name),
          placements,
        )
      )
    }
  }
}

fn are_in_one_place(people: [Text], placements: [Placement]) -> Bool {
  placements.count(placement => placement.people.any(name => people.has(name))) <= 1
}

fn keeps_apart(people: [Text], placements: [Placement]) -> Bool {
  placements.all(placement => placement.people.count(name => people.has(name)) <= 1)
}

// Roommates all have the same label, or are all one family.
fn may_share(people: [Text], travelers: [Traveler], trip: Trip) -> Bool {
  roommates = travelers.filter(traveler => people.has(traveler.name))
  roommates.all(roommate => roommate.shares_with == roommates[0].shares_with)
    or trip.families.any(family => people.all(name => family.has(name)))
}
