// Compares the bill of drawn retreats with the lowest that a slow, plain model can find.
import random
import ./retreat { settle }
import ./samples { booking, guest, march, trip_with }
import ./trip { Amount, Booking, Counted, Discount, Kind, Money, Traveler, Trip }

const effort = 1_000_000

fn drawn_booking(edit rng: random.Rng, name: Str, is_priced_by_the_bed: Bool) -> Booking {
  capacity = rng.between(1, 8)
  cents = if is_priced_by_the_bed { 10_000 * capacity } else { rng.between(20_000, 60_000) }
  var booked = booking(name, u32(capacity), Money.units(cents))
  match rng.below(10) {
    0 => booked.deadlines[0].by = march(7)
    1 => booked.deadlines[0].refund = booked.cost.div(2, :down)
    else => {}
  }

  booked
}

// A retreat of full rooms, whose bookings keep the rules. It has withdrawals, and may have
// families, people kept apart, missed deadlines and discounts.
fn drawn_retreat(seed: u64, most_rooms: Int = 8, most_vans: Int = 5) -> Trip {
  var rng = random.new(seed), trip = Trip { ..trip_with([], []), settled_on: march(8) }
  (is_priced_by_the_bed, label_count) = (rng.below(2) == 0, rng.between(2, 4))
  (largest_family, withdrawal_odds) = (rng.between(1, 5), rng.between(4, 10))
  for at in 0..rng.below(most_vans + 1) {
    trip.vans.push(drawn_booking(edit rng, "Van {at}", is_priced_by_the_bed))
  }

  var free_seats = trip.vans.map(van => Int(van.capacity))
  for at in 0..rng.between(most_rooms - 3, most_rooms) {
    room = drawn_booking(edit rng, "Room {at}", is_priced_by_the_bed)
    trip.rooms.push(room)
    is_mixed_family = room.capacity <= largest_family and rng.below(4) == 0
    var label = rng.below(label_count), beds = Int(room.capacity)
    while beds > 0 {
      size = if is_mixed_family { beds } else { rng.between(1, min(beds, largest_family)) }
      var family = List<Text>()
      for _ in 0..size {
        var member = guest("Guest {at}.{beds}", room.name, shares_with: "{label}")
        if rng.below(withdrawal_odds) == 0 { member.status = :withdrew }
        if free_seats.find_where(seats => seats > 0) is some(van) and rng.below(4) > 0 {
          member.van = trip.vans[van].name
          free_seats[van] -= 1
        }

        trip.guests.push(member)
        family.push(member.name)
        beds -= 1
        if is_mixed_family { label += 1 }
      }

      trip.families.push(family)
    }
  }

  for _ in 0..rng.below(6) {
    var apart = List<Size>()
    for _ in 0..rng.between(2, 4) {
      at = rng.below(trip.guests.size)
      (room, van) = (trip.guests[at].room, trip.guests[at].van)
      if apart.all(one => trip.guests[one].room != room and trip.guests[one].van != van) {
        apart.push(at)
      }
    }

    trip.keep_apart.push(apart.map(at => trip.guests[at].name))
  }

  for _ in 0..rng.below(3) {
    counts: Counted = if rng.below(3) == 0 { :vans } else { :rooms }
    (off_each, off_once): (Amount, Amount) =
      (Money.units(rng.below(500)), Money.units(rng.below(25_000)))
    trip.discounts.push(Discount {
      name: "Block",
      counts,
      minimum: u32(rng.between(most_rooms - 5, most_rooms)),
      off_each,
      off_once,
    })
  }

  trip
}

// In the model, a set of bookings is a number with a bit for each.
fn is_in(set: Int, at: Int) -> Bool { ((set >> at) & 1) == 1 }

// Returns the people who have to stay together, by whom they may share with.
fn households(trip: Trip, kind: Kind) -> Map<Text, List<List<Traveler>>> {
  var found = Map<Text, List<List<Traveler>>>()
  together = trip.travelers(kind).group_by(
    person => (
      trip.families.first_where(family => family.has(person.name))?.first() else person.name,
      if kind is :van { person.booked } else { "" },
    )
  )
  for _, members in together {
    labels = Set.of(members.map(member => member.shares_with))
    sharing = if kind is :van {
      "anyone"
    } else if labels.size == 1 {
      "label {members[0].shares_with}"
    } else {
      "family {members[0].name}"
    }

    found.get_or_insert(sharing, []).push(members)
  }

  found
}

// A room or a van, as it's filled.
data Place { free: Int, people: List<Text> }

// Tries every place for every household. There have to be enough places in all, since a single
// guest who isn't kept apart is left to take any that's free at the end.
fn can_fill(trip: Trip, waiting: [List<Traveler>], edit places: [Place]) -> Bool {
  [next, ..] = waiting else return true
  avoided = trip.keep_apart.filter(list => next.any(member => list.has(member.name)))
  if next.size == 1 and avoided.is_empty() { return can_fill(trip, waiting[1..], edit places) }

  for at in 0..places.size {
    before = places[at]
    if before.free < next.size or before.people.any(name => avoided.any(list => list.has(name))) {
      continue
    }

    places[at] = Place {
      free: before.free - next.size,
      people: before.people + next.map(member => member.name),
    }

    fits = can_fill(trip, waiting[1..], edit places)
    places[at] = before
    if fits { return true }
  }

  false
}

// Returns whether everyone can be placed in each set of bookings. It tries every way to divide the
// set among those who can't share.
fn sets_that_suffice(trip: Trip, kind: Kind) -> List<Bool> {
  bookings = trip.bookings(kind)
  var suffices = List.filled(1 << bookings.size, true)
  for _, sharers in households(trip, kind) {
    waiting = sharers.sorted_by(members => -members.size)
    var with_them = List.filled(suffices.size, false)
    for theirs in 0..suffices.size {
      var places = List<Place>()
      for at, booked in bookings {
        if is_in(theirs, at) { places.push(Place { free: booked.capacity, people: [] }) }
      }

      if waiting.sum(members => members.size) > places.sum(place => place.free) { continue }
      if with_them[theirs] or not can_fill(trip, waiting, edit places) { continue }
      for others in 0..suffices.size {
        if suffices[others] and (others & theirs) == 0 { with_them[others | theirs] = true }
      }
    }

    suffices = with_them
  }

  suffices
}

fn cost_of_keeping(trip: Trip, kind: Kind, kept: Int) -> Money {
  var cost: Money = 0, count = 0
  for at, booked in trip.bookings(kind) {
    cost += booked.cost
    if is_in(kept, at) {
      count += 1
    } else if trip.settled_on <= booked.deadlines[0].by {
      cost -= booked.deadlines[0].refund
    }
  }

  for discount in trip.discounts {
    if discount.counts.name == "{kind.name}s" and count >= discount.minimum {
      cost -= discount.off_each * count + discount.off_once
    }
  }

  cost
}

fn lowest_bill(trip: Trip) -> Money {
  Kind.all.sum(kind => {
    var costs = List<Money>()
    for kept, suffices in sets_that_suffice(trip, kind) {
      if suffices { costs.push(cost_of_keeping(trip, kind, kept)) }
    }

    costs.min() else panic("the bookings keep the rules")
  })
}

fn in_another_order(trip: Trip, seed: u64) -> Trip {
  var rng = random.new(seed), shuffled = copy trip
  rng.shuffle(edit shuffled.rooms)
  rng.shuffle(edit shuffled.vans)
  rng.shuffle(edit shuffled.guests)
  shuffled
}

test "an ordinary retreat gets the lowest bill, in whatever order it's entered" (seed: u64) {
  set_time_limit(120s)
  trip = drawn_retreat(seed)
  lowest = lowest_bill(trip)
  for entered in [trip, in_another_order(trip, seed)] {
    settlement = settle(entered, effort)
    expect settlement.ledger.vendor_costs == lowest and settlement.bill_is_lowest
  }
}

// These are too large for the model.
test "with up to 20 rooms and 20 vans, the bill is known to be the lowest, and is the same in any order" (
  seed: u64,
) {
  set_time_limit(120s)
  trip = drawn_retreat(seed, most_rooms: 20, most_vans: 20)
  (settlement, shuffled) = (settle(trip, effort), settle(in_another_order(trip, seed), effort))
  expect settlement.bill_is_lowest and shuffled.bill_is_lowest
  expect settlement.ledger.vendor_costs == shuffled.ledger.vendor_costs
  expect settlement.ledger.refunds == shuffled.ledger.refunds
}

test "however little the effort, a bill is only called the lowest when it is" (seed: u64) {
  set_time_limit(120s)
  trip = drawn_retreat(seed)
  lowest = lowest_bill(trip)
  for little in [0, 30, 100, 300, 1000, 3000, 10_000, 30_000] {
    settlement = settle(trip, little)
    expect settlement.ledger.vendor_costs == lowest or not settlement.bill_is_lowest
  }
}
