// Draws retreats at random, to compare with `model`.
import random
import ./samples { booking, guest, march, trip_with }
import ./trip { Amount, Booking, Counted, Discount, Money, Trip }

fn drawn_booking(edit rng: random.Rng, name: Str, is_priced_by_the_bed: Bool) -> Booking {
  capacity = rng.between(1, 8)
  cents = if is_priced_by_the_bed { 10_000 * capacity } else { rng.between(20_000, 60_000) }
  var booked = booking(name, u32(capacity), Money.units(cents))
  match rng.below(10) {
    0 => booked.deadlines[0].by = march(7)
    1 => booked.deadlines[0].refund = booked.cost.div(2, :down)
    else => {}
  }

  booked
}

// A retreat of full rooms, whose bookings keep the rules. It has withdrawals, and may have
// families, people kept apart, missed deadlines and discounts.
pub fn drawn_retreat(seed: u64, most_rooms: Int = 8, most_vans: Int = 5) -> Trip {
  var rng = random.new(seed), trip = Trip { ..trip_with([], []), settled_on: march(8) }
  (is_priced_by_the_bed, label_count) = (rng.below(2) == 0, rng.between(2, 4))
  (largest_family, withdrawal_odds) = (rng.between(1, 5), rng.between(4, 10))
  for at in 0..rng.below(most_vans + 1) {
    trip.vans.push(drawn_booking(edit rng, "Van {at}", is_priced_by_the_bed))
  }

  var free_seats = trip.vans.map(van => Int(van.capacity))
  for at in 0..rng.between(most_rooms - 3, most_rooms) {
    room = drawn_booking(edit rng, "Room {at}", is_priced_by_the_bed)
    trip.rooms.push(room)
    is_mixed_family = room.capacity <= largest_family and rng.below(4) == 0
    var label = rng.below(label_count), beds = Int(room.capacity)
    while beds > 0 {
      size = if is_mixed_family { beds } else { rng.between(1, min(beds, largest_family)) }
      var family = List<Text>()
      for _ in 0..size {
        var member = guest("Guest {at}.{beds}", room.name, shares_with: "{label}")
        if rng.below(withdrawal_odds) == 0 { member.status = :withdrew }
        if free_seats.find_where(seats => seats > 0) is some(van) and rng.below(4) > 0 {
          member.van = trip.vans[van].name
          free_seats[van] -= 1
        }

        trip.guests.push(member)
        family.push(member.name)
        beds -= 1
        if is_mixed_family { label += 1 }
      }

      trip.families.push(family)
    }
  }

  for _ in 0..rng.below(6) {
    var apart = List<Size>()
    for _ in 0..rng.between(2, 4) {
      at = rng.below(trip.guests.size)
      (room, van) = (trip.guests[at].room, trip.guests[at].van)
      if apart.all(one => trip.guests[one].room != room and trip.guests[one].van != van) {
        apart.push(at)
      }
    }

    trip.keep_apart.push(apart.map(at => trip.guests[at].name))
  }

  for _ in 0..rng.below(3) {
    counts: Counted = if rng.below(3) == 0 { :vans } else { :rooms }
    (off_each, off_once): (Amount, Amount) =
      (Money.units(rng.below(500)), Money.units(rng.below(25_000)))
    trip.discounts.push(Discount {
      name: "Block",
      counts,
      minimum: u32(rng.between(most_rooms - 5, most_rooms)),
      off_each,
      off_once,
    })
  }

  trip
}

pub fn in_another_order(trip: Trip, seed: u64) -> Trip {
  var rng = random.new(seed), shuffled = copy trip
  rng.shuffle(edit shuffled.rooms)
  rng.shuffle(edit shuffled.vans)
  rng.shuffle(edit shuffled.guests)
  shuffled
}
