// Draws retreats at random. The same seed gives the same trip.
import random
import ./samples { book_family, booking, guest, march, replaced_by, rooms_of, trip_with }
import ./trip {
  Amount, Booking, Counted, Deadline, Discount, Extra, Guest, Money, Per, Status, Trip,
}

fn drawn_booking(edit rng: random.Rng, name: Str, is_priced_by_the_bed: Bool) -> Booking {
  capacity = rng.between(1, 8)
  cents = if is_priced_by_the_bed { 10_000 * capacity } else { rng.between(20_000, 60_000) }
  var booked = booking(name, u32(capacity), Money.units(cents))
  match rng.below(10) {
    0 => booked.deadlines[0].by = march(7)
    1 => booked.deadlines[0].refund = booked.cost.div(2, :down)
    else => {}
  }

  booked
}

// A retreat of full rooms, whose bookings keep the rules. It has withdrawals, and may have
// families, people kept apart, missed deadlines and discounts.
pub fn drawn_retreat(seed: u64, most_rooms: Int = 8, most_vans: Int = 5) -> Trip {
  var rng = random.new(seed), trip = Trip { ..trip_with([], []), settled_on: march(8) }
  (is_priced_by_the_bed, label_count) = (rng.below(2) == 0, rng.between(2, 4))
  (largest_family, withdrawal_odds) = (rng.between(1, 5), rng.between(4, 10))
  for at in 0..rng.below(most_vans + 1) {
    trip.vans.push(drawn_booking(edit rng, "Van {at}", is_priced_by_the_bed))
  }

  var free_seats = trip.vans.map(van => Int(van.capacity))
  for at in 0..rng.between(most_rooms - 3, most_rooms) {
    room = drawn_booking(edit rng, "Room {at}", is_priced_by_the_bed)
    trip.rooms.push(room)
    is_mixed_family = room.capacity <= largest_family and rng.below(4) == 0
    var label = rng.below(label_count), beds = Int(room.capacity)
    while beds > 0 {
      size = if is_mixed_family { beds } else { rng.between(1, min(beds, largest_family)) }
      var family = List<Text>()
      for _ in 0..size {
        var member = guest("Guest {at}.{beds}", room.name, shares_with: "{label}")
        if rng.below(withdrawal_odds) == 0 { member.status = :withdrew }
        if free_seats.find_where(seats => seats > 0) is some(van) and rng.below(4) > 0 {
          member.van = trip.vans[van].name
          free_seats[van] -= 1
        }

        trip.guests.push(member)
        family.push(member.name)
        beds -= 1
        if is_mixed_family { label += 1 }
      }

      trip.families.push(family)
    }
  }

  for _ in 0..rng.below(6) {
    var apart = List<Size>()
    for _ in 0..rng.between(2, 4) {
      at = rng.below(trip.guests.size)
      (room, van) = (trip.guests[at].room, trip.guests[at].van)
      if apart.all(one => trip.guests[one].room != room and trip.guests[one].van != van) {
        apart.push(at)
      }
    }

    trip.keep_apart.push(apart.map(at => trip.guests[at].name))
  }

  for _ in 0..rng.below(3) {
    counts: Counted = if rng.below(3) == 0 { :vans } else { :rooms }
    (off_each, off_once): (Amount, Amount) =
      (Money.units(rng.below(500)), Money.units(rng.below(25_000)))
    trip.discounts.push(Discount {
      name: "Block",
      counts,
      minimum: u32(rng.between(most_rooms - 5, most_rooms)),
      off_each,
      off_once,
    })
  }

  trip
}

// A drawn retreat with substitutes, several deadlines, tiers of discounts, and bookings that start
// out breaking the rules. It may be impossible.
pub fn untidy_retreat(seed: u64, most_rooms: Int = 8, most_vans: Int = 5) -> Trip {
  var rng = random.new(~seed), trip = drawn_retreat(seed, most_rooms, most_vans)
  send_substitutes(edit rng, edit trip)
  break_rules(edit rng, edit trip)
  vary_terms(edit rng, edit trip)
  trip
}

// A retreat of up to 120 guests, in rooms of up to 24 beds that are priced by the bed. Its families
// are of few sizes, so many beds are no use to anyone. Its bookings keep the rules.
pub fn family_camp(seed: u64, room_count: Int) -> Trip {
  var rng = random.new(seed), trip = Trip { ..trip_with([], []), settled_on: march(8) }
  (largest_room, label_count) = (rng.between(12, 24), rng.between(1, 8))
  sizes = List.filled_by(rng.between(1, 3), _ => rng.between(2, 7))
  trip.rooms = List.filled_by(room_count, at => {
    beds = rng.between(1, largest_room)
    booking("Room {at}", u32(beds), Money.units(10_000 * beds))
  })

  labels = trip.rooms.map(_ => rng.below(label_count))
  var free_beds = trip.rooms.map(room => Int(room.capacity))
  for _ in 0..5 * room_count {
    at = rng.below(room_count)
    size = if rng.below(30) == 0 { rng.between(1, 7) } else { sizes[labels[at] % sizes.size] }
    if size > min(free_beds[at], 6 * room_count - trip.guests.size) { continue }
    free_beds[at] -= size
    status: Status = if rng.below(15) == 0 { :withdrew } else { :attending }
    book_family(edit trip, trip.rooms[at].name, size, "{labels[at]}", status)
  }

  trip
}

// Up to six guests for each room, of many labels, who are booked anywhere. The rooms all differ in
// size, and are priced by the bed. Nobody is kept apart.
pub fn many_labels(seed: u64, room_count: Int, largest_family: Int) -> Trip {
  var rng = random.new(seed)
  beds = rng.sample(List.filled_by(room_count + 3, at => at + 2), room_count)
  var trip = trip_with(rooms_of(beds), [])
  label_count = rng.between(room_count / 3, room_count / 2)
  while trip.guests.size + largest_family <= 6 * room_count {
    (room, size) = (rng.below(room_count), rng.between(1, largest_family))
    book_family(edit trip, "Room {room}", size, "{rng.below(label_count)}")
  }

  trip
}

// A retreat of up to 120 guests, whose families are of few sizes, with up to `most_pairs` of them
// kept apart. Its rooms, some of them large, are sized to an arrangement that keeps the rules, with
// few beds to spare or none. Then the families are booked anywhere.
pub fn feuding_camp(seed: u64, most_pairs: Int, most_rooms: Int = 20) -> Trip {
  var rng = random.new(seed), trip = trip_with([], []), planned = List<Int>()
  sizes = List.filled_by(rng.between(2, 5), _ => rng.between(2, 9))
  (room_count, spare_odds) = (rng.between(2 * most_rooms / 5, most_rooms), 10.pow(rng.below(3)))
  var beds = List.filled_by(room_count, _ => if rng.below(spare_odds) == 0 { 1 } else { 0 })
  least_guests = rng.between(7 * most_rooms / 2, 6 * most_rooms - 8)
  while trip.guests.size < least_guests {
    (size, room) = (sizes[rng.below(sizes.size)], min(rng.below(room_count), rng.below(room_count)))
    beds[room] += size
    planned.push(room)
    book_family(edit trip, "Room {rng.below(room_count)}", size, "families")
  }

  trip.rooms = rooms_of(beds.map(count => max(count, 1)))
  for _ in 0..rng.between(most_pairs / 2, most_pairs) {
    (one, other) = (rng.below(planned.size), rng.below(planned.size))
    if planned[one] == planned[other] { continue }
    trip.keep_apart.push([trip.families[one][0], trip.families[other][0]])
  }

  trip
}

// Up to `most` rooms and as many vans, whose guests may all share with each other. Its bookings
// keep the rules.
pub fn plain_retreat(seed: u64, most: Int) -> Trip {
  var rng = random.new(seed), trip = Trip { ..trip_with([], []), settled_on: march(8) }
  trip.rooms =
    List.filled_by(rng.between(2, most), at => drawn_booking(edit rng, "Room {at}", false))
  trip.vans = List.filled_by(rng.between(2, most), at => drawn_booking(edit rng, "Van {at}", false))
  var seats = trip.vans.flat_map(van => List.filled(van.capacity, copy van.name))
  rng.shuffle(edit seats)
  for room in trip.rooms {
    for bed in 0..room.capacity {
      status: Status = if rng.below(2) == 0 { :withdrew } else { :attending }
      trip.guests.push(Guest { ..guest("{room.name}.{bed}", room.name, status), van: seats.pop() })
    }
  }

  trip
}

// Up to three rooms, three vans and six guests, who are booked anywhere.
pub fn tiny_retreat(seed: u64) -> Trip {
  var rng = random.new(seed)
  var trip = Trip { ..trip_with([], []), settled_on: march(8), families: [[], []] }
  trip.rooms = List.filled_by(rng.between(2, 3), at => booking("Room {at}", u32(rng.between(1, 4))))
  trip.vans = List.filled_by(rng.between(1, 3), at => booking("Van {at}", u32(rng.between(1, 4))))
  for at in 0..rng.between(1, 6) {
    var entered =
      guest("Guest {at}", "Room {rng.below(trip.rooms.size)}", shares_with: "{rng.below(4) / 3}")
    if rng.below(4) > 0 { entered.van = "Van {rng.below(trip.vans.size)}" }
    if rng.below(6) == 0 { entered.status = :withdrew }
    if rng.below(2) == 0 { trip.families[rng.below(2)].push(entered.name) }
    trip.guests.push(entered)
  }

  send_substitutes(edit rng, edit trip)
  break_rules(edit rng, edit trip)
  vary_terms(edit rng, edit trip)
  trip
}

// A trip of up to 20 rooms, 20 vans and 120 guests in which everyone can be placed, since it's
// drawn from an arrangement that keeps the rules. That has few places to spare, or none. Then some
// or all of the guests are booked somewhere else.
pub fn placeable_trip(seed: u64) -> Trip {
  var rng = random.new(seed), trip = trip_with([], []), parties = List<List<Guest>>()
  (label_count, largest_family) = (1 + rng.below(8), 1 + rng.below(6))
  (largest_room, spare_odds) = (2 + rng.below(13), 1 + rng.below(12))
  for at in 0..rng.between(3, 20) {
    var people = min(1 + rng.below(largest_room), 120 - parties.sum(party => party.size))
    if people == 0 { break }
    room = booking("Room {at}", u32(people + if rng.below(spare_odds) == 0 { 1 } else { 0 }))
    trip.rooms.push(room)
    is_mixed_family = people <= largest_family and rng.below(4) == 0
    var label = rng.below(label_count)
    while people > 0 {
      size = if is_mixed_family { people } else { 1 + rng.below(min(people, largest_family)) }
      var members = List<Guest>()
      for _ in 0..size {
        members.push(guest("Guest {at}.{people}", room.name, shares_with: "{label}"))
        people -= 1
        if is_mixed_family { label += 1 }
      }

      parties.push(members)
    }
  }

  rng.shuffle(edit parties)
  for edit members in parties {
    if trip.vans.is_empty() or (trip.vans.size < 20 and rng.below(parties.size) < 20) {
      trip.vans.push(booking("Van {trip.vans.size}", u32(members.size)))
    } else {
      trip.vans[trip.vans.size - 1].capacity += u32(members.size)
    }

    for edit member in members { member.van = trip.vans[trip.vans.size - 1].name }
  }

  for _ in 0..rng.below(3) * rng.below(20) {
    var apart = List<Guest>()
    for _ in 0..2 + rng.below(3) * rng.below(6) {
      other = parties[rng.below(parties.size)][0]
      if apart.all(one => one.room != other.room and one.van != other.van) { apart.push(other) }
    }

    trip.keep_apart.push(apart.map(person => person.name))
  }

  rng.shuffle(edit parties)
  rebooking_odds = 1 + rng.below(3) * rng.below(10)
  for members in parties {
    (room, van) = (trip.rooms[rng.below(trip.rooms.size)], trip.vans[rng.below(trip.vans.size)])
    is_rebooked = rng.below(rebooking_odds) == 0
    trip.families.push(members.map(member => member.name))
    for member in members {
      trip.guests.push(
        if is_rebooked { Guest { ..member, room: room.name, van: van.name } } else { member }
      )
    }
  }

  trip
}

fn amount_below(edit rng: random.Rng, dollars: Int) -> Amount {
  Money.units(rng.below(dollars * 100))
}

fn random_booking(edit rng: random.Rng, name: Str, capacity: u32) -> Booking {
  var deadlines = List<Deadline>()
  for _ in 0..rng.below(3) {
    deadlines.push(Deadline { by: march(1 + rng.below(20)), refund: amount_below(edit rng, 200) })
  }

  Booking { name, capacity, cost: 300 + amount_below(edit rng, 100), deadlines }
}

// A trip whose bookings keep the rules, so it can always be settled.
pub fn random_trip(seed: u64) -> Trip {
  var rng = random.new(seed), trip = trip_with([], [])
  trip.settled_on = march(1 + rng.below(20))
  trip.price = amount_below(edit rng, 400)
  trip.ceiling = trip.price + amount_below(edit rng, 50)
  trip.hardship_fund = amount_below(edit rng, 300)
  for at in 0..1 + rng.below(9) {
    capacity = u32(1 + rng.below(6))
    trip.rooms.push(random_booking(edit rng, "Room {at}", capacity))
    trip.vans.push(random_booking(edit rng, "Van {at}", 7))
    is_family = rng.below(3) == 0
    var label = rng.below(2), names = List<Text>()
    for bed in 0..rng.below(capacity + 1) {
      if is_family { label = rng.below(2) }
      name = "Guest {at}.{bed}"
      status: Status = match rng.below(8) {
        0 | 1 => :withdrew
        2 => replaced_by("{name}'s friend", "{label}", amount_below(edit rng, 200))
        else => :attending
      }

      paid = if rng.below(4) == 0 { amount_below(edit rng, 500) } else { trip.price }
      van: Text? = if rng.below(4) == 0 { none } else { "Van {at}" }
      trip.guests.push(Guest { ..guest(name, "Room {at}", status, "{label}", paid), van })
      names.push(name)
      if status is :replaced_by(substitute) { names.push(substitute.name) }
    }

    if is_family { trip.families.push(names) }
  }

  for _ in 0..3 {
    first = rng.choice(trip.guests) else break
    second = rng.choice(trip.guests) else break
    if first.room != second.room { trip.keep_apart.push([first.name, second.name]) }
  }

  deadlines: List<Deadline> = [Deadline { by: march(10), refund: 20 }]
  trip.extras.push(Extra { name: "Meals", per: :guest, cost: 30, deadlines })
  for counts in Counted.all {
    minimum = u32(rng.below(10))
    trip.discounts.push(Discount {
      name: counts.name,
      counts,
      minimum,
      off_each: amount_below(edit rng, 10),
      off_once: amount_below(edit rng, 60),
    })
  }

  trip
}

// A substitute may have another label, and be in the guest's family, in another or in none.
fn send_substitutes(edit rng: random.Rng, edit trip: Trip) {
  for count in 0..rng.below(4) {
    edit replaced = trip.guests[rng.below(trip.guests.size)]
    if replaced.status is not :attending { continue }
    name = "Substitute {count}"
    label = if rng.below(2) == 0 { copy replaced.shares_with } else { "{rng.below(3)}" }
    replaced.status = replaced_by(name, label, Money.units(rng.below(15_000)))
    family: Int? = match rng.below(4) {
      0 => trip.families.find_where(members => members.has(replaced.name))
      1 => rng.below(trip.families.size)
      else => none
    }

    if family is some(at) { trip.families[at].push(name) }
  }
}

// Overfills bookings, splits families, mixes labels, and keeps apart people who may be together.
fn break_rules(edit rng: random.Rng, edit trip: Trip) {
  for _ in 0..rng.below(3) * rng.below(8) {
    edit rebooked = trip.guests[rng.below(trip.guests.size)]
    rebooked.room = trip.rooms[rng.below(trip.rooms.size)].name
    if rebooked.van is not none { rebooked.van = trip.vans[rng.below(trip.vans.size)].name }
  }

  // Vans are drawn with seats to spare. This leaves about as many as are needed, in the wrong vans.
  if rng.below(3) == 0 {
    var seats = trip.vans.map(
      van => trip.guests.count(rider => rider.van == van.name and rider.status is not :withdrew)
    )
    rng.shuffle(edit seats)
    for at, needed in seats {
      trip.vans[at].capacity = u32(max(needed + rng.between(-1, 1), 1))
    }
  }

  var names = List<Text>()
  for entered in trip.guests {
    names.push(entered.name)
    if entered.status is :replaced_by(substitute) { names.push(substitute.name) }
  }

  for _ in 0..rng.below(4) {
    var apart = List<Text>()
    for _ in 0..rng.between(2, 4) {
      name = names[rng.below(names.size)]
      if not trip.families.any(
        family => family.has(name) and apart.any(other => other != name and family.has(other))
      ) {
        apart.push(name)
      }
    }

    trip.keep_apart.push(apart)
  }
}

// Every plan pays this, and it's more than all the discounts, so no trip is refused for them.
pub const hall_cost: Amount = 5000

// Deadlines come in any order, and fall before, on and after the day of the settlement.
fn vary_terms(edit rng: random.Rng, edit trip: Trip) {
  for edit room in trip.rooms { vary_deadlines(edit rng, edit room) }
  for edit van in trip.vans { vary_deadlines(edit rng, edit van) }
  for _ in 0..rng.below(3) {
    (counts, booked): (Counted, Int) = if rng.below(2) == 0 {
      (:rooms, trip.rooms.size)
    } else {
      (:vans, trip.vans.size)
    }

    minimum = u32(max(booked - rng.below(5), 0))
    trip.discounts.push(Discount {
      name: "Tier",
      counts,
      minimum,
      off_once: Money.units(5000 * rng.below(7)),
    })
  }

  trip.extras.push(Extra { name: "Hall", per: :trip, cost: hall_cost })
}

fn vary_deadlines(edit rng: random.Rng, edit booked: Booking) {
  if rng.below(2) == 0 { return }
  booked.deadlines.clear()
  for _ in 0..rng.below(4) {
    refund = (booked.cost * rng.between(1, 4)).div(4, :down)
    booked.deadlines.push(Deadline { by: march(rng.between(6, 10)), refund })
  }
}

// Has many more guests withdraw, and puts discounts on the trip that are often worth more than the
// costs that are left. Each is drawn for one of `counted`.
pub fn with_large_discounts(trip: Trip, seed: u64, counted: [Counted]) -> Trip {
  var rng = random.new(seed +% 1), generous = Trip { ..trip, discounts: [] }
  odds = rng.between(1, 4)
  for edit entered in generous.guests {
    if entered.status is :attending and rng.below(odds) == 0 { entered.status = :withdrew }
  }

  for _ in 0..rng.between(1, 4) {
    counts = counted[rng.below(counted.size)]
    (booked, count) = match counts {
      :guests => (trip.rooms + trip.vans, trip.guests.size)
      :rooms => (trip.rooms, trip.rooms.size)
      :vans => (trip.vans, trip.vans.size)
    }

    amount = (booked.sum(one => one.cost) * rng.between(1, 8)).div(8, :down)
    var discount = Discount { name: "Voucher", counts, minimum: u32(rng.below(count / 2 + 2)) }
    if rng.below(3) == 0 {
      discount.off_each = amount.div(max(count, 1), :down)
    } else {
      discount.off_once = amount
    }

    generous.discounts.push(discount)
  }

  generous
}

// Adds a small extra, so that a discount on guests has more than rooms and vans to come off.
pub fn with_an_extra(trip: Trip, seed: u64) -> Trip {
  var rng = random.new(seed +% 2)
  extra = Extra {
    name: "Program",
    per: Per.all[rng.below(2)],
    cost: 20,
    deadlines: [Deadline { by: march(rng.between(7, 9)), refund: 15 }],
  }

  Trip { ..trip, extras: [extra] }
}

// Dates some withdrawals in earlier rounds, and has a few bookings released then, whoever is in
// them. Some substitutes withdraw too, then or now.
pub fn with_earlier_rounds(take trip: Trip, seed: u64) -> Trip {
  var rng = random.new(seed +% 3)
  for edit entered in trip.guests {
    if rng.below(4) == 0 { entered.status = :withdrew_on(march(rng.between(6, 8))) }
  }

  names = trip.guests.flat_map(one => if one.status is :replaced_by(sent) {
    [one.name, sent.name]
  } else {
    [one.name]
  })

  for edit family in trip.families { family.retain(name => names.has(name)) }
  for edit people in trip.keep_apart { people.retain(name => names.has(name)) }
  for edit room in trip.rooms {
    if rng.below(6) == 0 { room.released_on = march(rng.between(6, 8)) }
  }

  for edit van in trip.vans {
    if rng.below(6) == 0 { van.released_on = march(rng.between(6, 8)) }
  }

  for edit entered in trip.guests {
    if edit entered.status is :replaced_by(sent) {
      match rng.below(4) {
        0 => sent.status = :withdrew
        1 => sent.status = :withdrew_on(march(rng.between(6, 8)))
        else => {}
      }
    }
  }

  trip
}

pub fn in_another_order(trip: Trip, seed: u64) -> Trip {
  var rng = random.new(seed), shuffled = copy trip
  rng.shuffle(edit shuffled.rooms)
  rng.shuffle(edit shuffled.vans)
  rng.shuffle(edit shuffled.guests)
  rng.shuffle(edit shuffled.families)
  rng.shuffle(edit shuffled.keep_apart)
  shuffled
}
