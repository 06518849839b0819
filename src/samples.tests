// Short ways to write a trip in a test.
import time
import ./trip { Amount, Attendance, Booking, Deadline, Guest, Money, Status, Substitute, Trip }

pub fn march(day: Int) -> time.Date { time.Date.of(2027, 3, day) else panic("March has that day") }

// A room or a van that's refunded in full until 10 March.
pub fn booking(name: Str, capacity: u32, cost: Amount = 200) -> Booking {
  Booking { name, capacity, cost, deadlines: [Deadline { by: march(10), refund: cost }] }
}

pub fn guest(
  name: Str,
  room: Str,
  status: Status = :attending,
  shares_with: Str = "women",
  paid: Amount = 100,
  refunded: Amount = 0,
) -> Guest {
  Guest { name, shares_with, paid, refunded, room, status }
}

pub fn replaced_by(
  name: Str,
  shares_with: Str = "women",
  paid: Amount = 0,
  refunded: Amount = 0,
  status: Attendance = :attending,
) -> Status {
  :replaced_by(Substitute { name, shares_with, paid, refunded, status })
}

// A trip at 100.00 each with a ceiling of 120.00, which is settled on 1 March.
pub fn trip_with(rooms: [Booking], guests: [Guest]) -> Trip {
  Trip { settled_on: march(1), price: 100, ceiling: 120, rooms: copy rooms, guests: copy guests }
}

// Each room has two guests, such as A1 and A2, who paid the price. It's refunded in full until 10
// March, and 100.00 until the 17th. The trip is settled on this day of March.
pub fn rooms_of_two(
  day: Int = 8,
  price: Amount = 100,
  ceiling: Amount = 130,
  room_cost: Amount = 200,
  names: Str = "A B C",
) -> Trip {
  var trip = Trip { ..trip_with([], []), settled_on: march(day), price, ceiling }
  for name in names.words() {
    var room = booking(name, 2, room_cost)
    room.deadlines.push(Deadline { by: march(17), refund: 100 })
    trip.rooms.push(room)
    for bed in 1..=2 { trip.guests.push(guest("{name}{bed}", name, paid: price)) }
  }

  trip
}

// Has these guests withdraw in this round. The names are given as in "B1 C1".
pub fn withdraw(edit trip: Trip, names: Str) {
  for name in names.words() {
    at = trip.guests.find_where(one => one.name == name) else panic("that guest is on the trip")
    trip.guests[at].status = :withdrew
  }
}

// A room whose beds were all booked under one label. `substitute` is a name and a label.
pub data Lodge {
  name: Text,
  beds: u32,
  label: Text,
  withdrew: Int = 0,
  substitute: (Text, Text)? = none,
}

// A bed costs 100.00. In each room, those who withdrew come first, and one who was replaced last.
pub fn full_house(lodges: [Lodge]) -> Trip {
  var trip = Trip { ..trip_with([], []), settled_on: march(8), ceiling: 110 }
  for lodge in lodges {
    trip.rooms.push(booking(lodge.name, lodge.beds, Money.units(10_000 * Int(lodge.beds))))
    for bed in 1..=lodge.beds {
      var status: Status = if bed <= lodge.withdrew { :withdrew } else { :attending }
      if bed == lodge.beds and lodge.substitute is some((name, label)) {
        status = replaced_by(name, label)
      }

      trip.guests.push(guest("{lodge.name} {bed}", lodge.name, status, lodge.label))
    }
  }

  trip
}

pub fn men_and_sue(left_oak: Int, left_elm: Int) -> Trip {
  full_house([
    Lodge { name: "Nook", beds: 2, label: "men" },
    Lodge { name: "Oak", beds: 8, label: "men", withdrew: left_oak },
    Lodge { name: "Elm", beds: 8, label: "men", withdrew: left_elm },
    Lodge { name: "Ash", beds: 8, label: "men", substitute: ("Sue", "women") },
  ])
}

// Each room is a name, its beds, a label and how many of its guests withdrew.
pub fn house_of(rooms: [(Str, u32, Str, Int)]) -> Trip {
  full_house(rooms.map(((name, beds, label, withdrew)) => Lodge { name, beds, label, withdrew }))
}

pub fn five_rooms() -> Trip {
  house_of([
    ("A", 2, "men", 0),
    ("B", 3, "women", 1),
    ("C", 8, "women", 0),
    ("D", 6, "men", 1),
    ("E", 4, "women", 0),
  ])
}

pub fn eight_rooms() -> Trip {
  house_of([
    ("A", 2, "men", 1),
    ("B", 4, "men", 0),
    ("C", 2, "women", 1),
    ("D", 6, "men", 0),
    ("E", 2, "women", 0),
    ("F", 4, "men", 1),
    ("G", 3, "men", 0),
    ("H", 3, "men", 0),
  ])
}

pub fn twenty_rooms() -> Trip {
  var lodges = List<Lodge>()
  for (label, rooms) in [
    ("women", "3 6 6 8* 8"),
    ("men", "3 6* 8* 8* 8*"),
    ("girls", "3* 3 4* 6 8"),
    ("boys", "3 3 6* 6* 8"),
  ] {
    for room in rooms.words() {
      beds = room.trim_suffix("*").to_int() else panic("it's a number")
      lodges.push(Lodge {
        name: "R{lodges.size}",
        beds: u32(beds),
        label,
        withdrew: room.count("*"),
      })
    }
  }

  full_house(lodges)
}

// 119 single guests in 20 rooms of different sizes, which cost 50.00 a bed. Each label's rooms are
// given as guests/beds. The lowest bill is 5,950.00, with no bed empty.
pub fn eight_labels() -> Trip {
  var trip = Trip { ..trip_with([], []), settled_on: march(8), price: 50, ceiling: 55 }
  for (label, rooms) in [
    ("a", "6/7 10/14 2/2"),
    ("b", "10/23 4/6 1/19"),
    ("c", "3/8 11/16 3/4"),
    ("d", "1/3 4/9 12/21"),
    ("e", "9/24 8/17"),
    ("f", "4/20 6/18"),
    ("g", "6/11 5/5"),
    ("h", "8/15 6/10"),
  ] {
    for room in rooms.words() {
      numbers = room.split('/').map(word => word.to_int() else panic("it's a number"))
      (people, beds) = (numbers[0], numbers[1])
      trip.rooms.push(booking("R{beds}", u32(beds), Money.units(5000 * beds)))
      for _ in 0..people {
        trip.guests.push(guest("G{trip.guests.size}", "R{beds}", shares_with: label, paid: 50))
      }
    }
  }

  trip
}

// Books a family that has one label into a room.
pub fn book_family(edit trip: Trip, room: Str, size: Int, label: Str, status: Status = :attending) {
  names = List.filled_by(size, at => "Guest {trip.guests.size + at}")
  trip.guests.append(names.map(name => guest(name, room, status, label)))
  trip.families.push(names)
}

// Rooms with so many beds, at 100.00 each.
pub fn rooms_of(beds: [Int]) -> List<Booking> {
  List.filled_by(
    beds.size,
    at => booking("Room {at}", u32(beds[at]), Money.units(10_000 * beds[at])),
  )
}

// Families of one label, who are all booked in the first room. `pairs` has the positions of the
// families that are kept apart, as in "0-1 0-2".
pub fn feuding_families(beds: [Int], sizes: [Int], pairs: Str) -> Trip {
  var trip = trip_with(rooms_of(beds), [])
  for size in sizes { book_family(edit trip, "Room 0", size, "families") }
  for pair in pairs.words() {
    positions = pair.split('-').map(word => word.to_int() else panic("it's a number"))
    trip.keep_apart.push(positions.map(at => trip.families[at][0]))
  }

  trip
}
