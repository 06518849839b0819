// Short ways to write a trip in a test.
import time
import ./trip { Amount, Booking, Deadline, Guest, Status, Substitute, Trip }

pub fn march(day: Int) -> time.Date { time.Date.of(2027, 3, day) else panic("March has that day") }

// A room or a van that's refunded in full until 10 March.
pub fn booking(name: Str, capacity: u32, cost: Amount = 200) -> Booking {
  Booking { name, capacity, cost, deadlines: [Deadline { by: march(10), refund: cost }] }
}

pub fn guest(
  name: Str,
  room: Str,
  status: Status = :attending,
  shares_with: Str = "women",
  paid: Amount = 100,
) -> Guest {
  Guest { name, shares_with, paid, room, status }
}

pub fn replaced_by(name: Str, shares_with: Str = "women", paid: Amount = 0) -> Status {
  :replaced_by(Substitute { name, shares_with, paid })
}

// A trip at 100.00 each with a ceiling of 120.00, which is settled on 1 March.
pub fn trip_with(rooms: [Booking], guests: [Guest]) -> Trip {
  Trip { settled_on: march(1), price: 100, ceiling: 120, rooms: copy rooms, guests: copy guests }
}
