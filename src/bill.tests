import ./samples { booking, guest, march, trip_with }
import ./trip { Status }

test "a refund is the best deadline that hasn't passed, counting its own day, in any order" {
  late = Deadline { by: march(20), refund: 50 }
  early = Deadline { by: march(10), refund: 200 }
  deadlines = each([late, early], [early, late])
  expect [1, 10, 11, 20, 21].map(day => refund_on(march(day), deadlines)) == [200, 200, 50, 50, 0]
  expect refund_on(march(1), []) == 0
}

fn four_guests() -> Trip {
  guests = ["Ann", "Bea", "Cat", "Dot"].map(name => guest(name, "Oak"))
  Trip {
    ..trip_with([booking("Oak", 4), booking("Elm", 4)], guests),
    vans: [booking("Bus", 7, 90)],
  }
}

// Returns the bill once Elm is released, and all but the first few guests have withdrawn.
fn without_elm(take trip: Trip, attending: Size) -> List<Line> {
  for edit gone in trip.guests[attending..] { gone.status = :withdrew }
  itemize(trip, Remaining { released_rooms: [false, true], released_vans: [false] })
}

test "only a booking that's released in time comes off the bill" {
  expect without_elm(four_guests(), 4) == [
    Line { item: :room, name: "Oak", as_booked: 200, now: 200 },
    Line { item: :room, name: "Elm", as_booked: 200, now: 0 },
    Line { item: :van, name: "Bus", as_booked: 90, now: 90 },
  ]
  expect without_elm(Trip { ..four_guests(), settled_on: march(11) }, 4)[1].now == 200
}

test "an extra is canceled for each guest who's gone, or once nobody is left" {
  var trip = four_guests()
  deadlines: List<Deadline> = [Deadline { by: march(10), refund: 20 }]
  trip.extras.push(Extra { name: "Meals", per: :guest, cost: 30, deadlines })
  trip.extras.push(Extra { name: "Speaker", per: :trip, cost: 75, deadlines })
  expect without_elm(trip, 1)[3..].map(line => line.as_booked) == [120, 75]
  expect without_elm(trip, 1)[3..].map(line => line.now) == [60, 75]
  expect without_elm(trip, 0)[3..].map(line => line.now) == [40, 55]
}

test "an extra is refunded as of each guest's own withdrawal, or for the whole trip the latest" {
  var trip = Trip { ..four_guests(), settled_on: march(20) }
  deadlines: List<Deadline> = [
    Deadline { by: march(5), refund: 20 },
    Deadline { by: march(10), refund: 7 },
  ]
  trip.extras.push(Extra { name: "Meals", per: :guest, cost: 30, deadlines })
  trip.extras.push(Extra { name: "Speaker", per: :trip, cost: 75, deadlines })
  for at, day in [5, 10, 1] { trip.guests[at].status = :withdrew_on(march(day)) }
  (last, now): (Status, List<Money>) = each(
    (:attending, [73, 75]),
    (:withdrew, [73, 75]),
    (:withdrew_on(march(11)), [73, 75]),
    (:withdrew_on(march(2)), [53, 68]),
  )
  trip.guests[3].status = last
  expect without_elm(trip, 4)[3..].map(line => line.now) == now
}

test "a trip that never had a guest cancels its extras on the day that it's settled" {
  (day, now): (Int, Money) = each((10, 55), (11, 75))
  speaker = Extra {
    name: "Speaker",
    per: :trip,
    cost: 75,
    deadlines: [Deadline { by: march(10), refund: 20 }],
  }

  trip = Trip { ..four_guests(), settled_on: march(day), guests: [], extras: [speaker] }
  expect without_elm(trip, 0)[3].now == now
}

test "a discount holds at its minimum, and is lost below it" {
  var trip = four_guests()
  trip.discounts = [
    Discount { name: "Group", counts: :guests, minimum: 3, off_each: 5, off_once: 1 },
    Discount { name: "Block", counts: :rooms, minimum: 2, off_once: 40 },
    Discount { name: "Fleet", counts: :vans, minimum: 1, off_each: 7 },
  ]
  expect without_elm(trip, 3)[3..].map(line => line.as_booked) == [-21, -40, -7]
  expect without_elm(trip, 3)[3..].map(line => line.now) == [-16, 0, -7]
  expect without_elm(trip, 2)[3].now == 0
  expect [1, 2].map(count => discounts_for_keeping(trip, :room, count)) == [0, 40]
  expect [0, 1].map(count => discounts_for_keeping(trip, :van, count)) == [0, 7]
}

test "discounts on rooms or vans share what those cost, in the order of entry" {
  var trip = four_guests()
  trip.rooms[1].deadlines[0].refund = 150
  trip.discounts = [
    Discount { name: "Block", counts: :rooms, minimum: 1, off_each: 160 },
    Discount { name: "Fleet", counts: :vans, minimum: 1, off_once: 100 },
    Discount { name: "Winter", counts: :rooms, minimum: 1, off_once: 120 },
    Discount { name: "Repeat", counts: :rooms, minimum: 1, off_once: 5 },
  ]
  expect without_elm(trip, 4)[3..].map(line => line.as_booked) == [-320, -90, -80, 0]
  expect without_elm(trip, 4)[3..].map(line => line.now) == [-160, -90, -90, 0]
}

test "discounts on guests share what the others leave of the whole bill" {
  var trip = Trip { ..four_guests(), extras: [Extra { name: "Speaker", per: :trip, cost: 75 }] }
  trip.discounts = [
    Discount { name: "Group", counts: :guests, minimum: 1, off_each: 50 },
    Discount { name: "Voucher", counts: :guests, minimum: 1, off_once: 400 },
    Discount { name: "Block", counts: :rooms, minimum: 1, off_once: 150 },
    Discount { name: "Fleet", counts: :vans, minimum: 1, off_once: 100 },
  ]
  expect without_elm(trip, 2)[4..].map(line => line.as_booked) == [-200, -125, -150, -90]
  expect without_elm(trip, 2)[4..].map(line => line.now) == [-100, -25, -150, -90]
}
