import ./samples { booking, guest, march, trip_with }

test "a refund is the best deadline that hasn't passed, counting its own day, in any order" {
  late = Deadline { by: march(20), refund: 50 }
  early = Deadline { by: march(10), refund: 200 }
  deadlines = each([late, early], [early, late])
  expect [1, 10, 11, 20, 21].map(day => refund_on(march(day), deadlines)) == [200, 200, 50, 50, 0]
  expect refund_on(march(1), []) == 0
}

fn four_guests() -> Trip {
  guests = ["Ann", "Bea", "Cat", "Dot"].map(name => guest(name, "Oak"))
  Trip {
    ..trip_with([booking("Oak", 4), booking("Elm", 4)], guests),
    vans: [booking("Bus", 7, 90)],
  }
}

fn without_elm(guests: Size) -> Remaining {
  Remaining { guests, released_rooms: [false, true], released_vans: [false] }
}

test "only a booking that's released in time comes off the bill" {
  expect itemize(four_guests(), without_elm(4)) == [
    Line { item: :room, name: "Oak", as_booked: 200, now: 200 },
    Line { item: :room, name: "Elm", as_booked: 200, now: 0 },
    Line { item: :van, name: "Bus", as_booked: 90, now: 90 },
  ]
  expect itemize(Trip { ..four_guests(), settled_on: march(11) }, without_elm(4))[1].now == 200
}

test "an extra is canceled for each guest who's gone, or once nobody is left" {
  var trip = four_guests()
  deadlines: List<Deadline> = [Deadline { by: march(10), refund: 20 }]
  trip.extras.push(Extra { name: "Meals", per: :guest, cost: 30, deadlines })
  trip.extras.push(Extra { name: "Speaker", per: :trip, cost: 75, deadlines })
  expect itemize(trip, without_elm(1))[3..].map(line => line.as_booked) == [120, 75]
  expect itemize(trip, without_elm(1))[3..].map(line => line.now) == [60, 75]
  expect itemize(trip, without_elm(0))[3..].map(line => line.now) == [40, 55]
}

test "a discount holds at its minimum, and is lost below it" {
  var trip = four_guests()
  trip.discounts = [
    Discount { name: "Group", counts: :guests, minimum: 3, off_each: 5, off_once: 1 },
    Discount { name: "Block", counts: :rooms, minimum: 2, off_once: 40 },
    Discount { name: "Fleet", counts: :vans, minimum: 1, off_each: 7 },
  ]
  expect itemize(trip, without_elm(3))[3..].map(line => line.as_booked) == [-21, -40, -7]
  expect itemize(trip, without_elm(3))[3..].map(line => line.now) == [-16, 0, -7]
  expect itemize(trip, without_elm(2))[3].now == 0
  expect [1, 2].map(count => discounts_for_keeping(trip, :room, count)) == [0, 40]
  expect [0, 1].map(count => discounts_for_keeping(trip, :van, count)) == [0, 7]
}

test "discounts on rooms or vans share what those cost, in the order of entry" {
  var trip = four_guests()
  trip.rooms[1].deadlines[0].refund = 150
  trip.discounts = [
    Discount { name: "Block", counts: :rooms, minimum: 1, off_each: 160 },
    Discount { name: "Fleet", counts: :vans, minimum: 1, off_once: 100 },
    Discount { name: "Winter", counts: :rooms, minimum: 1, off_once: 120 },
    Discount { name: "Repeat", counts: :rooms, minimum: 1, off_once: 5 },
  ]
  expect itemize(trip, without_elm(4))[3..].map(line => line.as_booked) == [-320, -90, -80, 0]
  expect itemize(trip, without_elm(4))[3..].map(line => line.now) == [-160, -90, -90, 0]
}

test "discounts on guests share what the others leave of the whole bill" {
  var trip = Trip { ..four_guests(), extras: [Extra { name: "Speaker", per: :trip, cost: 75 }] }
  trip.discounts = [
    Discount { name: "Group", counts: :guests, minimum: 1, off_each: 50 },
    Discount { name: "Voucher", counts: :guests, minimum: 1, off_once: 400 },
    Discount { name: "Block", counts: :rooms, minimum: 1, off_once: 150 },
    Discount { name: "Fleet", counts: :vans, minimum: 1, off_once: 100 },
  ]
  expect itemize(trip, without_elm(2))[4..].map(line => line.as_booked) == [-200, -125, -150, -90]
  expect itemize(trip, without_elm(2))[4..].map(line => line.now) == [-100, -25, -150, -90]
}
