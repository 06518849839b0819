import time
import ./drawn { random_trip }
import ./results { each_due, each_refund, released_in }
import ./samples {
  Lodge, book_family, booking, eight_labels, eight_rooms, feuding_families, five_rooms, full_house,
  guest, house_of, march, men_and_sue, twenty_rooms, replaced_by, rooms_of, rooms_of_two, trip_with,
  withdraw,
}
import ./trip { Amount, Booking, Deadline, Discount, Extra, Money, Status }

const effort = 300_000

// Six guests paid 100.00 each for three rooms at 220.00, less a discount of 10.00 each for five.
fn at_a_group_rate(statuses: [Status]) -> Trip {
  rooms = ["Oak", "Elm", "Ash"].map(name => booking(name, 2, 220))
  names = ["Ann", "Bea", "Cat", "Dot", "Eve", "Fay"]
  guests =
    List.filled_by(6, at => guest(names[at], rooms[at % 3].name, statuses.get(at) else :attending))
  discount = Discount { name: "Group", counts: :guests, minimum: 5, off_each: 10 }
  Trip { ..trip_with(rooms, guests), discounts: [discount] }
}

test "with no withdrawals, nothing changes" {
  settlement = settle(at_a_group_rate([]))
  expect settlement.moves == [] and settlement.rooms.all(room => not room.is_released)
  expect settlement.ledger is Ledger { vendor_costs: 600, refunds: 0, due: 0, leftover: 0, .. }
}

test "one withdrawal frees no room, so the others make up the discount on that place" {
  expect settle(at_a_group_rate([:withdrew])).ledger
    is Ledger { vendor_costs: 610, refunds: 0, surcharge: 2, .. }
}

test "two withdrawals free a room but lose the discount, and the refunds are what's left" {
  settlement = settle(at_a_group_rate([:withdrew, :withdrew, replaced_by("Gia")]))
  expect settlement.moves.size == 1 and settlement.rooms.count(room => room.is_released) == 1
  expect each_refund(settlement.ledger) == [80, 80, 0, 0, 0, 0, 0]
  expect settlement.ledger is Ledger { vendor_costs: 440, surcharge: 0, leftover: 0, .. }
}

test "after the deadline, the lost discount reaches the ceiling, the fund and a deficit" {
  trip = Trip {
    ..at_a_group_rate([:withdrew, :withdrew]),
    settled_on: march(11),
    ceiling: 110,
    hardship_fund: 15,
  }

  settlement = settle(trip)
  expect settlement.moves == []
  expect settlement.ledger is Ledger { refunds: 0, surcharge: 10, subsidy: 15, deficit: 5, .. }
}

test "when everyone withdraws in time, everyone is refunded" {
  expect settle(at_a_group_rate([:withdrew; 6])).ledger
    is Ledger { vendor_costs: 0, refunds: 600, leftover: 0, .. }
  expect settle(trip_with([], [])).ledger.accounts == []
}

test "a vendor never pays the group" {
  var trip = at_a_group_rate([])
  trip.discounts[0].off_each = 110.01
  expect settle(trip) fails Mistake.discounts_above_costs
  trip.discounts[0].off_each = 110
  expect settle(trip).ledger.vendor_costs == 0
}

test "a discount on rooms isn't refused for being above the costs that are left" {
  var trip = at_a_group_rate([:withdrew; 6])
  trip.discounts = [Discount { name: "Block", counts: :rooms, minimum: 1, off_once: 220.01 }]
  expect settle(trip).ledger is Ledger { vendor_costs: 0, refunds: 600, leftover: 0, .. }
}

test "two guests only share a room if their labels are the same to the letter" {
  (label, moves, vendor_costs, refund): (Str, Int, Money, Money) =
    each(("women", 1, 400, 100), ("Women", 0, 600, 0))
  var trip = rooms_of_two()
  trip.guests[3] = guest("B2", "B", shares_with: label)
  withdraw(edit trip, "B1 C1")
  settlement = settle(trip)
  expect settlement.moves.size == moves and settlement.ledger.vendor_costs == vendor_costs
  expect each_refund(settlement.ledger) == [0, 0, refund, 0, refund, 0]
  expect settlement.ledger.surcharge == 0
}

test "what's left of a family with different labels may share with others" {
  var trip = Trip { ..rooms_of_two(), families: [["B1", "B2"]] }
  trip.guests[2] = guest("B1", "B", shares_with: "men")
  withdraw(edit trip, "B1 C1")
  settlement = settle(trip)
  expect settlement.moves.size == 1 and settlement.ledger.vendor_costs == 400
  expect each_refund(settlement.ledger) == [0, 0, 100, 0, 100, 0]
}

test "one who's entered as paying for a family gets back the part of one who withdrew too late" {
  var trip = Trip { ..rooms_of_two(day: 20), families: [["A1", "A2"]] }
  withdraw(edit trip, "A2")
  expect settle(trip).ledger is Ledger { refunds: 0, surcharge: 0, .. }

  trip.guests[0].paid = 200
  trip.guests[1].paid = 0
  ledger = settle(trip).ledger
  expect ledger.surcharge == 20 and each_refund(ledger) == [80, 0, 0, 0, 0, 0]
  expect each_due(ledger) == [0, 0, 20, 20, 20, 20]
}

// The claims only cover calls that return, so they wouldn't notice an overflow.
test "the largest amounts and capacities are settled, until the last day that there is" {
  most: Amount = 1_000_000_000
  last_day = time.Date.of(9999, 12, 31) else panic("that's a date")
  var trip = Trip {
    ..twenty_rooms(),
    settled_on: last_day,
    price: most,
    ceiling: most,
    hardship_fund: most,
  }

  for edit room in trip.rooms {
    room = Booking {
      name: room.name,
      capacity: 4_294_967_295,
      cost: most,
      deadlines: [Deadline { by: last_day, refund: most }],
    }
  }

  for edit entered in trip.guests { entered.paid = most }
  trip.extras = [Extra { name: "Meals", per: :guest, cost: most }]
  trip.discounts = [Discount { name: "Block", counts: :rooms, minimum: 4, off_once: most }]

  // Four rooms and 114 meals, less the discount, are 12 more than the 105 who attend pay. The rooms
  // that are released cover the other nine's refunds.
  settlement = settle(trip, effort)
  expect settlement.bill_is_lowest and settlement.ledger.vendor_costs == 117_000_000_000
  expect settlement.ledger.refunds == 9_000_000_000
  expect settlement.ledger.subsidy == most and settlement.ledger.deficit == 11_000_000_000
}

// Works out the vendors' bill from the trip alone, given which bookings are released.
fn plain_bill(trip: Trip, released: [Text]) -> Money {
  var total: Money = 0
  for booked in trip.rooms + trip.vans {
    open = booked.deadlines.filter(deadline => deadline.by >= trip.settled_on)
    total += booked.cost
    if released.has(booked.name) { total -= open.map(deadline => deadline.refund).max() else 0 }
  }

  gone = trip.guests.count(each => each.status is :withdrew)
  total += Money.units(
    3000 * trip.guests.size - if trip.settled_on <= march(10) { 2000 * gone } else { 0 }
  )
  for discount in trip.discounts {
    count = match discount.counts {
      :guests => trip.guests.size - gone
      :rooms => trip.rooms.count(room => not released.has(room.name))
      :vans => trip.vans.count(van => not released.has(van.name))
    }

    if count >= discount.minimum { total -= discount.off_each * count + discount.off_once }
  }

  total
}

test "any sound trip is settled, for the right bill and no more than if nothing were released" (
  seed: u64,
) {
  set_time_limit(120s)
  trip = random_trip(seed)
  settlement = settle(trip, effort)
  released = released_in(settlement)
  cost = settlement.ledger.vendor_costs
  expect cost == plain_bill(trip, released)
  expect cost < plain_bill(trip, []) or (cost == plain_bill(trip, []) and settlement.moves == [])
}

test "in any sound trip, each guest has their own account, and is where the moves say" (seed: u64) {
  set_time_limit(120s)
  trip = random_trip(seed)
  settlement = settle(trip, effort)
  var accounts = settlement.ledger.accounts.reversed()
  for entered in trip.guests {
    account = accounts.pop() else panic("each guest has an account")
    expect account.name == entered.name and account.paid == entered.paid
    expect (account.role is :withdrew) == (entered.status is :withdrew)
    var going = entered.name, spent = account.share
    if entered.status is :replaced_by(substitute) {
      going = substitute.name
      spent += (accounts.pop() else panic("so does each substitute")).share
    }

    rooms = settlement.rooms.filter(room => room.people.has(going)).map(room => room.name)
    if entered.status is :withdrew {
      expect rooms == [] and spent <= trip.price
    } else {
      move = settlement.moves.first_where(move => move.person == going and move.kind is :room)
      expect rooms == [move?.to else entered.room]
      expect spent == trip.price + settlement.ledger.surcharge and spent <= trip.ceiling
    }
  }

  expect accounts == []
}

// Expects the trip to keep all its rooms, with nothing to refund or to make up.
fn settle_in_all_rooms(trip: Trip, moves: Int, vendor_costs: Money) -> Settlement {
  settlement = settle(trip)
  expect settlement.moves.size == moves and settlement.ledger.vendor_costs == vendor_costs
  expect settlement.rooms.all(room => not room.is_released)
  expect settlement.ledger is Ledger { refunds: 0, surcharge: 0, deficit: 0, .. }
  settlement
}

fn Settlement.room_of(self, person: Str) -> Placement {
  @rooms.first_where(room => room.people.has(person)) else panic("everyone has a room")
}

test "two men take spare beds so that Sue can have their room, in whatever order it's entered" {
  (left_oak, left_elm) = (each(0..5), each(0..5))
  if left_oak + left_elm == 0 { return }
  var trip = men_and_sue(left_oak, left_elm)
  if each(false, true) {
    trip.rooms.reverse()
    trip.guests.reverse()
  }

  settlement = settle_in_all_rooms(trip, moves: 3, vendor_costs: 2600)
  if (left_oak, left_elm) == (2, 2) { expect settlement.room_of("Sue").name == "Nook" }
}

test "a family moves as one so that Sue can have their room" {
  trip = Trip { ..men_and_sue(3, 3), families: [["Nook 1", "Nook 2"]] }
  settlement = settle_in_all_rooms(trip, moves: 3, vendor_costs: 2600)
  expect settlement.room_of("Sue").name == "Nook"
  expect settlement.room_of("Nook 1").people.has("Nook 2")
  expect settlement.room_of("Nook 1").name is "Oak" | "Elm"
}

test "25 men and Sue can't be placed when the men would have only 24 beds" {
  expect settle(men_and_sue(0, 0)) fails regroup.NoPlace { kind: :room, people: ["Sue"] }
}

test "a search that gives up says so, and more effort takes it further" {
  expect settle(men_and_sue(2, 2), 0) fails regroup.GaveUp { kind: :room, people: ["Sue"] }
  expect settle(men_and_sue(2, 2), effort) succeeds
}

test "men who outgrow their room trade it for a larger one" {
  trip = full_house([
    Lodge { name: "Nook", beds: 2, label: "men" },
    Lodge { name: "Fir", beds: 4, label: "women" },
    Lodge { name: "Oak", beds: 8, label: "women", substitute: ("Tom", "men") },
    Lodge { name: "Elm", beds: 8, label: "women" },
    Lodge { name: "Yew", beds: 4, label: "women" },
    Lodge { name: "Ash", beds: 8, label: "women", withdrew: 2 },
  ])
  room = settle_in_all_rooms(trip, moves: 7, vendor_costs: 3400).room_of("Tom")
  expect room.people == ["Nook 1", "Nook 2", "Tom"] and room.name is "Fir" | "Yew"
}

test "two substitutes are placed among four labels" {
  trip = full_house([
    Lodge { name: "A", beds: 4, label: "boys", withdrew: 1 },
    Lodge { name: "B", beds: 8, label: "men", withdrew: 2 },
    Lodge { name: "C", beds: 8, label: "boys", withdrew: 1 },
    Lodge { name: "D", beds: 6, label: "boys", withdrew: 1 },
    Lodge { name: "E", beds: 8, label: "men", withdrew: 2, substitute: ("Sue", "women") },
    Lodge { name: "F", beds: 4, label: "girls", substitute: ("Tim", "boys") },
    Lodge { name: "G", beds: 8, label: "boys", withdrew: 5 },
  ])
  expect settle_in_all_rooms(trip, moves: 5, vendor_costs: 4600).room_of("Sue")
    == Placement { name: "A", is_released: false, people: ["Sue"] }
}

// Settles the trip as it's entered, and in reverse. `refund` is for each guest who withdrew.
fn settle_either_way(trip: Trip, vendor_costs: Money, refund: Money) -> Settlement {
  reversed = Trip { ..trip, rooms: trip.rooms.reversed(), guests: trip.guests.reversed() }
  settlement = settle(each(trip, reversed))
  expect settlement.ledger.vendor_costs == vendor_costs and settlement.bill_is_lowest
  expect settlement.ledger is Ledger { surcharge: 0, deficit: 0, .. }
  for account in settlement.ledger.accounts {
    expect account.refund == if account.role is :withdrew { refund } else { 0 }
  }

  settlement
}

test "the men and the women trade rooms so that one is released, unless a discount is worth as much" {
  (off_once, is_released): (Amount, Bool) = each((0, true), (150, true), (200, false))
  var trip = five_rooms()
  if off_once > 0 {
    trip.discounts = [Discount { name: "Block", counts: :rooms, minimum: 5, off_once }]
  }

  settlement = settle_either_way(trip, vendor_costs: 2100, refund: 100)
  if is_released {
    expect released_in(settlement) == ["A"] and settlement.moves.size == 13
    expect settlement.room_of("A 1").name is "B" | "E"
  } else {
    expect released_in(settlement) == [] and settlement.moves == []
  }
}

test "nobody trades rooms to release one whose deadline has passed" {
  var trip = five_rooms()
  trip.rooms[0].deadlines[0].by = march(7)
  settlement = settle_either_way(trip, vendor_costs: 2300, refund: 0)
  expect released_in(settlement) == [] and settlement.moves == []
}

test "the women take one room of three, so that the other can be released" {
  settlement = settle_either_way(eight_rooms(), vendor_costs: 2300, refund: 100)
  expect settlement.moves.size == 9
  expect (released_in(settlement) + [settlement.room_of("E 1").name]).sorted() == ["G", "H"]
}

test "the men take a larger room so that one is released, unless that would split a family" {
  var trip = house_of([
    ("A", 4, "men", 1),
    ("B", 8, "women", 0),
    ("C", 8, "women", 0),
    ("D", 2, "women", 0),
    ("E", 6, "men", 2),
  ])
  if each(false, true) {
    trip.families = ["B", "C"].map(room => List.filled_by(7, at => "{room} {at + 1}"))
    settlement = settle_either_way(trip, vendor_costs: 2800, refund: 0)
    expect released_in(settlement) == [] and settlement.moves == []
  } else {
    settlement = settle_either_way(trip, vendor_costs: 2600, refund: 66.66)
    expect released_in(settlement) == ["D"] and settlement.moves.size == 17
    expect settlement.room_of("A 2").name is "B" | "C" and settlement.ledger.leftover == 0.02
  }
}

test "among twenty rooms and four labels, a bed is given up for each of nine withdrawals" {
  expect settle_either_way(twenty_rooms(), vendor_costs: 10_500, refund: 100).moves.size == 32
}

test "eight labels get rooms with no bed empty, among twenty sizes" {
  set_time_limit(120s)
  _ = settle_either_way(eight_labels(), vendor_costs: 5950, refund: 0)
}

// It's the hardest retreat that a search found with nobody kept apart, which README.md mentions.
test "large families of many sizes get a bill that's known to be the lowest" {
  set_time_limit(120s)
  beds = [2, 3, 4, 5, 6, 6, 7, 8, 9, 11, 12, 13, 13, 14, 15, 17, 18, 19, 24, 25]
  var trip = trip_with(rooms_of(beds), [])
  labels: List<List<Int>> = [[3, 4, 5, 9], [6, 7, 10, 10, 10, 10, 10], [2, 4, 8, 9], [2, 5, 6]]
  for label, sizes in labels {
    for size in sizes { book_family(edit trip, "Room 0", size, "{label}") }
  }

  settlement = settle(trip)
  expect settlement.ledger.vendor_costs == 12_700 and settlement.bill_is_lowest
}

// 23 families attend. The rooms of 5, 10, 11, 15, 17, 20, 21 and 22 beds hold them with six to
// spare, and no other rooms waste fewer.
test "families of five get the rooms that waste the fewest beds, among twenty sizes" {
  set_time_limit(120s)
  var trip = trip_with([], [])
  rooms: List<(Str, List<(Int, Int)>)> = [  // Each room's beds, and the families booked in it.
    ("north", [(4, 0), (6, 1)]),
    ("east", [(17, 1), (18, 1), (21, 4)]),
    ("south", [(2, 0), (3, 0), (7, 1), (10, 1), (12, 1), (15, 1), (20, 4)]),
    ("west", [(5, 1), (8, 1), (11, 0), (13, 2), (19, 1), (22, 1), (23, 2), (24, 0)]),
  ]
  for (label, theirs) in rooms {
    for (beds, families) in theirs {
      trip.rooms.push(booking("Room of {beds}", u32(beds), Money.units(10_000 * beds)))
      for _ in 0..families { book_family(edit trip, "Room of {beds}", 5, label) }
    }
  }

  book_family(edit trip, "Room of 24", 5, "west", :withdrew)
  trip.rooms.sort_by(room => room.capacity)
  settlement = settle(trip)
  expect settlement.ledger.vendor_costs == 12_100 and settlement.bill_is_lowest
}

test "23 families are placed with next to no beds to spare, though 28 pairs of them are kept apart" {
  set_time_limit(120s)
  trip = feuding_families(
    beds: List.filled(9, 1) + [3, 3, 3, 4, 4, 5, 7, 10, 11, 13, 32],
    sizes: [5, 5, 3, 5, 7, 3, 7, 5, 3, 3, 3, 7, 3, 3, 3, 3, 3, 3, 7, 3, 3, 3, 3],
    pairs: """
      0-1 0-14 1-7 1-11 1-22 2-7 2-8 2-13 3-7 3-8 3-16 5-20 6-12 7-10 7-19 7-21 9-16 9-17 9-20
      11-12 13-17 13-19 14-20 15-18 15-22 16-20 19-20 20-21
      """,
  )
  expect settle(trip).ledger.vendor_costs == 9500
}

// Some cheaper rooms would hold families of these sizes, but not with these pairs kept apart.
test "the bill of 17 families is known to be the lowest, though 30 pairs of them are kept apart" {
  set_time_limit(120s)
  trip = feuding_families(
    beds: List.filled(7, 1) + [5, 5, 5, 5, 6, 6, 6, 7, 7, 7, 15, 16, 16],
    sizes: [5, 6, 6, 4, 4, 4, 5, 5, 6, 5, 5, 9, 6, 4, 5, 9, 5],
    pairs: """
      0-3 0-6 0-12 0-15 1-6 2-4 2-5 2-7 3-4 3-5 3-8 3-14 3-15 4-6 4-13 5-6 5-7 5-8 5-10 5-11 7-16
      8-10 8-15 8-16 9-10 9-12 10-14 11-13 13-16 14-15
      """,
  )
  settlement = settle(trip)
  expect settlement.ledger.vendor_costs == 10_600 and settlement.bill_is_lowest
}
