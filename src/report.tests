import ./results { each_refund }
import ./samples { booking, guest, march, replaced_by, rooms_of_two, trip_with, withdraw }
import ./settling { settle }
import ./trip { Booking, Discount, Trip }

test "the report has each part of the settlement, and calls out a deficit" {
  rooms = [booking("Oak", 2, 1000), booking("Elm", 1, 50)]
  guests = [
    guest("Ann", "Oak", replaced_by("Bea")),
    guest("Cat", "Oak", :withdrew),
    guest("Dot", "Elm"),
  ]
  discount = Discount { name: "Group", counts: :guests, minimum: 3, off_once: 20 }
  trip = Trip { ..trip_with(rooms, guests), discounts: [discount], hardship_fund: 500 }
  expect as_text(trip, settle(trip)) == """
    Summary
      Refunds                         30.00
      Surcharge for each guest        20.00
      Draw on the hardship fund      500.00
      DEFICIT, which nothing covers  190.00

    Rooms
      Oak  Bea, Dot
      Elm  (release)

    Moves
      Dot  room  Elm -> Oak

    Vendor costs
                       as booked       now
      Oak    room       1,000.00  1,000.00
      Elm    room          50.00      0.00
      Group  discount     -20.00      0.00  lost
      Total             1,030.00  1,000.00

    Guests
                                paid   share  refund    due
      Ann  sent a substitute  100.00  100.00       -      -
      Bea  substitute           0.00   20.00       -  20.00
      Cat  withdrew           100.00   70.00   30.00      -
      Dot  attending          100.00  120.00       -  20.00

    Balance
      Paid             300.00  Vendor costs  1,000.00
      Still due         40.00  Refunds          30.00
      Hardship fund    500.00  Left over         0.00
      Deficit          190.00
      Total          1,030.00  Total         1,030.00

    """
}

test "what was already refunded is in the accounts and in the balance" {
  guests = [guest("Ann", "Oak"), guest("Bea", "Elm", :withdrew, refunded: 30)]
  trip = trip_with([booking("Oak", 1, 100), booking("Elm", 1, 100)], guests)
  expect as_text(trip, settle(trip)).ends_with("""
    Guests
                        paid  refunded   share  refund  due
      Ann  attending  100.00         -  100.00       -    -
      Bea  withdrew   100.00     30.00    0.00   70.00    -

    Balance
      Paid           200.00  Vendor costs      100.00
      Still due        0.00  Refunds            70.00
      Hardship fund    0.00  Left over           0.00
      Deficit          0.00  Already refunded   30.00
      Total          200.00  Total             200.00

    """)
}

test "a discount is lost if it has no costs left to come off, but not if it never applied" {
  var trip = rooms_of_two()
  trip.discounts = [
    Discount { name: "Voucher", counts: :guests, minimum: 0, off_once: 50 },
    Discount { name: "Group", counts: :guests, minimum: 7, off_once: 30 },
  ]
  withdraw(edit trip, "A1 A2 B1 B2 C1 C2")
  settlement = settle(trip)
  expect each_refund(settlement.ledger) == [100, 100, 100, 100, 100, 100]
  lines = as_text(trip, settlement).lines()
  expect lines.has("  Voucher  discount     -50.00  0.00  lost")
  expect lines.has("  Group    discount       0.00  0.00")
}

test "an empty room that's kept says why" {
  block = Discount { name: "Block", counts: :rooms, minimum: 1, off_once: 20 }
  trip = Trip {
    ..trip_with([Booking { ..booking("Oak", 2), deadlines: [] }], []),
    discounts: [block],
  }

  expect as_text(trip, settle(trip)).contains("Oak  (empty, but keep it for a discount)")
}

test "a booking that was released earlier says when" {
  gone = Booking { ..booking("Oak", 2), released_on: march(1) }
  trip = Trip { ..trip_with([gone, booking("Elm", 2)], []), vans: [booking("Bus", 2), gone] }
  expect as_text(trip, settle(trip)).contains("""
    Rooms
      Oak  (released 2027-03-01)
      Elm  (release)

    Vans
      Bus  (release)
      Oak  (released 2027-03-01)
    """)
}

test "a name can't forge a line of the report" {
  trip = trip_with([booking("Oak", 2)], [guest("Ann\nBalance", "Oak")])
  expect as_text(trip, settle(trip)).count("\nBalance") == 1
}

test "a bill that may not be the lowest adds one line, just after the summary's amounts" {
  trip = trip_with([booking("Oak", 2)], [guest("Ann", "Oak")])
  settlement = settle(trip)
  var lines = as_text(trip, settlement).lines().map(line => "{line}")
  lines.insert(5, "  A cheaper plan may exist. A larger --effort searches further.")
  expect lines[4].starts_with("  DEFICIT")
  expect as_text(trip, Settlement { ..settlement, bill_is_lowest: false })
    == lines.join("\n") + "\n"
}
