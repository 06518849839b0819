// Settles trips whose surcharge is rounded up, so that it can be collected in cash.
import ./ledger { Ledger }
import ./report
import ./results { each_due, each_refund, each_share }
import ./rounds
import ./samples { march, replaced_by, rooms_of_two, trip_with, withdraw }
import ./settling
import ./trip { Amount, Extra, Money, Step, Trip }

// Rooms A, B and C each have two guests, who paid the price. That doesn't cover the speaker.
fn with_a_speaker(cost: Amount = 19, step: Step = 5, price: Amount = 100) -> Trip {
  Trip {
    ..rooms_of_two(price: price),
    round_surcharge_to: step,
    extras: [Extra { name: "Speaker", per: :trip, cost }],
  }
}

fn after_b_withdraws(take trip: Trip) -> Trip {
  trip.settled_on = march(15)
  withdraw(edit trip, "B1 B2")
  trip
}

test "the surcharge is rounded up to the step, and what that brings in is left over" {
  (step, surcharge, leftover): (Step, Money, Money) =
    each((5, 5, 11), (1, 4, 5), (0.25, 3.25, 0.50), (0.01, 3.17, 0.02))
  ledger = settling.settle(with_a_speaker(step: step)).ledger
  expect ledger.surcharge == surcharge and ledger.leftover == leftover
  expect each_due(ledger) == List.filled(6, surcharge)
}

test "without a step, the surcharge is in whole cents" {
  entered = with_a_speaker()
  trip = Trip { ..trip_with(entered.rooms, entered.guests), extras: entered.extras }
  expect settling.settle(trip).ledger is Ledger { surcharge: 3.17, leftover: 0.02, .. }
}

test "the summary has the rounded surcharge" {
  trip = with_a_speaker()
  expect report.as_text(trip, settling.settle(trip)).lines()[2]
    == "  Surcharge for each guest   5.00"
}

test "a multiple of the step stays as it is, so no surcharge is still none" {
  (cost, surcharge, leftover): (Amount, Money, Money) =
    each((30, 5, 0), (30.01, 10, 29.99), (0, 0, 0))
  ledger = settling.settle(with_a_speaker(cost)).ledger
  expect ledger.surcharge == surcharge and ledger.leftover == leftover
}

test "the price isn't rounded" {
  ledger = settling.settle(with_a_speaker(price: 99.50)).ledger
  expect ledger is Ledger { surcharge: 5, leftover: 8, .. }
  expect each_share(ledger) == List.filled(6, Money(104.50))
}

test "what rounding brings in doesn't go to those who withdrew" {
  (step, surcharge, leftover): (Step, Money, Money) = each((2, 6, 5), (0.01, 4.75, 0))
  settlement = settling.settle(after_b_withdraws(with_a_speaker(step: step)))
  expect settlement.rooms.map(room => room.is_released) == [false, true, false]
  ledger = settlement.ledger
  expect ledger.vendor_costs == 519 and ledger.surcharge == surcharge
  expect ledger.leftover == leftover and each_refund(ledger) == [0, 0, 50, 50, 0, 0]
}

test "what someone owes isn't rounded, and a substitute is charged like anyone else" {
  var trip = with_a_speaker()
  trip.guests[0].paid = 104
  trip.guests[1].paid = 110
  trip.guests[5].status = replaced_by("Sue")
  ledger = settling.settle(trip).ledger
  expect ledger.surcharge == 5 and each_share(ledger) == [105, 105, 105, 105, 105, 100, 5]
  expect each_due(ledger) == [1, 0, 5, 5, 5, 0, 5]
  expect each_refund(ledger) == [0, 5, 0, 0, 0, 0, 0]
}

test "the next trip keeps the step, and a surcharge that was collected isn't asked for again" {
  var next = rounds.next_trip(with_a_speaker())
  expect next.round_surcharge_to == 5
  for edit entered in next.guests { entered.paid = 105 }
  ledger = settling.settle(after_b_withdraws(next)).ledger
  expect ledger is Ledger { surcharge: 5, due: 0, leftover: 1, .. }
  expect each_refund(ledger) == [0, 0, 55, 55, 0, 0]
}

test "with nobody to surcharge, the fund and the deficit aren't rounded" {
  var trip = Trip { ..with_a_speaker(), settled_on: march(20), hardship_fund: 10 }
  for edit entered in trip.guests { entered.status = :withdrew }
  expect settling.settle(trip).ledger
    is Ledger { surcharge: 0, refunds: 0, subsidy: 10, deficit: 9, leftover: 0, .. }
}

// The ceiling allows 28.00, which isn't a multiple of 5.00.
test "rounding stops at the ceiling, and doesn't fall on the fund" {
  (cost, surcharge, leftover, subsidy, deficit): (Amount, Money, Money, Money, Money) = each(
    (150, 25, 0, 0, 0),
    (150.01, 28, 17.99, 0, 0),
    (156, 28, 12, 0, 0),
    (168, 28, 0, 0, 0),
    (168.01, 28, 0, 0.01, 0),
    (180, 28, 0, 10, 2),
  )
  ledger = settling.settle(Trip { ..with_a_speaker(cost), ceiling: 128, hardship_fund: 10 }).ledger
  expect ledger.surcharge == surcharge and ledger.leftover == leftover
  expect ledger.subsidy == subsidy and ledger.deficit == deficit
}

test "the largest step takes the surcharge to the ceiling, wherever that is" {
  ceiling: Amount = each(100, 100.01, 130, 1_000_000_000)
  ledger = settling.settle(Trip { ..with_a_speaker(step: 1_000_000_000), ceiling }).ledger
  expect each_share(ledger) == List.filled(6, Money(ceiling))
}
