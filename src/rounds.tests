// Settles trips whose withdrawals come in several rounds.
import ./ledger { Ledger }
import ./retreat { Settlement }
import ./samples { booking, guest, march, trip_with }
import ./trip { Amount, Deadline, Extra, Guest, Money, Trip }

// Rooms A, B and C each have two guests, such as A1 and A2, who paid the price.
fn six_guests(day: Int, price: Amount = 100) -> Trip {
  var trip = Trip { ..trip_with([], []), settled_on: march(day), price, ceiling: price + 10 }
  for name in ["A", "B", "C"] {
    var room = booking(name, 2)
    room.deadlines.push(Deadline { by: march(17), refund: 100 })
    trip.rooms.push(room)
    for bed in 1..=2 { trip.guests.push(guest("{name}{bed}", name, paid: price)) }
  }

  trip
}

fn Trip.guest(self, name: Str) -> edit Guest {
  @guests.first_where(one => one.name == name) else panic("that guest is on the trip")
}

fn Trip.withdraw(edit self, names: Str) {
  for name in names.words() { @guest(name).status = :withdrew }
}

fn Trip.withdrew_earlier(edit self, names: Str, day: Int, refunded: Amount = 0) {
  for name in names.words() {
    @guest(name).status = :withdrew_on(march(day))
    @guest(name).refunded = refunded
  }
}

// Expects the lowest bill, with nothing for anyone to make up.
fn settle_evenly(trip: Trip, moves: Int, vendor_costs: Money) -> Settlement {
  settlement = retreat.settle(trip)
  expect settlement.bill_is_lowest and settlement.moves.size == moves
  expect settlement.ledger.vendor_costs == vendor_costs
  expect settlement.ledger is Ledger { surcharge: 0, due: 0, subsidy: 0, deficit: 0, .. }
  settlement
}

fn Settlement.each_refund(self) -> List<Money> { @ledger.accounts.map(account => account.refund) }

fn Settlement.released(self) -> List<Text> {
  @rooms.filter(room => room.is_released).map(room => room.name)
}

test "a later saving adds to an earlier refund, unless it's too late to save anything" {
  var trip = six_guests(day: 15, price: 140)
  trip.extras = [
    Extra {
      name: "Meals",
      per: :guest,
      cost: 40,
      deadlines: [Deadline { by: march(5), refund: 40 }],
    },
  ]
  trip.withdrew_earlier("B1", day: 1, refunded: 40)
  trip.withdraw("C1")
  settlement = settle_evenly(trip, moves: 1, vendor_costs: 700)
  expect settlement.released() == ["B"] or settlement.released() == ["C"]
  expect settlement.each_refund() == [0, 0, 30, 0, 70, 0]

  trip.settled_on = march(20)
  expect settle_evenly(trip, moves: 0, vendor_costs: 800).ledger.refunds == 0
}
