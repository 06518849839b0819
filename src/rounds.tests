// Settles trips whose withdrawals come in several rounds.
import json
import random
import ./drawn { drawn_retreat, untidy_retreat, with_an_extra, with_large_discounts }
import ./ledger { Ledger }
import ./mistakes { Mistake }
import ./regroup { Move, NoPlace }
import ./results { each_refund, each_share, released_in }
import ./samples { booking, guest, march, replaced_by, rooms_of_two, withdraw }
import ./trip { Amount, Counted, Deadline, Discount, Extra, Step }

fn Trip.guest(self, name: Str) -> edit Guest {
  @guests.first_where(one => one.name == name) else panic("that guest is on the trip")
}

fn Trip.withdrew_earlier(edit self, names: Str, day: Int, refunded: Amount = 0) {
  for name in names.words() {
    @guest(name).status = :withdrew_on(march(day))
    @guest(name).refunded = refunded
  }
}

// Expects the lowest bill, with nothing for anyone to make up.
fn settle_with_none_due(trip: Trip, moves: Int, vendor_costs: Money) -> Settlement {
  settlement = settling.settle(trip)
  expect settlement.bill_is_lowest and settlement.moves.size == moves
  expect settlement.ledger.vendor_costs == vendor_costs
  expect settlement.ledger is Ledger { surcharge: 0, due: 0, subsidy: 0, deficit: 0, .. }
  settlement
}

test "a later saving adds to an earlier refund, unless it's too late to save anything" {
  var trip = rooms_of_two(day: 15, price: 140, ceiling: 150)
  trip.extras = [
    Extra {
      name: "Meals",
      per: :guest,
      cost: 40,
      deadlines: [Deadline { by: march(5), refund: 40 }],
    },
  ]
  trip.withdrew_earlier("B1", day: 1, refunded: 40)
  withdraw(edit trip, "C1")
  settlement = settle_with_none_due(trip, moves: 1, vendor_costs: 700)
  expect released_in(settlement) == ["B"] or released_in(settlement) == ["C"]
  expect each_refund(settlement.ledger) == [0, 0, 30, 0, 70, 0]

  trip.settled_on = march(20)
  expect settle_with_none_due(trip, moves: 0, vendor_costs: 800).ledger.refunds == 0
}

// B1 and B2 withdrew on the 8th, when B was released, and each has had the price back.
fn without_b(day: Int, price: Amount = 100) -> Trip {
  var trip = rooms_of_two(day, price)
  trip.rooms[1].released_on = march(8)
  trip.withdrew_earlier("B1 B2", day: 8, refunded: price)
  trip
}

test "a released room keeps the refund of its day, and nothing is refunded twice" {
  settlement = settle_with_none_due(without_b(day: 20), moves: 0, vendor_costs: 400)
  expect settlement.ledger.refunded == 200 and settlement.ledger.refunds == 0
  expect settlement.rooms.map(room => (room.is_released, room.was_released))
    == [(false, false), (true, true), (false, false)]
}

test "those who withdraw later get what's saved later, and earlier refunds stand" {
  var trip = without_b(day: 15)
  withdraw(edit trip, "C1 C2")
  settlement = settle_with_none_due(trip, moves: 0, vendor_costs: 300)
  expect released_in(settlement) == ["B", "C"] and not settlement.rooms[2].was_released
  expect each_refund(settlement.ledger) == [0, 0, 0, 0, 50, 50]
  expect each_share(settlement.ledger) == [100, 100, 0, 0, 50, 50]

  trip.settled_on = march(20)
  expect settle_with_none_due(trip, moves: 0, vendor_costs: 400).ledger.refunds == 0
}

test "a discount that's lost later falls on those who attend, and not on earlier refunds" {
  var trip = Trip { ..without_b(day: 20, price: 90), ceiling: 100, hardship_fund: 6 }
  trip.discounts = [Discount { name: "Group", counts: :guests, minimum: 4, off_once: 60 }]
  withdraw(edit trip, "C1")
  has_substitute = each(false, true)
  if has_substitute {
    trip.guest("A2").status = replaced_by("Sue", paid: 90)
    trip.guest("A2").refunded = 90
  }

  settlement = settling.settle(trip)
  expect settlement.bill_is_lowest and settlement.bill[3].now == 0
  expect settlement.ledger
    is Ledger { vendor_costs: 400, refunds: 0, surcharge: 10, subsidy: 6, deficit: 4, .. }
  expected: List<(Money, Money)> = if has_substitute { [(0, 0), (100, 10)] } else { [(100, 10)] }
  expect settlement.ledger.accounts.map(account => (account.share, account.due))[1..]
    == expected + [(0, 0), (0, 0), (90, 0), (100, 10)]
}

test "a released room is no use to a substitute who needs one" {
  var trip = without_b(day: 15)
  trip.guest("A2").status = replaced_by("Tom", "men")
  expect settling.settle(trip) fails NoPlace { kind: :room, people: ["Tom"] }
}

test "someone who's still entered in a released room is moved" {
  var trip = rooms_of_two(day: 15)
  trip.rooms[1].released_on = march(8)
  trip.withdrew_earlier("B1 C1", day: 8)
  settlement = settle_with_none_due(trip, moves: 1, vendor_costs: 400)
  expect settlement.moves == [Move { person: "B2", kind: :room, from: "B", to: "C" }]
  expect each_refund(settlement.ledger) == [0, 0, 100, 0, 100, 0]

  for edit room in trip.rooms { room.released_on = march(8) }
  expect settling.settle(trip) fails NoPlace { kind: :room, people: ["A1", "A2", "B2", "C2"] }
}

test "the part of the price that an earlier guest never paid counts as what they've had" {
  var trip = without_b(day: 20)
  paid: Amount = each(30, 0)
  trip.guest("B2").paid = paid
  trip.guest("B2").refunded = paid
  withdraw(edit trip, "C1")
  expect settle_with_none_due(trip, moves: 0, vendor_costs: 400).ledger.refunds == 0
}

fn called_off() -> Trip {
  var trip = rooms_of_two(day: 20, price: 110)
  trip.extras = [
    Extra {
      name: "Speaker",
      per: :trip,
      cost: 60,
      deadlines: [Deadline { by: march(10), refund: 60 }],
    },
  ]
  for edit room in trip.rooms { room.released_on = march(8) }
  trip.withdrew_earlier("A1 A2 B1 B2 C1 C2", day: 8)
  trip
}

test "once nobody attends, the speaker is canceled as of the latest withdrawal" {
  (day, vendor_costs, refund): (Int, Money, Money) = each((8, 0, 110), (12, 60, 100))
  var trip = called_off()
  trip.withdrew_earlier("C2", day)
  settlement = settle_with_none_due(trip, moves: 0, vendor_costs)
  expect each_refund(settlement.ledger) == List.filled(6, refund)
}

test "a date after the settlement, or more refunded than was paid, is refused" {
  var trip = called_off()
  trip.withdrew_earlier("C2", day: 21)
  expect settling.settle(trip) fails Mistake.withdrew_after_settling("C2")
  trip.withdrew_earlier("C2", day: 8, refunded: 110.01)
  expect settling.settle(trip) fails Mistake.refunded_above_paid("C2")
  trip = called_off()
  trip.rooms[0].released_on = march(21)
  expect settling.settle(trip) fails Mistake.released_after_settling(:room, "A")
}

test "a released room earns no discount, but what it still costs can have one taken off" {
  (minimum, vendor_costs): (u32, Money) = each((3, 500), (2, 50))
  var trip = without_b(day: 20)
  trip.rooms[1].released_on = march(15)
  trip.discounts = [Discount { name: "Block", counts: :rooms, minimum, off_once: 450 }]
  expect settling.settle(trip).ledger.vendor_costs == vendor_costs
}

test "the next trip has this round's releases, withdrawals and refunds" {
  var trip = rooms_of_two(day: 8)
  withdraw(edit trip, "B1 B2")
  settlement = settle_with_none_due(trip, moves: 0, vendor_costs: 400)
  expect released_in(settlement) == ["B"]
    and each_refund(settlement.ledger) == [0, 0, 100, 100, 0, 0]
  expect next_trip(trip) == without_b(day: 8)
}

test "the next trip keeps earlier dates, and adds to earlier refunds" {
  var trip = without_b(day: 15)
  trip.guest("B1").refunded = 60
  withdraw(edit trip, "C1 C2")
  var expected = without_b(day: 15)
  expected.rooms[2].released_on = march(15)
  expected.withdrew_earlier("B1", day: 8, refunded: 66.66)
  expected.withdrew_earlier("C1 C2", day: 15, refunded: 66.66)
  expect next_trip(trip) == expected
}

test "the next trip has a substitute's move and refund, and what's due is still due" {
  var trip = rooms_of_two(day: 8)
  trip.vans = [booking("Red", 2, 0), booking("Blue", 2, 50)]
  trip.rooms[1].capacity = 1
  withdraw(edit trip, "B1 C1")
  trip.guest("A1").paid = 10
  trip.guest("A1").van = "Red"
  trip.guest("B2").van = "Blue"
  trip.guest("B2").status = replaced_by("Sue", paid: 130, refunded: 10)
  var next = next_trip(trip)
  expect next.guest("B2") == Guest {
    ..guest("B2", "C", replaced_by("Sue", paid: 130, refunded: 30), refunded: 100),
    van: "Red",
  }

  expect next.guest("A1") == trip.guest("A1") and next.guest("B1").room == "B"
  expect next.vans.map(van => van.released_on) == [none, march(8)]
}

// A retreat whose price is near its costs, and whose guests have paid more or less than that.
fn drawn_first_round(edit rng: random.Rng, seed: u64) -> Trip {
  var trip = if seed % 3 == 0 {
    with_large_discounts(with_an_extra(drawn_retreat(seed), seed), seed, Counted.all)
  } else {
    untidy_retreat(seed)
  }

  trip.settled_on = march(6)
  trip.extras.push(Extra {
    name: "Meals",
    per: :guest,
    cost: 30,
    deadlines: [Deadline { by: march(7), refund: 25 }],
  })

  costs = (trip.rooms + trip.vans).sum(booked => booked.cost) + trip.extras.sum(extra => extra.cost)
  trip.price = (costs * rng.between(7, 14)).div(10 * trip.guests.size, :up)
  trip.ceiling = trip.price + Money.units(rng.below(5000))
  trip.hardship_fund = Money.units(rng.below(30_000))
  for edit entered in trip.guests {
    entered.paid = if rng.below(4) == 0 {
      Money.units(rng.below(2 * trip.price.units))
    } else {
      trip.price
    }
  }

  trip
}

fn expect_nothing_more_to_do(take next: Trip, settlement: Settlement, day: Int) {
  next.settled_on = march(day)
  again = settling.settle(next, effort)
  expect again.moves == []
    and again.ledger.refunds == 0
    and each_share(again.ledger) == each_share(settlement.ledger)
  expect again.ledger == Ledger {
    ..settlement.ledger,
    accounts: again.ledger.accounts,
    refunded: settlement.ledger.refunded + settlement.ledger.refunds,
    refunds: 0,
  }
}

const effort = 1_000_000

// Settles the trip again without its step. Rounding only adds to the shares of places that are
// filled, and all that it adds is left over.
fn expect_only_rounding(trip: Trip, rounded: Settlement) {
  exact = settling.settle(Trip { ..trip, round_surcharge_to: 0.01 }, effort)
  expect rounded == Settlement { ..exact, ledger: rounded.ledger }
  expect rounded.ledger.subsidy == exact.ledger.subsidy
  expect rounded.ledger.deficit == exact.ledger.deficit
  expect rounded.ledger.leftover - exact.ledger.leftover
    == each_share(rounded.ledger).sum() - each_share(exact.ledger).sum()
  for at, account in rounded.ledger.accounts {
    unrounded = exact.ledger.accounts[at]
    expect 0 <= account.share - unrounded.share < trip.round_surcharge_to
    expect account.share <= trip.ceiling and (account.role is not :withdrew or account == unrounded)
  }
}

const steps: List<Step> = [0.07, 0.25, 1, 5, 20]

// It keeps its own record of what was released and paid back, to compare with the trips'.
test "over four rounds nothing is undone or refunded twice, and the money balances" {
  set_time_limit(120s)
  seed = u64(each(0..200))
  var rng = random.new(seed), trip = drawn_first_round(edit rng, seed)
  is_rounded = each(false, true)
  if is_rounded { trip.round_surcharge_to = steps[Int(seed) % steps.size] }
  var gone = Set<Text>(), paid_back = Map<Text, Money>()
  for day in [6, 8, 9, 11] {
    trip.settled_on = march(day)
    settlement = settling.settle(trip, effort) catch e {
      expect day == 6 and e is NoPlace(_) | Mistake(:discounts_above_costs)
      return
    }

    for place in settlement.rooms + settlement.vans {
      expect place.was_released == gone.has(place.name)
      if place.is_released { _ = gone.add(place.name) }
      if gone.has(place.name) { expect place.is_released and place.people.is_empty() }
    }

    ledger = settlement.ledger
    for account in ledger.accounts {
      edit total = paid_back.get_or_insert(account.name, 0)
      expect account.refunded == total and (account.role is not :withdrew or account.due == 0)
      total += account.refund
      expect total <= account.paid
    }

    expect ledger.paid + ledger.due + ledger.subsidy + ledger.deficit
      == ledger.vendor_costs + paid_back.values().sum() + ledger.leftover

    if is_rounded { expect_only_rounding(trip, settlement) }
    trip = json.decode_strict<Trip>(json.encode(next_trip(trip, effort)))
    expect settlement.bill_is_lowest
    for later in [day, day + 2] { expect_nothing_more_to_do(trip, settlement, later) }
    for edit entered in trip.guests {
      if entered.status is :attending and rng.below(4) == 0 { entered.status = :withdrew }
      if edit entered.status is :replaced_by(sent) {
        if sent.status is :attending and rng.below(4) == 0 { sent.status = :withdrew }
      }
    }
  }
}
