// Settles trips in which a guest has sent a substitute.
import random
import ./drawn { plain_retreat, with_an_extra }
import ./ledger { Ledger, Role }
import ./mistakes { Mistake }
import ./results { each_refund }
import ./rounds
import ./samples { guest, march, replaced_by, rooms_of_two }
import ./settling { Settlement, settle }
import ./trip { Amount, Attendance, Deadline, Discount, Extra, Money, Substitute, Trip }

// C2 sent S, and has been refunded so much. The status is S's.
fn with_s(
  take trip: Trip,
  paid_by_s: Amount = 0,
  refunded: Amount = 0,
  status: Attendance = :attending,
) -> Trip {
  trip.guests[5].refunded = refunded
  trip.guests[5].status = replaced_by("S", paid: paid_by_s, status: status)
  trip
}

fn after_c1_and_s_withdraw(day: Int, paid_by_s: Amount, refunded: Amount = 0) -> Trip {
  var trip = with_s(rooms_of_two(day), paid_by_s, refunded, :withdrew)
  trip.guests[4].status = :withdrew
  trip
}

// The refunds of C1, C2 and S.
fn refunds_in_c(ledger: Ledger) -> List<Money> { copy each_refund(ledger)[4..] }

test "a substitute who withdraws gives up the bed, keeps their account and is refunded" {
  (day, vendor_costs, refund): (Int, Money, Money) = each((9, 400, 100), (15, 500, 50))
  settlement = settle(after_c1_and_s_withdraw(day, paid_by_s: 100, refunded: 100))
  expect settlement.rooms.map(room => room.is_released) == [false, false, true]
  ledger = settlement.ledger
  expect ledger is Ledger { paid: 700, refunded: 100, surcharge: 0, due: 0, leftover: 0, .. }
  expect ledger.vendor_costs == vendor_costs and refunds_in_c(ledger) == [refund, 0, refund]
  expect ledger.accounts[5..].map(account => (account.name, account.role))
    == [("C2", Role.replaced), ("S", Role.withdrew)]
}

test "the next trip dates a substitute's withdrawal, and they aren't refunded twice" {
  var next = rounds.next_trip(after_c1_and_s_withdraw(day: 15, paid_by_s: 100, refunded: 100))
  recorded = replaced_by("S", paid: 100, refunded: 50, status: :withdrew_on(march(15)))
  expect next.guests[5] == guest("C2", "C", recorded, refunded: 100)
  next.settled_on = march(20)
  expect settle(next).ledger is Ledger { vendor_costs: 500, refunds: 0, due: 0, .. }
}

test "the place's loss comes first from the substitute's money, and then from the guest's" {
  (paid_by_s, to_c2, to_s): (Amount, Money, Money) = each((0, 50, 0), (30, 80, 0), (70, 100, 20))
  ledger = settle(after_c1_and_s_withdraw(day: 15, paid_by_s)).ledger
  expect refunds_in_c(ledger) == [50, to_c2, to_s] and ledger.due == 0
}

test "a substitute's withdrawal counts for extras as of its day, and against a discount" {
  booked = rooms_of_two(day: 20, price: 118)
  var trip = with_s(booked, paid_by_s: 118, refunded: 118, status: :withdrew_on(march(9)))
  deadlines: List<Deadline> = [Deadline { by: march(10), refund: 20 }]
  trip.extras = [Extra { name: "Meals", per: :guest, cost: 20, deadlines }]
  trip.discounts = [Discount { name: "Group", counts: :guests, minimum: 6, off_once: 12 }]
  settlement = settle(trip)
  expect settlement.bill[4].now == 0 and refunds_in_c(settlement.ledger) == [0, 0, 8]
  expect settlement.ledger is Ledger { vendor_costs: 700, surcharge: 0, .. }
}

test "a substitute's withdrawal can't be dated after the settlement" {
  trip = with_s(rooms_of_two(day: 9), status: :withdrew_on(march(10)))
  expect settle(trip) fails Mistake.withdrew_after_settling("S")
  expect settle(Trip { ..trip, settled_on: march(10) }) succeeds
}

test "a substitute is only kept apart from someone if their own name is listed" {
  (listed, moves): (Text, Int) = each(("C2", 0), ("S", 2))
  settlement =
    settle(Trip { ..with_s(rooms_of_two(), paid_by_s: 100), keep_apart: [["C1", listed]] })
  expect settlement.moves.size == moves and settlement.ledger.vendor_costs == 600
  expect refunds_in_c(settlement.ledger) == [0, 100, 0]
}

fn amount_up_to(edit rng: random.Rng, most: Money) -> Amount {
  Money.units(rng.between(0, most.units))
}

// A retreat whose price is near its costs. Withdrawals are in this round or an earlier one.
fn drawn_trip(edit rng: random.Rng, seed: u64) -> Trip {
  var trip = with_an_extra(plain_retreat(seed, most: 4), seed)
  minimum = u32(rng.below(trip.guests.size))
  trip.discounts = [Discount { name: "Group", counts: :guests, minimum, off_each: 5 }]
  costs = (trip.rooms + trip.vans).sum(booked => booked.cost)
  trip.price = (costs * rng.between(7, 14)).div(10 * trip.guests.size, :up)
  trip.ceiling = trip.price + 20
  for edit entered in trip.guests {
    entered.paid = amount_up_to(edit rng, trip.price * 2)
    if entered.status is :withdrew and rng.below(2) == 0 {
      entered.status = :withdrew_on(march(rng.between(6, 8)))
      entered.refunded = amount_up_to(edit rng, entered.paid)
    }
  }

  trip
}

// Each guest who withdrew is made into one who sent a substitute, who withdrew on that day. What
// was paid and refunded is split between the two.
test "a place whose substitute withdrew is settled as one guest who withdrew" (seed: u64) {
  set_time_limit(120s)
  var rng = random.new(seed)
  alone = drawn_trip(edit rng, seed)
  var split = copy alone
  for edit entered in split.guests {
    status: Attendance = match entered.status {
      :withdrew => :withdrew
      :withdrew_on(date) => :withdrew_on(date)
      else => continue
    }

    refunded = amount_up_to(edit rng, entered.refunded)
    paid: Amount = refunded + amount_up_to(edit rng, entered.paid - entered.refunded)
    sent = Substitute { name: "For {entered.name}", shares_with: "men", paid, refunded, status }
    entered.status = :replaced_by(sent)
    entered.paid -= paid
    entered.refunded -= refunded
  }

  (expected, settlement) = (settle(alone, 10_000), settle(split, 10_000))
  expect settlement == Settlement { ..expected, ledger: settlement.ledger }
  expect settlement.ledger == Ledger { ..expected.ledger, accounts: settlement.ledger.accounts }
  var accounts = settlement.ledger.accounts.reversed()
  for whole in expected.ledger.accounts {
    own = accounts.pop() else panic("each guest has an account")
    if whole.role is :attending {
      expect own == whole
    } else {
      sent = accounts.pop() else panic("so does each substitute")
      expect sent.share == min(whole.share, sent.paid - sent.refunded)
      expect own.share == whole.share - sent.share and own.due == 0 and sent.due == 0
    }
  }
}

test "a substitute who has paid the price bears the surcharge, and below it the guest's money does" {
  (paid_by_s, to_c2, to_s, due_from_s): (Amount, Money, Money, Money) =
    each((100, 100, 0, 5), (102, 100, 0, 3), (110, 100, 5, 0), (99, 94, 0, 0))
  var trip = Trip { ..with_s(rooms_of_two(), paid_by_s), round_surcharge_to: 5 }
  trip.extras = [Extra { name: "Speaker", per: :trip, cost: 19 }]
  ledger = settle(trip).ledger
  expect ledger is Ledger { surcharge: 5, leftover: 11, .. }
  expect refunds_in_c(ledger) == [0, to_c2, to_s] and ledger.accounts[6].due == due_from_s
}

test "a surcharge that falls goes back to the substitute, unless they've paid less than the price" {
  (paid_by_s, refunded, to_c2, to_s): (Amount, Amount, Money, Money) =
    each((105, 100, 0, 5), (5, 0, 5, 0))
  expect refunds_in_c(settle(with_s(rooms_of_two(), paid_by_s, refunded)).ledger)
    == [0, to_c2, to_s]
}
