import ./results { each_due, each_refund }
import ./samples { guest, march, replaced_by, trip_with }
import ./trip { Amount, Status }

// Three guests attend and two withdrew. The price is 100.00, and the ceiling 120.00.
fn two_dropouts() -> Trip {
  trip_with(
    [],
    [
      guest("Ann", "Oak"),
      guest("Bea", "Oak"),
      guest("Cat", "Oak"),
      guest("Dot", "Oak", :withdrew),
      guest("Eve", "Oak", :withdrew),
    ],
  )
}

test "those who withdrew share what was saved, and the odd cent is left over" {
  ledger = share_out(two_dropouts(), vendor_costs: 379.99, saved: 120.01)
  expect each_refund(ledger) == [0, 0, 0, 60, 60]
  expect ledger is Ledger { surcharge: 0, due: 0, subsidy: 0, deficit: 0, leftover: 0.01, .. }
}

test "a surplus goes to refunds before it's left over" {
  expect each_refund(share_out(two_dropouts(), vendor_costs: 450, saved: 0)) == [0, 0, 0, 25, 25]
  ledger = share_out(two_dropouts(), vendor_costs: 270, saved: 0)
  expect each_refund(ledger) == [0, 0, 0, 100, 100] and ledger.leftover == 30
}

test "a lost discount falls on a surcharge, then the hardship fund, and then is a deficit" {
  trip = Trip { ..two_dropouts(), hardship_fund: 25 }
  (lost, surcharge, subsidy, deficit, leftover): (Money, Money, Money, Money, Money) = each(
    (10, 3.34, 0, 0, 0.02),
    (60, 20, 0, 0, 0),
    (60.01, 20, 0.01, 0, 0),
    (85, 20, 25, 0, 0),
    (85.01, 20, 25, 0.01, 0),
  )
  ledger = share_out(trip, vendor_costs: 500 + lost, saved: -lost)
  expect each_due(ledger) == [surcharge, surcharge, surcharge, 0, 0] and ledger.refunds == 0
  expect (ledger.subsidy, ledger.deficit, ledger.leftover) == (subsidy, deficit, leftover)
}

test "someone who withdrew after a deposit isn't chased, and doesn't cost another their savings" {
  var trip = two_dropouts()
  trip.guests[4].paid = 10
  ledger = share_out(trip, vendor_costs: 380, saved: 120)
  expect each_refund(ledger) == [0, 0, 0, 60, 0] and each_due(ledger) == [10, 10, 10, 0, 0]
}

test "an unpaid balance is due and an overpayment is refunded, with no surcharge" {
  trip = trip_with([], [guest("Ann", "Oak", paid: 40), guest("Bea", "Oak", paid: 130)])
  ledger = share_out(trip, vendor_costs: 200, saved: 0)
  expect each_due(ledger) == [60, 0] and each_refund(ledger) == [0, 30] and ledger.surcharge == 0
}

test "a guest who sends a substitute is refunded as far as the substitute has paid" {
  (paid, substitute_paid, refunds, dues): (Amount, Amount, List<Money>, List<Money>) = each(
    (100, 0, [0, 0], [0, 0]),
    (100, 30, [30, 0], [0, 0]),
    (100, 110, [100, 10], [0, 0]),
    (25, 0, [0, 0], [0, 75]),
  )
  trip = trip_with([], [guest("Ann", "Oak", replaced_by("Bea", paid: substitute_paid), paid: paid)])
  ledger = share_out(trip, vendor_costs: 100, saved: 0)
  expect each_refund(ledger) == refunds and each_due(ledger) == dues
}

test "what was already refunded isn't refunded again, or asked for from someone who withdrew" {
  var trip = two_dropouts()
  trip.guests[0] = guest("Ann", "Oak", paid: 130, refunded: 30)
  trip.guests[3].refunded = 25
  trip.guests[4].refunded = 70
  ledger = share_out(trip, vendor_costs: 380, saved: 120)
  expect each_refund(ledger) == [0, 0, 0, 35, 0] and each_due(ledger) == [3.34, 3.34, 3.34, 0, 0]
  expect ledger is Ledger { paid: 530, refunded: 125, refunds: 35, leftover: 0.02, .. }
}

test "those from earlier rounds keep what they've had, and the others share what's left" {
  var trip = two_dropouts()
  trip.guests[2].status = :withdrew
  for at, refunded in [Amount(90), 30] {
    trip.guests[3 + at].status = :withdrew_on(march(1))
    trip.guests[3 + at].refunded = refunded
  }

  // With 130.00 saved, Eve has had less than a third, but more than half of what Dot leaves.
  (saved, refunds): (Money, List<Money>) = each(
    (300, [100, 10, 70]),
    (270, [90, 0, 60]),
    (200.01, [55, 0, 25]),
    (130, [10, 0, 0]),
    (100, [0, 0, 0]),
    (-5, [0, 0, 0]),
  )
  ledger = share_out(trip, vendor_costs: 500 - saved, saved)
  expect each_refund(ledger)[2..] == refunds and each_due(ledger)[2..] == [0, 0, 0]
}

test "a place is paid for by what the trip still holds of the guest's and the substitute's" {
  (refunded, substitute_refunded, refunds, dues): (Amount, Amount, List<Money>, List<Money>) = each(
    (60, 0, [40, 10], [0, 0]),
    (100, 10, [0, 0], [0, 0]),
    (0, 80, [30, 0], [0, 0]),
    (100, 80, [0, 0], [0, 70]),
  )
  sent = replaced_by("Bea", paid: 110, refunded: substitute_refunded)
  ledger = share_out(
    trip_with([], [guest("Ann", "Oak", sent, refunded: refunded)]),
    vendor_costs: 100,
    saved: 0,
  )
  expect each_refund(ledger) == refunds and each_due(ledger) == dues
}

test "with nobody left to surcharge, the fund and the deficit take the rest" {
  trip = Trip { ..trip_with([], [guest("Ann", "Oak", :withdrew)]), hardship_fund: 30 }
  expect share_out(trip, vendor_costs: 150, saved: 0)
    is Ledger { surcharge: 0, refunds: 0, subsidy: 30, deficit: 20, .. }
  expect share_out(trip_with([], []), vendor_costs: 5, saved: 0).deficit == 5
}

type BillInCents = Int where 0 <= it <= 2000
type StepInCents = Int where 1 <= it <= 100

// Tries every loss and every surcharge, a cent at a time, and then goes on to a whole step.
test "the loss and the surcharge are the smallest that cover the bill" (
  payments: List<(u8, Bool)>,
  price: u8,
  headroom: u8,
  vendor_costs: BillInCents,
  saved: i8,
  drawn_step: StepInCents,
) {
  step = each(1, drawn_step)
  guests = payments.map(
    ((paid, has_left)) => guest(
      "Ann",
      "Oak",
      if has_left { :withdrew } else { :attending },
      paid: Money.units(paid),
    )
  )
  trip = Trip {
    ..trip_with([], guests),
    price: Money.units(price),
    ceiling: Money.units(Int(price) + headroom),
    round_surcharge_to: Money.units(step),
  }

  left = payments.filter(payment => payment.1).map(payment => Int(payment.0))
  attending = payments.size - left.size

  var loss = 0, surcharge = 0
  while attending * price + left.sum(paid => min(paid, loss)) < vendor_costs
      and loss < price
      and (price - loss - 1) * left.size > saved - left.size {
    loss += 1
  }

  losses = left.map(paid => min(paid, loss))
  while attending > 0
      and attending * (price + surcharge) + losses.sum() < vendor_costs
      and surcharge < headroom {
    surcharge += 1
  }

  while surcharge % step != 0 and surcharge < headroom { surcharge += 1 }

  ledger = share_out(trip, Money.units(vendor_costs), Money.units(saved))
  expect ledger.surcharge.units == surcharge
  expect ledger.accounts
      .filter(account => account.role is :withdrew)
      .map(account => account.share.units)
    == losses
}

// Shares out the savings as the owner words it. `had` is none for a withdrawal in this round.
fn part_by_setting_aside(had: [Int?], saved: Int) -> Int {
  if had.is_empty() or saved <= 0 { return 0 }
  part = saved / had.size
  at = had.find_where(one => one is some(amount) and amount > part) else return part
  part_by_setting_aside(had[..at] + had[at + 1..], saved - (had[at] else 0))
}

// The bill is so high that the trip needs all that it may keep.
test "the equal part is what setting aside those who've had more, one at a time, leaves" (
  payments: List<(u8, u8?)>,
  price: u8,
  saved: BillInCents,
) {
  var trip = Trip { ..trip_with([], []), price: Money.units(price) }
  for (held, refunded) in payments {
    status: Status = if refunded is none { :withdrew } else { :withdrew_on(march(1)) }
    back = Money.units(refunded else 0)
    trip.guests.push(guest("Ann", "Oak", status, paid: Money.units(held) + back, refunded: back))
  }

  had = payments.map(((held, refunded)) => refunded.map(_ => Int(price) - held))
  loss = max(price - part_by_setting_aside(had, saved), 0)
  ledger = share_out(trip, vendor_costs: 1_000_000, saved: Money.units(saved))
  expect ledger.accounts.map(account => account.share.units)
    == payments.map(((held, _)) => min(Int(held), loss))
}
