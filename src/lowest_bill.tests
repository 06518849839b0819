// Compares the bill of drawn retreats with the lowest that a slow, plain model can find.
import ./drawn { drawn_retreat, in_another_order }
import ./model { lowest_bill }
import ./retreat { settle }

const effort = 1_000_000

test "an ordinary retreat gets the lowest bill, in whatever order it's entered" (seed: u64) {
  set_time_limit(120s)
  trip = drawn_retreat(seed)
  lowest = lowest_bill(trip)
  for entered in [trip, in_another_order(trip, seed)] {
    settlement = settle(entered, effort)
    expect settlement.ledger.vendor_costs == lowest and settlement.bill_is_lowest
  }
}

// These are too large for the model.
test "with up to 20 rooms and 20 vans, the bill is known to be the lowest, and is the same in any order" (
  seed: u64,
) {
  set_time_limit(120s)
  trip = drawn_retreat(seed, most_rooms: 20, most_vans: 20)
  (settlement, shuffled) = (settle(trip, effort), settle(in_another_order(trip, seed), effort))
  expect settlement.bill_is_lowest and shuffled.bill_is_lowest
  expect settlement.ledger.vendor_costs == shuffled.ledger.vendor_costs
  expect settlement.ledger.refunds == shuffled.ledger.refunds
}

test "however little the effort, a bill is only called the lowest when it is" (seed: u64) {
  set_time_limit(120s)
  trip = drawn_retreat(seed)
  lowest = lowest_bill(trip)
  for little in [0, 30, 100, 300, 1000, 3000, 10_000, 30_000] {
    settlement = settle(trip, little)
    expect settlement.ledger.vendor_costs == lowest or not settlement.bill_is_lowest
  }
}
