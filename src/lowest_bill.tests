// Compares the bill of drawn retreats with the lowest that a slow, plain model can find.
import ./bill
import ./drawn {
  drawn_retreat, family_camp, feuding_camp, hall_cost, in_another_order, many_labels, tiny_retreat,
  untidy_retreat, with_earlier_rounds,
}
import ./model { lowest_bill, lowest_cost, lowest_cost_by_capacities }
import ./placement { Placement, is_allowed }
import ./regroup { GaveUp, NoPlace }
import ./settling { default_effort, settle }
import ./trip { Kind, Money, Trip }

const effort = 1_000_000

test "an ordinary retreat gets the lowest bill, in whatever order it's entered" (seed: u64) {
  set_time_limit(120s)
  trip = drawn_retreat(seed)
  lowest = lowest_bill(trip)
  for entered in [trip, in_another_order(trip, seed)] {
    settlement = settle(entered, effort)
    expect settlement.ledger.vendor_costs == lowest and settlement.bill_is_lowest
  }
}

test "with up to 20 rooms and 20 vans, the bill is known to be the lowest, and is the same in any order" (
  seed: u64,
) {
  set_time_limit(120s)
  trip = drawn_retreat(seed, most_rooms: 20, most_vans: 20)
  (settlement, shuffled) = (settle(trip, effort), settle(in_another_order(trip, seed), effort))
  expect settlement.bill_is_lowest and shuffled.bill_is_lowest
  expect settlement.ledger.vendor_costs == shuffled.ledger.vendor_costs
  expect settlement.ledger.refunds == shuffled.ledger.refunds
}

test "however little the effort, a bill is only called the lowest when it is" (seed: u64) {
  set_time_limit(120s)
  trip = drawn_retreat(seed)
  lowest = lowest_bill(trip)
  for little in [0, 30, 100, 300, 1000, 3000, 10_000, 30_000] {
    settlement = settle(trip, little)
    expect settlement.ledger.vendor_costs == lowest or not settlement.bill_is_lowest
  }
}

// Most camps need far less than the default effort, so starting low keeps this quick.
test "a camp of families in 20 rooms gets a bill that's known to be the lowest, within the default effort" {
  set_time_limit(120s)
  trip = family_camp(u64(each(0..100)), room_count: 20)
  efforts = [100, 25, 10, 3, 1].map(divisor => default_effort / divisor)
  expect efforts.any(given => settle(trip, given).bill_is_lowest)
}

// A quarter of the default leaves a margin for the harder retreats that aren't drawn.
test "many labels in 20 sizes of room get the lowest bill in any order, within a quarter of the default effort" {
  set_time_limit(120s)
  seed = u64(each(0..8))
  trip = many_labels(seed, room_count: 20, largest_family: each(1, 4))
  bills = [trip, in_another_order(trip, seed)].map(entered => {
    quick = settle(entered, default_effort / 100)
    settlement = if quick.bill_is_lowest { quick } else { settle(entered, default_effort / 4) }
    expect settlement.bill_is_lowest
    settlement.ledger.vendor_costs
  })

  expect bills[0] == bills[1]
}

test "many labels in 10 sizes of room get the model's lowest bill" {
  set_time_limit(120s)
  trip = many_labels(u64(each(0..40)), room_count: 10, largest_family: each(1, 4))
  settlement = settle(trip, effort)
  expect settlement.bill_is_lowest
  expect settlement.ledger.vendor_costs == lowest_cost_by_capacities(trip, :room)
}

test "a camp of families in 10 rooms gets the model's lowest bill" (seed: u64) {
  set_time_limit(120s)
  trip = family_camp(seed, room_count: 10)
  settlement = settle(trip, 10 * effort)
  expect settlement.bill_is_lowest
  expect settlement.ledger.vendor_costs == lowest_cost_by_capacities(trip, :room)
}

test "a camp's bill is known to be the lowest, though up to 150 pairs of families are kept apart" {
  set_time_limit(120s)
  trip = feuding_camp(u64(each(0..1000)), most_pairs: 150)
  expect [3000, 300, 30, 5, 1].any(divisor => verdict(trip, default_effort / divisor) is :lowest(_))
}

test "a camp of up to 6 rooms, with many families kept apart, gets the model's lowest bill" {
  set_time_limit(120s)
  trip = feuding_camp(u64(each(0..200)), most_pairs: 20, most_rooms: 6)
  settlement = settle(trip, 10 * effort)
  expect settlement.bill_is_lowest
  expect settlement.ledger.vendor_costs == lowest_cost_by_capacities(trip, :room)
}

type Verdict = lowest(Money) | unsure(Money) | impossible(Kind) | gave_up

fn verdict(trip: Trip, given: Size) -> Verdict {
  settlement = settle(trip, given) catch e {
    match e {
      NoPlace(refusal) => return :impossible(refusal.kind)
      GaveUp(_) => return :gave_up
      else => panic("a drawn retreat has no mistakes")
    }
  }

  cost = settlement.ledger.vendor_costs - hall_cost
  if settlement.bill_is_lowest { :lowest(cost) } else { :unsure(cost) }
}

// `rooms` and `vans` are the least that those can cost, or none if they can't hold everyone. With
// enough effort the verdict is the true one, and with less it's that or says that it isn't sure.
fn expect_true_verdicts(trip: Trip, rooms: Money?, vans: Money?) {
  truth: Verdict = match (rooms, vans) {
    (none, _) => :impossible(:room)
    (_, none) => :impossible(:van)
    (some(for_rooms), some(for_vans)) => :lowest(for_rooms + for_vans)
  }

  expect verdict(trip, effort) == truth
  for little in [0, 100, 1000, 3000, 10_000, 30_000] {
    hurried = verdict(trip, little)
    match hurried {
      :unsure(cost) => expect truth is :lowest(lowest) and lowest <= cost
      :lowest(_) | :impossible(_) => expect hurried == truth
      :gave_up => {}
    }
  }
}

test "an untidy retreat is only called impossible, or its bill the lowest, when the model agrees" (
  seed: u64,
) {
  set_time_limit(120s)
  trip = untidy_retreat(seed)
  expect_true_verdicts(trip, lowest_cost(trip, :room), lowest_cost(trip, :van))
}

test "after earlier rounds, the verdict is the model's for the bookings that are left" {
  set_time_limit(120s)
  seed = u64(each(0..300))
  trip = with_earlier_rounds(untidy_retreat(seed), seed)
  expect_true_verdicts(trip, lowest_cost(trip, :room), lowest_cost(trip, :van))
}

test "after earlier rounds, the verdict on 20 rooms and up to 20 vans is still the model's" {
  set_time_limit(120s)
  seed = u64(each(0..30))
  trip = with_earlier_rounds(untidy_retreat(seed, most_rooms: 20, most_vans: 20), seed)
  expect_true_verdicts(
    trip,
    lowest_cost_by_capacities(trip, :room),
    lowest_cost_by_capacities(trip, :van),
  )
}

test "the two models agree" (seed: u64, kind: Kind) {
  set_time_limit(120s)
  trip = untidy_retreat(seed)
  expect lowest_cost_by_capacities(trip, kind) == lowest_cost(trip, kind)
}

test "with 9 to 20 rooms and up to 20 vans, the verdict is still the model's" {
  set_time_limit(120s)
  most = each(12, 16, 20)
  trip = untidy_retreat(u64(each(0..40)), most, most)
  expect_true_verdicts(
    trip,
    lowest_cost_by_capacities(trip, :room),
    lowest_cost_by_capacities(trip, :van),
  )
}

test "untidy retreats are often impossible, and more often not" {
  set_time_limit(120s)
  verdicts = List.filled_by(100, seed => verdict(untidy_retreat(u64(seed)), 30_000))
  expect verdicts.count(found => found is :lowest(_)) >= 50
  for kind in Kind.all {
    expect verdicts.count(found => found == :impossible(kind)) >= 5
  }
}

test "after earlier rounds too, they're often impossible and often not" {
  set_time_limit(120s)
  verdicts = List.filled_by(
    100,
    seed => verdict(with_earlier_rounds(untidy_retreat(u64(seed)), u64(seed)), 30_000),
  )
  expect verdicts.count(found => found is :lowest(_)) >= 30
  expect verdicts.count(found => found is :impossible(_)) >= 10
}

fn shares(trip: Trip) -> List<(Text, Money)>? {
  settlement = settle(trip, effort) catch NoPlace(_) { return none }
  settlement.ledger.accounts.map(account => (account.name, account.share)).sorted()
}

test "the order of entry changes nobody's share" (seed: u64) {
  set_time_limit(120s)
  var trip = untidy_retreat(seed)

  // At a price that just covers the bookings, any change in the bill shows in the shares.
  trip.price =
    (hall_cost + (trip.rooms + trip.vans).sum(booked => booked.cost)).div(trip.guests.size, :up)
  trip.ceiling = trip.price * 2
  expect shares(trip) == shares(in_another_order(trip, seed))
}

// Tries every place for every person, and every choice of what to release. It knows nothing of
// families, labels or deadlines, and leaves those to the check and the bill, which are proved.
fn lowest_cost_of_any_plan(trip: Trip, kind: Kind) -> Money? {
  (bookings, travelers) = (trip.bookings(kind), trip.travelers(kind))
  var costs = List<Money>()
  for placing in 0..bookings.size.pow(travelers.size) {
    var places =
      bookings.map(booked => Placement { name: booked.name, is_released: false, people: [] })
    for at, traveler in travelers {
      places[placing / bookings.size.pow(at) % bookings.size].people.push(traveler.name)
    }

    for releasing in 0..1 << places.size {
      for at in 0..places.size { places[at].is_released = ((releasing >> at) & 1) == 1 }
      if not is_allowed(trip, kind, places) { continue }
      var cost =
        -bill.discounts_for_keeping(trip, kind, places.count(place => not place.is_released))
      for at, booked in bookings {
        cost += booked.cost
        if places[at].is_released { cost -= bill.refund_on(trip.settled_on, booked.deadlines) }
      }

      costs.push(max(cost, 0))
    }
  }

  try costs.min()
}

test "on a tiny retreat, the verdict and the model agree with trying every plan" {
  set_time_limit(120s)
  trip = tiny_retreat(u64(each(0..500)))
  (rooms, vans) = (lowest_cost_of_any_plan(trip, :room), lowest_cost_of_any_plan(trip, :van))
  expect rooms == lowest_cost(trip, :room) and vans == lowest_cost(trip, :van)
  expect_true_verdicts(trip, rooms, vans)
}
