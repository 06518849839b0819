// Settles trips whose discounts are worth more than the costs that they apply to.
import random
import ./drawn {
  drawn_retreat, plain_retreat, with_an_extra, with_earlier_rounds, with_large_discounts,
}
import ./mistakes { Mistake }
import ./model
import ./results { each_refund, released_in }
import ./samples { booking, rooms_of_two }
import ./settling { settle }
import ./trip { Amount, Counted, Discount, Extra, Guest, Kind, Money, Trip }

// `withdrew` says how many of each room's two guests do.
fn after_withdrawals(take trip: Trip, withdrew: [Int]) -> Trip {
  for room, gone in withdrew {
    for bed in 0..gone { trip.guests[2 * room + bed].status = :withdrew }
  }

  trip
}

fn off(off_once: Amount, counts: Counted, minimum: u32 = 1) -> Discount {
  Discount { name: "Voucher", counts, minimum, off_once }
}

// `discounts` has each one's line, as booked and now.
data Summary {
  released: List<Text>,
  moves: Int = 0,
  discounts: List<(Money, Money)>,
  vendor_costs: Money,
  refunds: List<Money>,
  leftover: Money,
}

fn summary(trip: Trip) -> Summary {
  settlement = settle(trip)
  expect settlement.bill_is_lowest
  expect settlement.ledger.surcharge == 0 and settlement.ledger.deficit == 0
  Summary {
    released: released_in(settlement),
    moves: settlement.moves.size,
    discounts: settlement.bill
      .filter(line => line.item is :discount)
      .map(line => (line.as_booked, line.now)),
    vendor_costs: settlement.ledger.vendor_costs,
    refunds: each_refund(settlement.ledger).filter(refund => refund > 0),
    leftover: settlement.ledger.leftover,
  }
}

fn two_rooms_and_speaker(withdrew: [Int], discounts: [Discount]) -> Trip {
  booked = rooms_of_two(price: 75, ceiling: 85, room_cost: 225, names: "A B")
  Trip {
    ..after_withdrawals(booked, withdrew),
    discounts: copy discounts,
    extras: [Extra { name: "Speaker", per: :trip, cost: 100 }],
  }
}

test "no empty room is kept to take a discount on rooms off the speaker's fee" {
  expect summary(two_rooms_and_speaker([2, 2], [off(250, :rooms)])) == Summary {
    released: ["A", "B"],
    discounts: [(-250, 0)],
    vendor_costs: 100,
    refunds: [50, 50, 50, 50],
    leftover: 0,
  }
}

test "a discount on rooms takes off no more than the room that's left costs" {
  expect summary(two_rooms_and_speaker([0, 2], [off(250, :rooms)])) == Summary {
    released: ["B"],
    discounts: [(-250, -225)],
    vendor_costs: 100,
    refunds: [75, 75],
    leftover: 50,
  }
}

test "nobody changes vans when a discount already pays for both" {
  var trip = after_withdrawals(rooms_of_two(names: "A B"), [1, 1])
  trip.discounts = [off(250, :vans)]
  for edit room in trip.rooms { room.deadlines.clear() }
  trip.vans = [booking("Van A", 2, 100), booking("Van B", 2, 100)]
  for edit rider in trip.guests { rider.van = "Van {rider.room}" }
  expect summary(trip) == Summary {
    released: [],
    discounts: [(-200, -200)],
    vendor_costs: 400,
    refunds: [],
    leftover: 0,
  }
}

fn at_half_price(withdrew: [Int], discounts: [Discount]) -> Trip {
  booked = rooms_of_two(price: 50, ceiling: 60)
  Trip { ..after_withdrawals(booked, withdrew), discounts: copy discounts }
}

test "vouchers that outgrow the bill stop it at zero, and those who withdrew are refunded" {
  (vouchers, discounts): (List<Amount>, List<(Money, Money)>) = each(
    ([300], [(-300, -200)]),
    ([120, 180], [(-120, -120), (-180, -80)]),
    ([600], [(-600, -200)]),
  )
  expect summary(at_half_price([0, 2, 2], vouchers.map(amount => off(amount, :guests))))
    == Summary {
      released: ["B", "C"],
      discounts,
      vendor_costs: 0,
      refunds: [50, 50, 50, 50],
      leftover: 100,
    }
}

test "a voucher that's above all the costs as booked is a slip in entry" {
  expect settle(
    at_half_price([0, 2, 2], [off(600.01, :guests)])
  ) fails Mistake.discounts_above_costs
}

test "when everyone withdraws, a voucher with no minimum takes nothing off" {
  expect summary(at_half_price([2, 2, 2], [off(300, :guests, minimum: 0)])) == Summary {
    released: ["A", "B", "C"],
    discounts: [(-300, 0)],
    vendor_costs: 0,
    refunds: [50, 50, 50, 50, 50, 50],
    leftover: 0,
  }
}

test "someone only moves if the voucher doesn't already pay for both rooms" {
  (voucher, moves): (Amount, Int) = each((400, 0), (399.99, 1), (300, 1))
  found = summary(at_half_price([1, 1, 2], [off(voucher, :guests)]))
  expect found.moves == moves and found.released.size == 1 + moves and found.released.has("C")
  expect found.vendor_costs == 0 and found.refunds == [50, 50, 50, 50] and found.leftover == 100
}

test "a discount on guests gets what the one on rooms leaves, though it's entered first" {
  expect summary(two_rooms_and_speaker([0, 2], [off(150, :guests), off(250, :rooms)])) == Summary {
    released: ["B"],
    discounts: [(-150, -100), (-250, -225)],
    vendor_costs: 0,
    refunds: [75, 75],
    leftover: 150,
  }
}

test "however large the discounts on rooms and vans, the bill is the model's lowest" (seed: u64) {
  set_time_limit(120s)
  trip = Trip {
    ..with_large_discounts(drawn_retreat(seed), seed, [:rooms, :vans]),
    extras: [Extra { name: "Hall", per: :trip, cost: 100_000 }],
  }

  settlement = settle(trip, 1_000_000)
  expect settlement.ledger.vendor_costs == model.lowest_bill(trip)
  expect settlement.bill_is_lowest
}

fn is_refused(trip: Trip) -> Bool {
  _ = settle(trip, 0) catch Mistake.discounts_above_costs { return true }
  false
}

test "a trip that's accepted as booked gets the model's lowest bill, whoever withdraws" {
  set_time_limit(120s)
  seed = u64(each(0..500))
  trip = with_large_discounts(with_an_extra(drawn_retreat(seed), seed), seed, Counted.all)
  as_booked = Trip { ..trip, guests: trip.guests.map(one => Guest { ..one, status: :attending }) }
  expect is_refused(trip) == is_refused(as_booked)
  if is_refused(trip) { return }

  lowest = model.lowest_bill(trip)
  for given in [0, 300, 3000, 1_000_000] {
    settlement = settle(trip, given)
    cost = settlement.ledger.vendor_costs
    expect if settlement.bill_is_lowest {
      cost == lowest
    } else {
      cost >= lowest and cost > 0 and given <= 3000
    }
  }
}

// Returns each way to release some of these bookings.
fn subsets(names: [Text]) -> List<List<Text>> {
  var found: List<List<Text>> = [[]]
  for name in names { found.append(found.map(others => others + [name])) }
  found
}

test "however little the effort, only a lower bill keeps an empty booking or moves anyone" {
  set_time_limit(120s)
  seed = u64(each(0..1500))
  trip = with_large_discounts(with_an_extra(drawn_retreat(seed), seed), seed, Counted.all)
  if not is_refused(trip) { expect_nothing_needless(trip) }
}

// Each spare booking earns more than it costs, so the rooms and the vans both have a use for what
// the voucher covers, and either could leave the other needing a move.
test "spare rooms and vans are kept for their discounts just as far as the voucher needs them" {
  set_time_limit(120s)
  seed = u64(each(0..300))
  var trip = plain_retreat(seed, most: 4)
  for at in 0..3 {
    trip.rooms.push(booking("Spare room {at}", 1, 10))
    trip.vans.push(booking("Spare van {at}", 1, 10))
  }

  trip.discounts = [Counted.rooms, Counted.vans].map(counts => Discount {
    name: "Block",
    counts,
    minimum: 1,
    off_each: 60,
  })

  trip = with_just_enough_off(trip, seed)
  if not is_refused(trip) { expect_nothing_needless(trip) }
}

fn expect_nothing_needless(trip: Trip) {
  in_use = Kind.all.flat_map(kind => trip.travelers(kind).map(traveler => traveler.booked))
  unused = (trip.rooms + trip.vans).map(booked => booked.name).filter(name => not in_use.has(name))
  unmoved = subsets(unused).map(released => model.bill_without(trip, released)).min()
  for given in [0, 3000, 100_000] {
    settlement = settle(trip, given)
    cost = settlement.ledger.vendor_costs
    expect unmoved is some(least)
      and if settlement.moves == [] { cost == least } else { cost < least }

    empty = (settlement.rooms + settlement.vans).filter(place => place.people.is_empty())
    released = empty.filter(place => place.is_released).map(place => place.name)
    kept = empty.filter(place => not place.is_released).map(place => place.name)
    expect subsets(kept)[1..].all(more => model.bill_without(trip, released + more) > cost)
  }
}

// Adds a voucher that's worth from the lowest bill to the bill with nothing released.
fn with_just_enough_off(trip: Trip, seed: u64) -> Trip {
  var rng = random.new(~seed)
  (low, high) = (model.lowest_bill(trip), model.bill_without(trip, []))
  voucher = off(Money.units(rng.between(low.units, high.units)), :guests, minimum: 0)
  Trip { ..trip, discounts: trip.discounts + [voucher] }
}

test "rooms and vans together reach a bill of zero with the fewest moves, and then keep the fewest" {
  set_time_limit(120s)
  seed = u64(each(0..1000))
  var trip = plain_retreat(seed, most: 6)
  if seed % 2 == 0 {
    trip.discounts = [off(300, :rooms, minimum: 3), off(150, :vans, minimum: 2)]
  }

  trip = with_just_enough_off(trip, seed)
  if is_refused(trip) { return }
  settlement = settle(trip)
  expect model.best_outcome(trip) == model.Outcome {
    bill: settlement.ledger.vendor_costs,
    moves: settlement.moves.size,
    kept: (settlement.rooms + settlement.vans).count(place => not place.is_released),
  }
}

test "after earlier rounds too, large discounts get the lowest bill with the fewest moves" {
  set_time_limit(120s)
  seed = u64(each(0..500))
  var trip = with_earlier_rounds(with_an_extra(plain_retreat(seed, most: 6), seed), seed)
  if Kind.all.any(kind => model.lowest_cost(trip, kind) is none) { return }
  trip = if seed % 2 == 0 {
    with_large_discounts(trip, seed, Counted.all)
  } else {
    with_just_enough_off(trip, seed)
  }

  if is_refused(trip) { return }
  settlement = settle(trip)
  expect settlement.bill_is_lowest
    and model.best_outcome(trip) == model.Outcome {
      bill: settlement.ledger.vendor_costs,
      moves: settlement.moves.size,
      kept: (settlement.rooms + settlement.vans).count(place => not place.is_released),
    }
}
