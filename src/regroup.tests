import random
import ./drawn { drawn_retreat, feuding_camp, placeable_trip, untidy_retreat }
import ./model
import ./samples { booking, guest, march, replaced_by, trip_with, twenty_rooms }
import ./search/allotment { Allotment, Purpose }
import ./search/cheapest { Priced }
import ./search/effort as efforts { Effort }
import ./settling { default_effort }
import ./trip { Booking, Discount, Guest, Money }

const effort = 1_000_000

// Returns text such as "Ann Bea|released|", with a part for each room or van.
fn layout(trip: Trip, kind: Kind = :room) -> Text {
  regroup(trip, kind, effort).placements
    .map(place => if place.is_released { "released" } else { place.people.join(" ") })
    .join("|")
}

fn half_empty() -> Trip {
  trip_with(
    [booking("Oak", 3), booking("Elm", 3)],
    [
      guest("Ann", "Oak"),
      guest("Bea", "Oak"),
      guest("Cat", "Oak", :withdrew),
      guest("Dot", "Elm"),
      guest("Eve", "Elm", :withdrew),
    ],
  )
}

test "two rooms become one with a single move, until the deadline has passed" {
  trip = Trip { ..half_empty(), settled_on: march(10) }
  expect layout(trip) == "Ann Bea Dot|released"
  expect moves(trip, :room, regroup(trip, :room, effort).placements)
    == [Move { person: "Dot", kind: :room, from: "Elm", to: "Oak" }]
  expect layout(Trip { ..trip, settled_on: march(11) }) == "Ann Bea|Dot"
}

test "a sharing restriction keeps a room that the numbers alone would release" {
  var trip = half_empty()
  if each(true, false) {
    trip.guests[3].shares_with = "men"
  } else {
    trip.keep_apart = [["Dot", "Eve", "Bea", "Bea"]]
  }

  expect layout(trip) == "Ann Bea|Dot"
}

test "a room is kept when releasing it would lose a larger discount" {
  block = Discount { name: "Block", counts: :rooms, minimum: 2, off_once: 200.01 }
  expect layout(Trip { ..half_empty(), discounts: [block] }) == "Ann Bea|Dot"
  expect layout(Trip { ..half_empty(), discounts: [Discount { ..block, off_once: 199.99 }] })
    == "Ann Bea Dot|released"
}

test "a family isn't spread over spare beds" {
  trip = trip_with(
    [booking("Oak", 2, 300), booking("Elm", 2), booking("Ash", 2)],
    [guest("Ann", "Oak"), guest("Bea", "Oak"), guest("Cat", "Elm"), guest("Dot", "Ash")],
  )
  expect layout(trip) == "released|Ann Cat|Bea Dot"
  expect layout(Trip { ..trip, families: [["Ann", "Bea"]] }) == "released|Ann Bea|Cat Dot"
}

test "a family with different labels shares with nobody else" {
  var trip = Trip { ..half_empty(), families: [["Ann", "Bea"]] }
  trip.guests[1].shares_with = "men"
  expect layout(trip) == "Ann Bea|Dot"
}

test "a substitute who can't take over the bed is given another, if there is one" {
  var trip = Trip { ..half_empty(), rooms: [booking("Oak", 4), booking("Elm", 4)] }
  trip.guests.push(guest("Fay", "Oak"))
  trip.guests[2].status = replaced_by("Gus", "men")
  expect layout(trip) == "Ann Bea Dot Fay|Gus"
  trip.guests[4].status = :attending
  expect layout(trip) fails NoPlace { kind: :room, people: ["Gus"] }
}

test "a family that was booked in two rooms is brought together, but keeps its two vans" {
  var trip = Trip { ..half_empty(), families: [["Ann", "Bea", "Dot"]], settled_on: march(11) }
  trip.vans = [booking("Oak", 2), booking("Elm", 2)]
  trip.guests = trip.guests.map(rider => Guest { ..rider, van: rider.room })
  expect layout(trip) == "Ann Bea Dot|released" and layout(trip, :van) == "Ann Bea|Dot"
}

test "vans are shared across labels, and someone who had no seat isn't given one" {
  var trip = Trip { ..half_empty(), vans: [booking("Red", 7), booking("Blue", 7, 250)] }
  trip.guests[0].van = "Red"
  trip.guests[3].van = "Blue"
  trip.guests[3].shares_with = "men"
  expect layout(trip, :van) == "Ann Dot|released"
}

test "an ordinary retreat in which everyone can be placed is never refused" (
  seed: u64,
  kind: Kind,
) {
  set_time_limit(120s)
  expect regroup(placeable_trip(seed), kind, effort) succeeds
}

test "an ordinary retreat is placed though some guests, or all, are entered in a released booking" {
  set_time_limit(120s)
  (seed, kind) = (u64(each(0..100)), each(Kind.all))
  var rng = random.new(seed), trip = placeable_trip(seed)
  gone = Booking { ..booking("Gone", 120), released_on: march(1) }
  trip.rooms.insert(0, gone)
  trip.vans.insert(0, gone)
  odds = rng.between(1, 4)
  for family in trip.families {
    if rng.below(odds) > 0 { continue }
    for edit entered in trip.guests {
      if family.has(entered.name) { entered = Guest { ..entered, room: "Gone", van: "Gone" } }
    }
  }

  expect regroup(trip, kind, effort) succeeds
}

// Most camps need far less than the default effort, so starting low keeps this quick.
test "a camp of families that can be placed is, though dozens of pairs are kept apart" {
  set_time_limit(120s)
  trip = feuding_camp(u64(each(0..500)), most_pairs: 90)
  expect [3000, 300, 30, 1].any(divisor => is_placed(trip, default_effort / divisor))
}

fn is_placed(trip: Trip, given: Size) -> Bool {
  _ = regroup(trip, :room, given) catch GaveUp(_) { return false }
  true
}

// These counts are the fewest that are known, and a plan that ignores the bookings has more.
test "families that only just fit are still kept near their bookings" {
  set_time_limit(120s)
  (seed, known): (u64, Int) = each((129, 49), (216, 87), (284, 41))
  trip = feuding_camp(seed, most_pairs: 30)
  expect moves(trip, :room, regroup(trip, :room, 10 * effort).placements).size <= known
}

test "however little the effort, a trip in which everyone can be placed isn't called impossible" (
  seed: u64,
  kind: Kind,
  little: u16,
) {
  set_time_limit(120s)
  _ = regroup(placeable_trip(seed), kind, little) catch GaveUp(gave_up) {
    expect gave_up.kind == kind and not gave_up.people.is_empty()
    return
  }
}

// Rearranging a few spaces at a time settles most trips, which would hide a slip in the searches
// that rule plans out. So these tests call those by themselves.
test "some of a retreat's bookings are only called too few when the model agrees" {
  set_time_limit(120s)
  (seed, kind) = (u64(each(0..400)), each(Kind.all))
  trip = untidy_retreat(seed, most_rooms: 12, most_vans: 12)
  puzzle = pose(trip, kind).puzzle

  // Bookings are given up at random, for as long as there are enough places by numbers alone.
  var rng = random.new(seed), is_kept = puzzle.spaces.map(_ => true), kept = List<Int>()
  var spare = puzzle.spaces.sum(space => space.capacity) - trip.travelers(kind).size
  for at in rng.sample(List.filled_by(is_kept.size, space => space), is_kept.size) {
    capacity = puzzle.spaces[at].capacity
    is_kept[at] = capacity > spare
    if is_kept[at] { kept.push(capacity) } else { spare -= capacity }
  }

  can_hold = model.can_hold(trip, kind, kept)
  for purpose in Purpose.all {
    var asked = Allotment.new(puzzle, purpose) else {
      expect not can_hold
      continue
    }

    // It's asked again and again, so that what it remembers from a hurried search is tested too.
    for given in [0, 300, 1000, 3000, 10_000, 100 * effort] {
      if given > effort { asked.grow_patience() }
      var left = Effort(given)
      match asked.place_within(asked.supply_of(is_kept), edit left) {
        :found(_) => expect can_hold
        :impossible => expect not can_hold
        :unknown => expect given < effort
      }
    }
  }
}

test "an allotment never rules out a retreat that's built around a known plan" (
  seed: u64,
  kind: Kind,
) {
  set_time_limit(120s)
  expect allotment.place_everyone(pose(placeable_trip(seed), kind).puzzle, effort / 10)
    is not :impossible
}

test "from a plan that releases nothing, the lowest cost is found, and no other is called that" {
  set_time_limit(120s)
  (trip, kind) = (untidy_retreat(u64(each(0..300)), most_rooms: 12, most_vans: 12), each(Kind.all))
  lowest = model.lowest_cost_by_capacities(trip, kind) else return
  puzzle = pose(trip, kind).puzzle
  :found(spaces) = allotment.place_everyone(puzzle, effort / 10) else panic("the model found a way")
  start = Priced { spaces, cost: puzzle.cost(saved: 0, kept: puzzle.spaces.size) }
  for given in [0, 300, 1000, 3000, 10_000, 30_000, effort] {
    outcome = cheapest.improve(puzzle, start, given)
    cost = outcome.best.cost
    expect if outcome.is_lowest { cost == lowest } else { cost >= lowest and given < effort }
  }
}

test "twenty rooms still cost 10,500.00 where a search remembers only 3 states" {
  trip = twenty_rooms()
  plan = search.find_plan(Puzzle { ..pose(trip, :room).puzzle, memory: 3 }, 10 * effort)
  var cost: Money = 0
  for at, room in trip.rooms {
    if plan.is_kept[at] { cost += room.cost }
  }

  expect cost == 10_500 and plan.is_cheapest
}

test "searches that keep forgetting what they've seen still agree with the model" {
  set_time_limit(120s)
  (trip, kind) = (untidy_retreat(u64(each(0..200))), each(Kind.all))
  puzzle = Puzzle { ..pose(trip, kind).puzzle, memory: each(0, 3) }
  placed = allotment.place_everyone(puzzle, effort)
  lowest = model.lowest_cost_by_capacities(trip, kind) else {
    expect placed is :impossible
    return
  }

  :found(spaces) = placed else panic("the model found a way")
  start = Priced { spaces, cost: puzzle.cost(saved: 0, kept: puzzle.spaces.size) }
  outcome = cheapest.improve(puzzle, start, effort)
  expect outcome.is_lowest
  expect outcome.best.cost == lowest
}

// Its bookings keep the rules, many rooms are empty, and round amounts make plans tie.
fn retreat_with_ties(seed: u64) -> Trip {
  var rng = random.new(~seed), trip = drawn_retreat(seed, rng.between(8, 20))
  gone = trip.rooms.map(room => room.name).filter(_ => rng.below(3) == 0)
  for edit entered in trip.guests {
    if gone.has(entered.room) { entered.status = :withdrew }
  }

  for edit room in trip.rooms { room.deadlines[0].refund = Money.units(5000 * rng.below(3)) }
  trip.discounts = List.filled_by(rng.below(3), _ => Discount {
    name: "Block",
    counts: :rooms,
    minimum: u32(trip.rooms.size - rng.below(5)),
    off_once: Money.units(5000 * rng.below(10)),
  })

  trip
}

// Returns what comes off the bill if none of the empty rooms is released, or one, and so on.
fn savings_from_empty_rooms(trip: Trip, is_used: fn(Str) -> Bool) -> List<Money> {
  refunds = trip.rooms
    .filter(room => not is_used(room.name))
    .map(room => bill.refund_on(trip.settled_on, room.deadlines))
    .sorted()
    .reversed()
  List.filled_by(
    refunds.size + 1,
    count => refunds[..count].sum()
      + bill.discounts_for_keeping(trip, :room, trip.rooms.size - count),
  )
}

test "sound bookings are never refused, and only a saving keeps an empty room or moves anyone" {
  set_time_limit(120s)
  (given, count) = each((0, 1000), (10_000, 400), (effort, 100))
  expect_only_savings(retreat_with_ties(u64(each(0..count))), given)
}

// In these, people move for a saving, and then the empty rooms are only worth releasing together.
test "empty rooms are released after other moves, even with no effort" {
  expect_only_savings(retreat_with_ties(each(9303, 18_413)), 0)
}

fn expect_only_savings(trip: Trip, given: Size) {
  places = regroup(trip, :room, given).placements
  released = places.count(place => place.is_released)
  savings = savings_from_empty_rooms(
    trip,
    name => places.any(place => place.name == name and not place.people.is_empty()),
  )
  expect savings[released + 1..].all(with_more => with_more < savings[released])

  unmoved = savings_from_empty_rooms(
    trip,
    name => trip.travelers(:room).any(traveler => traveler.booked == name),
  )
  expect moves(trip, :room, places) == [] or unmoved.all(saving => saving < savings[released])
}

test "once every deadline has passed, nobody with a sound booking is moved" (
  seed: u64,
  kind: Kind,
) {
  set_time_limit(120s)
  trip = Trip { ..drawn_retreat(seed, most_rooms: 20, most_vans: 20), settled_on: march(11) }
  expect moves(trip, kind, regroup(trip, kind, 10_000).placements) == []
}
