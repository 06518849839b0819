// Two slow, plain ways to find the lowest bill. They call none of the program's code.
import time
import ./trip { Booking, Deadline, Kind, Money, Trip }

// Someone who needs a place.
data Person { name: Text, shares_with: Text, booked: Text }

fn people(trip: Trip, kind: Kind) -> List<Person> {
  var going = List<Person>()
  for guest in trip.guests {
    booked = if kind is :room { guest.room } else { guest.van else continue }
    match guest.status {
      :attending => going.push(Person { name: guest.name, shares_with: guest.shares_with, booked })
      :replaced_by(sent) if sent.status is :attending =>
        going.push(Person { name: sent.name, shares_with: sent.shares_with, booked })
      :replaced_by(_) | :withdrew | :withdrew_on(_) => {}
    }
  }

  going
}

fn all_bookings(trip: Trip, kind: Kind) -> [Booking] {
  if kind is :room { trip.rooms } else { trip.vans }
}

// The bookings that earlier rounds have left.
fn bookings_of(trip: Trip, kind: Kind) -> List<Booking> {
  all_bookings(trip, kind).filter(booked => booked.released_on is none)
}

fn best_refund(day: time.Date, deadlines: [Deadline]) -> Money {
  deadlines.filter(deadline => deadline.by >= day).map(open => open.refund).max() else 0
}

// In the model, a set of bookings is a number with a bit for each.
fn is_in(set: Int, at: Int) -> Bool { ((set >> at) & 1) == 1 }

// Returns the people who have to stay together, by whom they may share with.
fn households(trip: Trip, kind: Kind) -> Map<Text, List<List<Person>>> {
  var found = Map<Text, List<List<Person>>>()
  together = people(trip, kind).group_by(
    person => (
      trip.families.first_where(family => family.has(person.name))?.first() else person.name,
      if kind is :van { person.booked } else { "" },
    )
  )
  for _, members in together {
    labels = Set.of(members.map(member => member.shares_with))
    sharing = if kind is :van {
      "anyone"
    } else if labels.size == 1 {
      "label {members[0].shares_with}"
    } else {
      "family {members[0].name}"
    }

    found.get_or_insert(sharing, []).push(members)
  }

  found
}

// A room or a van, as it's filled.
data Place { free: Int, people: List<Text> }

// Tries every place for every household. There have to be enough places in all, since a single
// guest who isn't kept apart is left to take any that's free at the end.
fn can_fill(trip: Trip, waiting: [List<Person>], edit places: [Place]) -> Bool {
  [next, ..] = waiting else return true
  avoided = trip.keep_apart.filter(list => next.any(member => list.has(member.name)))
  if next.size == 1 and avoided.is_empty() { return can_fill(trip, waiting[1..], edit places) }

  for at in 0..places.size {
    before = places[at]
    if before.free < next.size or before.people.any(name => avoided.any(list => list.has(name))) {
      continue
    }

    places[at] = Place {
      free: before.free - next.size,
      people: before.people + next.map(member => member.name),
    }

    fits = can_fill(trip, waiting[1..], edit places)
    places[at] = before
    if fits { return true }
  }

  false
}

// Returns whether everyone can be placed in each set of bookings. It tries every way to divide the
// set among those who can't share.
fn sets_that_suffice(trip: Trip, kind: Kind) -> List<Bool> {
  bookings = bookings_of(trip, kind)
  var suffices = List.filled(1 << bookings.size, true)
  for _, sharers in households(trip, kind) {
    waiting = sharers.sorted_by(members => -members.size)
    var with_them = List.filled(suffices.size, false)
    for theirs in 0..suffices.size {
      var places = List<Place>()
      for at, booked in bookings {
        if is_in(theirs, at) { places.push(Place { free: booked.capacity, people: [] }) }
      }

      if waiting.sum(members => members.size) > places.sum(place => place.free) { continue }
      if with_them[theirs] or not can_fill(trip, waiting, edit places) { continue }
      for others in 0..suffices.size {
        if suffices[others] and (others & theirs) == 0 { with_them[others | theirs] = true }
      }
    }

    suffices = with_them
  }

  suffices
}

fn cost_of_keeping(trip: Trip, kind: Kind, kept: Int) -> Money {
  var cost: Money = 0, count = 0
  for at, booked in bookings_of(trip, kind) {
    cost += booked.cost
    if is_in(kept, at) {
      count += 1
    } else {
      cost -= best_refund(trip.settled_on, booked.deadlines)
    }
  }

  for booked in all_bookings(trip, kind) {
    if booked.released_on is some(day) { cost += booked.cost - best_refund(day, booked.deadlines) }
  }

  for discount in trip.discounts {
    if discount.counts.name == "{kind.name}s" and count >= discount.minimum {
      cost -= discount.off_each * count + discount.off_once
    }
  }

  max(cost, 0)
}

// Returns the least that the rooms or the vans can cost, or none if not everyone can be placed.
pub fn lowest_cost(trip: Trip, kind: Kind) -> Money? {
  var costs = List<Money>()
  for kept, suffices in sets_that_suffice(trip, kind) {
    if suffices { costs.push(cost_of_keeping(trip, kind, kept)) }
  }

  try costs.min()
}

pub data Outcome { bill: Money, moves: Int, kept: Int }

pub Outcome is Ordered

// Tries every set of rooms with every set of vans. Anyone may share with anyone, and no booking is
// overfull, so just those whose booking is released have to move.
pub fn best_outcome(trip: Trip) -> Outcome {
  (rooms, vans) = (outcomes(trip, :room), outcomes(trip, :van))
  rooms
      .flat_map(room => vans.map(van => Outcome {
        bill: bill_with(trip, room.bill + van.bill),
        moves: room.moves + van.moves,
        kept: room.kept + van.kept,
      }))
      .min()
    else panic("everything can be kept")
}

fn outcomes(trip: Trip, kind: Kind) -> List<Outcome> {
  (bookings, going) = (bookings_of(trip, kind), people(trip, kind))
  var found = List<Outcome>()
  for set in 0..1 << bookings.size {
    kept =
      List.filled_by(bookings.size, at => at).filter(at => is_in(set, at)).map(at => bookings[at])
    if kept.sum(booked => Int(booked.capacity)) < going.size { continue }
    moves = going.count(person => kept.all(booked => booked.name != person.booked))
    found.push(Outcome { bill: cost_of_keeping(trip, kind, set), moves, kept: kept.size })
  }

  found
}

// Returns the whole bill if just the rooms and vans with these names are released.
pub fn bill_without(trip: Trip, released: [Text]) -> Money {
  bill_with(trip, Kind.all.sum(kind => {
    var kept = 0
    for at, booked in bookings_of(trip, kind) {
      if not released.has(booked.name) { kept += 1 << at }
    }

    cost_of_keeping(trip, kind, kept)
  }))
}

pub fn lowest_bill(trip: Trip) -> Money {
  bill_with(
    trip,
    Kind.all.sum(kind => lowest_cost(trip, kind) else panic("the bookings keep the rules")),
  )
}

// Returns the whole bill, given what the rooms and vans cost after their own discounts.
pub fn bill_with(trip: Trip, bookings: Money) -> Money {
  var withdrawals = List<time.Date>()
  for guest in trip.guests {
    if guest.status is :withdrew { withdrawals.push(trip.settled_on) }
    if guest.status is :withdrew_on(day) { withdrawals.push(day) }
    :replaced_by(sent) = guest.status else continue
    if sent.status is :withdrew { withdrawals.push(trip.settled_on) }
    if sent.status is :withdrew_on(day) { withdrawals.push(day) }
  }

  attending = trip.guests.size - withdrawals.size
  var total = bookings
  for extra in trip.extras {
    latest = best_refund(withdrawals.max() else trip.settled_on, extra.deadlines)
    total += match extra.per {
      :guest =>
        extra.cost * trip.guests.size - withdrawals.sum(day => best_refund(day, extra.deadlines))
      :trip => if attending == 0 { extra.cost - latest } else { extra.cost }
    }
  }

  for discount in trip.discounts {
    if discount.counts is :guests and attending >= discount.minimum {
      total -= discount.off_each * attending + discount.off_once
    }
  }

  max(total, 0)
}

// Gives the same answer as `lowest_cost`, and reaches 20 bookings. It only tries one set for each
// number of bookings of each capacity, and stops at the cheapest that holds everyone.
pub fn lowest_cost_by_capacities(trip: Trip, kind: Kind) -> Money? {
  bookings = bookings_of(trip, kind)
  if not can_hold(trip, kind, bookings.map(booked => Int(booked.capacity))) { return none }

  positions = List.filled_by(bookings.size, at => at)
  var sets: List<Int> = [0]
  for _, alike in positions.group_by(at => bookings[at].capacity) {
    var with_more = copy sets
    for at in alike.sorted_by(one => best_refund(trip.settled_on, bookings[one].deadlines)) {
      for edit set in with_more { set += 1 << at }
      sets.extend(with_more)
    }
  }

  needed = people(trip, kind).size
  var priced = List<(Money, List<Int>)>()
  for set in sets {
    capacities = positions.filter(at => is_in(set, at)).map(at => Int(bookings[at].capacity))
    if capacities.sum() >= needed { priced.push((cost_of_keeping(trip, kind, set), capacities)) }
  }

  priced.sort()
  (try priced.first_where(((_, capacities)) => can_hold(trip, kind, capacities))).0
}

// `lists` are the positions of the lists to keep apart that a household is on.
data Household { size: Int, lists: List<Int> }

// `open` has the free places of each booking that the current sharers are in, and their lists.
data Progress { placed: Int, empty: List<Int>, open: List<(Int, List<Int>)> }

// Says whether bookings of these capacities can hold everyone.
pub fn can_hold(trip: Trip, kind: Kind, capacities: [Int]) -> Bool {
  // After each set of sharers there's a none, at which their bookings are closed.
  var queue = List<Household?>()
  for sharers in households(trip, kind).values().sorted_by(together => together.size) {
    var waiting = sharers.map(members => Household { size: members.size, lists: [] })
    for list, names in trip.keep_apart {
      is_listed = sharers.map(members => members.any(member => names.has(member.name)))
      if is_listed.count(is_on => is_on) < 2 { continue }
      for at, is_on in is_listed {
        if is_on { waiting[at].lists.push(list) }
      }
    }

    for next in waiting.sorted_by(one => (-one.size, -one.lists.size)) { queue.push(next) }
    queue.push(none)
  }

  var seen = Set<Progress>()
  var to_try: List<Progress> = [Progress { placed: 0, empty: capacities.sorted(), open: [] }]
  while to_try.pop() is some(progress) {
    if progress.placed == queue.size { return true }
    free = progress.empty.sum() + progress.open.sum(place => place.0)
    if free < queue[progress.placed..].sum(one => one?.size else 0) or not seen.add(progress) {
      continue
    }

    if queue[progress.placed] is some(next) {
      to_try.append(progress.ways_to_place(next))
    } else {
      to_try.push(Progress { placed: progress.placed + 1, empty: progress.empty, open: [] })
    }
  }

  false
}

fn Progress.ways_to_place(self, next: Household) -> List<Progress> {
  var ways = List<Progress>()
  for at, capacity in @empty {
    if capacity < next.size or @empty[..at].has(capacity) { continue }
    var way = Progress { ..self, placed: @placed + 1 }
    way.leave_open(way.empty.remove(at) - next.size, next.lists)
    ways.push(way)
  }

  for at, (free, lists) in @open {
    if free < next.size or lists.any(list => next.lists.has(list)) { continue }
    var way = Progress { ..self, placed: @placed + 1 }
    way.open.remove(at)
    way.leave_open(free - next.size, lists + next.lists)

    // Single guests who aren't kept apart come last, and any free place will do for them.
    if next.size == 1 and next.lists.is_empty() { return [way] }
    ways.push(way)
  }

  ways
}

fn Progress.leave_open(edit self, free: Int, lists: [Int]) {
  if free > 0 { @open.push((free, lists.sorted())) }
  @open.sort()
}
