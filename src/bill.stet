// Works out what the vendors charge, as the trip was booked and as it now stands.
import time
import ./trip {
  Amount, Booking, Counted, Deadline, Discount, Extra, Guest, Kind, Money, Trip, refunds_at_most,
}

// A discount's amounts are negative.
pub data Line { item: Item, name: Text, as_booked: Money, now: Money }

pub type Item = room | van | extra | discount

// The bill's two sets of amounts.
pub type Column = as_booked | now

fn Line.amount(self, column: Column) -> Money {
  if column is :as_booked { @as_booked } else { @now }
}

// What's left of the bookings. Each list says whether the booking at that position is released.
pub data Remaining { released_rooms: List<Bool>, released_vans: List<Bool> }

// Returns what a vendor gives back for a cancellation on the date.
pub fn refund_on(date: time.Date, deadlines: [Deadline]) -> Amount {
  // It's the best of the deadlines that haven't passed, and nothing if they all have.
  claim result == 0
    or any deadline in deadlines { date <= deadline.by and deadline.refund == result }
  claim every deadline in deadlines { deadline.by < date or deadline.refund <= result }

  var best: Amount = 0
  for deadline in deadlines {
    if date <= deadline.by { best = max(best, deadline.refund) }
  }

  best
}

// Returns a discount's face value when the trip has `count` of what it counts.
pub fn amount_off(discount: Discount, count: Size) -> Money {
  claim result == earned(discount, count)

  if count < discount.minimum { 0 } else { discount.off_each * count + discount.off_once }
}

// Returns the face value of the discounts for keeping this many rooms, or this many vans.
pub fn discounts_for_keeping(trip: Trip, kind: Kind, count: Size) -> Money {
  claim result == earned_by_keeping(trip, kind, count)

  counted: Counted = match kind {
    :room => :rooms
    :van => :vans
  }

  face_value(trip.discounts, counted, count)
}

fn face_value(discounts: [Discount], counted: Counted, count: Size) -> Money {
  claim result == earned_by(discounts, counted, count)

  discounts.sum(discount => if discount.counts == counted {
    amount_off(discount, count)
  } else {
    0
  })
}

// Returns what the rooms or the vans cost, before any discount, if this round releases none.
pub fn cost_of_keeping_all(trip: Trip, kind: Kind) -> Money {
  trip.bookings(kind).sum(booking => cost_now(booking, booking.was_released(), trip.settled_on))
}

// Returns how much the rooms and vans may cost, after their own discounts, with the bill still at
// zero. It's negative if the discounts on guests don't even pay for the extras.
pub fn covered_by_guest_discounts(trip: Trip) -> Money {
  attending = trip.guests.count(guest => not guest.has_withdrawn())
  face_value(trip.discounts, :guests, attending)
    - trip.extras.sum(extra => extra_line(trip, extra).now)
}

// There's a line for everything that was booked, at the vendor's terms for what's left of the trip.
pub spec fn is_itemized(lines: [Line], trip: Trip, remaining: Remaining) -> Bool {
  first_discount = trip.rooms.size + trip.vans.size + trip.extras.size
  lines.size == first_discount + trip.discounts.size
    and lists_the_costs(lines[..first_discount], trip, remaining)
    and every at in 0..trip.discounts.size {
      lines[first_discount + at].is_for_discount(at, lines[..first_discount], trip, remaining)
    }
}

spec fn lists_the_costs(lines: [Line], trip: Trip, remaining: Remaining) -> Bool {
  first_van = trip.rooms.size
  first_extra = first_van + trip.vans.size
  lines.size == first_extra + trip.extras.size
    and remaining.released_rooms.size == trip.rooms.size
    and remaining.released_vans.size == trip.vans.size
    and (every at, room in trip.rooms {
      lines[at].is_for_booking(:room, room, remaining.released_rooms[at], trip)
    })
    and (every at, van in trip.vans {
      lines[first_van + at].is_for_booking(:van, van, remaining.released_vans[at], trip)
    })
    and every at, extra in trip.extras { lines[first_extra + at].is_for_extra(extra, trip) }
}

spec fn Line.is_for_booking(
  self,
  item: Item,
  booking: Booking,
  is_released: Bool,
  trip: Trip,
) -> Bool {
  @item == item
    and @name == booking.name
    and @as_booked == booking.cost
    and @as_booked - @now
      == if is_released {
        refund_on(booking.released_on else trip.settled_on, booking.deadlines)
      } else {
        0
      }
}

spec fn Line.is_for_extra(self, extra: Extra, trip: Trip) -> Bool {
  @item is :extra and @name == extra.name and match extra.per {
    :guest => @as_booked == extra.cost * trip.guests.size
      and @as_booked - @now == trip.guests.sum(guest => refund_for(guest, extra, trip))
    :trip => @as_booked == extra.cost
      and if trip.guests.all(guest => guest.has_withdrawn()) {
        any date: time.Date {
          is_latest_withdrawal(date, trip) and @as_booked - @now == refund_on(date, extra.deadlines)
        }
      } else {
        @now == @as_booked
      }
  }
}

spec fn refund_for(guest: Guest, extra: Extra, trip: Trip) -> Money {
  match guest.attendance() {
    :withdrew => refund_on(trip.settled_on, extra.deadlines)
    :withdrew_on(date) => refund_on(date, extra.deadlines)
    :attending => 0
  }
}

spec fn is_latest_withdrawal(date: time.Date, trip: Trip) -> Bool {
  if trip.guests.is_empty() { return date == trip.settled_on }
  days = trip.guests.map(guest => if guest.attendance() is :withdrew_on(day) {
    day
  } else {
    trip.settled_on
  })

  days.has(date) and every day in days { day <= date }
}

// One of its deadlines hadn't passed in this round, or in an earlier one in which someone withdrew.
pub spec fn met_a_deadline(extra: Extra, trip: Trip) -> Bool {
  any deadline in extra.deadlines {
    trip.settled_on <= deadline.by or any guest in trip.guests {
      guest.attendance() is :withdrew_on(date) and date <= deadline.by
    }
  }
}

pub proof fn needs_a_deadline(line: Line, extra: Extra, trip: Trip) {
  require line.is_for_extra(extra, trip)
  claim line.now == line.as_booked or met_a_deadline(extra, trip)
}

spec fn Line.is_for_discount(
  self,
  at: Int,
  costs: [Line],
  trip: Trip,
  remaining: Remaining,
) -> Bool {
  require 0 <= at < trip.discounts.size

  @item is :discount
    and @name == trip.discounts[at].name
    and @as_booked == -usable(at, costs, trip, remaining, :as_booked)
    and @now == -usable(at, costs, trip, remaining, :now)
}

// The discount at this position takes off what it earns, as far as the earlier ones of its kind
// have left any of their limit.
spec fn usable(at: Int, costs: [Line], trip: Trip, remaining: Remaining, column: Column) -> Money {
  require 0 <= at < trip.discounts.size

  discount = trip.discounts[at]
  count = number_of(discount.counts, trip, remaining, column)
  limit = limit_on(discount.counts, costs, trip, remaining, column)
  min(
    earned(discount, count),
    max(limit - earned_by(trip.discounts[..at], discount.counts, count), 0),
  )
}

// The most that the discounts of one kind take off together.
spec fn limit_on(
  counted: Counted,
  costs: [Line],
  trip: Trip,
  remaining: Remaining,
  column: Column,
) -> Money {
  match counted {
    :rooms => charged_for(costs, :room, column)
    :vans => charged_for(costs, :van, column)
    :guests => after_discounts(:room, costs, trip, remaining, column)
      + after_discounts(:van, costs, trip, remaining, column)
      + charged_for(costs, :extra, column)
  }
}

// What the rooms or the vans cost, once their own discounts have come off.
spec fn after_discounts(
  kind: Kind,
  costs: [Line],
  trip: Trip,
  remaining: Remaining,
  column: Column,
) -> Money {
  (item, counted): (Item, Counted) = if kind is :room { (:room, :rooms) } else { (:van, :vans) }
  count = number_of(counted, trip, remaining, column)
  max(charged_for(costs, item, column) - earned_by(trip.discounts, counted, count), 0)
}

spec fn number_of(counted: Counted, trip: Trip, remaining: Remaining, column: Column) -> Int {
  (booked, left) = match counted {
    :guests => (trip.guests.size, trip.guests.count(guest => not guest.has_withdrawn()))
    :rooms => (trip.rooms.size, remaining.released_rooms.count(is_released => not is_released))
    :vans => (trip.vans.size, remaining.released_vans.count(is_released => not is_released))
  }

  if column is :as_booked { booked } else { left }
}

spec fn earned_by(discounts: [Discount], counted: Counted, count: Int) -> Money {
  discounts.sum(discount => if discount.counts == counted { earned(discount, count) } else { 0 })
}

spec fn earned(discount: Discount, count: Int) -> Money {
  if count >= discount.minimum { discount.off_once + discount.off_each * count } else { 0 }
}

pub spec fn earned_by_keeping(trip: Trip, kind: Kind, count: Int) -> Money {
  earned_by(trip.discounts, if kind is :room { :rooms } else { :vans }, count)
}

// No vendor pays toward another's bill, or pays the group. This goes by the lines alone, and not by
// any discount's terms.
pub spec fn keeps_discounts_within_costs(lines: [Line], trip: Trip, column: Column) -> Bool {
  first_discount = lines.size - trip.discounts.size
  if first_discount < 0 { return false }
  (costs, discounts) = (lines[..first_discount], lines[first_discount..])
  taken_off(discounts, trip, :rooms, column) <= charged_for(costs, :room, column)
    and taken_off(discounts, trip, :vans, column) <= charged_for(costs, :van, column)
    and lines.sum(line => line.amount(column)) >= 0
}

spec fn charged_for(lines: [Line], item: Item, column: Column) -> Money {
  lines.sum(line => if line.item == item { line.amount(column) } else { 0 })
}

// The lines are those of the trip's first discounts.
spec fn taken_off(lines: [Line], trip: Trip, counted: Counted, column: Column) -> Money {
  require lines.size <= trip.discounts.size

  range_list(0, lines.size)
    .sum(at => if trip.discounts[at].counts == counted { -lines[at].amount(column) } else { 0 })
}

// Returns a line for each room, then each van, each extra and each discount.
pub fn itemize(trip: Trip, remaining: Remaining) -> List<Line> {
  require remaining.released_rooms.size == trip.rooms.size
  require remaining.released_vans.size == trip.vans.size
  proved require refunds_no_more_than_it_costs(trip)
  claim is_itemized(result, trip, remaining)
  claim every column: Column { keeps_discounts_within_costs(result, trip, column) }

  costs = cost_lines(trip, remaining)
  as_booked = amounts_taken(costs, trip, remaining, :as_booked)
  now = amounts_taken(costs, trip, remaining, :now)
  var discounts = List<Line>()
  for at, discount in trip.discounts {
    invariant discounts.size == at

    discounts.push(Line {
      item: :discount,
      name: discount.name,
      as_booked: -as_booked[at],
      now: -now[at],
    })
  }

  proof stays_within_costs(costs, discounts, trip, remaining, :as_booked)
  proof stays_within_costs(costs, discounts, trip, remaining, :now)
  costs + discounts
}

pub spec fn refunds_no_more_than_it_costs(trip: Trip) -> Bool {
  (every room in trip.rooms { refunds_at_most(room.cost, room.deadlines) })
    and (every van in trip.vans { refunds_at_most(van.cost, van.deadlines) })
    and every extra in trip.extras { refunds_at_most(extra.cost, extra.deadlines) }
}

spec fn are_costs(lines: [Line]) -> Bool {
  every line in lines {
    line.item is not :discount and line.as_booked >= 0 and line.now >= 0
  }
}

fn cost_lines(trip: Trip, remaining: Remaining) -> List<Line> {
  require remaining.released_rooms.size == trip.rooms.size
  require remaining.released_vans.size == trip.vans.size
  proved require refunds_no_more_than_it_costs(trip)
  claim lists_the_costs(result, trip, remaining) and are_costs(result)

  var lines = List<Line>()
  for at, room in trip.rooms {
    lines.push(booking_line(:room, room, remaining.released_rooms[at], trip.settled_on))
  }

  for at, van in trip.vans {
    lines.push(booking_line(:van, van, remaining.released_vans[at], trip.settled_on))
  }

  for extra in trip.extras { lines.push(extra_line(trip, extra)) }
  lines
}

// The discounts of one kind take off what they earn or their limit, whichever is less.
proof fn adds_up(costs: [Line], lines: [Line], trip: Trip, remaining: Remaining, column: Column) {
  require are_costs(costs) and lines.size <= trip.discounts.size
  require every at, line in lines { line.is_for_discount(at, costs, trip, remaining) }
  claim every counted: Counted {
    count = number_of(counted, trip, remaining, column)
    taken_off(lines, trip, counted, column) == min(
      limit_on(counted, costs, trip, remaining, column),
      earned_by(trip.discounts[..lines.size], counted, count),
    )
  }

  claim -lines.sum(line => line.amount(column))
    == taken_off(lines, trip, :guests, column)
      + taken_off(lines, trip, :rooms, column)
      + taken_off(lines, trip, :vans, column)

  if lines.size > 0 {
    adds_up(costs, lines[..lines.size - 1], trip, remaining, column)
  }
}

proof fn stays_within_costs(
  costs: [Line],
  discounts: [Line],
  trip: Trip,
  remaining: Remaining,
  column: Column,
) {
  require are_costs(costs) and discounts.size == trip.discounts.size
  require every at, line in discounts { line.is_for_discount(at, costs, trip, remaining) }
  claim keeps_discounts_within_costs(costs + discounts, trip, column)

  adds_up(costs, discounts, trip, remaining, column)
  prove costs.sum(line => line.amount(column))
    == charged_for(costs, :room, column)
      + charged_for(costs, :van, column)
      + charged_for(costs, :extra, column)
}

fn booking_line(item: Item, booking: Booking, is_released: Bool, settled_on: time.Date) -> Line {
  now = cost_now(booking, is_released, settled_on)
  Line { item, name: booking.name, as_booked: booking.cost, now }
}

// A booking that was released in an earlier round keeps the refund of that day.
fn cost_now(booking: Booking, is_released: Bool, settled_on: time.Date) -> Money {
  if not is_released { return booking.cost }
  booking.cost - refund_on(booking.released_on else settled_on, booking.deadlines)
}

fn extra_line(trip: Trip, extra: Extra) -> Line {
  claim result.is_for_extra(extra, trip)

  as_booked = booked_cost(trip, extra)
  refund: Money = match extra.per {
    :guest => trip.guests.sum(guest => refund_if_canceled(trip.withdrawal_day(guest), extra))
    :trip => refund_if_canceled(day_called_off(trip), extra)
  }

  Line { item: :extra, name: extra.name, as_booked, now: as_booked - refund }
}

fn booked_cost(trip: Trip, extra: Extra) -> Money {
  if extra.per is :guest { extra.cost * trip.guests.size } else { extra.cost }
}

fn refund_if_canceled(day: time.Date?, extra: Extra) -> Money {
  refund_on(day else return 0, extra.deadlines)
}

// Returns the day of the latest withdrawal, or none while anyone attends. A trip that never had a
// guest is called off in this round.
fn day_called_off(trip: Trip) -> time.Date? {
  claim (result is none) == trip.guests.any(guest => not guest.has_withdrawn())
  claim if result is some(date) { is_latest_withdrawal(date, trip) }

  if not trip.guests.all(guest => guest.has_withdrawn()) { return none }
  trip.guests.filter_map(guest => trip.withdrawal_day(guest)).max() else trip.settled_on
}

// Returns what each discount really takes off the `costs`, in one column of the bill.
fn amounts_taken(costs: [Line], trip: Trip, remaining: Remaining, column: Column) -> List<Money> {
  proved require are_costs(costs)
  claim result.size == trip.discounts.size
    and every at, amount in result { amount == usable(at, costs, trip, remaining, column) }

  counts = if column is :as_booked { Counts.as_booked(trip) } else { Counts.now(trip, remaining) }
  var for_rooms = subtotal(costs, :room, column), for_vans = subtotal(costs, :van, column)

  // The discounts on guests get what the others leave, wherever they were entered.
  var for_guests = max(for_rooms - face_value(trip.discounts, :rooms, counts.rooms), 0)
    + max(for_vans - face_value(trip.discounts, :vans, counts.vans), 0)
    + subtotal(costs, :extra, column)
  spec start = (for_rooms, for_vans, for_guests)
  var amounts = List<Money>()
  for at, discount in trip.discounts {
    invariant amounts.size == at
      and every done, amount in amounts { amount == usable(done, costs, trip, remaining, column) }
    invariant for_rooms == max(start.0 - earned_by(trip.discounts[..at], :rooms, counts.rooms), 0)
    invariant for_vans == max(start.1 - earned_by(trip.discounts[..at], :vans, counts.vans), 0)
    invariant for_guests
      == max(start.2 - earned_by(trip.discounts[..at], :guests, counts.guests), 0)

    edit left = match discount.counts {
      :guests => for_guests
      :rooms => for_rooms
      :vans => for_vans
    }

    amount = min(amount_off(discount, counts.of(discount.counts)), left)
    left -= amount
    amounts.push(amount)
  }

  amounts
}

fn subtotal(lines: [Line], item: Item, column: Column) -> Money {
  lines.sum(line => if line.item == item { line.amount(column) } else { 0 })
}

// How many there are of each thing that a discount can count.
data Counts { guests: Size, rooms: Size, vans: Size }

fn Counts.as_booked(trip: Trip) -> Counts {
  Counts { guests: trip.guests.size, rooms: trip.rooms.size, vans: trip.vans.size }
}

fn Counts.now(trip: Trip, remaining: Remaining) -> Counts {
  Counts {
    guests: trip.guests.count(guest => not guest.has_withdrawn()),
    rooms: remaining.released_rooms.count(is_released => not is_released),
    vans: remaining.released_vans.count(is_released => not is_released),
  }
}

fn Counts.of(self, counted: Counted) -> Size {
  match counted {
    :guests => @guests
    :rooms => @rooms
    :vans => @vans
  }
}

// This reads nothing of the guests but how many booked, so no withdrawal can change it.
pub spec fn is_overdiscounted(trip: Trip) -> Bool {
  earned_by(trip.discounts, :guests, trip.guests.size)
      + earned_by(trip.discounts, :rooms, trip.rooms.size)
      + earned_by(trip.discounts, :vans, trip.vans.size)
    > trip.rooms.sum(room => room.cost)
      + trip.vans.sum(van => van.cost)
      + trip.extras.sum(extra => if extra.per is :guest {
        extra.cost * trip.guests.size
      } else {
        extra.cost
      })
}

// Says whether the discounts, at face value, come to more than all the costs as booked.
pub fn discounts_exceed_costs(trip: Trip) -> Bool {
  claim result == is_overdiscounted(trip)

  booked = Counts.as_booked(trip)
  face_value(trip.discounts, :guests, booked.guests)
      + face_value(trip.discounts, :rooms, booked.rooms)
      + face_value(trip.discounts, :vans, booked.vans)
    > trip.rooms.sum(room => room.cost)
      + trip.vans.sum(van => van.cost)
      + trip.extras.sum(extra => booked_cost(trip, extra))
}
