// Settles the withdrawals from a group trip: fill in a Trip, or read one with `trip.read_trip`, and
// pass it to `settle`. Other projects call it through retreat.stet.
import json { Json }
import ./bill { Column, Line, Remaining }
import ./ledger { Ledger }
import ./mistakes { Mistake }
import ./placement { Placement }
import ./regroup { Move }
import ./rules
import ./trip { Booking, Trip }

pub data Settlement is Json {
  rooms: List<Placement>,  // These are in the order of the trip's bookings.
  vans: List<Placement>,
  moves: List<Move>,
  bill: List<Line>,
  bill_is_lowest: Bool,  // If this is false, more effort may find a plan that costs less.
  ledger: Ledger,
}

// More effort may find a cheaper plan where `bill_is_lowest` is false, one with fewer moves, or one
// where the search gave up.
pub const default_effort = 300_000_000

// Checks the entries, regroups the rooms and the vans, itemizes the bill for what's left, and
// shares that out.
//
// Fails with a `mistakes.Mistake` if the trip's entries contradict each other, with a
// `regroup.NoPlace` if there's no way to place everyone, and with a `regroup.GaveUp` if the effort
// ran out before that was known. The same trip and effort give the same settlement.
pub fn settle(trip: Trip, effort: Size = default_effort) -> Settlement {
  // Contradictory entries are refused, so each name in the claims below is one person's.
  claim if succeeds {
    mistakes.is_consistent(trip) and result.ledger.vendor_costs >= 0
  }

  claim if mistakes.is_consistent(trip) {
    succeeds
      or fails regroup.NoPlace
      or fails regroup.GaveUp
      or fails Mistake.too_large
      or fails Mistake.discounts_above_costs
  }

  // Rule 10: only a slip in entry gets a trip refused for its discounts, and it's never settled.
  claim if fails Mistake.discounts_above_costs { bill.is_overdiscounted(trip) }
  claim if succeeds { not bill.is_overdiscounted(trip) }

  // Rules 1 to 3 in NOTES.md: families, capacity, sharing and earlier releases.
  claim if succeeds {
    rules.are_kept(trip, :room, result.rooms) and rules.are_kept(trip, :van, result.vans)
  }

  claim if succeeds {
    regroup.lead_to(result.moves, trip, :room, result.rooms)
      and regroup.lead_to(result.moves, trip, :van, result.vans)
  }

  // Rule 5: the money balances.
  claim if succeeds {
    result.ledger.balances() and result.ledger.spares_the_fund(trip)
  }

  claim if succeeds {
    result.ledger.paid == trip.guests.sum(guest => ledger.received(guest))
      and result.ledger.refunded == trip.guests.sum(guest => ledger.returned(guest))
  }

  claim if succeeds {
    result.ledger.vendor_costs == result.bill.sum(line => line.now)
  }

  // Rules 4 and 7: the ceiling and those who withdrew, by account, by place and by name.
  claim if succeeds {
    every account in result.ledger.accounts { account.is_fair(trip.ceiling) }
  }

  claim if succeeds {
    ledger.charges_each_place(
      result.ledger.accounts,
      trip.guests,
      trip.price,
      trip.price + result.ledger.surcharge,
    ) and 0 <= result.ledger.surcharge <= trip.ceiling - trip.price
  }

  claim if succeeds {
    every guest in trip.guests {
      ledger.keeps_promises_to(guest, result.ledger.accounts, trip.ceiling)
    }
  }

  claim if succeeds {
    saved = result.bill.sum(line => line.as_booked) - result.bill.sum(line => line.now)
    result.ledger.refunds_the_savings(trip, saved) and result.ledger.takes_no_more_than_needed(trip)
  }

  // Rule 13: a guest whose substitute has paid the price loses nothing.
  claim if succeeds {
    ledger.spares_those_replaced(result.ledger.accounts, trip.guests, trip.price)
  }

  // Rule 6: the deadlines, and the discounts' minimums and limits.
  claim if succeeds { bill.is_itemized(result.bill, trip, result.remaining()) }
  claim if succeeds { result.counts_on_real_money(trip) } by { each_line_is_backed(result, trip) }
  claim if succeeds {
    every column: Column { bill.keeps_discounts_within_costs(result.bill, trip, column) }
  }

  mistakes.refuse_mistakes(trip)
  (rooms, vans) = regroup.regroup_both(trip, effort)
  if bill.discounts_exceed_costs(trip) { fail Mistake.discounts_above_costs }
  lines = bill.itemize(trip, Remaining {
    released_rooms: rooms.placements.map(room => room.is_released),
    released_vans: vans.placements.map(van => van.is_released),
  })

  as_booked = lines.sum(line => line.as_booked)
  vendor_costs = lines.sum(line => line.now)
  Settlement {
    moves: regroup.moves(trip, :room, rooms.placements)
      + regroup.moves(trip, :van, vans.placements),
    ledger: ledger.share_out(trip, vendor_costs, saved: as_booked - vendor_costs),
    rooms: rooms.placements,
    vans: vans.placements,
    bill: lines,
    // No bill is below zero. Above it, the cheapest rooms and the cheapest vans make the lowest.
    bill_is_lowest: vendor_costs == 0 or (rooms.plan.is_cheapest and vans.plan.is_cheapest),
  }
}

spec fn Settlement.remaining(self) -> Remaining {
  Remaining {
    released_rooms: @rooms.map(room => room.is_released),
    released_vans: @vans.map(van => van.is_released),
  }
}

// No vendor could dispute the bill: nothing comes off for a room or a van that's used or is past
// its deadlines, or for a discount that's below its minimum.
spec fn Settlement.counts_on_real_money(self, trip: Trip) -> Bool {
  every line in @bill {
    match line.item {
      :room => is_backed(line, trip.rooms, @rooms, trip)
      :van => is_backed(line, trip.vans, @vans, trip)
      :extra => any extra in trip.extras {
        extra.name == line.name and (line.now == line.as_booked or bill.met_a_deadline(extra, trip))
      }
      :discount => line.now == 0 or any discount in trip.discounts {
        discount.name == line.name
          and discount.minimum <= match discount.counts {
            :guests => trip.guests.count(guest => not guest.has_withdrawn())
            :rooms => @rooms.count(room => not room.is_released)
            :vans => @vans.count(van => not van.is_released)
          }
      }
    }
  }
}

spec fn is_backed(line: Line, bookings: [Booking], placements: [Placement], trip: Trip) -> Bool {
  any at, booking in bookings {
    is_given_up =
      placements.get(at) is some(place) and place.is_released and place.people.is_empty()
    is_refunded = any deadline in booking.deadlines {
      (booking.released_on else trip.settled_on) <= deadline.by
        and line.now == booking.cost - deadline.refund
    }

    booking.name == line.name and (line.now == booking.cost or (is_given_up and is_refunded))
  }
}

proof fn each_line_is_backed(settlement: Settlement, trip: Trip) {
  require bill.is_itemized(settlement.bill, trip, settlement.remaining())
  require rules.none_is_overfilled(trip, :room, settlement.rooms)
  require rules.none_is_overfilled(trip, :van, settlement.vans)
  claim settlement.counts_on_real_money(trip)

  (lines, rooms, vans) = (settlement.bill, settlement.rooms, settlement.vans)
  first_extra = trip.rooms.size + trip.vans.size
  first_discount = trip.rooms.size + trip.vans.size + trip.extras.size

  // The discounts on rooms count the very bookings that the settlement shows as kept.
  prove rooms.map(room => room.is_released).count(is_released => not is_released)
    == rooms.count(room => not room.is_released)

  // So do those on vans.
  prove vans.map(van => van.is_released).count(is_released => not is_released)
    == vans.count(van => not van.is_released)

  // Each extra's line is backed by the extra at its own position.
  prove every at, extra in trip.extras {
    line = lines[first_extra + at]
    line.item is :extra
      and line.name == extra.name
      and (line.now == line.as_booked or bill.met_a_deadline(extra, trip))
  } by {
    bill.needs_a_deadline(lines[first_extra + at], extra, trip)
  }

  // Each discount's line is backed by the discount at its own position.
  prove every at, discount in trip.discounts {
    line = lines[first_discount + at]
    line.item is :discount
      and line.name == discount.name
      and (line.now == 0
        or discount.minimum <= match discount.counts {
          :guests => trip.guests.count(guest => not guest.has_withdrawn())
          :rooms => rooms.count(room => not room.is_released)
          :vans => vans.count(van => not van.is_released)
        })
  }
}
