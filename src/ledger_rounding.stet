// Proves that rounding the surcharge harms nobody.
part of ledger

// Rule 12 in NOTES.md. It compares a trip with the same one at the default step.
pub proof fn rounding_does_no_harm(trip: Trip, vendor_costs: Money, saved: Money) {
  require trip.price <= trip.ceiling
  require every guest in trip.guests { guest.is_refunded_within_payments() }
  claim share_out(trip, vendor_costs, saved)
    .is_rounded_from(share_out(unrounded(trip), vendor_costs, saved), trip)

  // Only one equal part fits the savings, so both trips have the same.
  part = equal_part(trip, saved)
  other_part = equal_part(unrounded(trip), saved)
  a_larger_part_needs_more(trip, part + 0.01, other_part)
  a_larger_part_needs_more(trip, other_part + 0.01, part)
  prove part == other_part
  rounded = share_out(trip, vendor_costs, saved)
  exact = share_out(unrounded(trip), vendor_costs, saved)
  prove 0 <= rounded.surcharge - exact.surcharge < trip.round_surcharge_to
  prove rounded.subsidy == exact.subsidy and rounded.deficit == exact.deficit
}

spec fn unrounded(trip: Trip) -> Trip { Trip { ..trip, round_surcharge_to: 0.01 } }

// Less than a step is added to each place that's filled, and all of that is left over.
spec fn Ledger.is_rounded_from(self, exact: Ledger, trip: Trip) -> Bool {
  added = @surcharge - exact.surcharge
  attending = trip.guests.count(guest => not guest.has_withdrawn())
  0 <= added < trip.round_surcharge_to
    and @leftover == exact.leftover + added * attending
    and @subsidy == exact.subsidy
    and @deficit == exact.deficit
    and every at, guest in trip.guests {
      adds_at_most(added, guest, account_index(trip.guests, at), @accounts, exact.accounts)
    }
}

spec fn adds_at_most(
  added: Money,
  guest: Guest,
  at: Int,
  rounded: [Account],
  exact: [Account],
) -> Bool {
  if guest.has_withdrawn() {
    return rounded[at] == exact[at]
      and if guest.status is :replaced_by(_) { rounded[at + 1] == exact[at + 1] }
  }

  0 <= rounded[at].share - exact[at].share <= added
    and if guest.status is :replaced_by(_) {
      0 <= rounded[at + 1].share - exact[at + 1].share <= added
    }
}

proof fn a_larger_part_needs_more(trip: Trip, part: Money, larger: Money) {
  claim if part <= larger { savings_needed(trip, part) <= savings_needed(trip, larger) }
}
