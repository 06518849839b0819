# Notes

## Rules that must always hold
1. A family that's marked as staying together is never split.
2. No room or van is overfilled, or used again once it's released. Everyone still attending keeps a
   bed, and a seat if they had one.
3. Nobody is made to share against a sharing restriction.
4. Nobody still attending pays more than the promised ceiling.
5. Over all rounds, payments and subsidy equal vendor costs, refunds and leftover funds to the cent,
   and any deficit is stated. Every cent that a guest or a substitute paid, or that rounding brings
   in, stays in the accounts.
6. The trip only counts on money that it can really get: nothing back from a vendor after the
   deadline, no discount below its minimum or beyond the costs that it applies to, and no more than
   the hardship fund holds. So no bill is below zero.
7. A guest or a substitute who withdrew is never asked for more, or to return a refund. Over all
   rounds, nobody gets back more than they paid.
8. A trip is only called impossible when there's no way to place everyone in the bookings that are
   left.
9. A bill is only called the lowest when no plan within the rules, in the bookings that are left,
   costs less.
10. Withdrawals never get a trip refused for its discounts.
11. Nothing is refunded twice. Where the bill was the lowest, settling the `--next` trip, that day or
    later, moves nobody, refunds nothing and changes nobody's share.
12. Rounding the surcharge adds less than one step to anyone's share, and changes nothing for those
    who withdrew.
13. A guest whose substitute has paid the price, and had none of it back, loses nothing.

## Other rules
Those marked (owner) were decided by the owner.

### Entries
- Names and labels are compared exactly, so "Women" and "women" don't share. No two people, rooms
  or vans have the same name, and nobody is in two families.
- An amount is from 0.00 to 1,000,000,000.00, so that totals can't overflow.
- A trip is refused if a name is unknown, two of one family are kept apart, its price is above its
  ceiling, a refund is above its cost, a release or a withdrawal is dated after `settled_on`, or
  someone's `refunded` is above their `paid`.
- The trip as it's entered is the only record of earlier rounds. In every round, savings are
  measured from the original bookings, and the ceiling limits all that a guest pays (owner).

### Rooms and vans
- A family has its room to itself if those of it who attend have different labels. Otherwise it may
  share with others of its label.
- A substitute starts in the bed and seat of the guest they replace.
- A booking that already breaks a rule, such as an overfull room or a family in two rooms, is put
  right by moves. So is one in a room or van that was released (owner).
- Where the bookings keep the rules, a plan only has moves if it costs less than any plan without
  them, however little the effort.
- An empty room or van is released even if nothing comes back, unless keeping it earns a discount
  that lowers the bill.
- Where several plans have the lowest bill, the order of entry may decide which rooms and vans are
  released, and who moves.
- A refusal names those who were left over when everyone else was kept near their booking. Others
  might have been left over in their place. If rooms are refused, vans aren't looked at.

### The bill
- A deadline includes its own day. If several haven't passed, the largest refund applies.
- A room or van that was released keeps the refund of that day, and counts toward no discount now
  (owner). What it still costs is part of the limit on discounts, or the bill would rise from one
  round to the next with nothing changed.
- An extra per guest is refunded as of each guest's own withdrawal (owner). One per trip is only
  canceled if nobody attends, and then as of the latest withdrawal.
- Discounts add up, so a higher tier is entered as the extra amount that it gives. A percentage is
  entered as an amount. A discount on guests counts substitutes who attend, and nobody who withdrew.
- Discounts that meet one limit are taken in the order of entry, and each line shows what its
  discount really takes off, both as booked and now (owner).
- A discount's face value as booked is what it earns with every guest, room and van that was
  entered, so it's nothing if they're below its minimum.

### Who pays
- Each rule about payments goes by what the trip still holds of someone's: `paid` less `refunded`
  (owner). They're refunded what it holds beyond their share, and owe what it lacks.
- A refund is owed even while there's a deficit. What the group saved on a place isn't held back to
  cover a price that was set too low, or someone else's unpaid share (owner).
- Someone from an earlier round has had the price, less what the trip still holds of theirs (owner).
  Setting aside those who've had more than the equal part makes the others' part smaller. Anyone
  who's had more than that is set aside too, and so on.
- Someone who withdrew counts in the sharing of savings, however little they paid (owner). If they
  haven't paid their loss, the rest falls first on any surplus that would have gone to other
  refunds, and then on the surcharge.
- Equal parts are whole cents, rounded in the trip's favor. The odd cents are left over, and so is
  any surplus once those who withdrew are refunded in full.
- The surcharge is rounded afresh in each round, from the total that's needed. So what rounding left
  over in one round can cover a later one's shortfall.

### Output
- `bill_is_lowest` is about rooms and vans together, and says nothing of the moves. It can be false
  for a bill that is the lowest, if the search couldn't show that. It's always true for a bill of
  0.00.
- The report marks a discount as lost if it took something off as booked and takes nothing now,
  whether it's below its minimum or has no costs left to come off.
- In the JSON, a booking that an earlier round released has `was_released` true, as well as
  `is_released`, and earlier refunds are in `refunded`. If a substitute withdrew, their account has
  the role `withdrew`, and the guest's has `replaced`.
- `--next` prints JSON, with or without `--json`, and writes out the entries that were left to their
  defaults. Those who withdrew stay entered in the room and van that they had.
