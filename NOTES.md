# Notes

## Open questions about the spec
None.

## Rules that must always hold
1. A family that's marked as staying together is never split.
2. No room or van is overfilled, and everyone still attending keeps a bed, and a seat if they had one.
3. Nobody is made to share against a sharing restriction.
4. Nobody still attending pays more than the promised ceiling.
5. Over all rounds, payments and subsidy equal vendor costs, refunds and leftover funds to the cent,
   and any deficit is stated. Every cent that a guest or a substitute paid stays in the accounts.
6. The trip only counts on money that it can really get: nothing back from a vendor after the
   deadline, no discount below its minimum, and no more than the hardship fund holds.
7. A guest or a substitute who withdrew is never asked for more, or to return a refund. Over all
   rounds, nobody gets back more than they paid.
8. A trip is only called impossible when there's no way to place everyone in the bookings that are
   left.
9. A bill is only called the lowest when no plan within the rules, in the bookings that are left,
   costs less.
10. No discount takes off more than the costs that it applies to, and no bill is below zero.
11. Withdrawals never get a trip refused for its discounts.
12. A room or van that was released is never used again.
13. Nothing is refunded twice. Where the bill was the lowest, settling the `--next` trip, that day or
    later, moves nobody, refunds nothing and changes nobody's share.
14. Rounding the surcharge adds less than one step to anyone's share, and changes nothing for those
    who withdrew. Every cent that it brings in is accounted for.
15. A guest whose substitute has paid the price, and had none of it back, loses nothing.

## Other rules
### Decided by the owner
- Those who dropped out are the first to bear a cost that can't be recovered, since their refunds
  are what the group really saves, net of any lost discount. Then come a surcharge, the hardship
  fund and a deficit. A church that would sooner draw on the fund than surcharge anyone can set the
  ceiling equal to the price.
- A surcharge is measured from the price that was asked, which the coordinator enters. It's the same
  for every guest, whatever their room or van.
- It's the surcharge that's rounded up to `round_surcharge_to`, and not the price or what someone
  still owes. What that brings in beyond the bill is left over, and doesn't go to those who withdrew.
- A rounded surcharge stops at the ceiling, even if that isn't a multiple of the step: with 28.00
  allowed and a step of 5.00, 26.00 becomes 28.00.
- A refund is owed even while there's a deficit. What the group saved on a place isn't held back to
  cover a price that was set too low, or someone else's unpaid share.
- Until a substitute has paid the price, the guest only gets back what the two have paid beyond the
  place's cost. The rest stays on the place, for the two of them to settle.
- Money comes before moves. Among plans that cost the same, fewer moves win.
- Each settlement starts from the trip as it's entered, which is the only record of earlier rounds.
  The bill as booked is still the original trip, and savings are measured from it.
- A room or van that was released keeps the refund of that day, and counts toward no discount now.
  Anyone attending who's still entered in it is moved.
- An extra per guest is refunded as of each guest's own withdrawal.
- Each rule about payments goes by what the trip still holds of someone's: `paid` less `refunded`.
- The savings are shared equally among all who withdrew in any round, so a later saving can add to
  an earlier refund. But someone from an earlier round keeps what they've had, which is the price
  less what the trip still holds of theirs. If that's more than the equal part, the others share
  whatever savings remain.
- Someone who withdraws having paid nothing still counts in the sharing of savings.
- The surcharge, the draw on the fund and the deficit are totals for all rounds, as are
  `hardship_fund` and the ceiling.
- The discounts on rooms together take off no more than the rooms cost, after any refunds for those
  released, and the same goes for vans. The discounts on guests then take off no more than what's
  left of the whole bill. Those that meet one limit are taken in the order of entry, and each line
  shows what its discount really takes off, both as booked and now.
- The lowest bill is reckoned with those limits. Nobody is moved, and no empty room or van is kept,
  for a part of a discount that can't be used.
- A trip whose discounts, at face value, come to more than all of its costs as booked is refused as
  a slip in entry. No other trip is refused for its discounts.
- Members of a family who were booked in different vans needn't end up in one. Those who were booked
  in the same van stay together.
- Drivers aren't modeled, so the coordinator has to check that each van that's kept still has one.

### Finer points
- A deadline includes its own day. If several haven't passed, the largest refund applies.
- Where several plans have the lowest bill, the order of entry may decide which rooms and vans are
  released, and who moves. It doesn't change the bill's total or anyone's share.
- `bill_is_lowest` is about rooms and vans together, and says nothing of the moves. It can be false
  for a bill that is the lowest, if the search couldn't show that. It's always true for a bill of
  0.00.
- An empty room or van is released even if nothing comes back, unless keeping it earns a discount
  that's worth more. Nobody is moved just to release one that saves nothing.
- Where the bookings keep the rules, a plan only has moves if it costs less than any plan without
  them, however little the effort.
- Discounts add up, so a higher tier is entered as the extra amount that it gives. A percentage is
  entered as an amount. A discount on guests counts substitutes who attend, and nobody who withdrew.
- A discount's face value as booked is what it earns with every guest, room and van that was
  entered, so it's nothing if they're below its minimum.
- The report marks a discount as lost if it took something off as booked and takes nothing now,
  whether it's below its minimum or has no costs left to come off.
- An extra that's per trip is only canceled if nobody attends, and then as of the latest withdrawal.
- What a released room or van still costs is part of the limit on discounts, in whichever round it
  was released. Otherwise the bill would rise from one round to the next with nothing changed.
- Once those who've had more than the equal part are set aside, the others' part is smaller. Anyone
  from an earlier round who's had more than that is set aside too, and so on.
- `--next` prints JSON, with or without `--json`, and writes out the entries that were left to their
  defaults. Those who withdrew stay entered in the room and van that they had.
- A booking that already breaks a rule, such as an overfull room or a family in two rooms, is put
  right by moves. If that can't be done, nothing is settled, and the message names who has no place.
- A refusal names those who were left over when everyone else was kept near their booking. Others
  might have been left over in their place. If rooms are refused, vans aren't looked at.
- A family has its room to itself if those of it who attend have different labels. Otherwise it may
  share with others of its label. Labels don't matter in vans.
- A substitute starts in the bed and seat of the guest they replace, but is only in a family or kept
  apart from someone if their own name is listed.
- A guest whose substitute withdrew is still listed as having sent one. Other rules here about a
  guest who withdrew apply to the two of them as one.
- Names and labels are compared exactly, so "Women" and "women" don't share. No two people, rooms
  or vans have the same name, and nobody is in two families.
- A guest who paid more than their share is refunded the difference, and one who paid less owes it.
- If someone withdrew before paying their part of the loss, the rest falls first on any surplus that
  would have gone to other refunds, and then on the surcharge.
- Equal parts are whole cents, rounded in the trip's favor. The odd cents are left over, and so is
  any surplus once those who withdrew are refunded in full.
- The surcharge is rounded afresh in each round, from the total that's needed. So what rounding left
  over in one round can cover a later one's shortfall.
- Where a guest's money stays on their substitute's place, it goes toward the rounded surcharge too.
- An amount is from 0.00 to 1,000,000,000.00, so that totals can't overflow. A trip is refused if
  its price is above its ceiling, a refund is above its cost, a release or a withdrawal is dated
  after `settled_on`, or someone's `refunded` is above their `paid`.
