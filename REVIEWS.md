# Reviews

## 2027-01-08, at 148953d

**No bug was found.** Four cases could hurt a user, though they keep to README.md and NOTES.md.

### For the owner to decide

In each, rooms A, B and C have two beds and cost 200.00, with all of it back by March 10, 2027 and
100.00 by the 17th. A1 and A2 booked A, and so on. All six are "women" and paid the price of 100.00.
The ceiling is 130.00, and it's settled on the 8th, unless the case says otherwise.

1. **How should a substitute who later withdraws be entered?** C2 sends S, who pays 100.00, so C2 is
   refunded 100.00. In the `--next` trip, C1 and S drop out. A `status` on the substitute is refused
   with exit code 2. Setting C1's and C2's to `"withdrew"` settles, but that overwrites S's entry. C
   is released and C1 is refunded 100.00, while S has no account and no refund. The ledger shows
   600.00 paid and nothing left over, though 700.00 came in and the trip still holds S's 100.00.
2. **Should a surcharge that's no longer needed go back to the substitute who paid it?** B costs
   230.00, all refundable by the 10th, and C2 sends S, who has paid nothing. The surcharge is 5.00,
   which S and the other five pay. In the `--next` trip, B1 and B2 withdraw on the 9th, and the
   surcharge falls to 0.00. The other five get their 5.00 back, but S's is refunded to C2, since the
   guest is always the first to get money back.
3. **Should someone who has to change vans join their family, where there's a seat?** Vans X, Y and
   Z have four seats and cost 60.00, and only Y's is refundable. A1 and A2 are a family. A1 and C2
   booked X, A2 booked Y, and the others Z. Y is released, and A2 is moved to Z, though X has two
   free seats and would take the same one move. NOTES.md allows it, since they were booked apart.
4. **Should someone who paid nothing take a part of this round's savings?** B1 and B2 withdraw, B2
   has paid nothing, and it's settled on the 15th, which saves 100.00. B1 is refunded 50.00, and the
   four who attend are surcharged 12.50 each. If B2 is entered as `withdrew_on` that same day, B1
   gets nothing and there's no surcharge. So who pays depends on whether the two are settled together.

### What was tried

All but the last went through the built program. The models were written for this review.

- 12,000 random trips of up to seven guests, through up to four rounds of `--next`, with substitutes,
  part payments, discounts and rounding. The bill, the number of moves, each share, the surcharge,
  the fund, the deficit and each "impossible" matched brute force. Settling again moved nobody,
  refunded nothing and changed no share.
- About 29,000 trips of 10 to 16 families or single guests, with up to 25 lists to keep apart, at
  three efforts. Each "lowest" and "impossible" matched an exact model. About 1,900 more, of up to 20
  rooms and built around a plan with no spare bed, all got that plan's bill.
- About 750 retreats of up to 120 guests, whose bill was the same in a shuffled order. In about 2,900
  more, no move could be saved by sending someone back, or by swapping two people or two rooms.
- Trips of 400 and of 10,000 guests, in many shapes. Most took 1 to 8 seconds. The slowest took 16,
  with a large discount on guests and four runs at once.
- Odd amounts, steps, dates, efforts and names; the day of a deadline and the day after; repeated and
  misspelled fields; input that's empty, cut short, doubled, not UTF-8 or behind a link; the
  program's own output as input; and a full disk.
- README.md's library example.
