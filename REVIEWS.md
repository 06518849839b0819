# Reviews

## 2027-01-08, at a774f00

**One bug was found.** It's rare, and the report warns of it. The four cases of the review below are
still open, and there are four more.

### Bug: an ordinary retreat, with nobody kept apart, misses the lowest bill

**Input.** There are 20 rooms and 119 guests, with eight labels, and no families, vans, extras,
discounts or fund. All attend and paid the price of 50.00, and the ceiling is 55.00. A room costs
50.00 a bed, all refundable by 2027-03-10, and it's settled on the 8th. `6/7` is 6 guests in 7 beds.

```python
import json
booked = {"a": "6/7 10/14 2/2", "b": "10/23 4/6 1/19", "c": "3/8 11/16 3/4", "d": "1/3 4/9 12/21",
          "e": "9/24 8/17", "f": "4/20 6/18", "g": "6/11 5/5", "h": "8/15 6/10"}
rooms, guests = [], []
for label, entries in booked.items():
    for entry in entries.split():
        people, beds = map(int, entry.split("/"))
        rooms.append({"name": f"R{beds}", "capacity": beds, "cost": 50 * beds,
                      "deadlines": [{"by": "2027-03-10", "refund": 50 * beds}]})
        for _ in range(people):
            guests.append({"name": f"G{len(guests)}", "shares_with": label, "paid": 50,
                           "room": f"R{beds}"})
print(json.dumps({"settled_on": "2027-03-08", "price": 50, "ceiling": 55,
                  "rooms": rooms, "guests": guests}))
```

**The right answer** is vendor costs of 5,950.00, no surcharge, and `bill_is_lowest` true. These rooms
leave no bed empty: a has R18; b R15; c R4, R6 and R7; d R3, R5 and R9; e R17; f R10; g R11; and h R14.
README.md promises the lowest bill at the default effort, in any order of entry, for up to 20 rooms
and 120 guests. Its only exceptions are for people who are kept apart.

**The program** gives 6,100.00 and surcharges everyone 1.27, in about a second. `bill_is_lowest` is
false, and the report says that a cheaper plan may exist. With the rooms and the guests in reverse
order, or with `--effort 600000000`, it gives the right answer.

It was found by changing random retreats, a little at a time, toward those that take the most effort.
Three more found that way missed by 100.00 to 200.00. All four have eight labels, and rooms of 2 to 24
beds that nearly all differ in size and are about half full.

### For the owner to decide

Cases 2 and 3 start from the three rooms and six guests of the review below.

1. **Should `--next` warn that a cheaper plan may exist?** On the trip above, it records the dearer
   plan, with exit code 0 and nothing on standard error. The next round calls 6,100.00 the lowest, at
   any effort. A coordinator who carries out the report of `--effort 600000000`, and leaves that flag
   off `--next`, gets a record in which R3, R5, R6 and R7 are released, though people sleep in them.
2. **How should one payment for a whole family be entered?** A1 and A2 are a family. A1 paid 200.00
   for both, and A2 nothing. A2 withdraws on the 20th, too late to save anything. A1 is refunded 80.00,
   and the other four owe 20.00 each. Entered as 100.00 each, there's no refund or surcharge. That
   keeps to NOTES.md, but README.md doesn't tell the coordinator to split the payment.
3. **Should a substitute who paid the price owe the surcharge?** C2 sends S, who pays 100.00. A speaker
   costs 19.00, and the step is 5.00. The five others who attend owe 5.00, but S owes nothing, and it
   comes out of C2's refund, which is 95.00. NOTES.md allows it, though the ticket says that
   substitutes are charged the surcharge "like anyone else who attends".
4. **Should another project be able to add the library?** `stet add` refuses both the project's top
   and src/, where no module is a `pub module`, and a path from outside can't be imported. A caller
   has to be inside this project, as README.md's is, or copy its modules, which works.

### What was tried

- About 1,500 retreats of 12 to 20 rooms, with vans, up to 12 labels, families of mixed labels,
  earlier releases and large discounts. Each that settled was called the lowest, within about 8
  seconds, and none gave up.
- About 34,000 retreats with rooms of many sizes, and searches for harder ones, in a scratch copy that
  printed the effort that it used. The hardest then went through the built program. Only the searches
  found the bug, and an exact model confirmed the right bills.
- 10,000 retreats at efforts from 0 to 3,000,000, of which 8,800 settled, and 3,200 at a bill of 0.00.
  None panicked, `--next` recorded each plan and its total of refunds, and rule 13 held.
- About 4,000 small trips, each put inside a larger one of up to 80 rooms. None saved less. Nine took
  one or two more moves for the same saving, which README.md allows.
- Names with line breaks and terminal escapes, malformed statuses, a byte order mark, empty lists,
  names repeated in a list, trips with no guests, and the largest capacity, cost and effort together.

## 2027-01-08, at 148953d

**No bug was found.** Four cases could hurt a user, though they keep to README.md and NOTES.md.

### For the owner to decide

In each, rooms A, B and C have two beds and cost 200.00, with all of it back by March 10, 2027 and
100.00 by the 17th. A1 and A2 booked A, and so on. All six are "women" and paid the price of 100.00.
The ceiling is 130.00, and it's settled on the 8th, unless the case says otherwise.

1. **How should a substitute who later withdraws be entered?** C2 sends S, who pays 100.00, so C2 is
   refunded 100.00. In the `--next` trip, C1 and S drop out. A `status` on the substitute is refused
   with exit code 2. Setting C1's and C2's to `"withdrew"` settles, but that overwrites S's entry. C
   is released and C1 is refunded 100.00, while S has no account and no refund. The ledger shows
   600.00 paid and nothing left over, though 700.00 came in and the trip still holds S's 100.00.
2. **Should a surcharge that's no longer needed go back to the substitute who paid it?** B costs
   230.00, all refundable by the 10th, and C2 sends S, who has paid nothing. The surcharge is 5.00,
   which S and the other five pay. In the `--next` trip, B1 and B2 withdraw on the 9th, and the
   surcharge falls to 0.00. The other five get their 5.00 back, but S's is refunded to C2, since the
   guest is always the first to get money back.
3. **Should someone who has to change vans join their family, where there's a seat?** Vans X, Y and
   Z have four seats and cost 60.00, and only Y's is refundable. A1 and A2 are a family. A1 and C2
   booked X, A2 booked Y, and the others Z. Y is released, and A2 is moved to Z, though X has two
   free seats and would take the same one move. NOTES.md allows it, since they were booked apart.
4. **Should someone who paid nothing take a part of this round's savings?** B1 and B2 withdraw, B2
   has paid nothing, and it's settled on the 15th, which saves 100.00. B1 is refunded 50.00, and the
   four who attend are surcharged 12.50 each. If B2 is entered as `withdrew_on` that same day, B1
   gets nothing and there's no surcharge. So who pays depends on whether the two are settled together.

### What was tried

All but the last went through the built program. The models were written for this review.

- 12,000 random trips of up to seven guests, through up to four rounds of `--next`, with substitutes,
  part payments, discounts and rounding. The bill, the number of moves, each share, the surcharge,
  the fund, the deficit and each "impossible" matched brute force. Settling again moved nobody,
  refunded nothing and changed no share.
- About 29,000 trips of 10 to 16 families or single guests, with up to 25 lists to keep apart, at
  three efforts. Each "lowest" and "impossible" matched an exact model. About 1,900 more, of up to 20
  rooms and built around a plan with no spare bed, all got that plan's bill.
- About 750 retreats of up to 120 guests, whose bill was the same in a shuffled order. In about 2,900
  more, no move could be saved by sending someone back, or by swapping two people or two rooms.
- Trips of 400 and of 10,000 guests, in many shapes. Most took 1 to 8 seconds. The slowest took 16,
  with a large discount on guests and four runs at once.
- Odd amounts, steps, dates, efforts and names; the day of a deadline and the day after; repeated and
  misspelled fields; input that's empty, cut short, doubled, not UTF-8 or behind a link; the
  program's own output as input; and a full disk.
- README.md's library example.
