# Retreat dropouts and refunds

A Stet library that settles withdrawals from a group trip, and a small command that drives it. It
regroups the remaining guests, releases the rooms and vans that are worth giving up, and checks the
group discounts. Then it returns each refund, any surcharge, the draw on the hardship fund and any
deficit.

## Running it

    stet build                                # writes tmp/main
    tmp/main examples/retreat.json            # prints a report
    tmp/main --json < examples/retreat.json   # prints the same settlement as JSON

The report begins like this, and goes on to the moves, the vendors' bill and each guest's account.

    Summary
      Refunds                    420.00
      Surcharge for each guest     0.00
      Draw on the hardship fund    0.00
      Deficit                      0.00

    Rooms
      Aspen  Ada, Beth, Cora, Edie
      Birch  (release)

If the search couldn't show that the bill is the lowest, the summary ends with one more line. In
the library and the JSON, the settlement's `bill_is_lowest` is then false.

      A cheaper plan may exist. A larger --effort searches further.

It exits with 0 for a settlement, even one with that line or a deficit. It exits with 1 if the
entries contradict each other, the discounts at face value come to more than all the costs as booked
or someone isn't placed, 2 if the input can't be read, and 3 if output was lost.

When someone isn't placed, nothing is settled, and there are two refusals. Each names who was left
over. A program can tell them apart by the library's failure, or by how standard error begins.

| Standard error begins | The library fails with | It means |
|-|-|-|
| `settle: found no room for`, or `van` | `retreat.NoPlace` | There's no way to place everyone. |
| `settle: gave up looking for` | `retreat.GaveUp` | There may be a way. A larger `--effort` searches further. |

## Several rounds

`--next` prints, in place of the settlement, the whole trip as it stands once that's carried out.
Everyone attending is in their new room and van, new releases and withdrawals are dated
`settled_on`, and each refund is added to `refunded`. What's due isn't marked as paid, so add to
`paid` as it comes in. The example is settled on March 8, and then Ken withdraws on March 20:

    tmp/main examples/retreat.json                       # the first round's report
    tmp/main --next examples/retreat.json > second.json
    # In second.json, set "settled_on" to "2027-03-20", and Ken's "status" to "withdrew".
    tmp/main second.json                                 # the second round's report

Birch and the Blue van stay released, and the 420.00 stays refunded. It's too late to save anything
on Ken's place, so there's no new refund, and no surcharge.

    Rooms
      Aspen  Ada, Beth, Cora, Edie
      Birch  (released 2027-03-08)
    …
    Guests
                                        paid  refunded   share  refund     due
      Cora         attending           50.00         -  150.00       -  100.00
      Dina         withdrew           150.00    105.00   45.00       -       -
      Ken          withdrew           150.00         -  150.00       -       -

In the JSON, such a booking has `was_released` true, as well as `is_released`. Each account and the
ledger have `refunded`, while `refund` and `refunds` are only what's to be paid now. The surcharge,
the draw on the fund and the deficit are totals for all rounds.

Give `--next` the same `--effort` as the report that was carried out, or it may record another plan.
If `bill_is_lowest` is false, it still prints the trip and exits with 0, but writes this line to
standard error. Heed it before you tell the vendors, since a later round can't take back a release.

    settle: A cheaper plan may exist. A larger --effort searches further.

## Calling the library

Add it to your own project, giving the folder that this file is in. The scope, `church`, can be any
that you like. The library uses no files and no clock, so it needs no permissions.

    stet new caller tool empty
    cd caller
    stet add PATH/TO/THIS/FOLDER church/retreat

Put this in src/main.stet, and run it with `stet run < PATH/TO/THIS/FOLDER/examples/retreat.json`.

```stet
import io
import church/retreat { GaveUp, Mistake, NoPlace }

fn main() -> u8 {
  trip = retreat.read_trip(io.read_stdin())
  settlement = retreat.settle(trip) catch e {
    match e {
      Mistake(mistake) => io.print_error("Check the entries: {mistake}")
      NoPlace(refusal) => io.print_error("There's no place for {refusal.people.join(", ")}")
      GaveUp(_) => io.print_error("Try more effort than {retreat.default_effort}")
    }

    return 1
  }

  if not settlement.bill_is_lowest { io.print_error("A cheaper plan may exist") }
  for account in settlement.ledger.accounts {
    if account.refund > 0 { Console.print("Refund {account.refund} to {account.name}") }
  }

  0
}
```

| To | Write |
|-|-|
| Read a trip | `retreat.read_trip(bytes)`, which fails with a `json.Error` |
| Build one in code | `retreat.Trip { … }`, with `retreat.Booking`, `retreat.Guest` and so on. The fields are those below |
| Settle it | `retreat.settle(trip)`, or `retreat.settle(trip, effort)` |
| Write the report | `retreat.as_text(trip, settlement)` |
| Get the next trip, as `--next` prints it | `retreat.next_trip(trip)`, which takes an effort and fails as `settle` does |
| Get both, to check `bill_is_lowest` first | `retreat.carry_out(trip)`, whose result has the `settlement` and the `next_trip` |
| Write a trip or a settlement as JSON | `json.encode(value)` |

[retreat.stet](retreat.stet) lists all that you can use, and
[test/caller.tests](test/caller.tests) builds a trip in code.

## Entering a trip

[examples/retreat.json](examples/retreat.json) is a whole trip. Fields in brackets can be left out.

| Field | What it holds |
|-|-|
| `settled_on` | The day on which vendors will be told of cancellations |
| `price`, `ceiling` | What each guest was asked to pay, and the most they were promised it would be |
| [`hardship_fund`] | What the fund can give, over all rounds |
| [`round_surcharge_to`] | A step above 0.00, such as 0.25 or 5.00. The surcharge is rounded up to a multiple of it, but never past the ceiling. The default is 0.01 |
| `rooms`, [`vans`] | Each has a `name`, `capacity`, `cost`, [`deadlines`] and [`released_on`], the day that an earlier round canceled it. A deadline gives a `refund` for canceling `by` a date |
| [`extras`] | Other costs, each with a `name`, `cost`, [`deadlines`] and `per`, which is `"guest"` or `"trip"` |
| [`discounts`] | Each has a `name`, `counts` (`"guests"`, `"rooms"` or `"vans"`), a `minimum` count, and [`off_each`] or [`off_once`] |
| `guests` | Each has a `name`, `paid`, [`refunded`], `room`, [`van`], [`status`] and a `shares_with` label such as `"women"`. Roommates have the same label, unless they're all one family |
| a guest's `status` | `"attending"`, `"withdrew"` for this round, `{"withdrew_on": date}` for an earlier one, or `{"replaced_by": …}` with the substitute's `name`, `shares_with`, [`paid`], [`refunded`] and [`status`] |
| a substitute's `status` | `"attending"`, `"withdrew"` or `{"withdrew_on": date}`. A substitute can't send another. If they drop out, mark it here, and leave the guest's `replaced_by` as it is |
| `paid`, `refunded` | All that someone ever paid in, and all that's been paid back to them |
| [`families`] | Lists of names. The people in each stay together |
| [`keep_apart`] | Lists of names. No two people in a list share a room or a van |

Enter one payment for a family split among its members. Each account goes by that person's own
`paid`, so otherwise the one who paid is refunded the others' part, even for someone who withdrew
too late to save anything.

## How it settles

It first finds everyone a place, in the rooms and vans that earlier rounds have left. An ordinary
retreat, of up to 20 rooms, 20 vans and 120 guests, settles within seconds at the default `--effort`
of 300000000 whenever everyone can be placed. A larger trip usually does too, but the search may
give up on a tight one. The one exception that's known within that limit is a trip with next to no
spare places in which hundreds of pairs of people are kept apart. That can take 15 seconds, or need
more effort. The search may also give up on a trip that's impossible, if it can't show that.

Then it looks for the lowest bill, counting each booking's own refund and deadline, and the
discounts. An ordinary retreat gets it within seconds at the default effort, so the order of entry
changes no amount, and `bill_is_lowest` is true. The exception is again a trip in which hundreds of
pairs are kept apart, and the cheapest plans have next to no spare places. A list of 15 names is 105
pairs, and keeping two guests apart keeps their families apart too. So where most guests are in
families and the rooms or vans are of many sizes, a few long lists that overlap can be enough. Very
rarely, so can a few dozen pairs.

With nobody kept apart, there's one more exception: nearly all the guests are in large families of
many sizes, with several labels, and the rooms nearly all differ in size. No such retreat is known
to miss, but the hardest that was found takes five sixths of the default effort, so one may.

On such a trip, or a larger one, the search may stop with the best plan so far and `bill_is_lowest`
false. A larger `--effort N` then searches further. 10,000 guests take a few seconds. Beyond that,
the time grows with the square of their number, whatever the effort.

A discount only counts as far as it can be used. Those on rooms take off no more than the rooms
cost, and the same goes for vans. Those on guests then take off no more than what's left of the
bill, which stops at 0.00.

Among plans with the lowest bill, it makes as few moves as it readily can. So once the bill is 0.00,
nobody moves to save more.

The bill is then covered in this order:

1. Each guest who attends pays the price.
2. Those who withdrew, in any round, share equally whatever the group saved, net of any lost
   discount. Anyone who's had more than that in an earlier round keeps it, and the others share what
   remains. The trip keeps as much of the rest of their price as it needs, and refunds what it
   doesn't.
3. Each guest who attends pays an equal surcharge, up to the ceiling. It's rounded up to a multiple
   of `round_surcharge_to`, and what that brings in beyond the bill is left over. If that multiple
   would pass the ceiling, the surcharge stops at the ceiling.
4. The hardship fund gives what it can.
5. What remains is stated as a deficit.

A guest who sends a substitute gets all their money back once the trip holds the price from the
substitute, who then bears the whole surcharge. Below the price, the guest's money stays on the
place as far as it's needed, for the surcharge too, since the entries don't say what a part payment
was for. So a surcharge that such a substitute paid, and that later falls, goes back to the guest,
and the two have to settle it between them.

If a substitute withdraws, the place counts as one guest who withdrew on the substitute's day, for
beds, seats, extras, discounts and step 2. What the trip holds for it is what it holds of the two
together. Its loss comes first from the substitute's money, and then from the guest's. Both keep
their accounts, with the roles `replaced` and `withdrew`.

[NOTES.md](NOTES.md) has the choices that the spec left open, and the finer rules.

## How far it can be trusted

The rules are numbered as in NOTES.md. The proofs are about `settle`, `share_out`, `carry_out` and
`next_trip` in src/, and cover the calls that end in an answer or a refusal. That they don't panic,
overflow or run on is only tested.

**Proved** for every settlement that's returned:
- Each guest and each substitute has one account, with their name, role, payment and earlier refunds
  as entered.
- Each place that's filled costs the price plus the stated surcharge, and no more than the ceiling,
  even when a guest and their substitute both pay toward it (rule 4).
- Once the trip holds the price from a substitute, the guest they replaced has a share of 0.00, and
  gets back all that's left of theirs (rule 15). While it holds less from one who attends, the guest
  gets back what the two have paid beyond the place's cost.
- A guest or substitute who withdrew, or a guest who sent a substitute, is never asked for more, or
  to return a refund. With their earlier refunds, nobody gets back more than they paid (rule 7).
- Payments (made and still due), the subsidy and the deficit equal vendor costs, refunds (earlier
  and new) and leftover funds, to the cent. The totals are the sums of the accounts and the bill's
  lines (rule 5).
- The bill has a line for each room, van, extra and discount, at the vendor's terms. Only a booking
  that's released and empty, or an extra that's no longer needed, earns a refund, which is that of
  the best deadline that hadn't passed on the day of the release or the withdrawal. No discount
  counts below its minimum (rule 6).
- The discounts on rooms take off no more than the rooms cost, nor those on vans more than the vans,
  and the bill isn't below zero, as booked or now (rule 10). Within those limits, each discount
  counts in full. Those that share a limit use it up in the order of entry.
- The places that were given up all lose the same amount, or all that the trip still holds for them
  if that's less. The amount is at most the price less their part of the savings (step 2 above).
  It's only lower when there's no surcharge, draw on the fund or deficit. Where a substitute
  withdrew, the guest only bears what the substitute's money doesn't cover.
- If anyone loses money by withdrawing and there's no surcharge, less than a cent for each guest is
  left over.
- A surcharge is the smallest multiple of `round_surcharge_to` that covers the bill, or all that the
  ceiling allows if that's less.
- The hardship fund is never overdrawn (rule 6), and isn't touched while money is left over or a
  surcharge is still possible. A deficit is only stated once the fund is empty.
- Each move that's listed takes someone from their booking to their new place, and everyone else
  stays where they were booked.

**Proved** for two kinds of refusal. These trips are never settled, and no others are refused for
these reasons:
- The entries contradict each other, as with a price above the ceiling, a repeated or unknown name,
  or a refund above what was paid.
- The discounts, at face value, come to more than all the costs as booked. No withdrawal changes
  that (rule 11).

**Proved** for sharing out any one bill, with a step and without (rule 14): rounding adds less than
one step to anyone's share, and all that it brings in is left over. It changes nothing in the
accounts of those who withdrew, the draw on the fund or the deficit. That the plan and the bill are
the same either way is only tested.

**Proved** for the next trip: earlier releases and withdrawals, substitutes' too, keep their dates,
and new ones are dated `settled_on`. Nobody's `refunded` falls, or goes above their `paid`. Apart
from those, and the guests' rooms and vans, nothing changes. That it records this round's refunds,
releases and moves, so that nothing is refunded twice, is only tested.

**Checked on every call** (rules 1 to 3, and 12): no family is split, no room or van is overfilled
or used after its release in any round, no sharing restriction is broken, and everyone who attends
has one bed, and one seat if they had one. A plan that failed would stop the program. The check is
proved not to be skipped, and to accept just the plans that keep [src/rules.stet](src/rules.stet),
which reads the guests' entries for itself. That the search's plans pass it is only tested.

In vans, the check ignores `shares_with`, and only keeps together those of a family who were booked
in the same van. A substitute is only in a family, or kept apart from someone, if their own name is
listed.

**Only tested:**
- That a plan is found, that a trip is only called impossible when it is (rule 8), and that a bill
  is only called the lowest when it is (rule 9). It's proved that the search is given the bill's own
  refunds and discounts for rooms and vans. It isn't proved that it allows rightly for the discounts
  on guests, or that it misses no plan. Its verdicts are compared, at high and low effort, on random
  retreats with substitutes, bookings that break the rules and several deadlines:

  | Up to | Compared with |
  |-|-|
  | 3 rooms, 3 vans and 6 guests | Every place for every person |
  | 8 rooms and 5 vans | A model that tries every set of bookings |
  | 20 rooms and 20 vans | A model that tries every number of bookings of each capacity |

  Those retreats have rooms of up to eight beds, and a few short lists to keep apart. Camps of
  families in larger rooms are compared with the last model at 10 rooms, or at 6 if many are kept
  apart. Others, of up to 20 large rooms or with long lists, are built around a known plan. They
  all settle, but their bills aren't compared with a model's. Retreats of many labels, in rooms that
  all differ in size, are compared with the last model at 10 rooms. At 20, their bill has to be
  called the lowest, and be the same in another order. Above 20 rooms, the bill is only compared
  with the known best in like rooms, for up to 10,000 guests. Discounts that outgrow their costs, of
  every kind, are compared with the first model. Retreats with earlier releases and withdrawals, and
  with substitutes who withdrew, are compared with the last two.
- That the next trip has just this round's moves, releases and refunds, and that settling it again
  moves nobody, refunds nothing and changes no share (rule 13). Random retreats are taken through
  four rounds, with a step and without.
- That a search gives the same verdict when it has to forget what it has seen. The tests let it
  remember just a few states.
- That the order of entry changes neither the bill nor anyone's share.
- The number of moves. It matches brute force on up to four rooms and six families or single
  guests, and the known best on those 10,000. Where a voucher brings the bill to zero, it matches a
  model on up to six rooms and six vans of single guests who may all share. On other trips, even
  ordinary ones, a plan with the same bill may have fewer.
- That an empty room or van is only kept for a lower bill, and that bookings that keep the rules are
  only regrouped for one, however little the effort.
- Whom or what a refusal names, and refusing amounts that are too large.
- Reading and writing the JSON, the report, the warning from `--next` and the exit codes.
- That another project can add the library and run the example above, and that retreat.stet passes
  each call on to src/.
