# Retreat dropouts and refunds

A Stet library that settles withdrawals from a group trip, and a small command that drives it. It
regroups the remaining guests, releases the rooms and vans that are worth giving up, and checks the
group discounts. Then it returns each refund, any surcharge, the draw on the hardship fund and any
deficit.

## Running it

    stet build                                # writes tmp/main
    tmp/main examples/retreat.json            # prints a report
    tmp/main --json < examples/retreat.json   # prints the same settlement as JSON

The report begins like this, and goes on to the moves, the vendors' bill and each guest's account.

    Summary
      Refunds                    420.00
      Surcharge for each guest     0.00
      Draw on the hardship fund    0.00
      Deficit                      0.00

    Rooms
      Aspen  Ada, Beth, Cora, Edie
      Birch  (release)

If the search couldn't show that the bill is the lowest, the summary ends with one more line. In
the library and the JSON, the settlement's `bill_is_lowest` is then false.

      A cheaper plan may exist. A larger --effort searches further.

It exits with 0 for a settlement, even one with that line or a deficit. It exits with 1 if the
entries contradict each other or someone isn't placed, 2 if the input can't be read, and 3 if output
was lost.

When someone isn't placed, nothing is settled, and there are two refusals. Each names who was left
over. A program can tell them apart by the library's failure, or by how standard error begins.

| Standard error begins | The library fails with | It means |
|-|-|-|
| `settle: found no room for`, or `van` | `regroup.NoPlace` | There's no way to place everyone. |
| `settle: gave up looking for` | `regroup.GaveUp` | There may be a way. A larger `--effort` searches further. |

## Calling the library

`retreat.settle` takes a `Trip`, which you can build in code or read with `trip.read_trip`. It uses
no files and no clock. This is a program in src/:

```stet
import io
import ./retreat
import ./trip

fn main() {
  settlement = retreat.settle(trip.read_trip(io.read_stdin()))
  for account in settlement.ledger.accounts {
    if account.refund > 0 { Console.print("Refund {account.refund} to {account.name}") }
  }
}
```

## Entering a trip

[examples/retreat.json](examples/retreat.json) is a whole trip. Fields in brackets can be left out.

| Field | What it holds |
|-|-|
| `settled_on` | The day on which vendors will be told of cancellations |
| `price`, `ceiling` | What each guest was asked to pay, and the most they were promised it would be |
| [`hardship_fund`] | What the fund can give |
| `rooms`, [`vans`] | Each has a `name`, `capacity`, `cost` and [`deadlines`]. A deadline gives a `refund` for canceling `by` a date |
| [`extras`] | Other costs, each with a `name`, `cost`, [`deadlines`] and `per`, which is `"guest"` or `"trip"` |
| [`discounts`] | Each has a `name`, `counts` (`"guests"`, `"rooms"` or `"vans"`), a `minimum` count, and [`off_each`] or [`off_once`] |
| `guests` | Each has a `name`, `paid`, `room`, [`van`], [`status`] and a `shares_with` label such as `"women"`. Roommates have the same label, unless they're all one family |
| a guest's `status` | `"attending"`, `"withdrew"`, or `{"replaced_by": …}` with the substitute's `name`, `shares_with` and [`paid`] |
| [`families`] | Lists of names. The people in each stay together |
| [`keep_apart`] | Lists of names. No two people in a list share a room or a van |

## How it settles

It first finds everyone a place. An ordinary retreat, of up to 20 rooms, 20 vans and 120 guests,
settles within seconds at the default `--effort` of 300000000 whenever everyone can be placed. A
larger trip usually does too, but the search may give up on a tight one. The one exception that's
known within that limit is a trip with next to no spare places in which hundreds of pairs of people
are kept apart. That can take 15 seconds, or need more effort. The search may also give up on a trip
that's impossible, if it can't show that.

Then it looks for the lowest bill, counting each booking's own refund and deadline, and the
discounts. An ordinary retreat gets it within seconds at the default effort, so the order of entry
changes no amount, and `bill_is_lowest` is true. The exception is again a trip in which hundreds of
pairs are kept apart, and the cheapest plans have next to no spare places. A list of 15 names is 105
pairs, and keeping two guests apart keeps their families apart too. So where most guests are in
families and the rooms or vans are of many sizes, a few long lists that overlap can be enough.

On such a trip, or a larger one, the search may stop with the best plan so far and `bill_is_lowest`
false. A larger `--effort N` then searches further. 10,000 guests take about 4 seconds.

Among plans with that bill, it makes as few moves as it readily can.

The bill is then covered in this order:

1. Each guest who attends pays the price.
2. Those who withdrew share equally whatever the group saved, net of any lost discount. The trip
   keeps as much of the rest of their price as it needs, and refunds what it doesn't.
3. Each guest who attends pays an equal surcharge, up to the ceiling.
4. The hardship fund gives what it can.
5. What remains is stated as a deficit.

[NOTES.md](NOTES.md) has the choices that the spec left open, and the finer rules.

## How far it can be trusted

**Proved** for every settlement that's returned:
- Payments (made and still due), the subsidy and the deficit equal vendor costs, refunds and
  leftover funds, to the cent. The totals are the sums of the accounts and the bill's lines, and the
  payments made add up to those that were entered.
- No account ends up paying more than the ceiling, or is refunded more than it paid. An account
  that's marked as withdrawn or replaced is never asked for more.
- The hardship fund is never overdrawn, and isn't touched while money is left over or a surcharge
  is still possible. A deficit is only stated once the fund is empty.

**Checked on every call,** by a check that's proved not to be skipped: no family is split, no room
or van is overfilled or used after its release, no sharing restriction is broken, and everyone who
attends has one bed, and one seat if they had one. A plan that failed would stop the program. The
check itself is only tested.

**Only tested:**
- The vendors' bill, against a plain version on random trips. Choosing the best deadline that hasn't
  passed is proved.
- That each account belongs to the right person, and that a place costs no more than the ceiling
  when a guest and their substitute both pay toward it.
- The size of refunds and surcharges, against a version that tries every cent.
- That a plan is found, and that a trip is only called impossible when it is. Both match brute force
  on small trips. Random ordinary retreats that are built around a known plan all settle, and aren't
  called impossible however little the effort.
- That the bill is the lowest, and is only called so when it is. On random retreats of up to eight
  rooms and five vans, it matches a model that tries every set of bookings, and no higher bill is
  called the lowest however little the effort. With up to 20 of each, it's called the lowest and is
  the same in another order. It's also the known best on 10,000 guests in like rooms.
- The number of moves. It matches brute force on up to four rooms and six families or single
  guests, and the known best on those 10,000. On other trips, even ordinary ones, a plan with the
  same bill may have fewer.
- Reading the JSON, finding contradictions, the list of moves and the report.
