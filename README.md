# Retreat dropouts and refunds

This is for the volunteer who coordinates a group trip, such as a church retreat, when people drop
out after the money has been collected. It regroups the remaining guests, releases the rooms and
vans that are worth giving up, and checks the group discounts. Then it works out each refund, any
surcharge, the draw on the hardship fund and any deficit. It's a Stet library, with a small command
that drives it.

## Settling a trip

Build the command, and give it a trip. In this one, four guests withdrew and one sent a substitute.

```sh
stet build
tmp/main examples/retreat.json
```

The report begins like this, and goes on to the moves, the vendors' bill and each guest's account.

```text
Summary
  Refunds                    420.00
  Surcharge for each guest     0.00
  Draw on the hardship fund    0.00
  Deficit                      0.00

Rooms
  Aspen  Ada, Beth, Cora, Edie
  Birch  (release)
```

`--json` prints the same settlement as JSON. With no file, the command reads standard input. It
exits with 0 for any settlement, even one with a deficit or a warning, 1 if it refuses the trip, 2
if the input can't be read, and 3 if output was lost. It refuses a trip if the entries contradict
each other, if the discounts at face value come to more than all the costs as booked, or if someone
isn't placed.

## Entering a trip

A trip is a JSON file like [examples/retreat.json](examples/retreat.json). Fields in brackets can be
left out.

| Field | What it holds |
|-|-|
| `settled_on` | The day on which vendors will be told of cancellations |
| `price`, `ceiling` | What each guest was asked to pay, and the most they were promised it would be |
| [`hardship_fund`] | What the fund can give, over all rounds |
| [`round_surcharge_to`] | A step above 0.00, such as 0.25 or 5.00. The surcharge is rounded up to a multiple of it, but never past the ceiling. The default is 0.01 |
| `rooms`, [`vans`] | Each has a `name`, `capacity`, `cost`, [`deadlines`] and [`released_on`], the day that an earlier round canceled it. A deadline gives a `refund` for canceling `by` a date |
| [`extras`] | Other costs, each with a `name`, `cost`, [`deadlines`] and `per`, which is `"guest"` or `"trip"` |
| [`discounts`] | Each has a `name`, `counts` (`"guests"`, `"rooms"` or `"vans"`), a `minimum` count, and [`off_each`] or [`off_once`] |
| `guests` | Each has a `name`, `paid`, [`refunded`], `room`, [`van`], [`status`] and a `shares_with` label such as `"women"`. Roommates have the same label, unless they're all one family |
| a guest's `status` | `"attending"`, `"withdrew"` for this round, `{"withdrew_on": date}` for an earlier one, or `{"replaced_by": …}` with the substitute's `name`, `shares_with`, [`paid`], [`refunded`] and [`status`] |
| a substitute's `status` | `"attending"`, `"withdrew"` or `{"withdrew_on": date}`. A substitute can't send another. If they drop out, mark it here, and leave the guest's `replaced_by` as it is |
| `paid`, `refunded` | All that someone ever paid in, and all that's been paid back to them |
| [`families`] | Lists of names. The people in each stay together |
| [`keep_apart`] | Lists of names. No two people in a list share a room or a van |

Split one payment for a family among its members. Otherwise the one who paid is refunded the others'
part, even for someone who withdrew too late to save anything. A substitute is only in a family, or
kept apart from someone, if you list their own name.

In vans, labels don't matter, and only those of a family who were booked in the same van are kept
together. The program knows nothing of drivers, so check that each van that's kept still has one.

## How it settles

It finds everyone a place, and then looks for the lowest bill. Among the plans with that bill, it
makes as few moves as it readily can.

A discount only counts as far as it can be used. Those on rooms take off no more than the rooms
cost, and the same goes for vans. Those on guests then take off no more than what's left of the
bill. Once that's 0.00, nobody moves to save more.

The bill is covered in this order:

1. Each guest who attends pays the price.
2. Those who withdrew, in any round, share equally whatever the group saved, net of any lost
   discount. Anyone who's had more than that in an earlier round keeps it, and the others share what
   remains. The trip keeps as much of the rest of their price as it needs, which is their loss.
3. Each guest who attends pays an equal surcharge, rounded up to a multiple of `round_surcharge_to`.
   It stops at the ceiling, even if that isn't a multiple. What it brings in beyond the bill is left
   over.
4. The hardship fund gives what it can. To draw on it before surcharging anyone, set the ceiling
   equal to the price.
5. What remains is stated as a deficit.

A guest who sends a substitute gets all their money back once the trip holds the price from the
substitute, who then bears the whole surcharge. Until then, the guest only gets back what the two
have paid beyond the price and the surcharge. So if such a substitute pays a surcharge that later
falls, it goes back to the guest, and the two have to settle it between them.

If a substitute withdraws, the two count as one guest who withdrew on the substitute's day. The loss
comes first from the substitute's money, and then from the guest's.

## When more people withdraw later

`--next` prints the trip as it stands once the settlement is carried out. Everyone is in their new
room and van, new releases and withdrawals are dated, and each refund is added to `refunded`. What's
due isn't marked as paid, so add to `paid` as it comes in. Enter the next round in that trip. Here,
`sed` enters that Ken withdraws on March 20.

```sh
tmp/main --next examples/retreat.json |
  sed -e '/"settled_on"/ s/2027-03-08/2027-03-20/' \
      -e '/"name": "Ken"/,/"status"/ s/attending/withdrew/' > tmp/second.json
tmp/main tmp/second.json
```

The first round's releases and refunds stand, and it's too late to save anything on Ken's place.

```text
  Birch  (released 2027-03-08)
…
                                    paid  refunded   share  refund     due
  Cora         attending           50.00         -  150.00       -  100.00
  Dina         withdrew           150.00    105.00   45.00       -       -
  Ken          withdrew           150.00         -  150.00       -       -
```

A `refund` is only what's to be paid now. The surcharge, the draw on the fund and the deficit are
totals for all rounds. Give `--next` the same `--effort` as the report that you carried out, or it
may record another plan.

## Limits of the search

The search stops when its effort is spent. That's 300000000 by default, and a larger `--effort N`
searches further. Each refusal below names who was left over.

| It says | In the library | It means |
|-|-|-|
| `settle: found no room for`, or `van` | `NoPlace` | There's no way to place everyone. |
| `settle: gave up looking for` | `GaveUp` | There may be a way, or the trip may be impossible without the search showing it. |
| `A cheaper plan may exist.` | `bill_is_lowest` is false, as in the JSON | The trip is settled with the best plan so far. |

The last ends the report's summary, and `--next` writes it to standard error. Heed it before you
tell the vendors, since a later round can't take back a release.

If everyone can be placed, a retreat of up to 20 rooms, 20 vans and 120 guests gets the lowest bill
within seconds at the default effort, in any order of entry. There are two known exceptions:

- If hundreds of pairs are kept apart, and the cheapest plans have next to no spare places, it can
  take 15 seconds, give up or miss the lowest bill. A list of 15 names is 105 pairs, and keeps their
  families apart too. So with many families, and rooms or vans of many sizes, a few long lists that
  overlap can be enough. Very rarely, so can a few dozen pairs.
- If nearly all the guests are in large families of many sizes, with several labels, and nearly all
  the rooms differ in size, it may miss the lowest bill. None is known to, but the hardest that was
  found takes five sixths of the default effort.

A larger trip usually settles too, but the search may give up or miss the lowest bill. 10,000 guests
take a few seconds. Beyond that, the time grows with the square of their number, whatever the effort.

## Calling the library

Add this folder to your own project, under any scope that you like. The library uses no files and no
clock, so it needs no permissions.

    stet new caller tool empty
    cd caller
    stet add PATH/TO/THIS/FOLDER church/retreat

Put this in src/main.stet, and run it with `stet run < PATH/TO/THIS/FOLDER/examples/retreat.json`.

```stet
import io
import church/retreat { GaveUp, Mistake, NoPlace }

fn main() -> u8 {
  trip = retreat.read_trip(io.read_stdin())
  settlement = retreat.settle(trip) catch e {
    match e {
      Mistake(mistake) => io.print_error("Check the entries: {mistake}")
      NoPlace(refusal) => io.print_error("There's no place for {refusal.people.join(", ")}")
      GaveUp(_) => io.print_error("Try more effort than {retreat.default_effort}")
    }

    return 1
  }

  if not settlement.bill_is_lowest { io.print_error("A cheaper plan may exist") }
  for account in settlement.ledger.accounts {
    if account.refund > 0 { Console.print("Refund {account.refund} to {account.name}") }
  }

  0
}
```

`as_text` writes the report, and `json.encode` writes a trip or a settlement. `next_trip` returns
what `--next` prints, and `carry_out` returns the settlement with it, so that you can check
`bill_is_lowest` first. [retreat.stet](retreat.stet) lists all that you can use, and
[test/caller.tests](test/caller.tests) builds a trip in code.

## What's proved, and what's only tested

**These are proved,** for every call that ends in an answer or a refusal:

- Payments, made and still due, the draw on the fund and the deficit equal vendor costs, all refunds
  and leftover funds, to the cent. Everyone has one account, with their payments as entered.
- Each place that's filled costs the price plus the surcharge, and no more than the ceiling.
- Nobody who withdrew or sent a substitute is asked for more, or gets back more than they paid.
- The bill follows the vendors' deadlines, and the discounts' minimums and limits.
- It's covered in the order above, and a guest and a substitute split their share as described. The
  surcharge is no more steps than are needed, and the fund is never overdrawn.
- For a given bill, rounding adds less than one step to anyone's share, and all of that is left
  over. It changes nothing for those who withdrew, the fund or the deficit.
- Each move takes someone from their booking to their new place, and everyone else stays put.
- A trip with contradictory entries, or with discounts above its costs as booked, is never settled,
  and no other is refused for those reasons.
- The next trip keeps earlier releases, withdrawals and payments as they were, and nobody's
  `refunded` falls or passes what they paid.

**This is checked on every call:** no family is split, no room or van is overfilled or used after
its release, no sharing restriction is broken, and everyone who attends has one bed, and one seat if
they had one. The check is proved to accept just the plans that keep those rules, and a plan that
failed it would stop the program. That the search's plans pass it is only tested.

**These are only tested:**

- A plan is found, a trip is only called impossible when it is, and a bill is only called the lowest
  when it is. Random retreats are compared with slow, plain models at up to 20 rooms and 20 vans, or
  6 to 10 rooms for the harder kinds. Larger ones are only tried against known plans, or in another
  order.
- Nobody is moved, and nothing empty is kept, for no gain. The number of moves is the fewest on small
  trips, but even an ordinary one may have a plan with the same bill and fewer moves.
- The order of entry changes no amount, and rounding changes neither the plan nor the bill.
- The next trip records just this round's moves, releases and refunds, so nothing is refunded twice.
- The program doesn't panic, overflow or run on. The JSON, the report, the messages, the exit codes
  and calls from another project work as described, and the examples here run as shown.

[NOTES.md](NOTES.md) has the finer rules, and [AGENTS.md](AGENTS.md) says where to start in the code.
