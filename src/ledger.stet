// Decides who pays the bill. It's covered, in order, by the price from each guest who attends, what
// is kept from those who withdrew, a surcharge up to the ceiling and the hardship fund. Whatever
// remains is the deficit.
import ./trip { Guest, Money, Step, Trip, have_distinct_names }

part ledger_rules, ledger_rounding

pub data Ledger {
  accounts: List<Account>,  // In the guests' order, with a substitute after the guest they replace.
  surcharge: Money,         // What each guest who attends pays above the price.
  paid: Money,
  due: Money,
  subsidy: Money,  // The draw on the hardship fund.
  deficit: Money,
  vendor_costs: Money,
  refunded: Money,  // What was paid back before this round.
  refunds: Money,   // What's to be paid back now.
  leftover: Money,
}

// `share` is what the trip costs this person in the end, once `refund` or `due` has changed hands.
pub data Account {
  name: Text,
  role: Role,
  paid: Money,
  refunded: Money,
  share: Money,
  refund: Money,
  due: Money,
}

pub type Role = attending | substitute | replaced | withdrew

// Shares out `cost`, the vendors' bill, which the withdrawals have lowered by `saved`.
pub fn share_out(trip: Trip, cost: Money, saved: Money) -> Ledger {
  require trip.price <= trip.ceiling
  proved require every guest in trip.guests { guest.is_refunded_within_payments() }
  claim result.balances() and result.vendor_costs == cost
  claim result.paid == trip.guests.sum(guest => received(guest))
  claim result.refunded == trip.guests.sum(guest => returned(guest))
  claim every account in result.accounts { account.is_fair(trip.ceiling) }
  claim every account in result.accounts {
    if account.role is :attending { account.outlay() == trip.price + result.surcharge }
  }

  claim charges_each_place(result.accounts, trip.guests, trip.price, trip.price + result.surcharge)
  claim spares_those_replaced(result.accounts, trip.guests, trip.price)
  claim 0 <= result.surcharge <= trip.ceiling - trip.price
  claim result.spares_the_fund(trip)
  claim result.refunds_the_savings(trip, saved)
  claim result.takes_no_more_than_needed(trip)
  claim if have_distinct_names(trip.guests) {
    every guest in trip.guests { keeps_promises_to(guest, result.accounts, trip.ceiling) }
  }

  attending = trip.guests.count(guest => not guest.has_withdrawn())
  gap = cost - trip.price * attending
  largest = trip.price - equal_part(trip, saved)
  forfeit = smallest_forfeit(trip.guests, gap, largest)
  shortfall = gap - forfeited(trip.guests, forfeit)
  limit = trip.ceiling - trip.price
  surcharge = surcharge_for(shortfall, attending, trip.round_surcharge_to, limit)
  uncovered = shortfall - surcharge * attending
  subsidy = uncovered.clamp(0, trip.hardship_fund)

  // Nobody else makes up the bill until the forfeit can't go any higher.
  prove if surcharge > 0 or uncovered > 0 { forfeit == largest }

  // A cent less wouldn't cover the gap, so a forfeit leaves only odd cents over.
  spec withdrawn = trip.guests.count(guest => guest.has_withdrawn())
  proof a_cent_less(trip.guests, forfeit)
  prove forfeit == 0 or -shortfall.units < withdrawn
  prove if forfeit != 0 and surcharge <= 0 and withdrawn != 0 {
    max(-uncovered, 0).units < withdrawn
  }

  terms = Terms { price: trip.price, cost: trip.price + surcharge, forfeit }
  accounts = open_accounts(trip.guests, terms)
  prove if forfeit == 0 or withdrawn == 0 { lose(0, accounts, trip.guests) }

  Ledger {
    surcharge,
    paid: accounts.sum(account => account.paid),
    due: accounts.sum(account => account.due),
    subsidy,
    deficit: max(uncovered - subsidy, 0),
    vendor_costs: cost,
    refunded: accounts.sum(account => account.refunded),
    refunds: accounts.sum(account => account.refund),
    leftover: max(-uncovered, 0),
    accounts,
  }
}

// The price that was asked, what a place that's filled costs with the surcharge, and the most
// that's kept for one that was given up.
data Terms { price: Money, cost: Money, forfeit: Money } where 0 <= forfeit <= price <= cost

// Returns how much of the savings each guest who withdrew gets, up to the price. Those who've
// already had more keep it, which leaves less for the others.
fn equal_part(trip: Trip, saved: Money) -> Money {
  claim is_unrecovered(trip.price - result, trip, saved)

  var low: Money = 0, high: Money = trip.price
  while low < high {
    invariant 0 <= low <= high <= trip.price
    invariant low == 0 or savings_needed(trip, low) <= saved
    invariant high == trip.price or savings_needed(trip, high + 0.01) > saved

    middle = (low + high).div(2, :up)
    if handed_out(trip, middle) <= saved { low = middle } else { high = middle - 0.01 }
  }

  low
}

fn handed_out(trip: Trip, part: Money) -> Money {
  require part >= 0
  claim result == savings_needed(trip, part)

  trip.guests.sum(guest => if guest.has_withdrawn() {
    max(part, already_had(guest, trip.price))
  } else {
    0
  })
}

// This counts any part of the price that they never paid, as well as their refunds.
fn already_had(guest: Guest, price: Money) -> Money {
  if guest.attendance() is :withdrew_on(_) { price - guest.held_for_place() } else { 0 }
}

// Returns the smallest forfeit that covers the gap, or `largest` if none does. So if the price left
// a surplus, that goes to refunds, and the trip doesn't profit from a withdrawal.
fn smallest_forfeit(guests: [Guest], gap: Money, largest: Money) -> Money {
  require largest >= 0
  claim 0 <= result <= largest
  claim result == largest or total_kept(guests, result) >= gap
  claim result == 0 or total_kept(guests, result - 0.01) < gap

  var low: Money = 0, high = largest
  while low < high {
    middle = (low + high).div(2, :down)
    if forfeited(guests, middle) >= gap { high = middle } else { low = middle + 0.01 }
  }

  high
}

spec fn total_kept(guests: [Guest], forfeit: Money) -> Money {
  guests.sum(guest => if guest.has_withdrawn() {
    min(received(guest) - returned(guest), forfeit)
  } else {
    0
  })
}

// Nobody who withdrew is asked for more, so a forfeit only takes what the trip still holds.
fn forfeited(guests: [Guest], forfeit: Money) -> Money {
  guests.sum(guest => if guest.has_withdrawn() { min(guest.held_for_place(), forfeit) } else { 0 })
}

// Lowering the forfeit by a cent gives back at most a cent to each guest who withdrew.
proof fn a_cent_less(guests: [Guest], forfeit: Money) {
  claim total_kept(guests, forfeit).units - total_kept(guests, forfeit - 0.01).units
    <= guests.count(guest => guest.has_withdrawn())
}

// Everyone pays the same surcharge, so it's rounded up, and what that brings in is left over. The
// ceiling is a promise, so the limit holds even where it isn't a multiple of the step.
fn surcharge_for(shortfall: Money, attending: Size, step: Step, limit: Money) -> Money {
  claim result.units % step.units == 0 or result == limit
  claim result <= 0 or (result.units - 1) / step.units * step.units * attending < shortfall.units
  claim attending == 0 or result == limit or result * attending >= shortfall

  if attending == 0 { return 0 }
  needed = shortfall.div(attending, :up)
  Money.units(needed.units.round_up(step.units)).clamp(0, limit)
}

fn open_accounts(guests: [Guest], terms: Terms) -> List<Account> {
  proved require every guest in guests { guest.is_refunded_within_payments() }
  claim adds_up(result, guests, terms)
    and charges_each_place(result, guests, terms.price, terms.cost)
  claim lose(terms.forfeit, result, guests)
  claim every account in result { account.follows(terms) }
  claim if have_distinct_names(guests) {
    every guest in guests { keeps_promises_to(guest, result, terms.cost) }
  }

  var accounts = List<Account>()
  for at, guest in guests {
    invariant adds_up(accounts, guests[..at], terms)
    invariant accounts.size == account_index(guests, at)
    invariant every done in 0..at {
      charges(accounts, account_index(guests, done), guests[done], terms.price, terms.cost)
        and loses(terms.forfeit, accounts, account_index(guests, done), guests[done])
    }

    invariant if have_distinct_names(guests) {
      every later in at..guests.size {
        every account in accounts { not guests[later].involves(account.name) }
      }
    }

    invariant if have_distinct_names(guests) {
      every done in 0..at { keeps_promises_to(guests[done], accounts, terms.cost) }
    }

    accounts.append(accounts_for(guest, terms))
  }

  accounts
}

// The accounts hold every payment, and in the end bring in the cost of each place that's filled
// and the forfeit of each that isn't.
spec fn adds_up(accounts: [Account], guests: [Guest], terms: Terms) -> Bool {
  accounts.sum(account => account.paid) == guests.sum(guest => received(guest))
    and accounts.sum(account => account.refunded) == guests.sum(guest => returned(guest))
    and accounts.sum(account => account.paid)
        - accounts.sum(account => account.refunded)
        + accounts.sum(account => account.due)
        - accounts.sum(account => account.refund)
      == terms.cost * guests.count(guest => not guest.has_withdrawn())
        + total_kept(guests, terms.forfeit)
}

spec fn Account.follows(self, terms: Terms) -> Bool {
  @is_fair(terms.cost) and (@role is not :attending or @outlay() == terms.cost)
}

fn accounts_for(guest: Guest, terms: Terms) -> List<Account> {
  proved require guest.is_refunded_within_payments()
  claim adds_up(result, [guest], terms) and charges(result, 0, guest, terms.price, terms.cost)
  claim loses(terms.forfeit, result, 0, guest)
  claim every account in result { account.follows(terms) and guest.involves(account.name) }

  match guest.status {
    :attending => [own_account(guest, :attending, terms.cost)]
    :withdrew | :withdrew_on(_) => [own_account(guest, :withdrew, min(guest.held(), terms.forfeit))]
    :replaced_by(substitute) => {
      (role, cost): (Role, Money) = if substitute.status is :attending {
        (:substitute, terms.cost)
      } else {
        (:withdrew, min(guest.held_for_place(), terms.forfeit))
      }

      // Until the substitute has paid the price, the guest's money stays on the place, as far as
      // it's needed. That includes the surcharge, since nothing says what a part payment was for.
      passed_on: Money = if substitute.held() >= terms.price {
        0
      } else {
        (cost - substitute.held()).clamp(0, guest.held())
      }

      [
        own_account(guest, :replaced, passed_on),
        account(substitute.name, role, substitute.paid, substitute.refunded, cost - passed_on),
      ]
    }
  }
}

fn own_account(guest: Guest, role: Role, share: Money) -> Account {
  account(guest.name, role, guest.paid, guest.refunded, share)
}

fn account(name: Str, role: Role, paid: Money, refunded: Money, share: Money) -> Account {
  held = paid - refunded
  Account {
    name,
    role,
    paid,
    refunded,
    share,
    refund: max(held - share, 0),
    due: max(share - held, 0),
  }
}
