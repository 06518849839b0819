// Decides who pays the bill. Each guest has a place, which they may have passed to a substitute.
// - A place that's filled pays the *charge*, which is the price and any surcharge.
// - A place that was given up bears the *loss*, as far as the trip holds money for it.
//
// The bill is covered, in order, by the price of each place that's filled, the losses, a surcharge
// up to the ceiling and the hardship fund. Whatever remains is the deficit.
import ./trip { Guest, Money, Step, Substitute, Trip, have_distinct_names }

part ledger_rules, ledger_rounding

pub data Ledger {
  accounts: List<Account>,  // In the guests' order, with a substitute after the guest they replace.
  surcharge: Money,         // What each guest who attends pays above the price.
  paid: Money,
  due: Money,
  subsidy: Money,  // The draw on the hardship fund.
  deficit: Money,
  vendor_costs: Money,
  refunded: Money,  // What was paid back before this round.
  refunds: Money,   // What's to be paid back now.
  leftover: Money,
}

// `share` is what the trip costs this person in the end, once `refund` or `due` has changed hands.
pub data Account {
  name: Text,
  role: Role,
  paid: Money,
  refunded: Money,
  share: Money,
  refund: Money,
  due: Money,
}

pub type Role = attending | substitute | replaced | withdrew

// Shares out the vendors' bill, which the withdrawals have lowered by `saved`.
pub fn share_out(trip: Trip, vendor_costs: Money, saved: Money) -> Ledger {
  require trip.price <= trip.ceiling
  proved require every guest in trip.guests { guest.is_refunded_within_payments() }
  claim result.balances() and result.vendor_costs == vendor_costs
  claim result.paid == trip.guests.sum(guest => received(guest))
  claim result.refunded == trip.guests.sum(guest => returned(guest))
  claim every account in result.accounts { account.is_fair(trip.ceiling) }
  claim charges_each_place(result.accounts, trip.guests, trip.price, trip.price + result.surcharge)
  claim spares_those_replaced(result.accounts, trip.guests, trip.price)
  claim 0 <= result.surcharge <= trip.ceiling - trip.price
  claim result.spares_the_fund(trip)
  claim result.refunds_the_savings(trip, saved)
  claim result.takes_no_more_than_needed(trip)
  claim if have_distinct_names(trip.guests) {
    every guest in trip.guests { keeps_promises_to(guest, result.accounts, trip.ceiling) }
  }

  attending = trip.guests.count(guest => not guest.has_withdrawn())
  gap = vendor_costs - trip.price * attending
  largest_loss = trip.price - equal_part(trip, saved)
  loss = smallest_loss(trip.guests, gap, largest_loss)
  shortfall = gap - add_up_losses(trip.guests, loss)
  limit = trip.ceiling - trip.price
  surcharge = surcharge_for(shortfall, attending, trip.round_surcharge_to, limit)
  uncovered = shortfall - surcharge * attending
  subsidy = uncovered.clamp(0, trip.hardship_fund)

  // Nobody else makes up the bill until the loss can't go any higher.
  prove if surcharge > 0 or uncovered > 0 { loss == largest_loss }

  // A cent less wouldn't cover the gap, so a loss leaves only odd cents over.
  spec withdrawn = trip.guests.count(guest => guest.has_withdrawn())
  proof a_cent_less(trip.guests, loss)
  prove loss == 0 or -shortfall.units < withdrawn
  prove if loss != 0 and surcharge <= 0 and withdrawn != 0 { max(-uncovered, 0).units < withdrawn }

  terms = Terms { price: trip.price, charge: trip.price + surcharge, loss }
  accounts = open_accounts(trip.guests, terms)
  prove if loss == 0 or withdrawn == 0 { every_place_loses(0, accounts, trip.guests) }

  Ledger {
    surcharge,
    paid: accounts.sum(account => account.paid),
    due: accounts.sum(account => account.due),
    subsidy,
    deficit: max(uncovered - subsidy, 0),
    vendor_costs,
    refunded: accounts.sum(account => account.refunded),
    refunds: accounts.sum(account => account.refund),
    leftover: max(-uncovered, 0),
    accounts,
  }
}

// Returns how much of the savings each guest who withdrew gets, up to the price. Those who've
// already had more keep it, which leaves less for the others.
fn equal_part(trip: Trip, saved: Money) -> Money {
  claim is_unrecovered(trip.price - result, trip, saved)

  var low: Money = 0, high: Money = trip.price
  while low < high {
    invariant 0 <= low <= high <= trip.price
    invariant low == 0 or savings_needed(trip, low) <= saved
    invariant high == trip.price or savings_needed(trip, high + 0.01) > saved

    middle = (low + high).div(2, :up)
    if handed_out(trip, middle) <= saved { low = middle } else { high = middle - 0.01 }
  }

  low
}

fn handed_out(trip: Trip, part: Money) -> Money {
  require part >= 0
  claim result == savings_needed(trip, part)

  trip.guests.sum(guest => if guest.has_withdrawn() {
    max(part, already_had(guest, trip.price))
  } else {
    0
  })
}

// This counts any part of the price that they never paid, as well as their refunds.
fn already_had(guest: Guest, price: Money) -> Money {
  if guest.attendance() is :withdrew_on(_) { price - guest.held_for_place() } else { 0 }
}

// Returns the smallest loss that covers the gap, or `largest` if none does. So if the price left
// a surplus, that goes to refunds, and the trip doesn't profit from a withdrawal.
fn smallest_loss(guests: [Guest], gap: Money, largest: Money) -> Money {
  require largest >= 0
  claim 0 <= result <= largest
  claim result == largest or total_loss(guests, result) >= gap
  claim result == 0 or total_loss(guests, result - 0.01) < gap

  var low: Money = 0, high = largest
  while low < high {
    middle = (low + high).div(2, :down)
    if add_up_losses(guests, middle) >= gap { high = middle } else { low = middle + 0.01 }
  }

  high
}

fn add_up_losses(guests: [Guest], loss: Money) -> Money {
  guests.sum(guest => if guest.has_withdrawn() { loss_of_place(guest, loss) } else { 0 })
}

// Nobody who withdrew is asked for more, so a place only loses what the trip still holds for it.
fn loss_of_place(guest: Guest, loss: Money) -> Money { min(guest.held_for_place(), loss) }

spec fn total_loss(guests: [Guest], loss: Money) -> Money {
  guests.sum(guest => if guest.has_withdrawn() {
    min(received(guest) - returned(guest), loss)
  } else {
    0
  })
}

// Lowering the loss by a cent gives back at most a cent to each guest who withdrew.
proof fn a_cent_less(guests: [Guest], loss: Money) {
  claim total_loss(guests, loss).units - total_loss(guests, loss - 0.01).units
    <= guests.count(guest => guest.has_withdrawn())
}

// Everyone pays the same surcharge, so it's rounded up, and what that brings in is left over. The
// ceiling is a promise, so the limit holds even where it isn't a multiple of the step.
fn surcharge_for(shortfall: Money, attending: Size, step: Step, limit: Money) -> Money {
  claim result.units % step.units == 0 or result == limit
  claim result <= 0 or (result.units - 1) / step.units * step.units * attending < shortfall.units
  claim attending == 0 or result == limit or result * attending >= shortfall

  if attending == 0 { return 0 }
  needed = shortfall.div(attending, :up)
  Money.units(needed.units.round_up(step.units)).clamp(0, limit)
}

data Terms { price: Money, charge: Money, loss: Money } where 0 <= loss <= price <= charge

fn open_accounts(guests: [Guest], terms: Terms) -> List<Account> {
  proved require every guest in guests { guest.is_refunded_within_payments() }
  claim adds_up(result, guests, terms)
    and charges_each_place(result, guests, terms.price, terms.charge)
  claim every_place_loses(terms.loss, result, guests)
  claim every account in result { account.is_fair(terms.charge) }
  claim if have_distinct_names(guests) {
    every guest in guests { keeps_promises_to(guest, result, terms.charge) }
  }

  var accounts = List<Account>()
  for at, guest in guests {
    invariant adds_up(accounts, guests[..at], terms)
    invariant accounts.size == account_index(guests, at)
    invariant every done in 0..at {
      charges_place(accounts, account_index(guests, done), guests[done], terms.price, terms.charge)
        and place_loses(terms.loss, accounts, account_index(guests, done), guests[done])
    }

    invariant if have_distinct_names(guests) {
      every later in at..guests.size {
        every account in accounts { not guests[later].involves(account.name) }
      }
    }

    invariant if have_distinct_names(guests) {
      every done in 0..at { keeps_promises_to(guests[done], accounts, terms.charge) }
    }

    accounts.append(accounts_for(guest, terms))
  }

  accounts
}

// The accounts hold every payment, and in the end bring in the charge for each place that's filled
// and the loss of each that isn't.
spec fn adds_up(accounts: [Account], guests: [Guest], terms: Terms) -> Bool {
  accounts.sum(account => account.paid) == guests.sum(guest => received(guest))
    and accounts.sum(account => account.refunded) == guests.sum(guest => returned(guest))
    and accounts.sum(account => account.paid)
        - accounts.sum(account => account.refunded)
        + accounts.sum(account => account.due)
        - accounts.sum(account => account.refund)
      == terms.charge * guests.count(guest => not guest.has_withdrawn())
        + total_loss(guests, terms.loss)
}

fn accounts_for(guest: Guest, terms: Terms) -> List<Account> {
  proved require guest.is_refunded_within_payments()
  claim adds_up(result, [guest], terms)
    and charges_place(result, 0, guest, terms.price, terms.charge)
  claim place_loses(terms.loss, result, 0, guest)
  claim every account in result {
    account.is_fair(terms.charge) and guest.involves(account.name)
  }

  share = share_of_place(guest, terms)
  match guest.status {
    :attending => [own_account(guest, :attending, share)]
    :withdrew | :withdrew_on(_) => [own_account(guest, :withdrew, share)]
    :replaced_by(substitute) => {
      own_share = share_of_replaced_guest(guest, substitute, share, terms.price)
      [own_account(guest, :replaced, own_share), substitute_account(substitute, share - own_share)]
    }
  }
}

// Returns what the guest and any substitute pay between them.
fn share_of_place(guest: Guest, terms: Terms) -> Money {
  if guest.has_withdrawn() { loss_of_place(guest, terms.loss) } else { terms.charge }
}

// Until the substitute has paid the price, the guest's money stays on the place, as far as it's
// needed. That includes the surcharge, since nothing says what a part payment was for.
fn share_of_replaced_guest(
  guest: Guest,
  substitute: Substitute,
  place_share: Money,
  price: Money,
) -> Money {
  if substitute.held() >= price { return 0 }
  (place_share - substitute.held()).clamp(0, guest.held())
}

fn own_account(guest: Guest, role: Role, share: Money) -> Account {
  account(guest.name, role, guest.paid, guest.refunded, share)
}

fn substitute_account(substitute: Substitute, share: Money) -> Account {
  role: Role = if substitute.status is :attending { :substitute } else { :withdrew }
  account(substitute.name, role, substitute.paid, substitute.refunded, share)
}

fn account(name: Str, role: Role, paid: Money, refunded: Money, share: Money) -> Account {
  held = paid - refunded
  Account {
    name,
    role,
    paid,
    refunded,
    share,
    refund: max(held - share, 0),
    due: max(share - held, 0),
  }
}
