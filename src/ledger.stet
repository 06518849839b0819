// Decides who pays the bill. It's covered, in order, by the price from each guest who attends, what
// is kept from those who withdrew, a surcharge up to the ceiling and the hardship fund. Whatever
// remains is the deficit.
import ./trip { Guest, Money, Step, Trip, have_distinct_names }

pub data Ledger {
  accounts: List<Account>,  // In the guests' order, with a substitute after the guest they replace.
  surcharge: Money,         // What each guest who attends pays above the price.
  paid: Money,
  due: Money,
  subsidy: Money,  // The draw on the hardship fund.
  deficit: Money,
  vendor_costs: Money,
  refunded: Money,  // What was paid back before this round.
  refunds: Money,   // What's to be paid back now.
  leftover: Money,
}

// `share` is what the trip costs this person in the end, once `refund` or `due` has changed hands.
pub data Account {
  name: Text,
  role: Role,
  paid: Money,
  refunded: Money,
  share: Money,
  refund: Money,
  due: Money,
}

pub type Role = attending | substitute | replaced | withdrew

// Money in equals money out, and each total is the sum of the accounts.
pub spec fn Ledger.balances(self) -> Bool {
  @paid + @due + @subsidy + @deficit == @vendor_costs + @refunded + @refunds + @leftover
    and @paid == @accounts.sum(account => account.paid)
    and @due == @accounts.sum(account => account.due)
    and @refunded == @accounts.sum(account => account.refunded)
    and @refunds == @accounts.sum(account => account.refund)
    and @subsidy >= 0
    and @deficit >= 0
    and @leftover >= 0
}

spec fn Account.held(self) -> Money { @paid - @refunded }

// What a person is out of pocket in the end.
pub spec fn Account.outlay(self) -> Money { @held() + @due - @refund }

pub spec fn Account.is_fair(self, ceiling: Money) -> Bool {
  0 <= @outlay() <= ceiling
    and @share == @outlay()
    and 0 <= @refund <= @held()
    and @due >= 0
    and (@due == 0 or @refund == 0)
    and if @role is :withdrew | :replaced { @due == 0 }
}

// The fund isn't overdrawn, a deficit is only stated once it's empty, and it's only drawn on when
// nothing is left over and nobody can be surcharged any more.
pub spec fn Ledger.spares_the_fund(self, trip: Trip) -> Bool {
  is_at_ceiling = trip.price + @surcharge == trip.ceiling
  nobody_attends = trip.guests.all(guest => guest.has_withdrawn())
  @subsidy <= trip.hardship_fund
    and (@deficit == 0 or @subsidy == trip.hardship_fund)
    and if @subsidy + @deficit > 0 { @leftover == 0 and (is_at_ceiling or nobody_attends) }
}

// The places that were given up bear the same loss, as far as the trip holds their money. It's no
// more than what couldn't be recovered of their price, and it's all of that if anyone else has to
// make up the bill.
pub spec fn Ledger.refunds_the_savings(self, trip: Trip, saved: Money) -> Bool {
  any unrecovered: Money {
    is_unrecovered(unrecovered, trip, saved) and @spreads(unrecovered, trip.guests)
  }
}

spec fn Ledger.spreads(self, unrecovered: Money, guests: [Guest]) -> Bool {
  is_short = @surcharge + @subsidy + @deficit > 0
  any loss: Money {
    loss <= unrecovered and (not is_short or loss == unrecovered) and lose(loss, @accounts, guests)
  }
}

// Each place that was given up loses this much, or all that the trip holds for it if that's less.
spec fn lose(loss: Money, accounts: [Account], guests: [Guest]) -> Bool {
  every at, guest in guests { loses(loss, accounts, account_index(guests, at), guest) }
}

spec fn loses(loss: Money, accounts: [Account], at: Int, guest: Guest) -> Bool {
  if not guest.has_withdrawn() { return true }
  own = accounts.get(at) else return false
  lost = min(received(guest) - returned(guest), loss)
  if guest.status is not :replaced_by(_) { return own.share == lost }
  accounts.get(at + 1) is some(next) and own.share + next.share == lost
}

// The amount is the price, less the largest equal part that the savings are enough for.
spec fn is_unrecovered(amount: Money, trip: Trip, saved: Money) -> Bool {
  part = trip.price - amount
  0 <= part <= trip.price
    and (part == 0 or savings_needed(trip, part) <= saved)
    and (part == trip.price or savings_needed(trip, part + 0.01) > saved)
}

// Each place that was given up gets the part, unless it had more than that in an earlier round.
spec fn savings_needed(trip: Trip, part: Money) -> Money {
  trip.guests.sum(guest => match guest.attendance() {
    :withdrew => part
    :withdrew_on(_) => max(part, trip.price - (received(guest) - returned(guest)))
    :attending => 0
  })
}

// A surcharge is a multiple of the step, or else at the ceiling, and the multiple below it wouldn't
// cover the bill. With none, only odd cents are left over while anyone loses money by withdrawing.
pub spec fn Ledger.takes_no_more_than_needed(self, trip: Trip) -> Bool {
  if @surcharge > 0 {
    step = trip.round_surcharge_to.units
    multiple_below = (@surcharge.units - 1) / step * step
    attending = trip.guests.count(guest => not guest.has_withdrawn())
    (@surcharge.units % step == 0 or trip.price + @surcharge == trip.ceiling)
      and @leftover.units < (@surcharge.units - multiple_below) * attending
  } else {
    @leftover.units < trip.guests.count(guest => guest.has_withdrawn())
      or lose(0, @accounts, trip.guests)
  }
}

// What was paid toward a guest's place, by them and any substitute.
pub spec fn received(guest: Guest) -> Money {
  if guest.status is :replaced_by(substitute) { guest.paid + substitute.paid } else { guest.paid }
}

// What had been paid back of that before this round.
pub spec fn returned(guest: Guest) -> Money {
  guest.refunded + if guest.status is :replaced_by(substitute) { substitute.refunded } else { 0 }
}

// Where the account of the guest at this position is. A substitute's comes just after it.
pub spec fn account_index(guests: [Guest], at: Int) -> Int {
  require 0 <= at <= guests.size

  at + guests[..at].count(guest => guest.status is :replaced_by(_))
}

// Each guest and each substitute has an account, and there are no others. A place that's filled
// costs `cost` in all, which is the price and the surcharge, however many people pay toward it.
pub spec fn charges_each_place(
  accounts: [Account],
  guests: [Guest],
  price: Money,
  cost: Money,
) -> Bool {
  accounts.size == account_index(guests, guests.size) and every at, guest in guests {
    charges(accounts, account_index(guests, at), guest, price, cost)
  }
}

spec fn charges(accounts: [Account], at: Int, guest: Guest, price: Money, cost: Money) -> Bool {
  own = accounts.get(at) else return false
  match guest.status {
    :attending =>
      own.is_for(guest.name, :attending, guest.paid, guest.refunded) and own.outlay() == cost
    :withdrew | :withdrew_on(_) => own.is_for(guest.name, :withdrew, guest.paid, guest.refunded)
    :replaced_by(substitute) => own.is_for(guest.name, :replaced, guest.paid, guest.refunded)
      and accounts.get(at + 1) is some(next)
      and if substitute.status is :attending {
        next.is_for(substitute.name, :substitute, substitute.paid, substitute.refunded)
          and own.outlay() + next.outlay() == cost
          // Until the substitute has paid the price, the guest only gets back what the two have
          // paid beyond the cost.
          and own.refund
            == if next.held() >= price {
              own.held()
            } else {
              max(own.held() + next.held() - cost, 0)
            }
      } else {
        next.is_for(substitute.name, :withdrew, substitute.paid, substitute.refunded)
          // The guest loses nothing until the substitute has lost all that the trip holds of
          // theirs.
          and (own.outlay() == 0 or next.outlay() == next.held())
      }
  }
}

spec fn Account.is_for(self, name: Str, role: Role, paid: Money, refunded: Money) -> Bool {
  @name == name and @role == role and @paid == paid and @refunded == refunded
}

// A guest gets all their money back once the trip holds the price from their substitute, whatever
// the surcharge, and whether or not the substitute attends.
pub spec fn spares_those_replaced(accounts: [Account], guests: [Guest], price: Money) -> Bool {
  every at, guest in guests {
    if guest.status is :replaced_by(substitute) and substitute.paid - substitute.refunded >= price {
      accounts.get(account_index(guests, at)) is some(own)
        and own.name == guest.name
        and own.share == 0
        and own.refund == guest.paid - guest.refunded
    }
  }
}

// What a guest and their substitute can count on when they look themselves up by name. This goes by
// what was entered, and not by the role, payment or share that an account shows.
pub spec fn keeps_promises_to(guest: Guest, accounts: [Account], ceiling: Money) -> Bool {
  refunds_within_payments(guest, accounts) and every own in accounts {
    own.name != guest.name or match guest.status {
      :attending => guest.paid - guest.refunded + own.due - own.refund <= ceiling
      :withdrew | :withdrew_on(_) => own.due == 0
      :replaced_by(substitute) => own.due == 0 and every other in accounts {
        if other.name == substitute.name {
          received(guest) - returned(guest) - own.refund + other.due - other.refund <= ceiling
            and (substitute.status is :attending or other.due == 0)
        }
      }
    }
  }
}

// Over all rounds, neither the guest nor their substitute gets back more than they paid.
pub spec fn refunds_within_payments(guest: Guest, accounts: [Account]) -> Bool {
  every account in accounts {
    (if account.name == guest.name { 0 <= account.refund <= guest.paid - guest.refunded })
      and if guest.status is :replaced_by(substitute) and account.name == substitute.name {
        0 <= account.refund <= substitute.paid - substitute.refunded
      }
  }
}

// Shares out `cost`, the vendors' bill, which the withdrawals have lowered by `saved`.
pub fn share_out(trip: Trip, cost: Money, saved: Money) -> Ledger {
  require trip.price <= trip.ceiling
  proved require every guest in trip.guests { guest.is_refunded_within_payments() }
  claim result.balances() and result.vendor_costs == cost
  claim result.paid == trip.guests.sum(guest => received(guest))
  claim result.refunded == trip.guests.sum(guest => returned(guest))
  claim every account in result.accounts { account.is_fair(trip.ceiling) }
  claim every account in result.accounts {
    if account.role is :attending { account.outlay() == trip.price + result.surcharge }
  }

  claim charges_each_place(result.accounts, trip.guests, trip.price, trip.price + result.surcharge)
  claim spares_those_replaced(result.accounts, trip.guests, trip.price)
  claim 0 <= result.surcharge <= trip.ceiling - trip.price
  claim result.spares_the_fund(trip)
  claim result.refunds_the_savings(trip, saved)
  claim result.takes_no_more_than_needed(trip)
  claim if have_distinct_names(trip.guests) {
    every guest in trip.guests { keeps_promises_to(guest, result.accounts, trip.ceiling) }
  }

  attending = trip.guests.count(guest => not guest.has_withdrawn())
  gap = cost - trip.price * attending
  largest = trip.price - equal_part(trip, saved)
  forfeit = smallest_forfeit(trip.guests, gap, largest)
  shortfall = gap - forfeited(trip.guests, forfeit)
  limit = trip.ceiling - trip.price
  surcharge = surcharge_for(shortfall, attending, trip.round_surcharge_to, limit)
  uncovered = shortfall - surcharge * attending
  subsidy = uncovered.clamp(0, trip.hardship_fund)

  // Nobody else makes up the bill until the forfeit can't go any higher.
  prove if surcharge > 0 or uncovered > 0 { forfeit == largest }

  // A cent less wouldn't cover the gap, so a forfeit leaves only odd cents over.
  spec withdrawn = trip.guests.count(guest => guest.has_withdrawn())
  proof a_cent_less(trip.guests, forfeit)
  prove forfeit == 0 or -shortfall.units < withdrawn
  prove if forfeit != 0 and surcharge <= 0 and withdrawn != 0 {
    max(-uncovered, 0).units < withdrawn
  }

  terms = Terms { price: trip.price, cost: trip.price + surcharge, forfeit }
  accounts = open_accounts(trip.guests, terms)
  prove if forfeit == 0 or withdrawn == 0 { lose(0, accounts, trip.guests) }

  Ledger {
    surcharge,
    paid: accounts.sum(account => account.paid),
    due: accounts.sum(account => account.due),
    subsidy,
    deficit: max(uncovered - subsidy, 0),
    vendor_costs: cost,
    refunded: accounts.sum(account => account.refunded),
    refunds: accounts.sum(account => account.refund),
    leftover: max(-uncovered, 0),
    accounts,
  }
}

// Rule 14 in NOTES.md. It compares a trip with the same one at the default step.
pub proof fn rounding_does_no_harm(trip: Trip, cost: Money, saved: Money) {
  require trip.price <= trip.ceiling
  require every guest in trip.guests { guest.is_refunded_within_payments() }
  claim share_out(trip, cost, saved).is_rounded_from(share_out(unrounded(trip), cost, saved), trip)

  // Only one equal part fits the savings, so both trips have the same.
  part = equal_part(trip, saved)
  other_part = equal_part(unrounded(trip), saved)
  a_larger_part_needs_more(trip, part + 0.01, other_part)
  a_larger_part_needs_more(trip, other_part + 0.01, part)
  prove part == other_part
  rounded = share_out(trip, cost, saved)
  exact = share_out(unrounded(trip), cost, saved)
  prove 0 <= rounded.surcharge - exact.surcharge < trip.round_surcharge_to
  prove rounded.subsidy == exact.subsidy and rounded.deficit == exact.deficit
}

spec fn unrounded(trip: Trip) -> Trip { Trip { ..trip, round_surcharge_to: 0.01 } }

// Less than a step is added to each place that's filled, and all of that is left over.
spec fn Ledger.is_rounded_from(self, exact: Ledger, trip: Trip) -> Bool {
  added = @surcharge - exact.surcharge
  attending = trip.guests.count(guest => not guest.has_withdrawn())
  0 <= added < trip.round_surcharge_to
    and @leftover == exact.leftover + added * attending
    and @subsidy == exact.subsidy
    and @deficit == exact.deficit
    and every at, guest in trip.guests {
      adds_at_most(added, guest, account_index(trip.guests, at), @accounts, exact.accounts)
    }
}

spec fn adds_at_most(
  added: Money,
  guest: Guest,
  at: Int,
  rounded: [Account],
  exact: [Account],
) -> Bool {
  if guest.has_withdrawn() {
    return rounded[at] == exact[at]
      and if guest.status is :replaced_by(_) { rounded[at + 1] == exact[at + 1] }
  }

  0 <= rounded[at].share - exact[at].share <= added
    and if guest.status is :replaced_by(_) {
      0 <= rounded[at + 1].share - exact[at + 1].share <= added
    }
}

proof fn a_larger_part_needs_more(trip: Trip, part: Money, larger: Money) {
  claim if part <= larger { savings_needed(trip, part) <= savings_needed(trip, larger) }
}

// The price that was asked, what a place that's filled costs with the surcharge, and the most
// that's kept for one that was given up.
data Terms { price: Money, cost: Money, forfeit: Money } where 0 <= forfeit <= price <= cost

// Returns how much of the savings each guest who withdrew gets, up to the price. Those who've
// already had more keep it, which leaves less for the others.
fn equal_part(trip: Trip, saved: Money) -> Money {
  claim is_unrecovered(trip.price - result, trip, saved)

  var low: Money = 0, high: Money = trip.price
  while low < high {
    invariant 0 <= low <= high <= trip.price
    invariant low == 0 or savings_needed(trip, low) <= saved
    invariant high == trip.price or savings_needed(trip, high + 0.01) > saved

    middle = (low + high).div(2, :up)
    if handed_out(trip, middle) <= saved { low = middle } else { high = middle - 0.01 }
  }

  low
}

fn handed_out(trip: Trip, part: Money) -> Money {
  require part >= 0
  claim result == savings_needed(trip, part)

  trip.guests.sum(guest => if guest.has_withdrawn() {
    max(part, already_had(guest, trip.price))
  } else {
    0
  })
}

// This counts any part of the price that they never paid, as well as their refunds.
fn already_had(guest: Guest, price: Money) -> Money {
  if guest.attendance() is :withdrew_on(_) { price - guest.held_for_place() } else { 0 }
}

// Returns the smallest forfeit that covers the gap, or `largest` if none does. So if the price left
// a surplus, that goes to refunds, and the trip doesn't profit from a withdrawal.
fn smallest_forfeit(guests: [Guest], gap: Money, largest: Money) -> Money {
  require largest >= 0
  claim 0 <= result <= largest
  claim result == largest or total_kept(guests, result) >= gap
  claim result == 0 or total_kept(guests, result - 0.01) < gap

  var low: Money = 0, high = largest
  while low < high {
    middle = (low + high).div(2, :down)
    if forfeited(guests, middle) >= gap { high = middle } else { low = middle + 0.01 }
  }

  high
}

spec fn total_kept(guests: [Guest], forfeit: Money) -> Money {
  guests.sum(guest => if guest.has_withdrawn() {
    min(received(guest) - returned(guest), forfeit)
  } else {
    0
  })
}

// Nobody who withdrew is asked for more, so a forfeit only takes what the trip still holds.
fn forfeited(guests: [Guest], forfeit: Money) -> Money {
  guests.sum(guest => if guest.has_withdrawn() { min(guest.held_for_place(), forfeit) } else { 0 })
}

// Lowering the forfeit by a cent gives back at most a cent to each guest who withdrew.
proof fn a_cent_less(guests: [Guest], forfeit: Money) {
  claim total_kept(guests, forfeit).units - total_kept(guests, forfeit - 0.01).units
    <= guests.count(guest => guest.has_withdrawn())
}

// Everyone pays the same surcharge, so it's rounded up, and what that brings in is left over. The
// ceiling is a promise, so the limit holds even where it isn't a multiple of the step.
fn surcharge_for(shortfall: Money, attending: Size, step: Step, limit: Money) -> Money {
  claim result.units % step.units == 0 or result == limit
  claim result <= 0 or (result.units - 1) / step.units * step.units * attending < shortfall.units
  claim attending == 0 or result == limit or result * attending >= shortfall

  if attending == 0 { return 0 }
  needed = shortfall.div(attending, :up)
  Money.units(needed.units.round_up(step.units)).clamp(0, limit)
}

fn open_accounts(guests: [Guest], terms: Terms) -> List<Account> {
  proved require every guest in guests { guest.is_refunded_within_payments() }
  claim adds_up(result, guests, terms)
    and charges_each_place(result, guests, terms.price, terms.cost)
  claim lose(terms.forfeit, result, guests)
  claim every account in result { account.follows(terms) }
  claim if have_distinct_names(guests) {
    every guest in guests { keeps_promises_to(guest, result, terms.cost) }
  }

  var accounts = List<Account>()
  for at, guest in guests {
    invariant adds_up(accounts, guests[..at], terms)
    invariant accounts.size == account_index(guests, at)
    invariant every done in 0..at {
      charges(accounts, account_index(guests, done), guests[done], terms.price, terms.cost)
        and loses(terms.forfeit, accounts, account_index(guests, done), guests[done])
    }

    invariant if have_distinct_names(guests) {
      every later in at..guests.size {
        every account in accounts { not guests[later].involves(account.name) }
      }
    }

    invariant if have_distinct_names(guests) {
      every done in 0..at { keeps_promises_to(guests[done], accounts, terms.cost) }
    }

    accounts.append(accounts_for(guest, terms))
  }

  accounts
}

// The accounts hold every payment, and in the end bring in the cost of each place that's filled
// and the forfeit of each that isn't.
spec fn adds_up(accounts: [Account], guests: [Guest], terms: Terms) -> Bool {
  accounts.sum(account => account.paid) == guests.sum(guest => received(guest))
    and accounts.sum(account => account.refunded) == guests.sum(guest => returned(guest))
    and accounts.sum(account => account.paid)
        - accounts.sum(account => account.refunded)
        + accounts.sum(account => account.due)
        - accounts.sum(account => account.refund)
      == terms.cost * guests.count(guest => not guest.has_withdrawn())
        + total_kept(guests, terms.forfeit)
}

spec fn Account.follows(self, terms: Terms) -> Bool {
  @is_fair(terms.cost) and (@role is not :attending or @outlay() == terms.cost)
}

fn accounts_for(guest: Guest, terms: Terms) -> List<Account> {
  proved require guest.is_refunded_within_payments()
  claim adds_up(result, [guest], terms) and charges(result, 0, guest, terms.price, terms.cost)
  claim loses(terms.forfeit, result, 0, guest)
  claim every account in result { account.follows(terms) and guest.involves(account.name) }

  match guest.status {
    :attending => [own_account(guest, :attending, terms.cost)]
    :withdrew | :withdrew_on(_) => [own_account(guest, :withdrew, min(guest.held(), terms.forfeit))]
    :replaced_by(substitute) => {
      (role, cost): (Role, Money) = if substitute.status is :attending {
        (:substitute, terms.cost)
      } else {
        (:withdrew, min(guest.held_for_place(), terms.forfeit))
      }

      // Until the substitute has paid the price, the guest's money stays on the place, as far as
      // it's needed. That includes the surcharge, since nothing says what a part payment was for.
      passed_on: Money = if substitute.held() >= terms.price {
        0
      } else {
        (cost - substitute.held()).clamp(0, guest.held())
      }

      [
        own_account(guest, :replaced, passed_on),
        account(substitute.name, role, substitute.paid, substitute.refunded, cost - passed_on),
      ]
    }
  }
}

fn own_account(guest: Guest, role: Role, share: Money) -> Account {
  account(guest.name, role, guest.paid, guest.refunded, share)
}

fn account(name: Str, role: Role, paid: Money, refunded: Money, share: Money) -> Account {
  held = paid - refunded
  Account {
    name,
    role,
    paid,
    refunded,
    share,
    refund: max(held - share, 0),
    due: max(share - held, 0),
  }
}
