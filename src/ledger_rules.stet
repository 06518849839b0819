// The rules for who pays what, which `share_out` claims. They call none of its helpers, so that a
// slip in one of those can't change them too.
part of ledger

// Money in equals money out, and each total is the sum of the accounts.
pub spec fn Ledger.balances(self) -> Bool {
  @paid + @due + @subsidy + @deficit == @vendor_costs + @refunded + @refunds + @leftover
    and @paid == @accounts.sum(account => account.paid)
    and @due == @accounts.sum(account => account.due)
    and @refunded == @accounts.sum(account => account.refunded)
    and @refunds == @accounts.sum(account => account.refund)
    and @subsidy >= 0
    and @deficit >= 0
    and @leftover >= 0
}

spec fn Account.held(self) -> Money { @paid - @refunded }

// What a person is out of pocket in the end.
pub spec fn Account.outlay(self) -> Money { @held() + @due - @refund }

pub spec fn Account.is_fair(self, ceiling: Money) -> Bool {
  0 <= @outlay() <= ceiling
    and @share == @outlay()
    and 0 <= @refund <= @held()
    and @due >= 0
    and (@due == 0 or @refund == 0)
    and if @role is :withdrew | :replaced { @due == 0 }
}

// The fund isn't overdrawn, a deficit is only stated once it's empty, and it's only drawn on when
// nothing is left over and nobody can be surcharged any more.
pub spec fn Ledger.spares_the_fund(self, trip: Trip) -> Bool {
  is_at_ceiling = trip.price + @surcharge == trip.ceiling
  nobody_attends = trip.guests.all(guest => guest.has_withdrawn())
  @subsidy <= trip.hardship_fund
    and (@deficit == 0 or @subsidy == trip.hardship_fund)
    and if @subsidy + @deficit > 0 { @leftover == 0 and (is_at_ceiling or nobody_attends) }
}

// The places that were given up bear the same loss, as far as the trip holds their money. It's no
// more than what couldn't be recovered of their price, and it's all of that if anyone else has to
// make up the bill.
pub spec fn Ledger.refunds_the_savings(self, trip: Trip, saved: Money) -> Bool {
  any unrecovered: Money {
    is_unrecovered(unrecovered, trip, saved) and @spreads(unrecovered, trip.guests)
  }
}

spec fn Ledger.spreads(self, unrecovered: Money, guests: [Guest]) -> Bool {
  is_short = @surcharge + @subsidy + @deficit > 0
  any loss: Money {
    loss <= unrecovered
      and (not is_short or loss == unrecovered)
      and every_place_loses(loss, @accounts, guests)
  }
}

// Each place that was given up loses this much, or all that the trip holds for it if that's less.
spec fn every_place_loses(loss: Money, accounts: [Account], guests: [Guest]) -> Bool {
  every at, guest in guests {
    place_loses(loss, accounts, account_index(guests, at), guest)
  }
}

spec fn place_loses(loss: Money, accounts: [Account], at: Int, guest: Guest) -> Bool {
  if not guest.has_withdrawn() { return true }
  own = accounts.get(at) else return false
  lost = min(received(guest) - returned(guest), loss)
  if guest.status is not :replaced_by(_) { return own.share == lost }
  accounts.get(at + 1) is some(next) and own.share + next.share == lost
}

// The amount is the price, less the largest equal part that the savings are enough for.
spec fn is_unrecovered(amount: Money, trip: Trip, saved: Money) -> Bool {
  part = trip.price - amount
  0 <= part <= trip.price
    and (part == 0 or savings_needed(trip, part) <= saved)
    and (part == trip.price or savings_needed(trip, part + 0.01) > saved)
}

// Each place that was given up gets the part, unless it had more than that in an earlier round.
spec fn savings_needed(trip: Trip, part: Money) -> Money {
  trip.guests.sum(guest => match guest.attendance() {
    :withdrew => part
    :withdrew_on(_) => max(part, trip.price - (received(guest) - returned(guest)))
    :attending => 0
  })
}

// A surcharge is a multiple of the step, or else at the ceiling, and the multiple below it wouldn't
// cover the bill. With none, only odd cents are left over while anyone loses money by withdrawing.
pub spec fn Ledger.takes_no_more_than_needed(self, trip: Trip) -> Bool {
  if @surcharge > 0 {
    step = trip.round_surcharge_to.units
    multiple_below = (@surcharge.units - 1) / step * step
    attending = trip.guests.count(guest => not guest.has_withdrawn())
    (@surcharge.units % step == 0 or trip.price + @surcharge == trip.ceiling)
      and @leftover.units < (@surcharge.units - multiple_below) * attending
  } else {
    @leftover.units < trip.guests.count(guest => guest.has_withdrawn())
      or every_place_loses(0, @accounts, trip.guests)
  }
}

// What was paid toward a guest's place, by them and any substitute.
pub spec fn received(guest: Guest) -> Money {
  if guest.status is :replaced_by(substitute) { guest.paid + substitute.paid } else { guest.paid }
}

// What had been paid back of that before this round.
pub spec fn returned(guest: Guest) -> Money {
  guest.refunded + if guest.status is :replaced_by(substitute) { substitute.refunded } else { 0 }
}

// Where the account of the guest at this position is. A substitute's comes just after it.
pub spec fn account_index(guests: [Guest], at: Int) -> Int {
  require 0 <= at <= guests.size

  at + guests[..at].count(guest => guest.status is :replaced_by(_))
}

// Each guest and each substitute has an account, and there are no others. A place that's filled
// pays the charge in all, however many people pay toward it.
pub spec fn charges_each_place(
  accounts: [Account],
  guests: [Guest],
  price: Money,
  charge: Money,
) -> Bool {
  accounts.size == account_index(guests, guests.size) and every at, guest in guests {
    charges_place(accounts, account_index(guests, at), guest, price, charge)
  }
}

spec fn charges_place(
  accounts: [Account],
  at: Int,
  guest: Guest,
  price: Money,
  charge: Money,
) -> Bool {
  own = accounts.get(at) else return false
  match guest.status {
    :attending =>
      own.is_for(guest.name, :attending, guest.paid, guest.refunded) and own.outlay() == charge
    :withdrew | :withdrew_on(_) => own.is_for(guest.name, :withdrew, guest.paid, guest.refunded)
    :replaced_by(substitute) => own.is_for(guest.name, :replaced, guest.paid, guest.refunded)
      and accounts.get(at + 1) is some(next)
      and if substitute.status is :attending {
        next.is_for(substitute.name, :substitute, substitute.paid, substitute.refunded)
          and own.outlay() + next.outlay() == charge
          // Until the substitute has paid the price, the guest only gets back what the two have
          // paid beyond the charge.
          and own.refund
            == if next.held() >= price {
              own.held()
            } else {
              max(own.held() + next.held() - charge, 0)
            }
      } else {
        next.is_for(substitute.name, :withdrew, substitute.paid, substitute.refunded)
          // The guest loses nothing until the substitute has lost all that the trip holds of
          // theirs.
          and (own.outlay() == 0 or next.outlay() == next.held())
      }
  }
}

spec fn Account.is_for(self, name: Str, role: Role, paid: Money, refunded: Money) -> Bool {
  @name == name and @role == role and @paid == paid and @refunded == refunded
}

// A guest gets all their money back once the trip holds the price from their substitute, whatever
// the surcharge, and whether or not the substitute attends.
pub spec fn spares_those_replaced(accounts: [Account], guests: [Guest], price: Money) -> Bool {
  every at, guest in guests {
    if guest.status is :replaced_by(substitute) and substitute.paid - substitute.refunded >= price {
      accounts.get(account_index(guests, at)) is some(own)
        and own.name == guest.name
        and own.share == 0
        and own.refund == guest.paid - guest.refunded
    }
  }
}

// What a guest and their substitute can count on when they look themselves up by name. This goes by
// what was entered, and not by the role, payment or share that an account shows.
pub spec fn keeps_promises_to(guest: Guest, accounts: [Account], ceiling: Money) -> Bool {
  refunds_within_payments(guest, accounts) and every own in accounts {
    own.name != guest.name or match guest.status {
      :attending => guest.paid - guest.refunded + own.due - own.refund <= ceiling
      :withdrew | :withdrew_on(_) => own.due == 0
      :replaced_by(substitute) => own.due == 0 and every other in accounts {
        if other.name == substitute.name {
          received(guest) - returned(guest) - own.refund + other.due - other.refund <= ceiling
            and (substitute.status is :attending or other.due == 0)
        }
      }
    }
  }
}

// Over all rounds, neither the guest nor their substitute gets back more than they paid.
pub spec fn refunds_within_payments(guest: Guest, accounts: [Account]) -> Bool {
  every account in accounts {
    (if account.name == guest.name { 0 <= account.refund <= guest.paid - guest.refunded })
      and if guest.status is :replaced_by(substitute) and account.name == substitute.name {
        0 <= account.refund <= substitute.paid - substitute.refunded
      }
  }
}
