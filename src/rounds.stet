// Carries a settlement out, so that the next round of withdrawals can start from it.
import time
import ./placement { Placement }
import ./settling { Settlement }
import ./trip { Booking, Guest, Kind, Money, Name, Trip }

// A settlement, and the trip as it stands once that's carried out. What's still due isn't marked as
// paid.
pub data Round { settlement: Settlement, next_trip: Trip }

// This doesn't say whether the bill that it records is the lowest, which `carry_out` does.
pub fn next_trip(trip: Trip, effort: Size = settling.default_effort) -> Trip {
  claim if succeeds { follows(result, trip) }

  carry_out(trip, effort).next_trip
}

// It settles the trip for itself, so that no settlement can be carried out twice, and fails as
// `settling.settle` does.
pub fn carry_out(trip: Trip, effort: Size = settling.default_effort) -> Round {
  claim if succeeds { follows(result.next_trip, trip) }

  settlement = settling.settle(trip, effort)
  changes = Changes.new(trip.settled_on, settlement)

  prove every guest in trip.guests { changes.stays_within_payments(guest) }
  next = Trip {
    ..trip,
    rooms: with_releases(trip.rooms, settlement.rooms, trip.settled_on),
    vans: with_releases(trip.vans, settlement.vans, trip.settled_on),
    guests: trip.guests.map(guest => changes.applied_to(guest)),
  }

  Round { settlement, next_trip: next }
}

// Only the rooms, the vans and the guests change. As rules 2 and 7 in NOTES.md say, what's done is
// never undone, and nobody gets back more than they paid.
spec fn follows(next: Trip, trip: Trip) -> Bool {
  next == Trip { ..trip, rooms: next.rooms, vans: next.vans, guests: next.guests }
    and keep_their_releases(trip.rooms, next.rooms, trip.settled_on)
    and keep_their_releases(trip.vans, next.vans, trip.settled_on)
    and next.guests.size == trip.guests.size
    and every at, guest in trip.guests {
      keeps_their_record(guest, next.guests[at], trip.settled_on)
    }
}

// A booking only changes by being released today, and an earlier release keeps its date.
spec fn keep_their_releases(before: [Booking], after: [Booking], today: time.Date) -> Bool {
  after.size == before.size and every at, booking in before {
    after[at] == booking
      or (booking.released_on is none and after[at] == Booking { ..booking, released_on: today })
  }
}

// Payments and earlier withdrawals stay as they were, and what's refunded only grows, up to what
// was paid.
spec fn keeps_their_record(before: Guest, after: Guest, today: time.Date) -> Bool {
  (after.name, after.shares_with, after.paid) == (before.name, before.shares_with, before.paid)
    and before.refunded <= after.refunded <= before.paid
    and match before.status {
      :attending | :withdrew_on(_) => after.status == before.status
      :withdrew => after.status is :withdrew_on(date) and date == today
      :replaced_by(sent) => after.status is :replaced_by(same)
        and (same.name, same.shares_with, same.paid) == (sent.name, sent.shares_with, sent.paid)
        and sent.refunded <= same.refunded <= sent.paid
        and same.status == if sent.status is :withdrew { :withdrew_on(today) } else { sent.status }
    }
}

fn with_releases(bookings: [Booking], placements: [Placement], date: time.Date) -> List<Booking> {
  claim keep_their_releases(bookings, result, date)

  List.filled_by(bookings.size, at => {
    var booking = copy bookings[at]
    if placements[at].is_released and not booking.was_released() { booking.released_on = date }
    booking
  })
}

// What a settlement changes for each person, by name.
data Changes { date: time.Date, refunds: Map<Text, Money>, moved_to: Map<(Kind, Text), Name> }

fn Changes.new(date: time.Date, settlement: Settlement) -> Changes {
  claim result.date == date
  claim every name, refund in result.refunds {
    any account in settlement.ledger.accounts { account.name == name and account.refund == refund }
  }

  Changes {
    date,
    refunds: Map.of(settlement.ledger.accounts, account => (account.name, account.refund)),
    moved_to: Map.of(settlement.moves, move => ((move.kind, move.person), Name(move.to))),
  }
}

spec fn Changes.stays_within_payments(self, guest: Guest) -> Bool {
  (if @refunds.get(guest.name) is some(refund) { 0 <= refund <= guest.paid - guest.refunded })
    and if guest.status is :replaced_by(sent) and @refunds.get(sent.name) is some(refund) {
      0 <= refund <= sent.paid - sent.refunded
    }
}

fn Changes.applied_to(self, take guest: Guest) -> Guest {
  claim if @stays_within_payments(old guest) { keeps_their_record(old guest, result, @date) }

  guest.refunded += @refund_to(guest.name)
  match edit guest.status {
    :replaced_by(substitute) => {
      substitute.refunded += @refund_to(substitute.name)
      if substitute.status is :withdrew { substitute.status = :withdrew_on(@date) }
    }
    :withdrew => guest.status = :withdrew_on(@date)
    :attending | :withdrew_on(_) => {}
  }

  if @moved_to.get((:room, guest.last_holder())) is some(room) { guest.room = room }
  if @moved_to.get((:van, guest.last_holder())) is some(van) { guest.van = van }
  guest
}

fn Changes.refund_to(self, name: Str) -> Money {
  @refunds.get(name) else panic("everyone has an account")
}
