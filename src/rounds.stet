// Carries a settlement out, so that the next round of withdrawals can start from it.
import time
import ./placement { Placement }
import ./retreat { Settlement }
import ./trip { Booking, Guest, Kind, Money, Name, Trip }

// Returns the trip as it stands once its settlement is carried out. It settles the trip for itself,
// so that no settlement can be carried out twice, and fails as `retreat.settle` does. What's still
// due isn't marked as paid.
pub fn next_trip(trip: Trip, effort: Size = retreat.default_effort) -> Trip {
  settlement = retreat.settle(trip, effort)
  changes = Changes.new(trip.settled_on, settlement)
  Trip {
    ..trip,
    rooms: with_releases(trip.rooms, settlement.rooms, trip.settled_on),
    vans: with_releases(trip.vans, settlement.vans, trip.settled_on),
    guests: trip.guests.map(guest => changes.applied_to(guest)),
  }
}

fn with_releases(bookings: [Booking], placements: [Placement], date: time.Date) -> List<Booking> {
  List.filled_by(bookings.size, at => {
    var booking = copy bookings[at]
    if placements[at].is_released and not booking.was_released() { booking.released_on = date }
    booking
  })
}

// What a settlement changes for each person, by name.
data Changes { date: time.Date, refunds: Map<Text, Money>, moved_to: Map<(Kind, Text), Name> }

fn Changes.new(date: time.Date, settlement: Settlement) -> Changes {
  Changes {
    date,
    refunds: Map.of(settlement.ledger.accounts, account => (account.name, account.refund)),
    moved_to: Map.of(settlement.moves, move => ((move.kind, move.person), Name(move.to))),
  }
}

fn Changes.applied_to(self, take guest: Guest) -> Guest {
  guest.refunded += @refund_to(guest.name)
  var going = copy guest.name
  match edit guest.status {
    :replaced_by(substitute) => {
      substitute.refunded += @refund_to(substitute.name)
      going = substitute.name
    }
    :withdrew => guest.status = :withdrew_on(@date)
    :attending | :withdrew_on(_) => {}
  }

  if @moved_to.get((:room, going)) is some(room) { guest.room = room }
  if @moved_to.get((:van, going)) is some(van) { guest.van = van }
  guest
}

fn Changes.refund_to(self, name: Str) -> Money {
  @refunds.get(name) else panic("everyone has an account")
}
