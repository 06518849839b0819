// What the coordinator enters: the bookings, the guests, and what they've paid and been promised.
import json { Json }
import time

pub type Money = Decimal(2)

// An amount that's entered. The upper limit is there so that totals can't overflow.
pub type Amount = Money where 0 <= it <= 1_000_000_000

// An amount above zero. The surcharge is rounded up to a multiple of it.
pub type Step = Money where 0.01 <= it <= 1_000_000_000

pub type Name = Text where not it.is_blank(), "can't be blank"

pub data Trip is Json {
  settled_on: time.Date,  // The day on which vendors are told of any cancellations.
  price: Amount,          // What each guest was asked to pay.
  ceiling: Amount,        // The most that a guest was promised they would pay.
  hardship_fund: Amount = 0,
  round_surcharge_to: Step = 0.01,
  rooms: List<Booking>,
  vans: List<Booking> = [],
  extras: List<Extra> = [],
  discounts: List<Discount> = [],
  guests: List<Guest>,
  families: List<List<Text>> = [],    // The people in each list stay together.
  keep_apart: List<List<Text>> = [],  // No two people in a list share a room or a van.
}

// A room or a van.
pub data Booking {
  name: Name,
  capacity: Capacity,
  cost: Amount,
  deadlines: List<Deadline> = [],
  released_on: time.Date? = none,  // The day that it was canceled, in an earlier round.
}

pub fn Booking.was_released(self) -> Bool { @released_on is not none }

pub type Capacity = u32 where it >= 1

// The vendor takes `refund` off the cost of something that's canceled on or before the date.
pub data Deadline { by: time.Date, refund: Amount }

pub spec fn refunds_at_most(cost: Amount, deadlines: [Deadline]) -> Bool {
  every deadline in deadlines { deadline.refund <= cost }
}

// A cost besides rooms and vans, such as meals for each guest or a speaker for the whole trip.
pub data Extra { name: Name, per: Per, cost: Amount, deadlines: List<Deadline> = [] }

pub type Per = guest | trip

// Applies while the trip has at least `minimum` of what it counts.
pub data Discount {
  name: Name,
  counts: Counted,
  minimum: u32,
  off_each: Amount = 0,
  off_once: Amount = 0,
}

pub type Counted = guests | rooms | vans

pub data Guest {
  name: Name,
  shares_with: Name,     // A label, such as "women". Only family share a room across labels.
  paid: Amount,          // All that they ever paid in.
  refunded: Amount = 0,  // All that's been paid back so far.
  room: Name,
  van: Name? = none,
  status: Status = :attending,
}

// `withdrew` means in this round. `withdrew_on` is for an earlier one, and has the day on which the
// vendors were told.
pub type Status = attending | withdrew | withdrew_on(time.Date) | replaced_by(Substitute)

// A substitute's status, which is a guest's except that they can't send another.
pub type Attendance = attending | withdrew | withdrew_on(time.Date)

// Says what has become of the guest's place. If they sent a substitute, that's up to the
// substitute.
pub fn Guest.attendance(self) -> Attendance {
  // Other claims call this too, so they wouldn't notice a wrong day or round here.
  claim if @status is :replaced_by(substitute) { result == substitute.status }
  claim if @status is :withdrew { result is :withdrew }
  claim if @status is :withdrew_on(date) { result == :withdrew_on(date) }

  match @status {
    :attending => :attending
    :withdrew => :withdrew
    :withdrew_on(date) => :withdrew_on(date)
    :replaced_by(substitute) => substitute.status
  }
}

// Says whether the guest, or else their substitute, withdrew in any round.
pub fn Guest.has_withdrawn(self) -> Bool {
  claim result
    == if @status is :replaced_by(substitute) {
      substitute.status is not :attending
    } else {
      @status is not :attending
    }

  @attendance() is not :attending
}

// Returns the day on which vendors are told that the guest's place is given up, or none if it
// isn't.
pub fn Trip.withdrawal_day(self, guest: Guest) -> time.Date? {
  match guest.attendance() {
    :withdrew => @settled_on
    :withdrew_on(date) => date
    :attending => none
  }
}

// Takes over a guest's bed and seat, but has their own sharing restriction.
pub data Substitute {
  name: Name,
  shares_with: Name,
  paid: Amount = 0,
  refunded: Amount = 0,
  status: Attendance = :attending,
}

// What the trip still holds of someone's money.
pub fn Guest.held(self) -> Money { @paid - @refunded }
pub fn Substitute.held(self) -> Money { @paid - @refunded }

// What it still holds of the guest's and any substitute's together.
pub fn Guest.held_for_place(self) -> Money {
  if @status is :replaced_by(substitute) { @held() + substitute.held() } else { @held() }
}

// The name of the last person to have the guest's place.
pub fn Guest.last_holder(self) -> Str {
  if @status is :replaced_by(substitute) { substitute.name } else { @name }
}

// Neither the guest nor their substitute has had back more than they paid.
pub spec fn Guest.is_refunded_within_payments(self) -> Bool {
  @refunded <= @paid
    and if @status is :replaced_by(substitute) { substitute.refunded <= substitute.paid }
}

// Says whether this is the guest's name, or their substitute's.
pub spec fn Guest.involves(self, name: Str) -> Bool {
  @name == name or (@status is :replaced_by(substitute) and substitute.name == name)
}

// No two people have the same name, counting substitutes.
pub spec fn have_distinct_names(guests: [Guest]) -> Bool {
  every at, guest in guests {
    (every earlier in 0..at { not guests[earlier].involves(guest.name) })
      and if guest.status is :replaced_by(substitute) {
        substitute.name != guest.name
          and every earlier in 0..at { not guests[earlier].involves(substitute.name) }
      }
  }
}

// Rooms and vans are regrouped in the same way, one kind at a time.
pub type Kind = room | van

pub fn Trip.bookings(self, kind: Kind) -> [Booking] {
  match kind {
    :room => @rooms
    :van => @vans
  }
}

pub fn Guest.booked(self, kind: Kind) -> Str? {
  match kind {
    :room => @room
    :van => try @van
  }
}

// Someone who is going, and needs a place in a room or a van.
pub data Traveler { name: Text, shares_with: Text, booked: Text }

pub fn Trip.travelers(self, kind: Kind) -> List<Traveler> {
  @guests.filter_map(guest => guest.traveler(kind))
}

fn Guest.traveler(self, kind: Kind) -> Traveler? {
  booked = try @booked(kind)
  if @has_withdrawn() { return none }
  if @status is :replaced_by(other) {
    return Traveler { name: other.name, shares_with: other.shares_with, booked }
  }

  Traveler { name: @name, shares_with: @shares_with, booked }
}

// Reads a trip from JSON. An unknown field is refused, since a misspelled "families" or "status"
// would otherwise be ignored.
pub fn read_trip(source: [u8]) -> Trip { json.decode_strict<Trip>(source) }
