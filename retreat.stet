// Settles the withdrawals from a group trip. This is all that another project sees of the library.
// It reads no files and no clock.

pub module

import json
import ./src/bill
import ./src/ledger
import ./src/mistakes
import ./src/placement
import ./src/regroup
import ./src/report
import ./src/rounds
import ./src/settling
import ./src/trip

// What the coordinator enters.
pub type Trip = trip.Trip
pub type Booking = trip.Booking
pub type Deadline = trip.Deadline
pub type Extra = trip.Extra
pub type Per = trip.Per
pub type Discount = trip.Discount
pub type Counted = trip.Counted
pub type Guest = trip.Guest
pub type Status = trip.Status
pub type Substitute = trip.Substitute
pub type Attendance = trip.Attendance
pub type Traveler = trip.Traveler
pub type Kind = trip.Kind
pub type Money = trip.Money
pub type Amount = trip.Amount
pub type Step = trip.Step
pub type Name = trip.Name
pub type Capacity = trip.Capacity

// What comes back.
pub type Settlement = settling.Settlement
pub type Placement = placement.Placement
pub type Move = regroup.Move
pub type Line = bill.Line
pub type Item = bill.Item
pub type Ledger = ledger.Ledger
pub type Account = ledger.Account
pub type Role = ledger.Role
pub type Round = rounds.Round

// The refusals.
pub type Mistake = mistakes.Mistake  // The entries contradict each other.
pub type NoPlace = regroup.NoPlace   // There's no way to place everyone.
pub type GaveUp = regroup.GaveUp     // There may be a way, which more effort could find.

pub const default_effort = settling.default_effort

// Reads a trip from JSON.
pub fn read_trip(source: [u8]) -> Trip fails json.Error { trip.read_trip(source) }

// The same trip and effort give the same settlement. If its `bill_is_lowest` is false, more effort
// may find a cheaper plan.
pub fn settle(entered: Trip, effort: Size = default_effort) -> Settlement
    fails Mistake | NoPlace | GaveUp {
  settling.settle(entered, effort)
}

// Writes the report. The settlement has to be this trip's.
pub fn as_text(entered: Trip, settlement: Settlement) -> Text {
  report.as_text(entered, settlement)
}

// Settles the trip, and also returns it as it stands once that's carried out.
pub fn carry_out(entered: Trip, effort: Size = default_effort) -> Round
    fails Mistake | NoPlace | GaveUp {
  rounds.carry_out(entered, effort)
}

// Returns just the next trip, which doesn't say whether a cheaper plan may exist.
pub fn next_trip(entered: Trip, effort: Size = default_effort) -> Trip
    fails Mistake | NoPlace | GaveUp {
  rounds.next_trip(entered, effort)
}
