// Uses the library as another project does, by the names that retreat.stet shows.
import json
import time
import retreat {
  Booking, Deadline, Discount, Extra, GaveUp, Guest, Mistake, NoPlace, Substitute, Trip,
}
import /src/samples { march, men_and_sue }

// It has every kind of entry. Bea sent Cal, who withdrew, so Ann can give up her room.
fn built_trip() -> Trip {
  deadlines: List<Deadline> = [Deadline { by: march(10), refund: 100 }]
  cal = Substitute { name: "Cal", shares_with: "men", paid: 100, status: :withdrew }
  Trip {
    settled_on: march(8),
    price: 100,
    ceiling: 120,
    rooms: [
      Booking { name: "Oak", capacity: 1, cost: 100, deadlines },
      Booking { name: "Elm", capacity: 1, cost: 100 },
    ],
    extras: [Extra { name: "Meals", per: :guest, cost: 5 }],
    discounts: [Discount { name: "Block", counts: :rooms, minimum: 1, off_once: 10 }],
    guests: [
      Guest { name: "Ann", shares_with: "women", paid: 100, room: "Oak" },
      Guest {
        name: "Bea",
        shares_with: "women",
        paid: 100,
        room: "Elm",
        status: :replaced_by(cal),
      },
    ],
  }
}

test "a caller can build a trip, settle it, and read each part of the settlement" {
  settlement = retreat.settle(built_trip())
  expect settlement.rooms[0] is retreat.Placement { name: "Oak", is_released: true, .. }
  expect settlement.moves == [retreat.Move { person: "Ann", kind: :room, from: "Oak", to: "Elm" }]
  expect settlement.bill[3] is retreat.Line { item: :discount, now: -10, .. }
  expect settlement.ledger is retreat.Ledger { vendor_costs: 100, refunds: 200, .. }
  expect settlement.ledger.accounts[2] is retreat.Account { role: :withdrew, refund: 100, .. }
  expect json.encode(settlement).contains(`"bill_is_lowest":true`)
  expect retreat.as_text(built_trip(), settlement).contains("Oak  (release)")
}

test "a caller can get the next trip, write it and read it back" {
  round = retreat.carry_out(built_trip())
  expect round.settlement == retreat.settle(built_trip())
  expect round.next_trip == retreat.next_trip(built_trip())
  expect round.next_trip.rooms[0].released_on == march(8)
  expect retreat.read_trip(json.encode(round.next_trip)) == round.next_trip
  expect retreat.read_trip("[]") fails json.Error { .. }
}

fn outcome(trip: Trip, effort: Size) -> Text {
  _ = retreat.settle(trip, effort) catch e {
    return match e {
      Mistake(mistake) => "mistake: {mistake}"
      NoPlace(refusal) => "no {refusal.kind.name} for {refusal.people[0]}"
      GaveUp(refusal) => "gave up on {refusal.people[0]}"
    }
  }

  "settled"
}

test "a caller can tell the refusals apart" {
  expect outcome(Trip { ..built_trip(), ceiling: 99 }, 0)
    == "mistake: the price is above the promised ceiling"
  expect outcome(men_and_sue(0, 0), retreat.default_effort) == "no room for Sue"
  expect outcome(men_and_sue(2, 2), 0) == "gave up on Sue"
  expect outcome(men_and_sue(2, 2), retreat.default_effort) == "settled"
  expect retreat.carry_out(men_and_sue(2, 2), 0) fails GaveUp { .. }
  expect retreat.next_trip(men_and_sue(2, 2), 0) fails GaveUp { .. }
}
