import ./samples { booking, guest, march, replaced_by, trip_with }
import ./trip { Extra }

fn sound_trip() -> Trip {
  guests = [guest("Ann", "Oak"), guest("Bea", "Oak", replaced_by("Cat")), guest("Dot", "Elm")]
  Trip {
    ..trip_with([booking("Oak", 2), booking("Elm", 2)], guests),
    vans: [booking("Oak", 7)],
    families: [["Ann", "Cat"]],
    keep_apart: [["Ann", "Dot"]],
  }
}

test "a sound trip passes, even with its price at the ceiling" {
  refuse_mistakes(Trip { ..sound_trip(), price: 120 })
  expect refuse_mistakes(Trip { ..sound_trip(), price: 120.01 }) fails :price_above_ceiling
}

test "a name can't stand for two rooms, two vans or two people" {
  var trip = sound_trip()
  trip.guests.push(each(guest("Cat", "Elm"), guest("Eve", "Elm", replaced_by("Cat"))))
  expect refuse_mistakes(trip) fails :repeated_person("Cat")
  trip.vans.push(booking("Oak", 7))
  expect refuse_mistakes(trip) fails :repeated_booking(:van, "Oak")
  trip.rooms.push(booking("Elm", 2))
  expect refuse_mistakes(trip) fails :repeated_booking(:room, "Elm")
}

test "a guest's room and van have to be booked" {
  var trip = sound_trip()
  trip.guests[0].van = "Elm"
  expect refuse_mistakes(trip) fails :unknown_booking("Ann", :van, "Elm")
  trip.guests[0].room = "Ash"
  expect refuse_mistakes(trip) fails :unknown_booking("Ann", :room, "Ash")
}

test "a vendor can't refund more than the cost" {
  var trip = sound_trip()
  deadlines: List<Deadline> = [Deadline { by: march(1), refund: 30.01 }]
  trip.extras.push(Extra { name: "Meals", per: :guest, cost: 30, deadlines })
  expect refuse_mistakes(trip) fails :refund_above_cost("Meals")
  trip.rooms[0].cost = 199.99
  expect refuse_mistakes(trip) fails :refund_above_cost("Oak")
}

test "a guest or a substitute may have been refunded all that they paid, but no more" {
  var trip = sound_trip()
  trip.guests[1] = guest("Bea", "Oak", replaced_by("Cat", paid: 30, refunded: 30), refunded: 100)
  refuse_mistakes(trip)
  trip.guests[1].status = replaced_by("Cat", paid: 30, refunded: 30.01)
  expect refuse_mistakes(trip) fails :refunded_above_paid("Cat")
  trip.guests[0].refunded = 100.01
  expect refuse_mistakes(trip) fails :refunded_above_paid("Ann")
}

test "an earlier withdrawal may be dated the day of the settlement, but no later" {
  var trip = sound_trip()
  trip.guests[2].status = :withdrew_on(trip.settled_on)
  refuse_mistakes(trip)
  trip.guests[2].status = :withdrew_on(march(2))
  expect refuse_mistakes(trip) fails :withdrew_after_settling("Dot")
}

test "an earlier release may be dated the day of the settlement, but no later" {
  var trip = sound_trip()
  trip.rooms[1].released_on = trip.settled_on
  refuse_mistakes(trip)
  trip.vans[0].released_on = march(2)
  expect refuse_mistakes(trip) fails :released_after_settling(:van, "Oak")
  trip.rooms[1].released_on = march(2)
  expect refuse_mistakes(trip) fails :released_after_settling(:room, "Elm")
}

test "families and people to keep apart have to be known, and not contradict each other" {
  trip = sound_trip()
  expect refuse_mistakes(Trip { ..trip, families: [["Ann", "cat"]] }) fails :unknown_person("cat")
  expect refuse_mistakes(Trip { ..trip, keep_apart: [["Ann", "Zoe"]] }) fails :unknown_person("Zoe")
  expect refuse_mistakes(Trip {
    ..trip,
    families: [["Ann", "Cat"], ["Cat", "Dot"]],
  }) fails :in_two_families("Cat")

  expect refuse_mistakes(Trip {
    ..trip,
    keep_apart: [["Ann", "Dot", "Cat"]],
  }) fails :together_and_apart("Ann", "Cat")
}

test "a bill that would overflow is refused" {
  guests = List.filled_by(10_000, at => guest("Guest {at}", "Oak"))
  extras = List.filled(10_000, Extra { name: "Gold", per: :guest, cost: 1_000_000_000 })
  expect refuse_mistakes(Trip { ..trip_with([booking("Oak", 2)], guests), extras }) fails :too_large
}
