import ./samples { booking, guest, march, replaced_by, trip_with }

// Ann and Bob are a family, and Cat and Dot are kept apart. Eve withdrew, and Fay sent Gus.
fn sample() -> Trip {
  bookings = [booking("A", 3), booking("B", 2), booking("C", 2), booking("D", 2)]
  var trip = trip_with(bookings, [
    guest("Ann", "A"),
    guest("Bob", "A", shares_with: "men"),
    guest("Cat", "B"),
    guest("Dot", "C"),
    guest("Eve", "C", :withdrew),
    guest("Fay", "D", replaced_by("Gus", "men")),
  ])
  for edit rider in trip.guests { rider.van = rider.room }
  Trip { ..trip, vans: trip.rooms, families: [["Ann", "Bob"]], keep_apart: [["Cat", "Dot"]] }
}

// Reads the people in A, B, C and D from text such as "Ann Bob|Cat||Gus".
fn placed(layout: Str) -> List<Placement> {
  var placements = List<Placement>()
  for at, people in layout.split('|').list() {
    placements.push(Placement {
      name: ["A", "B", "C", "D"][at],
      is_released: false,
      people: people.words().map(name => copy name),
    })
  }

  placements
}

test "a sound arrangement is allowed" {
  expect is_allowed(
    sample(),
    each(Kind.all),
    placed(each("Ann Bob|Cat|Dot|Gus", "Gus|Dot|Cat|Bob Ann")),
  )
}

test "nobody is left out, placed twice, or placed after withdrawing" {
  layout = each(
    "Ann Bob|Cat|Dot|",
    "Ann Bob|Cat|Dot|Gus Gus",
    "Ann Bob|Cat|Dot Eve|Gus",
    "Ann Bob|Cat|Dot|Fay",
  )
  expect not is_allowed(sample(), each(Kind.all), placed(layout))
}

test "nobody is put in a space that's full, released or not booked" {
  expect is_allowed(sample(), :van, placed("Ann Bob Gus|Cat|Dot|"))
  expect not is_allowed(sample(), :van, placed("Cat|Ann Bob Gus|Dot|"))
  expect not is_allowed(sample(), :van, placed("Ann Bob Gus|Cat|Dot"))
  var placements = placed("Ann Bob|Cat|Dot|Gus")
  if each(true, false) { placements[3].is_released = true } else { placements[3].name = "E" }
  expect not is_allowed(sample(), each(Kind.all), placements)
}

test "a space that was released stays so, and no other is said to have been" {
  var trip = sample(), placements = placed("Ann Bob Gus|Cat|Dot|")
  trip.vans[3].released_on = march(1)
  (is_released, was_released) = (each(false, true), each(false, true))
  placements[3] = Placement { name: "D", is_released, was_released, people: [] }
  expect is_allowed(trip, :van, placements) == (is_released and was_released)
  expect is_allowed(sample(), :van, placements) == (not was_released)
}

test "a family isn't split, except between the vans that it was booked in" {
  var trip = sample()
  split = placed("Ann|Cat|Dot|Bob Gus")
  expect not is_allowed(trip, :room, split) and not is_allowed(trip, :van, split)
  trip.guests[1].room = "D"
  trip.guests[1].van = "D"
  expect not is_allowed(trip, :room, split) and is_allowed(trip, :van, split)
}

test "labels only matter in rooms, but keeping apart matters in vans too" {
  mixed = placed(each("Ann Bob|Cat Gus|Dot|", "Ann Bob Cat||Dot|Gus"))
  expect not is_allowed(sample(), :room, mixed) and is_allowed(sample(), :van, mixed)
  expect not is_allowed(sample(), each(Kind.all), placed("Ann Bob|Cat Dot||Gus"))
}
