import random
import ../model
import ../samples { book_family, trip_with }

fn class_of(capacity: Int, count: Size) -> Class {
  Class { capacity, spaces: List.filled(count, 0), holdings: [] }
}

test "a space holds just one group, and only as many as whole families add up to" {
  table = CapacityTable.new([[5, 5], [1, 1]], [class_of(9, 2), class_of(2, 1)])
  (supply, people): (List<Size>, Int) =
    each(([0, 0], 0), ([0, 1], 0), ([1, 1], 5), ([2, 0], 10), ([2, 1], 12))
  expect table.most_people(supply) == people
}

test "a supply that holds the first groups reaches them, and for single guests no other does" {
  set_time_limit(120s)
  var rng = random.new(each(0..200))
  largest_family = each(1, 4)
  classes = List.filled_by(3, _ => class_of(rng.between(1, 9), rng.between(1, 2)))
  groups = List.filled_by(
    rng.between(1, 3),
    _ => List.filled_by(rng.between(1, 6), _ => rng.between(1, largest_family)),
  )
  table = CapacityTable.new(groups, classes)
  supply: List<Size> = classes.map(class => rng.between(0, class.spaces.size))
  var capacities = List<Int>(), trip = trip_with([], [])
  for at, class in classes { capacities.grow_by(supply[at], class.capacity) }
  for label, sizes in groups {
    for size in sizes { book_family(edit trip, "Room", size, "{label}") }
    is_reached = table.most_people(supply) >= trip.guests.size
    if model.can_hold(trip, :room, capacities) {
      expect is_reached
    } else if largest_family == 1 {
      expect not is_reached
    }
  }
}

test "there's no table for more supplies than are allowed, however many that is" {
  expect effort_for([[1]], List.filled(20, class_of(1, 1)), max_supplies: 1 << 20) is not none
  expect effort_for([[1]], List.filled(each(21, 1000), class_of(1, 1)), 1 << 20) is none
}
