// Works out, for every supply of spaces at once, how many people it could hold at most.
//
// The groups are taken in a fixed order, and each has to be placed in full before the next gets a
// space. Having placed more people is then never worse, so one number for each supply is all that
// has to be kept. It's exact for single guests who avoid nobody, and otherwise may be too high.
import ./allotment { Class }

pub type CapacityTable {
  strides: List<Int>,  // What one space of each class adds to a supply's position in `people`.
  people: List<Int>,
}

// Returns the effort that a table would take to make, or none if there are too many supplies.
pub fn effort_for(groups: [List<Int>], classes: [Class], max_supplies: Int) -> Int? {
  var supplies = 1
  for class in classes {
    supplies *= class.spaces.size + 1
    if supplies > max_supplies { return none }
  }

  supplies * classes.size + groups.sum(sizes => (sizes.size + classes.size) * sizes.sum())
}

// Each group is given as the sizes of its parties.
pub fn CapacityTable.new(groups: [List<Int>], classes: [Class]) -> CapacityTable {
  var strides = List<Int>(), supplies = 1
  for class in classes {
    strides.push(supplies)
    supplies *= class.spaces.size + 1
  }

  // This counts through the supplies like an odometer, so the smaller ones are always done first.
  after = with_one_more(groups, classes)
  var people = List.filled(supplies, 0), supply = List.filled(classes.size, 0)
  for position in 1..supplies {
    var wheel = 0
    while supply[wheel] == classes[wheel].spaces.size {
      supply[wheel] = 0
      wheel += 1
    }

    supply[wheel] += 1
    var most = 0
    for class, count in supply {
      if count > 0 {
        most = max(most, after[class][people[position - strides[class]]])
      }
    }

    people[position] = most
  }

  CapacityTable { strides, people }
}

// If this is below the number of people in the first few groups, the supply can't hold those
// groups.
pub fn CapacityTable.most_people(self, supply: [Size]) -> Int {
  var position = 0
  for class, count in supply { position += count * @strides[class] }
  @people[position]
}

// By a class, and how many people are placed, how many can be once they have one more such space.
fn with_one_more(groups: [List<Int>], classes: [Class]) -> List<List<Int>> {
  var after = List.filled(classes.size, List<Int>()), earlier = 0
  for sizes in groups {
    (whole, people) = (in_whole_parties(sizes), sizes.sum())
    for at, class in classes {
      usable = whole[min(class.capacity, people)]
      for placed in 0..people {
        after[at].push(earlier + whole[min(placed + usable, people)])
      }
    }

    earlier += people
  }

  for edit row in after { row.push(earlier) }
  after
}

// For each number of places, the most people that some of these parties add up to within it.
fn in_whole_parties(sizes: [Int]) -> List<Int> {
  var most = List.filled(sizes.sum() + 1, 0)
  for size in sizes {
    for places in reverse size..most.size {
      most[places] = max(most[places], most[places - size] + size)
    }
  }

  most
}
