// Spends so many steps, and returns how many it was given.
fn work(edit lent: Effort, steps: Int) -> Int {
  given = lent.left
  lent.spend(steps)
  given
}

test "a loan is no more than what's left, and costs what was used, even beyond the loan" {
  (asked, used, given, left): (Int, Int, Int, Int) =
    each((30, 10, 30, 90), (30, 45, 30, 55), (500, 10, 100, 90), (500, 120, 100, -20))
  var effort = Effort(100)
  expect effort.lend(asked, (edit lent) => work(edit lent, used)) == given
  expect effort.left == left
}

test "a reserve is kept from the work, and is there afterward" {
  var effort = Effort(100)
  expect effort.lend_all_but(75, (edit lent) => work(edit lent, 25)) == 25
  expect effort.left == 75
}

test "the effort is spent at zero, and only overspent below it" {
  efforts = [1, 0, -1].map(steps => Effort(steps))
  expect efforts.map(effort => effort.is_spent()) == [false, true, true]
  expect efforts.map(effort => effort.is_overspent()) == [false, false, true]
}
