import ./samples { booking, guest, march, replaced_by, trip_with }

const source = """
  \{"settled_on": "2027-03-01", "price": 100, "ceiling": 120.00,
   "rooms": [\{"name": "Oak", "capacity": 2, "cost": 200,
              "deadlines": [\{"by": "2027-03-10", "refund": 200}]}],
   "guests": [
     \{"name": "Ann", "shares_with": "women", "paid": 99.95, "room": "Oak", "status": "withdrew"},
     \{"name": "Bea", "shares_with": "women", "paid": 100, "room": "Oak",
      "status": \{"replaced_by": \{"name": "Cal", "shares_with": "men"}}}]}
  """

test "a trip is read from JSON" {
  expect read_trip(source) == trip_with(
    [booking("Oak", 2)],
    [guest("Ann", "Oak", :withdrew, paid: 99.95), guest("Bea", "Oak", replaced_by("Cal", "men"))],
  )
}

test "an earlier withdrawal and its refund are read" {
  trip = read_trip(source.replace(`"withdrew"`, `{"withdrew_on": "2027-03-01"}, "refunded": 9.5`))
  expect trip.guests[0] == guest("Ann", "Oak", :withdrew_on(march(1)), paid: 99.95, refunded: 9.5)
}

// Reads the trip with further entries for Cal, the substitute.
fn read_with_cal(entries: Str) -> Trip { read_trip(source.replace(`"men"`, `"men", ` + entries)) }

test "a substitute's payment, refund and status are read" {
  (entries, expected): (Str, Status) = each(
    (`"paid": 99.50`, replaced_by("Cal", "men", paid: 99.50)),
    (`"status": "withdrew", "paid": 30`, replaced_by("Cal", "men", paid: 30, status: :withdrew)),
    (
      `"paid": 100, "refunded": 50, "status": {"withdrew_on": "2027-03-15"}`,
      replaced_by("Cal", "men", paid: 100, refunded: 50, status: :withdrew_on(march(15))),
    ),
  )
  expect read_with_cal(entries).guests[1].status == expected
}

test "a substitute can't send another" {
  entries = `"status": {"replaced_by": {"name": "T", "shares_with": "women"}}`
  expect read_with_cal(entries) fails json.Error { .. }
}

test "an amount has to be whole cents, from nothing to a billion" {
  expect read_trip(
    source.replace("99.95", each("-0.01", "99.955", "1000000000.01"))
  ) fails json.Error { path: "guests[0].paid", .. }
}

test "a misspelled field, an impossible date, a blank name and a room for nobody are refused" {
  (right, wrong) = each(
    (`"status"`, `"staus"`),
    ("03-10", "02-30"),
    ("Ann", " "),
    (`"capacity": 2`, `"capacity": 0`),
  )
  expect read_trip(source.replace(right, wrong)) fails json.Error { .. }
}
