// These tests run the real main on a simulated machine.
import server/scenarios { CommandResult, run_command, start_command }
import ./drawn { drawn_retreat }
import ./ledger { Ledger }
import ./samples {
  eight_labels, eight_rooms, five_rooms, march, men_and_sue, replaced_by, rooms_of_two,
  twenty_rooms,
}
import ./settling { Settlement }
import ./trip { Money, Trip }

const example: Str = embed "../examples/retreat.json"

fn with_tool(scene: fn()) {
  scenarios.run(main, autostart: false, files: [("trip.json", example)], scene)
}

// Birch (280.00), half of a van (120.00) and four guests' meals (160.00) are saved, and the
// discount (140.00) is lost. That leaves 420.00 for the four who withdrew.
test "the example is settled, from a file or from standard input" with scenarios {
  with_tool(() => {
    result = run_command("trip.json")
    expect result.exit_code == 0 and result.stderr == ""
    expect result.stdout.starts_with("Summary\n  Refunds                    420.00\n")
    expect run_command("", input: example) == result
  })
}

test "--json prints what the library returns" with scenarios {
  with_tool(() => {
    printed = run_command("trip.json --json --effort 0").stdout
    expect json.decode_strict<Settlement>(printed) == settling.settle(trip.read_trip(example), 0)
  })
}

test "--next prints the library's next trip, and refuses what can't be settled" with scenarios {
  with_tool(() => {
    result = run_command("trip.json --next")
    expect trip.read_trip(result.stdout) == rounds.next_trip(trip.read_trip(example))
    expect result.exit_code == 0 and run_command("trip.json --next --json") == result
    too_early = result.stdout.replace(`"settled_on": "2027-03-08"`, `"settled_on": "2027-03-07"`)
    expect run_command(each("--next", ""), input: too_early) == CommandResult {
      exit_code: 1,
      stderr: "settle: the room Birch has a released_on that's after settled_on\n",
    }
  })
}

test "when Ken withdraws in a second round, the first one stands" with scenarios {
  with_tool(() => {
    var next = trip.read_trip(run_command("trip.json --next").stdout)
    next.settled_on = march(20)
    for edit guest in next.guests {
      if guest.name == "Ken" { guest.status = :withdrew }
    }

    printed = run_command("", input: json.encode(next)).stdout
    expect printed.contains("Birch  (released 2027-03-08)")
    expect printed.contains("Blue van   (released 2027-03-08)")

    settlement =
      json.decode_strict<Settlement>(run_command("--json", input: json.encode(next)).stdout)
    expect settlement.moves == [] and settlement.bill_is_lowest
    expect settlement.ledger
      is Ledger { vendor_costs: 1680, refunded: 420, refunds: 0, surcharge: 0, due: 100, .. }
    for account in settlement.ledger.accounts {
      match account.name {
        "Dina" | "Faye" | "Gwen" | "Nia Okafor" =>
          expect account.refunded == 105 and account.share == 45
        "Ken" => expect account.share == 150
        "Cora" => expect account.due == 100
        else => expect account.refunded == 0
      }
    }
  })
}

test "a trip that can't be settled exits with 1, and says why" with scenarios {
  with_tool(() => {
    expect run_command("", input: example.replace(`"ceiling": 165`, `"ceiling": 140`))
      == CommandResult { exit_code: 1, stderr: "settle: the price is above the promised ceiling\n" }
    crowded = run_command("", input: example.replace(`"capacity": 8`, `"capacity": 1`))
    expect crowded.exit_code == 1 and crowded.stdout == ""
    expect crowded.stderr.starts_with("settle: found no van for ")
  })
}

fn expect_refusal(entered: Trip, message: Str) {
  expect run_command("", input: json.encode(entered))
    == CommandResult { exit_code: 1, stdout: "", stderr: "settle: {message}\n" }
}

test "names that contradict each other are refused in one line, which says whose" with scenarios {
  with_tool(() => {
    var entered = rooms_of_two()
    entered.guests[5].status = replaced_by("A1")
    expect_refusal(entered, "two people are named A1")

    entered = Trip { ..rooms_of_two(), families: [["A1", "A2"], ["A2", "B1"]] }
    expect_refusal(entered, "A2 is in two families")

    entered = Trip { ..rooms_of_two(), families: [["A1", "A2"]], keep_apart: [["A1", "A2"]] }
    expect_refusal(entered, "A1 and A2 are marked both to stay together and to be kept apart")

    entered = Trip { ..rooms_of_two(), keep_apart: [["A1", "Z"]] }
    expect_refusal(entered, "Z is in a family or kept apart, but isn't on the trip")
  })
}

test "a refund that's a cent too large is refused in one line, which says whose" with scenarios {
  with_tool(() => {
    var entered = rooms_of_two()
    entered.rooms[0].deadlines[0].refund = 200.01
    expect_refusal(entered, "a deadline for A refunds more than it costs")

    entered = rooms_of_two()
    entered.guests[0].refunded = 100.01
    expect_refusal(entered, "A1 has been refunded more than they paid")
  })
}

test "an impossible trip and a search that gave up both exit with 1, in different words"
    with scenarios {
  with_tool(() => {
    expect run_command("", input: json.encode(men_and_sue(0, 0))) == CommandResult {
      exit_code: 1,
      stderr: "settle: found no room for Sue without overfilling one, splitting a family or breaking a sharing restriction\n",
    }

    placeable = json.encode(men_and_sue(2, 2))
    expect run_command("--effort 0", input: placeable) == CommandResult {
      exit_code: 1,
      stderr: "settle: gave up looking for a room for Sue; there may still be a way to place everyone, so try a larger --effort\n",
    }

    expect run_command("", input: placeable).exit_code == 0
  })
}

test "with little effort a trip still settles, and says so if a cheaper plan may exist"
    with scenarios {
  (entered, lowest): (Trip, Money) =
    each((five_rooms(), 2100), (eight_rooms(), 2300), (twenty_rooms(), 10_500))
  (effort, input) = (each(1, 20_000), json.encode(entered))
  with_tool(() => {
    printed = run_command("--effort {effort}", input: input)
    as_json = run_command("--json --effort {effort}", input: input)
    expect printed.exit_code == 0 and as_json.exit_code == 0
    settlement = json.decode_strict<Settlement>(as_json.stdout)
    expect settlement.ledger.vendor_costs == lowest or not settlement.bill_is_lowest
    expect printed.stdout.lines()[5]
      == if settlement.bill_is_lowest {
        ""
      } else {
        "  A cheaper plan may exist. A larger --effort searches further."
      }
  })
}

const warning = "settle: A cheaper plan may exist. A larger --effort searches further.\n"

test "--next warns on standard error that a cheaper plan may exist" with scenarios {
  with_tool(() => {
    result = run_command("--next --effort 0", input: json.encode(eight_labels()))
    expect result.exit_code == 0 and result.stderr == warning
    expect trip.read_trip(result.stdout) == rounds.next_trip(eight_labels(), 0)
    expect run_command("trip.json --next").stderr == ""
  })
}

test "every form of output says that a cheaper plan may exist, just when one may" with scenarios {
  set_time_limit(120s)
  (entered, effort) = (drawn_retreat(u64(each(0..20))), each(0, 1000, 100_000))
  is_lowest = settling.settle(entered, effort).bill_is_lowest
  with_tool(() => {
    form = each("", "--json", "--next", "--next --json")
    result = run_command("{form} --effort {effort}", input: json.encode(entered))
    is_next = form.starts_with("--next")
    expect result.exit_code == 0
    expect result.stderr == if is_next and not is_lowest { warning } else { "" }
    if is_next {
      expect trip.read_trip(result.stdout) == rounds.next_trip(entered, effort)
    } else {
      sign = if form == "" { "A cheaper plan may exist." } else { `"bill_is_lowest": false` }
      expect result.stdout.contains(sign) != is_lowest
    }
  })
}

test "input that can't be read exits with 2, and says where" with scenarios {
  with_tool(() => {
    expect run_command("x")
      == CommandResult { exit_code: 2, stderr: "settle: \"x\": no such file or folder\n" }
    negative = run_command("", input: example.replace(`"paid": 50`, `"paid": -50`))
    expect negative.exit_code == 2 and negative.stderr.contains("guests[2].paid")
    expect run_command("trip.json --effort -1").exit_code == 2
  })
}

test "a substitute can't send another, or withdraw after the day of the settlement" with scenarios {
  with_tool(() => {
    with_status = example.replace(`"name": "Ivan",`, `"name": "Ivan", "status": STATUS,`)
    another = `{"replaced_by": {"name": "Igor", "shares_with": "men"}}`
    unread = run_command("", input: with_status.replace("STATUS", another))
    expect unread.exit_code == 2 and unread.stderr.contains("guests[8].status.replaced_by.status")
    expect run_command("", input: with_status.replace("STATUS", `{"withdrew_on": "2027-03-09"}`))
      == CommandResult {
        exit_code: 1,
        stderr: "settle: Ivan has a withdrew_on that's after settled_on\n",
      }
  })
}

test "a step is read and kept by --next, unless it isn't an amount above zero" with scenarios {
  with_tool(() => {
    with_step = example.replace(`"ceiling": 165`, `"ceiling": 165, "round_surcharge_to": STEP`)
    next = run_command("--next", input: with_step.replace("STEP", "0.25"))
    expect next.exit_code == 0 and next.stdout.contains(`"round_surcharge_to": 0.25`)

    step = each("0.00", "-5.00", "0.001", "1000000000.01")
    refused = run_command("", input: with_step.replace("STEP", step))
    expect refused.exit_code == 2 and refused.stdout == ""
    expect refused.stderr.contains("round_surcharge_to")
    expect step == "0.001" or refused.stderr.contains("must be 0.01 to ")
  })
}

// Changes one byte of the example, or cuts it off there.
test "damaged input is settled or refused, and never panics" (position: u16, new_byte: u8?) {
  var input = copy example.bytes
  at = Int(position) % input.size
  if new_byte is some(byte) { input[at] = byte } else { input.truncate(at) }
  entered = trip.read_trip(input) catch _ { return }
  _ = report.as_text(entered, settling.settle(entered, 10_000)) catch _ { return }
}

test "a reader that goes away ends the tool with 141" with scenarios {
  with_tool(() => {
    process = start_command("trip.json")
    process.close_output()
    expect process.wait_for_exit(1m) == 141
  })
}
