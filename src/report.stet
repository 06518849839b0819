// Writes a settlement as plain text, for the coordinator to read and pass on.
import unicode { Align }
import ./bill { Line }
import ./ledger { Ledger, Role }
import ./placement { Placement }
import ./regroup { Move }
import ./settling { Settlement }
import ./trip { Booking, Money, Trip }

pub const cheaper_plan_warning = "A cheaper plan may exist. A larger --effort searches further."

// The settlement has to be this trip's.
pub fn as_text(trip: Trip, settlement: Settlement) -> Text {
  sections: List<Text> = [
    summary(settlement.ledger)
      + if settlement.bill_is_lowest { "" } else { "  {cheaper_plan_warning}\n" },
    section("Rooms", placement_rows(trip.rooms, settlement.rooms)),
    section("Vans", placement_rows(trip.vans, settlement.vans)),
    section("Moves", settlement.moves.map(move_row)),
    bill_table(settlement.bill),
    accounts_table(settlement.ledger),
    balance_table(settlement.ledger),
  ]

  sections.filter(text => not text.is_empty()).join("\n")
}

fn summary(ledger: Ledger) -> Text {
  rows: List<List<Text>> = [
    ["Refunds", amount(ledger.refunds)],
    ["Surcharge for each guest", amount(ledger.surcharge)],
    ["Draw on the hardship fund", amount(ledger.subsidy)],
    [
      if ledger.deficit > 0 { "DEFICIT, which nothing covers" } else { "Deficit" },
      amount(ledger.deficit),
    ],
  ]

  section("Summary", rows, [:left, :right])
}

fn placement_rows(bookings: [Booking], placements: [Placement]) -> List<List<Text>> {
  List.filled_by(placements.size, at => placement_row(bookings[at], placements[at]))
}

fn placement_row(booking: Booking, placement: Placement) -> List<Text> {
  if booking.released_on is some(date) { return [placement.name, "(released {date})"] }
  if placement.is_released { return [placement.name, "(release)"] }
  if placement.people.is_empty() {
    return [placement.name, "(empty, but keep it for a discount)"]
  }

  [placement.name, placement.people.join(", ")]
}

fn move_row(move: Move) -> List<Text> { [move.person, move.kind.name, "{move.from} -> {move.to}"] }

fn bill_table(lines: [Line]) -> Text {
  var rows: List<List<Text>> = [["", "", "as booked", "now", ""]]
  for line in lines {
    is_lost = line.item is :discount and line.as_booked != 0 and line.now == 0
    rows.push([
      line.name,
      line.item.name,
      amount(line.as_booked),
      amount(line.now),
      if is_lost { "lost" } else { "" },
    ])
  }

  rows.push([
    "Total",
    "",
    amount(lines.sum(line => line.as_booked)),
    amount(lines.sum(line => line.now)),
  ])
  section("Vendor costs", rows, [:left, :left, :right, :right])
}

table describe(role: Role) -> Str {
  :attending  => "attending"
  :substitute => "substitute"
  :replaced   => "sent a substitute"
  :withdrew   => "withdrew"
}

fn accounts_table(ledger: Ledger) -> Text {
  var rows: List<List<Text>> = [["", "", "paid", "refunded", "share", "refund", "due"]]
  for account in ledger.accounts {
    rows.push([
      account.name,
      describe(account.role),
      amount(account.paid),
      amount_or_dash(account.refunded),
      amount(account.share),
      amount_or_dash(account.refund),
      amount_or_dash(account.due),
    ])
  }

  if ledger.refunded == 0 {
    refunded_column = 3
    for edit row in rows { _ = row.remove(refunded_column) }
  }

  section("Guests", rows, [:left, :left, :right, :right, :right, :right, :right])
}

fn balance_table(ledger: Ledger) -> Text {
  money_in = ledger.paid + ledger.due + ledger.subsidy + ledger.deficit
  money_out = ledger.vendor_costs + ledger.refunded + ledger.refunds + ledger.leftover
  refunded: List<Text> = if ledger.refunded == 0 {
    []
  } else {
    ["Already refunded", amount(ledger.refunded)]
  }

  rows: List<List<Text>> = [
    ["Paid", amount(ledger.paid), "Vendor costs", amount(ledger.vendor_costs)],
    ["Still due", amount(ledger.due), "Refunds", amount(ledger.refunds)],
    ["Hardship fund", amount(ledger.subsidy), "Left over", amount(ledger.leftover)],
    ["Deficit", amount(ledger.deficit)] + refunded,
    ["Total", amount(money_in), "Total", amount(money_out)],
  ]

  section("Balance", rows, [:left, :right, :left, :right])
}

fn amount(money: Money) -> Text { money.text().with_commas() }

fn amount_or_dash(money: Money) -> Text {
  if money == 0 { "-" } else { amount(money) }
}

// Returns a title over an indented table, or nothing if there are no rows.
fn section(title: Str, rows: [List<Text>], alignments: [Align] = []) -> Text {
  if rows.is_empty() { return "" }
  var text = "{title}\n"
  for line in unicode.format_table(rows, alignments).lines() { text.add("  {line.trim_end()}\n") }
  text
}
