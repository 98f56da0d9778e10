// Writes a settlement for people to read.
import unicode
import ./accidents { Fault }
import ./money { Money }
import ./settlement { Settlement }

pub fn render(settlement: Settlement) -> Text {
  var sections: List<Text> = [renewal_table(settlement)]
  if not settlement.after.surcharges.is_empty() { sections.push(accident_table(settlement)) }
  explanations = explain_changes(settlement)
  if not explanations.is_empty() { sections.push(explanations) }
  sections.push(account_table(settlement))
  sections.push(conclusion(settlement.insurer_adjustment))
  sections.join("\n")
}

fn renewal_table(settlement: Settlement) -> Text {
  var rows: List<List<Text>> = [
    ["Renewal", "Rung was", "Rung now", "Ordinary", "Premium was", "Premium now"],
  ]
  for at, year in settlement.years {
    before = settlement.before.quotes[at]
    after = settlement.after.quotes[at]
    rows.push([
      "{year.starts}",
      "{before.rung}",
      "{after.rung}",
      "{year.ordinary_premium}",
      "{before.premium}",
      "{after.premium}",
    ])
  }

  ordinary = settlement.years.sum(year => year.ordinary_premium)
  rows.push([
    "Total",
    "",
    "",
    "{ordinary}",
    "{settlement.before.total}",
    "{settlement.after.total}",
  ])
  unicode.format_table(rows, [:left, :right, :right, :right, :right, :right])
}

fn accident_table(settlement: Settlement) -> Text {
  var rows: List<List<Text>> = [
    ["Accident", "Date", "Driver", "Decision", "Surcharge was", "Surcharge now"],
  ]
  for at, after in settlement.after.surcharges {
    before = settlement.before.surcharges[at]
    accident = after.accident
    decision = describe(before.accident.fault, accident.fault)
    rows.push([
      accident.id,
      "{accident.date}",
      accident.driver,
      decision,
      "{before.total}",
      "{after.total}",
    ])
  }

  unicode.format_table(rows, [:left, :left, :left, :left, :right, :right])
}

table describe(before: Fault, after: Fault) -> Str {
  :at_fault | :at_fault => "at fault"
  :at_fault | :cleared  => "now cleared"
  :cleared  | :at_fault => "now at fault"
  :cleared  | :cleared  => "cleared"
}

// Has a line for each surcharge that changed though the accident was at fault both times.
fn explain_changes(settlement: Settlement) -> Text {
  var rows = List<List<Text>>()
  for at, after in settlement.after.surcharges {
    before = settlement.before.surcharges[at]
    accident = after.accident
    if before.accident.fault is :cleared or accident.fault is :cleared { continue }
    if after.total == before.total { continue }

    change = after.total - before.total
    amount = if change > 0 { "{change} more" } else { "{-change} less" }
    reason = "the decision on an earlier accident changed"
    rows.push(["{accident.id} costs {accident.driver} {amount}, since {reason}."])
  }

  // As a table of one column, it shows control characters in ids and names as the others do.
  unicode.format_table(rows, [:left])
}

fn account_table(settlement: Settlement) -> Text {
  var rows: List<List<Text>> = [["Member", "Ordinary", "Surcharge", "Paid", "To settle"]]
  for account in settlement.accounts {
    rows.push([
      account.member,
      "{account.ordinary}",
      "{account.surcharge_after}",
      "{account.paid}",
      instruction(account.adjustment),
    ])
  }

  unicode.format_table(rows, [:left, :right, :right, :right, :left])
}

fn instruction(adjustment: Money) -> Text {
  if adjustment > 0 {
    "pays {adjustment}"
  } else if adjustment < 0 {
    "gets {-adjustment}"
  } else {
    "nothing"
  }
}

fn conclusion(adjustment: Money) -> Text {
  if adjustment > 0 { return "The insurer charges {adjustment} more.\n" }
  if adjustment < 0 { return "The insurer refunds {-adjustment}.\n" }
  "The insurer's total doesn't change.\n"
}
