// Writes a settlement, or an estimate of what's to come, for people to read.
import unicode
import ./accidents { Fault }
import ./money { Money }
import ./outlook { Outlook }
import ./settlement { Carried, Settlement }
import ./surcharges { Bill }

pub fn render(settlement: Settlement) -> Text {
  years = settlement.years.map(year => ("{year.starts}", year.ordinary_premium))
  var sections: List<Text> = [renewal_table("Renewal", years, settlement.before, settlement.after)]
  if not settlement.after.surcharges.is_empty() { sections.push(accident_table(settlement)) }
  explanations = explain_changes(settlement.before, settlement.after, "costs")
  if not explanations.is_empty() { sections.push(explanations) }
  sections.push(account_table(settlement))
  if settlement.carried is some(carried) and not carried.is_empty() {
    sections.push(list_carried(carried))
  }

  sections.push(conclusion(settlement.insurer_adjustment))
  sections.join("\n")
}

pub fn render_outlook(outlook: Outlook) -> Text {
  if outlook.years.is_empty() {
    return "No rise is still to come.\n\n" + closing_table(outlook)
  }

  years = outlook.years.map(year => ("{year.year}", year.ordinary_premium))
  var sections: List<Text> = [
    "An estimate of what's still to come, with no more claims:\n",
    renewal_table("Year", years, outlook.before, outlook.after),
    coming_accident_table(outlook),
  ]
  explanations = explain_changes(outlook.before, outlook.after, "will cost")
  if not explanations.is_empty() { sections.push(explanations) }
  sections.push(closing_table(outlook))
  sections.join("\n")
}

// `years` has each renewal's label and ordinary premium.
fn renewal_table(heading: Str, years: [(Text, Money)], before: Bill, after: Bill) -> Text {
  var rows: List<List<Text>> = [
    [heading, "Rung was", "Rung now", "Ordinary", "Premium was", "Premium now"],
  ]
  for at, (label, ordinary) in years {
    was = before.quotes[at]
    now = after.quotes[at]
    rows.push([label, "{was.rung}", "{now.rung}", "{ordinary}", "{was.premium}", "{now.premium}"])
  }

  all_ordinary = years.sum(((_, ordinary)) => ordinary)
  rows.push(["Total", "", "", "{all_ordinary}", "{before.total}", "{after.total}"])
  unicode.format_table(rows, [:left, :right, :right, :right, :right, :right])
}

fn accident_table(settlement: Settlement) -> Text {
  var rows: List<List<Text>> = [
    ["Accident", "Date", "Driver", "Decision", "Surcharge was", "Surcharge now"],
  ]
  for at, after in settlement.after.surcharges {
    before = settlement.before.surcharges[at]
    accident = after.accident
    decision = describe(before.accident.fault, accident.fault)
    rows.push([
      accident.id,
      "{accident.date}",
      accident.driver,
      decision,
      "{before.total}",
      "{after.total}",
    ])
  }

  unicode.format_table(rows, [:left, :left, :left, :left, :right, :right])
}

fn coming_accident_table(outlook: Outlook) -> Text {
  var rows: List<List<Text>> = [["Accident", "Driver", "To come was", "To come now"]]
  for at, after in outlook.after.surcharges {
    before = outlook.before.surcharges[at]
    rows.push([after.accident.id, after.accident.driver, "{before.total}", "{after.total}"])
  }

  unicode.format_table(rows, [:left, :left, :right, :right])
}

table describe(before: Fault, after: Fault) -> Str {
  :at_fault | :at_fault => "at fault"
  :at_fault | :cleared  => "now cleared"
  :cleared  | :at_fault => "now at fault"
  :cleared  | :cleared  => "cleared"
}

// Has a line for each surcharge that changed though the accident was at fault both times.
fn explain_changes(earlier: Bill, revised: Bill, verb: Str) -> Text {
  var rows = List<List<Text>>()
  for at, after in revised.surcharges {
    before = earlier.surcharges[at]
    accident = after.accident
    if before.accident.fault is :cleared or accident.fault is :cleared { continue }
    if after.total == before.total { continue }

    change = after.total - before.total
    amount = if change > 0 { "{change} more" } else { "{-change} less" }
    reason = "the decision on an earlier accident changed"
    rows.push(["{accident.id} {verb} {accident.driver} {amount}, since {reason}."])
  }

  // As a table of one column, it shows control characters in ids and names as the others do.
  unicode.format_table(rows, [:left])
}

fn account_table(settlement: Settlement) -> Text {
  var rows: List<List<Text>> = [["Member", "Ordinary", "Surcharge", "Paid", "To settle"]]
  for account in settlement.accounts {
    rows.push([
      account.member,
      "{account.ordinary}",
      "{account.surcharge_after}",
      "{account.paid}",
      instruction(account.adjustment),
    ])
  }

  unicode.format_table(rows, [:left, :right, :right, :right, :left])
}

// Like the explanations, this is a table of one column.
fn list_carried(carried: [Carried]) -> Text {
  var rows = List<List<Text>>()
  for left in carried {
    debt = if left.amount > 0 { "still owes {left.amount}" } else { "is still owed {-left.amount}" }
    rows.push(["{left.member} {debt}, which is left for next time."])
  }

  unicode.format_table(rows, [:left])
}

fn closing_table(outlook: Outlook) -> Text {
  var rows: List<List<Text>> = [["Member", "To come", "Deposit", "To close"]]
  for account in outlook.accounts {
    rows.push([
      account.member,
      "{account.to_come}",
      "{account.deposit}",
      instruction(account.to_close),
    ])
  }

  unicode.format_table(rows, [:left, :right, :right, :left])
}

fn instruction(adjustment: Money) -> Text {
  if adjustment > 0 {
    "pays {adjustment}"
  } else if adjustment < 0 {
    "gets {-adjustment}"
  } else {
    "nothing"
  }
}

fn conclusion(adjustment: Money) -> Text {
  if adjustment > 0 { return "The insurer charges {adjustment} more.\n" }
  if adjustment < 0 { return "The insurer refunds {-adjustment}.\n" }
  "The insurer's total doesn't change.\n"
}
