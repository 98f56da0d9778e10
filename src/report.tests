import ./accidents { Accident, Decisions }
import ./carrying { leave_small_sums }
import ./coming { Assumptions }
import ./history { History }
import ./outlook { estimate_in_full }
import ./samples { crash, decide, five_years, held, member, one_in_three, one_year, paid, street }
import ./settlement { settle_in_full }

// Unlike the demo, this has every kind of decision, and surcharges that remain afterward.
test "each amount is printed in its own row and column" {
  history = History {
    ..street(),
    accidents: [
      crash("2020-06-01", "Ann"),
      crash("2021-06-01", "Bo", :cleared),
      crash("2022-06-01", "Cy", :cleared),
      crash("2023-06-01", "Cy"),
    ],
    payments: [paid("Ann", 700), paid("Bo", 1000), paid("Cy", 800)],
  }

  decisions = decide(cleared: "2020-06-01", at_fault: "2021-06-01")
  expect render(settle_in_full(history, decisions)) == """
    Renewal     Rung was  Rung now  Ordinary  Premium was  Premium now
    2020-01-01         5         5    400.00       400.00       400.00
    2021-01-01         3         5    400.00       600.00       400.00
    2022-01-01         4         3    400.00       500.00       600.00
    2023-01-01         5         4    400.00       400.00       500.00
    2024-01-01         3         2    400.00       600.00       700.00
    Total                            2000.00      2500.00      2600.00

    Accident    Date        Driver  Decision      Surcharge was  Surcharge now
    2020-06-01  2020-06-01  Ann     now cleared          300.00           0.00
    2021-06-01  2021-06-01  Bo      now at fault           0.00         300.00
    2022-06-01  2022-06-01  Cy      cleared                0.00           0.00
    2023-06-01  2023-06-01  Cy      at fault             200.00         300.00

    2023-06-01 costs Cy 100.00 more, since the decision on an earlier accident changed.

    Member  Ordinary  Surcharge     Paid  To settle
    Ann       400.00       0.00   700.00  gets 300.00
    Bo       1000.00     300.00  1000.00  pays 300.00
    Cy        600.00     300.00   800.00  pays 100.00

    The insurer charges 100.00 more.

    """
}

fn named(id: Str, accident: Accident) -> Accident { Accident { ..accident, id } }

// Ann and Bo share a car whose protection forgives one claim in three years.
fn protected(first_rung: Size, take accidents: List<Accident>, payments: [Money; 2]) -> History {
  History {
    policy: five_years(first_rung, one_in_three),
    members: [member("Ann", "2020-01-01"), member("Bo", "2020-01-01")],
    accidents,
    payments: [paid("Ann", payments[0]), paid("Bo", payments[1])],
  }
}

fn paragraphs(history: History, decisions: Decisions) -> List<Text> {
  report = render(settle_in_full(history, decisions))
  report.split_text("\n\n").map(paragraph => "{paragraph}")
}

fn gate_and_wall() -> History {
  gate = named("gate", crash("2020-06-01", "Ann", :cleared))
  protected(5, [gate, named("wall", crash("2021-06-01", "Bo"))], [1000, 1000])
}

test "a neighbor is told why their surcharge rose" {
  expect paragraphs(gate_and_wall(), decide(at_fault: "gate"))[2..4] == [
    "wall costs Bo 300.00 more, since the decision on an earlier accident changed.",
    """
      Member  Ordinary  Surcharge     Paid  To settle
      Ann      1000.00       0.00  1000.00  nothing
      Bo       1000.00     300.00  1000.00  pays 300.00
      """,
  ]
}

test "the explanations are one paragraph, in the accident table's order" {
  accidents: List<Accident> = [
    named("post", crash("2020-10-01", "Ann")),
    named("wall", crash("2020-06-01", "Bo")),
    named("gate", crash("2020-02-01", "Ann")),
  ]

  expect paragraphs(protected(2, accidents, [1600, 2200]), decide(cleared: "gate"))[2..4] == [
    """
      wall costs Bo 600.00 less, since the decision on an earlier accident changed.
      post costs Ann 900.00 more, since the decision on an earlier accident changed.
      """,
    """
      Member  Ordinary  Surcharge     Paid  To settle
      Ann      1300.00     900.00  1600.00  pays 600.00
      Bo       1300.00     300.00  2200.00  gets 600.00
      """,
  ]
}

test "an explanation shows an id and a name as the accident table does" {
  (written, shown) = each(
    ("a\nb\t\u{1b}\u{202e}", "a\u{fffd}b\u{fffd}\u{fffd}\u{fffd}"),
    ("a\u{200f}b", "ab"),
    (` "Zoë" \ `, ` "Zoë" \ `),
  )

  var history = gate_and_wall()
  history.accidents[1].id = written
  history.accidents[1].driver = written
  history.members[1].name = written
  history.payments[1].member = written

  report = paragraphs(history, decide(at_fault: "gate"))
  expect report[1].lines()[2].count(shown) == 2
  expect report[2]
    == "{shown} costs {shown} 300.00 more, since the decision on an earlier accident changed."
}

test instruction {
  0.01  => "pays 0.01"
  0     => "nothing"
  -0.01 => "gets 0.01"
}

test conclusion {
  0.01  => "The insurer charges 0.01 more.\n"
  0     => "The insurer's total doesn't change.\n"
  -0.01 => "The insurer refunds 0.01.\n"
}

fn report_for_one(name: Str) -> Text {
  history = History {
    policy: five_years(5),
    members: [member(name, "2020-01-01")],
    payments: [paid(name, 2000)],
  }

  render(settle_in_full(history, Map()))
}

test "with no accidents, their table is left out" {
  expect not report_for_one("Ann").contains("Accident")
}

test "a name can't add a line to the report" {
  expect report_for_one("Ann\nBo  gets 900.00").lines().size == report_for_one("Ann").lines().size
}

test "each amount to come is printed in its own row and column" {
  history = History {
    ..street(),
    accidents: [
      named("post", crash("2024-06-01", "Cy")),
      named("gate", crash("2020-06-01", "Ann")),
      named("wall", crash("2024-02-01", "Bo", :cleared)),
    ],
    deposits: [held("Ann", 50), held("Cy", 300)],
  }

  outlook = estimate_in_full(history, decide(at_fault: "wall"), Assumptions {}).outlook
  expect render_outlook(outlook) == """
    An estimate of what's still to come, with no more claims:

    Year   Rung was  Rung now  Ordinary  Premium was  Premium now
    2025          3         1    400.00       600.00       800.00
    2026          4         2    400.00       500.00       700.00
    2027          5         3    400.00       400.00       600.00
    2028          5         4    400.00       400.00       500.00
    Total                       1600.00      1900.00      2600.00

    Accident  Driver  To come was  To come now
    gate      Ann            0.00         0.00
    wall      Bo             0.00       300.00
    post      Cy           300.00       700.00

    post will cost Cy 400.00 more, since the decision on an earlier accident changed.

    Member  To come  Deposit  To close
    Ann        0.00    50.00  gets 50.00
    Bo       300.00     0.00  pays 300.00
    Cy       700.00   300.00  pays 400.00

    """
}

test "with no coming renewal, only the members' table is left" {
  history = History { ..one_year(5, 440, one_in_three), deposits: [held("Ann", 300)] }
  estimated = estimate_in_full(history, decide(at_fault: "gate"), Assumptions {})
  expect estimated.settlement.accounts[0].adjustment == 0
  expect render_outlook(estimated.outlook) == """
    No rise is still to come.

    Member  To come  Deposit  To close
    Ann        0.00   300.00  gets 300.00

    """
}

test "what's left for next time comes between the members and the insurer" {
  history = History {
    ..street(),
    payments: [paid("Ann", 700), paid("Bo", 1000.05), paid("Cy", 599.95)],
  }

  in_full = settle_in_full(history, decide(cleared: "2020-06-01"))
  expect render(leave_small_sums(in_full, 0.05)) == render(in_full)
  expect render(leave_small_sums(in_full, 0.06)).ends_with("""
    Member  Ordinary  Surcharge     Paid  To settle
    Ann       400.00       0.00   700.00  gets 300.00
    Bo       1000.00       0.00  1000.05  nothing
    Cy        600.00       0.00   599.95  nothing

    Bo is still owed 0.05, which is left for next time.
    Cy still owes 0.05, which is left for next time.

    The insurer refunds 300.00.

    """)
}

test "a name can't break the line that says what's left" {
  var history = History {
    ..street(),
    payments: [paid("Ann", 700), paid("Bo", 1000.05), paid("C\ny", 599.95)],
  }

  history.members[2].name = "C\ny"
  lines = render(leave_small_sums(settle_in_full(history, Map()), 1)).lines().last_items(6)
  expect lines[2].starts_with("Bo is still owed")
  expect lines[3] == lines[0].cut_text("  ").0 + " still owes 0.05, which is left for next time."
}
