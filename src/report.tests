import ./history { History }
import ./samples { crash, five_years, member, paid, street }
import ./settlement { settle }

// Unlike the demo, this has every kind of decision, and surcharges that remain afterward.
test "each amount is printed in its own row and column" {
  history = History {
    ..street(),
    accidents: [
      crash("2020-06-01", "Ann"),
      crash("2021-06-01", "Bo", :cleared),
      crash("2022-06-01", "Cy", :cleared),
      crash("2023-06-01", "Cy"),
    ],
    payments: [paid("Ann", 700), paid("Bo", 1000), paid("Cy", 800)],
  }

  decisions = Map<Text, Fault>.of_pairs([("2020-06-01", :cleared), ("2021-06-01", :at_fault)])
  expect render(settle(history, decisions)) == """
    Renewal     Rung was  Rung now  Ordinary  Premium was  Premium now
    2020-01-01         5         5    400.00       400.00       400.00
    2021-01-01         3         5    400.00       600.00       400.00
    2022-01-01         4         3    400.00       500.00       600.00
    2023-01-01         5         4    400.00       400.00       500.00
    2024-01-01         3         2    400.00       600.00       700.00
    Total                            2000.00      2500.00      2600.00

    Accident    Date        Driver  Decision      Surcharge was  Surcharge now
    2020-06-01  2020-06-01  Ann     now cleared          300.00           0.00
    2021-06-01  2021-06-01  Bo      now at fault           0.00         300.00
    2022-06-01  2022-06-01  Cy      cleared                0.00           0.00
    2023-06-01  2023-06-01  Cy      at fault             200.00         300.00

    Member  Ordinary  Surcharge     Paid  To settle
    Ann       400.00       0.00   700.00  gets 300.00
    Bo       1000.00     300.00  1000.00  pays 300.00
    Cy        600.00     300.00   800.00  pays 100.00

    The insurer charges 100.00 more.

    """
}

test instruction {
  0.01  => "pays 0.01"
  0     => "nothing"
  -0.01 => "gets 0.01"
}

test conclusion {
  0.01  => "The insurer charges 0.01 more.\n"
  0     => "The insurer's total doesn't change.\n"
  -0.01 => "The insurer refunds 0.01.\n"
}

fn report_for_one(name: Str) -> Text {
  history = History {
    policy: five_years(5),
    members: [member(name, "2020-01-01")],
    payments: [paid(name, 2000)],
  }

  render(settle(history, Map()))
}

test "with no accidents, their table is left out" {
  expect not report_for_one("Ann").contains("Accident")
}

test "a name can't add a line to the report" {
  expect report_for_one("Ann\nBo  gets 900.00").lines().size == report_for_one("Ann").lines().size
}
