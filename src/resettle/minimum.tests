// The small sums that `--minimum` leaves for next time, and who carries their difference.
import json
import resettle { Settlement }
import server/scenarios { CommandResult }
import ./demo { HistoryFile, round_payments, street }
import ./main { compact_json, outlook_of, run, to_close, to_settle, with_tool }

with scenarios

test "--minimum leaves smaller sums for next time" {
  ending = """
    Member  Ordinary  Surcharge     Paid  To settle
    Ann       529.17     610.00  1139.00  nothing
    Bo       1039.17     500.00  1539.00  nothing
    Cy        601.66       0.00   602.00  nothing

    Ann still owes 0.17, which is left for next time.
    Bo still owes 0.17, which is left for next time.
    Cy is still owed 0.34, which is left for next time.

    The insurer's total doesn't change.

    """
  option = each("--minimum 1", "--minimum 0.35", "--minimum 0.350")
  with_tool(() => {
    (beginning, _) = run(round_payments()).stdout.cut_text("Member")
    expect run(round_payments(), option) == CommandResult { stdout: beginning + ending }

    (settled, carried) = compact_json(round_payments(), option).cut_text(`,"carried":`)
    expect settled + "}"
      == compact_json(round_payments(), "")
        .replace(`"adjustment":0.17`, `"adjustment":0.00`)
        .replace(`"adjustment":-0.34`, `"adjustment":0.00`)
    expect (carried else "")
      == `[{"member":"Ann","amount":0.17},{"member":"Bo","amount":0.17},`
        + `{"member":"Cy","amount":-0.34}]}`
  })
}

test "a refund is paid out while small sums are left" {
  history = street().replacing("529.17", "529").replacing("601.66", "601.83")
  with_tool(() => {
    expect run(history, "--cleared car-park --minimum 1").stdout.ends_with("""
      Ann       529.17     610.00  1139.00  nothing
      Bo       1039.17       0.00  1539.17  gets 500.00
      Cy        601.66       0.00   601.83  nothing

      Ann still owes 0.17, which is left for next time.
      Cy is still owed 0.17, which is left for next time.

      The insurer refunds 500.00.

      """)
  })
}

test "the member with the largest adjustment carries the difference" {
  with_tool(() => {
    report = run(round_payments(), "--cleared car-park --minimum 1").stdout
    expect report.ends_with("""
      Member  Ordinary  Surcharge     Paid  To settle
      Ann       529.17     610.00  1139.00  nothing
      Bo       1039.17       0.00  1539.00  gets 500.00
      Cy        601.66       0.00   602.00  nothing

      Ann still owes 0.17, which is left for next time.
      Bo still owes 0.17, which is left for next time.
      Cy is still owed 0.34, which is left for next time.

      The insurer refunds 500.00.

      """)
  })
}

test "a former member can carry the difference, and the other large sums stay as they were" {
  options = "--cleared roundabout --minimum 1"
  with_tool(() => {
    printed = compact_json(round_payments(), options)
    expect json.decode<Settlement>(printed).accounts.map(account => account.adjustment)
      == [-610.17, -499.83, 0]
    expect printed.ends_with(
      `"carried":[{"member":"Ann","amount":0.34},{"member":"Cy","amount":-0.34}]}`
    )
  })
}

fn expect_nothing_left(history: HistoryFile, option: Str) {
  expect run(history, option) == CommandResult { stdout: run(history).stdout }
  expect compact_json(history, option)
    == compact_json(history, "").trim_suffix("}") + `,"carried":[]}`
}

test "with no sum below the minimum, nothing is left" {
  option = each("--minimum 0.17", "--minimum 0")
  with_tool(() => {
    expect to_settle(round_payments()) == ["pays 0.17", "pays 0.17", "gets 0.34"]
    expect_nothing_left(round_payments(), option)
  })
}

// Cy would have to carry 0.34, which isn't smaller than the minimum.
test "if the small sums come to the minimum or more, nothing is left" {
  option = each("--minimum 0.18", "--minimum 0.20", "--minimum 0.34")
  with_tool(() => expect_nothing_left(round_payments(), option))
}

test "if even the largest adjustment is below the minimum, nothing is left" {
  with_tool(() => {
    printed = compact_json(round_payments(), "--cleared roundabout --minimum 1000")
    expect json.decode<Settlement>(printed).accounts.map(account => account.adjustment)
      == [-609.83, -499.83, -0.34]
    expect printed.ends_with(`"carried":[]}`)
  })
}

test "a year later, what was left turns up again" {
  payments = [("Ann", "120"), ("Bo", "620"), ("Cy", "260")]
  history = round_payments().with_2027().with_payments(payments)
  with_tool(() => {
    expect to_settle(history) == ["pays 5.17", "pays 5.17", "gets 10.34"]
    expect_nothing_left(history, "--minimum 1")
  })
}

test "--minimum changes nothing in the estimate" {
  history = round_payments()
  with_tool(() => {
    report = run(history, "--minimum 1").stdout
    estimated = run(history, "--outlook").stdout.trim_prefix(run(history).stdout + "\n")
    expect run(history, "--minimum 1 --outlook")
      == CommandResult { stdout: report + "\n" + estimated }
    expect estimated.lines().last_items(3) == [
      "Ann      125.00     0.00  pays 125.17",
      "Bo      1125.00     0.00  pays 1125.17",
      "Cy         0.00     0.00  gets 0.34",
    ]

    (settled, _) = compact_json(history, "--minimum 1 --outlook").cut_text(`,"outlook":`)
    expect settled + "}" == compact_json(history, "--minimum 1")
    expect outlook_of(history, "--minimum 1") == outlook_of(history)
  })
}

test "after a reversal, closing takes in the sums that the minimum left" {
  options = "--cleared car-park --minimum 1"
  with_tool(() => {
    expect to_settle(round_payments(), "{options} --outlook")
      == ["nothing", "gets 500.00", "nothing"]
    expect to_close(round_payments(), options) == ["pays 125.17", "gets 499.83", "gets 0.34"]
  })
}
