// The command line: its help, and what's said of an option that's wrong.
import server/scenarios { CommandResult, run_command }
import ./main { with_tool }

with scenarios

test "--help prints the usage" {
  usage = """
    usage: resettle [options] [HISTORY]
    Recalculates a shared car's premiums when fault for an accident changes, and says what each
    neighbor pays or gets back.
      HISTORY             the policy, members, accidents and payments, as JSON
      --cleared ID        the insurer now clears the driver of this accident (can be repeated)
      --at-fault ID       the insurer now finds the driver of this accident at fault (can be repeated)
      --minimum AMOUNT    leave smaller sums for next time
      --outlook           also estimate the rises still to come
      --growth PERCENT    the estimate raises the base premium by this much each year
      --next-base AMOUNT  the estimate starts from this base premium
      --json              print every detail, as JSON
      -h, --help

    """
  option = each("--help", "-h")
  with_tool(() => {
    expect run_command(option) == CommandResult { stdout: usage }
  })
}

test "a decision can be repeated, or can confirm the fault that's listed" {
  with_tool(() => {
    expect run_command("street.json --cleared car-park --cleared car-park --at-fault roundabout")
      == CommandResult { stdout: run_command("street.json --cleared car-park").stdout }
  })
}

test "a mistake on the command line is named" {
  with_tool(() => {
    expect run_command("street.json --cleared dent")
      == CommandResult { exit_code: 1, stderr: "resettle: no accident has the id \"dent\"\n" }
    expect run_command("x")
      == CommandResult { exit_code: 2, stderr: "resettle: \"x\": no such file or folder\n" }
    expect run_command("street.json --cleared car-park --at-fault car-park").exit_code == 2
  })
}

test "a bad assumption, or one without --outlook, exits with 2" {
  (options, named) = each(
    ("--growth 5", "--growth"),
    ("--growth 0", "--growth"),
    ("--next-base 1300", "--next-base"),
    ("--outlook --growth -1", "--growth"),
    ("--outlook --growth 100.01", "--growth"),
    ("--outlook --growth 2.555", "--growth"),
    ("--outlook --next-base -1", "--next-base"),
    ("--outlook --next-base 1300.005", "--next-base"),
  )
  with_tool(() => {
    outcome = run_command("street.json {options}")
    expect outcome.exit_code == 2 and outcome.stdout == ""
    expect outcome.stderr.lines()[0].contains(named)
  })
}

test "a bad minimum exits with 2" {
  value = each("-1", "0.005", "abc", "92233720368547758.08")
  with_tool(() => {
    outcome = run_command("street.json --minimum {value}")
    expect outcome.exit_code == 2 and outcome.stdout == ""
    expect outcome.stderr.lines()[0].contains("--minimum")
  })
}

fn usage_error(message: Str) -> CommandResult {
  CommandResult { exit_code: 2, stderr: "resettle: {message} (see --help)\n" }
}

const amounts = "from 0 to 92233720368547758.07, in whole cents"

test "an amount that's too large is told the largest that's allowed" {
  option = each("--minimum", "--next-base")
  with_tool(() => {
    expect run_command("street.json --minimum 92233720368547758.07").exit_code == 0
    expect run_command("street.json --outlook {option} 92233720368547758.08")
      == usage_error("{option} has to be {amounts}")
  })
}

test "a number that's refused is given the true reason, for every option that takes one" {
  (option, range) =
    each(("--minimum", amounts), ("--next-base", amounts), ("--growth", "from 0 to 100"))
  given = "street.json --outlook {option}" + each(" ", "=")
  with_tool(() => {
    for value in [
      "92233720368547759",
      "-92233720368547758.09",
      "1e17",
      "1.234e999",
      "9".repeat(400),
    ] {
      expect run_command("{given}{value} --json") == usage_error("{option} has to be {range}")
    }

    for value in ["0.005", "1e-3", "90000000000000000.001", "abc"] {
      expect run_command("{given}{value} --json")
        == usage_error("{option} has to be a number with at most 2 decimal places")
    }
  })
}
