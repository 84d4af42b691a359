// The command line: --help, the limits, and what goes with --day.
import random
import server/scenarios { CommandResult, run_command, write_file }
import ../main { refusal, run_day, three_on, with_tool }

fn option_refusal(message: Str) -> CommandResult { refusal("{message} (see --help)") }

const roster_refusal =
  option_refusal("--teams, --standby and --absent add up to more than 500 radios")

const restarts_refusal = option_refusal("--restarts is above 100,000")

const second_day_refusal = option_refusal("--day can't be given more than once")

test "--help gives both limits, a day's lines, how to name a number and --steady" with scenarios {
  with_tool(() => {
    help = run_command("--help").stdout
    expect help.contains("at most 500 radios") and help.contains("at most 100,000 restarts")
    expect help.contains("--day FILE") and help.contains("TICK NAME moves PLACE")
    expect help.contains("TICK NAME asks NUMBER")
    expect help.contains("--steady") and help.contains("exactly 3 ticks")
  })
}

test "a wrong option is refused, with exit code 2" with scenarios {
  with_tool(() => {
    expect run_command("--loss 101") == option_refusal("--loss must be 0 to 100")
    expect run_command("--teams 2 --cut-off 3") == option_refusal("--cut-off is above --teams")
    expect run_command("--teams -1").exit_code == 2
    expect run_command("--leader 1").exit_code == 2
  })
}

test "a roster of exactly 500 is run" with scenarios {
  with_tool(() => {
    outcome = run_command("--standby 494")
    expect outcome.exit_code == 0 and outcome.stdout.starts_with("Roster of 500: 5 teams,")
  })
}

test "a roster of more than 500 radios is refused, counting the defaults" with scenarios {
  with_tool(() => {
    expect run_command("--teams 1 --standby 300 --absent 200") == roster_refusal
    expect run_command("--standby 495") == roster_refusal
  })
}

test "more than 100,000 restarts are refused" with scenarios {
  with_tool(() => { expect run_command("--restarts 100001") == restarts_refusal })
}

test "a figure that's too large names its limit, however many digits it has" with scenarios {
  // Two of these are the largest Size and the next number, and two are the same for an Int.
  figure = each(
    "1000000",
    "72057594037927936",
    "72057594037927937",
    "9223372036854775807",
    "9223372036854775808",
    "99999999999999999999",
    "1000000000000000000000000000000000000000000000000",
  )
  with_tool(() => {
    for option in ["--teams", "--standby", "--absent"] {
      expect run_command("{option} {figure}") == roster_refusal
      expect run_command("{option}={figure}") == roster_refusal
      expect run_command("--seed -1 {option}={figure}") == roster_refusal
    }

    expect run_command("--teams {figure} --standby {figure} --absent {figure}") == roster_refusal
    expect run_command("--restarts {figure}") == restarts_refusal
    expect run_command("--restarts={figure}") == restarts_refusal
  })
}

test "a figure that's wrong in another way isn't said to be over a limit" with scenarios {
  (line, message) = each(
    ("--teams -1", "--teams must be at least 0, and not too large"),
    ("--restarts=-1", "--restarts must be at least 0, and not too large"),
    ("--absent -9223372036854775809", "--absent is out of range"),
    ("--standby 600x", "--standby has to be an integer"),
    ("--spread 9223372036854775808", "--spread is out of range"),
  )
  with_tool(() => { expect run_command(line) == option_refusal(message) })
}

test "a day takes the other settings, and its file can be named like an option" with scenarios {
  with_tool(() => {
    write_file("--teams", "")
    expect run_command("--day=--teams --loss 1 --repeats 1 --seed 2 --patience 1").exit_code == 0
  })
}

test "with a day, a setting that it replaces is refused by name, whatever its value"
    with scenarios {
  (option, default) = each(
    ("--teams", 5),
    ("--standby", 3),
    ("--absent", 1),
    ("--spread", 40),
    ("--restarts", 3),
    ("--cut-off", 0),
    ("--reconnect", 0),
  )
  expected = option_refusal("{option} can't be used with --day")
  with_tool(() => {
    file = three_on + "0 Ash asks"
    for value in [default, -1, 1_000_000] {
      expect run_day(file, "{option} {value}") == expected
      expect run_command("{option}={value} --day=day.txt") == expected
    }
  })
}

test "a second --day is refused by name" with scenarios {
  with_tool(() => {
    write_file("monday.txt", three_on + "0 Ash asks")
    write_file("tuesday.txt", three_on + "0 Elm asks")
    expect run_command("--day monday.txt --day tuesday.txt") == second_day_refusal
  })
}

test "every day that's given is run, or else the command is refused, and other options may repeat" (
  seed: Int,
) with scenarios {
  var rng = random.new(seed), given = List<Text>(), latest = Map<Text, Text>(), day_count = 0
  for _ in 0..rng.between(1, 6) {
    name = ["--day", "--day", "--seed", "--loss", "--steady"][rng.below(5)]
    value = if name == "--day" {
      ["monday.txt", "tuesday.txt", "missing.txt", "--day"][rng.below(4)]
    } else {
      ["0", "30"][rng.below(2)]
    }

    joint = if value.starts_with("-") or rng.below(2) == 0 { "=" } else { " " }
    option = if name == "--steady" { "{name}" } else { "{name}{joint}{value}" }
    given.push(option)
    latest[name] = option
    if name == "--day" { day_count += 1 }
  }

  with_tool(() => {
    write_file("monday.txt", three_on + "0 Ash asks")
    write_file("tuesday.txt", three_on + "0 Elm asks")
    write_file("--day", three_on + "0 Fir asks")
    outcome = run_command(given.join(" "))
    if day_count > 1 {
      expect outcome == second_day_refusal
    } else {
      expect outcome == run_command(latest.values().join(" "))
      expect outcome.exit_code
        == if given.any(option => option.ends_with("missing.txt")) { 2 } else { 0 }
    }
  })
}

test "a mistake about --day is reported ahead of any other" with scenarios {
  other = each("--loss 101", "--leader", "--absent=99999999999999999999")
  with_tool(() => {
    expect run_command("{other} --day a.txt --day b.txt") == second_day_refusal
    expect run_command("{other} --day a.txt --teams 1")
      == option_refusal("--teams can't be used with --day")
  })
}
