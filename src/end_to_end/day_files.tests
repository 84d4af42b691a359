// A day's file: its mistakes, its comments and its line ends.
import random
import server/scenarios { CommandResult, run_command }
import ../day { roster_of }
import ../drawn_days { draw_lines }
import ../main { refusal, run_day, with_tool }

test "a day that can't be read is refused" with scenarios {
  with_tool(() => {
    expect run_command("--day missing.txt") == refusal("\"missing.txt\": no such file or folder")
  })
}

test "a wrong day is refused with its first wrong line, counting blank ones" with scenarios {
  repeated = """
    # Our radios
    radio Truck 00AB-1234-5678-9DEF

    radio Maple 00ab-1234-5678-9def
    0 Nobody on

    """
  asks_while_off = """
    radio Maple 7C01-0000-0000-0002
    0 Maple on
    9 Maple off
    9 Maple moves quarry
    9 Maple asks

    """
  with_tool(() => {
    expect run_day(repeated, "") == refusal("line 4: this identifier is already on the roster")
    expect run_day(asks_while_off, "") == refusal("line 5: a radio can't ask while it's off")
  })
}

test "a wrong number, or asking for one again, is refused with its line" with scenarios {
  ash = roster_of(["Ash"])
  both = roster_of(["Ash", "Elm"])
  bad_number = "expected nothing after asks, or one number from 1 to 999"
  (file, message) = each(
    (ash + "0 Ash on\n0 Ash asks 0\n", "line 3: {bad_number}"),
    (both + "0 Ash on\n0 Ash asks 1\n5 Elm on\n5 Elm asks +2\n", "line 6: {bad_number}"),
    (ash + "0 Ash on\n0 Ash asks 1\n9 Ash asks 1\n", "line 4: this team has already asked"),
  )
  with_tool(() => { expect run_day(file, "") == refusal(message) })
}

test "asks #2 is refused, since it may have been meant to name a number" with scenarios {
  file = roster_of(["Ash", "Elm"]) + """
    0 Ash on
    0 Elm on
    0 Ash asks
    20 Elm asks #2

    """
  with_tool(() => {
    expect run_day(file, "") == refusal("line 6: the number after asks goes without #")
  })
}

test "other comments with a number in them are only comments" with scenarios {
  file = roster_of(["Ash", "Elm", "Fir"]) + """
    0 Ash on #1
    0 Elm on #2
    0 Fir on
    0 Ash asks #first
    20 Elm asks 2 #3
    40 Fir asks # 3

    """
  expected = """
    Roster of 3: 3 teams, 0 on standby, 0 absent. A majority is 2.

    Team Ash
      tick  0  switches on
      tick  0  attempt 1: suggests 1
      tick  6  settles on 1

    Team Elm
      tick  0  switches on
      tick 20  asks for 2
      tick 20  attempt 1: suggests 2
      tick 26  settles on 2

    Team Fir
      tick  0  switches on
      tick 40  attempt 1: suggests 5
      tick 46  settles on 5

    Call numbers
        1  Ash
        2  Elm
        5  Fir

    3 of 3 teams settled by tick 46. The highest number is 5, and the limit is 5.
    The run ended at tick 46.
    Messages: 12 heard (0 of them twice), 0 lost, 0 out of reach.
    Gaps in cover: none.

    """
  with_tool(() => { expect run_day(file) == CommandResult { stdout: expected } })
}

test "a day that was saved on Windows is the same day" with scenarios {
  file = roster_of(["Ash"]) + "0 Ash on\n0 Ash asks"
  with_tool(() => {
    plain = run_day(file)
    expect plain.exit_code == 0 and plain.stdout.contains("\n    1  Ash\n")
    expect run_day("\u{feff}" + file.replace("\n", "\r\n")) == plain
  })
}

test "a day whose lines end with CR alone is run, though it begins with a comment" with scenarios {
  file = "# The morning crew\rradio Ash 0000-0000-0000-0001\rradio Truck 0000-0000-0000-0002\r\r"
    + "0 Ash on # early\r0 Truck on\r5 Ash asks\r"
  expected = """
    Roster of 2: 1 team, 1 on standby, 0 absent. A majority is 2.

    Team Ash
      tick  0  switches on
      tick  5  attempt 1: suggests 1
      tick 11  settles on 1

    Call numbers
        1  Ash

    1 of 1 team settled by tick 11. The highest number is 1, and the limit is 1.
    The run ended at tick 11.
    Messages: 2 heard (0 of them twice), 0 lost, 0 out of reach.
    Gaps in cover: none.

    """
  with_tool(() => { expect run_day(file) == CommandResult { stdout: expected } })
}

test "LF, CR LF and CR alone each count as one line end in a mistake" with scenarios {
  file = "# Mixed line ends\r\nradio Ash 0000-0000-0000-0001\r\rradio Elm 0000-0000-0000-0002\n"
    + "0 Ash on # early\r0 Ash on\r\n"
  with_tool(() => {
    expect run_day(file, "") == refusal("line 6: this radio is already on")
  })
}

// Ends each line with one of these, and may leave the last end off.
fn save_lines(lines: [Text], ends: [Str], edit rng: random.Rng) -> Text {
  var file = "", end: Str = ""
  for line in lines {
    is_after_cr = end == "\r"
    end = ends[rng.below(ends.size)]

    // An LF here would join that CR, and the two would be one line end.
    if is_after_cr and line.is_empty() and end == "\n" { end = "\r\n" }
    file.add(line + end)
  }

  if rng.below(2) == 0 { file } else { file.trim_suffix(end) }
}

test "any day gives the same report or mistake, whichever line ends it's saved with" (seed: Int)
    with scenarios {
  var rng = random.new(seed), lines = List<Text>()
  bare = draw_lines(seed)
  for line in bare {
    while rng.below(3) == 0 { lines.push(["", "", " ", "#", "# 0 R0 on"][rng.below(5)]) }
    lines.push(line + ["", " ", "#", " # early"][rng.below(4)])
  }

  var wrong_lines = copy lines
  wrong_at = rng.between(0, lines.size)
  wrong_lines.insert(wrong_at, "nonsense")
  message = "line {wrong_at + 1}: expected the word radio, or a tick from 0 to 1,000,000"

  options = "--patience 30 --seed {seed}"
  kinds: List<List<Str>> = [["\n"], ["\r\n"], ["\r"], ["\n", "\r\n", "\r"]]
  with_tool(() => {
    expected = run_day(bare.join("\n"), options)
    expect expected.stdout.starts_with("Roster of ")
    for ends in kinds {
      mark = ["", "\u{feff}"][rng.below(2)]
      expect run_day(mark + save_lines(lines, ends, edit rng), options) == expected
      expect run_day(mark + save_lines(wrong_lines, ends, edit rng), options) == refusal(message)
    }
  })
}

test "a line with several mistakes is refused for the first of these" with scenarios {
  (line, message) = each(
    ("x No! asks #2", "expected the word radio, or a tick from 0 to 1,000,000"),
    ("4 Nobody asks #2", "the number after asks goes without #"),
    ("4 No! asks #2", "the number after asks goes without #"),
    ("4 No! asks 0", "expected nothing after asks, or one number from 1 to 999"),
    ("4 No! off", "a name has to be 1 to 20 ASCII letters, digits or hyphens"),
    ("4 Nobody off", "this name isn't on the roster"),
    ("4 Truck off", "this tick is earlier than the last event's"),
  )
  file = roster_of(["Ash", "Truck"]) + "5 Ash on\n{line}\n"
  with_tool(() => { expect run_day(file, "") == refusal("line 4: {message}") })
}
