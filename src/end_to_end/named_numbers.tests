// Days on which teams name the numbers that they would like.
import server/scenarios { CommandResult }
import ../day { roster_of }
import ../main { run_day, three_on, with_tool }

test "teams get the numbers that they name" with scenarios {
  events = """
    0 Ash asks 1
    20 Elm asks 2
    40 Fir asks 004   # as yesterday
    """
  expected = """
    Roster of 3: 3 teams, 0 on standby, 0 absent. A majority is 2.

    Team Ash
      tick  0  switches on
      tick  0  asks for 1
      tick  0  attempt 1: suggests 1
      tick  6  settles on 1

    Team Elm
      tick  0  switches on
      tick 20  asks for 2
      tick 20  attempt 1: suggests 2
      tick 26  settles on 2

    Team Fir
      tick  0  switches on
      tick 40  asks for 4
      tick 40  attempt 1: suggests 4
      tick 46  settles on 4

    Call numbers
        1  Ash
        2  Elm
        4  Fir

    3 of 3 teams settled by tick 46. The highest number is 4, and the limit is 5.
    The run ended at tick 46.
    Messages: 12 heard (0 of them twice), 0 lost, 0 out of reach.
    Gaps in cover: none.

    """
  with_tool(() => {
    expect run_day(three_on + events) == CommandResult { stdout: expected }
  })
}

test "a team that names a number that it knows is taken picks by rank, and has a note"
    with scenarios {
  events = """
    0 Ash asks
    20 Elm asks 1
    """
  expected = """
    Roster of 3: 2 teams, 1 on standby, 0 absent. A majority is 2.

    Team Ash
      tick  0  switches on
      tick  0  attempt 1: suggests 1
      tick  6  settles on 1

    Team Elm
      tick  0  switches on
      tick 20  asks for 1
      tick 20  attempt 1: suggests 3
      tick 26  settles on 3

    Call numbers
        1  Ash
        3  Elm  (asked for 1)

    2 of 2 teams settled by tick 26. The highest number is 3, and the limit is 3.
    The run ended at tick 26.
    Messages: 8 heard (0 of them twice), 0 lost, 0 out of reach.
    Gaps in cover: none.

    """
  with_tool(() => {
    expect run_day(three_on + events) == CommandResult { stdout: expected }
  })
}

test "two teams that name the same number clash, and both pick by rank" with scenarios {
  events = """
    0 Ash asks
    20 Fir asks 2
    20 Elm asks 2
    """
  expected = """
    Roster of 3: 3 teams, 0 on standby, 0 absent. A majority is 2.

    Team Ash
      tick  0  switches on
      tick  0  attempt 1: suggests 1
      tick  6  settles on 1

    Team Fir
      tick  0  switches on
      tick 20  asks for 2
      tick 20  attempt 1: suggests 2
      tick 26  clashes on 2 with Elm, and ranks 2
      tick 26  attempt 2: suggests 4
      tick 32  settles on 4

    Team Elm
      tick  0  switches on
      tick 20  asks for 2
      tick 20  attempt 1: suggests 2
      tick 26  clashes on 2 with Fir, and ranks 1
      tick 26  attempt 2: suggests 3
      tick 32  settles on 3

    Call numbers
        1  Ash
        3  Elm  (asked for 2)
        4  Fir  (asked for 2)

    3 of 3 teams settled by tick 32. The highest number is 4, and the limit is 5.
    The run ended at tick 32.
    Messages: 20 heard (0 of them twice), 0 lost, 0 out of reach.
    Gaps in cover: none.

    """
  with_tool(() => {
    expect run_day(three_on + events) == CommandResult { stdout: expected }
  })
}

test "a settled team that has gone home keeps its number from one that names it" with scenarios {
  events = """
    0 Ash asks
    10 Elm off
    20 Fir asks 2
    30 Fir off
    40 Elm on
    40 Elm asks 2
    """
  expected = """
    Roster of 3: 3 teams, 0 on standby, 0 absent. A majority is 2.

    Team Ash
      tick  0  switches on
      tick  0  attempt 1: suggests 1
      tick  6  settles on 1

    Team Fir
      tick  0  switches on
      tick 20  asks for 2
      tick 20  attempt 1: suggests 2
      tick 26  settles on 2
      tick 30  switches off

    Team Elm
      tick  0  switches on
      tick 10  switches off
      tick 40  switches on
      tick 40  asks for 2
      tick 40  attempt 1: suggests 2
      tick 46  clashes on 2 with Fir, and ranks 1
      tick 46  attempt 2: suggests 3
      tick 52  settles on 3

    Call numbers
        1  Ash
        2  Fir
        3  Elm  (asked for 2)

    3 of 3 teams settled by tick 52. The highest number is 3, and the limit is 5.
    The run ended at tick 52.
    Messages: 10 heard (0 of them twice), 0 lost, 3 out of reach.
    Gaps in cover: 30-39.

    """
  with_tool(() => {
    expect run_day(three_on + events) == CommandResult { stdout: expected }
  })
}

test "a named number is kept while off, and a team without a number has no note" with scenarios {
  events = """
    0 Ash asks
    20 Elm asks 2
    21 Elm off
    30 Fir asks 2
    31 Fir off
    50 Elm on
    """
  expected = """
    Roster of 3: 3 teams, 0 on standby, 0 absent. A majority is 2.

    Team Ash
      tick  0  switches on
      tick  0  attempt 1: suggests 1
      tick  6  settles on 1

    Team Elm
      tick  0  switches on
      tick 20  asks for 2
      tick 20  attempt 1: suggests 2
      tick 21  switches off
      tick 50  switches on
      tick 56  settles on 2

    Team Fir
      tick  0  switches on
      tick 30  asks for 2
      tick 30  attempt 1: suggests 5
      tick 31  switches off

    Call numbers
        1  Ash
        2  Elm
        -  Fir  switched off without a number

    2 of 3 teams settled by tick 56. The highest number is 2, and the limit is 5.
    The run ended at tick 56.
    Messages: 9 heard (0 of them twice), 0 lost, 5 out of reach.
    Gaps in cover: 31-49.

    """
  with_tool(() => {
    expect run_day(three_on + events) == CommandResult { exit_code: 1, stdout: expected }
  })
}

test "a named number that isn't below twice the count of teams is passed over" with scenarios {
  events = """
    0 Ash asks 7
    20 Elm asks 4
    40 Fir asks 5
    """
  expected = """
    Roster of 3: 3 teams, 0 on standby, 0 absent. A majority is 2.

    Team Ash
      tick  0  switches on
      tick  0  asks for 7
      tick  0  attempt 1: suggests 1
      tick  6  settles on 1

    Team Elm
      tick  0  switches on
      tick 20  asks for 4
      tick 20  attempt 1: suggests 3
      tick 26  settles on 3

    Team Fir
      tick  0  switches on
      tick 40  asks for 5
      tick 40  attempt 1: suggests 5
      tick 46  settles on 5

    Call numbers
        1  Ash  (asked for 7)
        3  Elm  (asked for 4)
        5  Fir

    3 of 3 teams settled by tick 46. The highest number is 5, and the limit is 5.
    The run ended at tick 46.
    Messages: 12 heard (0 of them twice), 0 lost, 0 out of reach.
    Gaps in cover: none.

    """
  with_tool(() => {
    expect run_day(three_on + events) == CommandResult { stdout: expected }
  })
}

test "a radio can't count a team that it hasn't heard of, but its rank may lead to its number"
    with scenarios {
  events = "0 Elm off\n0 Ash asks\n20 Elm on\n20 Elm asks 2\n"
  expected = """
      tick 20  asks for 2
      tick 20  attempt 1: suggests 1
      tick 26  clashes on 1 with Ash, and ranks 1
      tick 26  attempt 2: suggests 2
      tick 32  settles on 2

    Call numbers
        1  Ash
        2  Elm

    """
  with_tool(() => { expect run_day(three_on + events).stdout.contains(expected) })
}

test "a radio that switches on late passes over a number that others could have" with scenarios {
  file = roster_of(["Ash", "Elm", "Fir"]) + """
    0 Ash on
    0 Fir on
    0 Ash asks 7
    20 Fir asks 3
    40 Elm on
    40 Elm asks 4

    """
  expected = """
    Roster of 3: 3 teams, 0 on standby, 0 absent. A majority is 2.

    Team Ash
      tick  0  switches on
      tick  0  asks for 7
      tick  0  attempt 1: suggests 1
      tick  6  settles on 1

    Team Fir
      tick  0  switches on
      tick 20  asks for 3
      tick 20  attempt 1: suggests 3
      tick 26  settles on 3

    Team Elm
      tick 40  switches on
      tick 40  asks for 4
      tick 40  attempt 1: suggests 1
      tick 46  clashes on 1 with Ash, and ranks 1
      tick 46  attempt 2: suggests 2
      tick 52  settles on 2

    Call numbers
        1  Ash  (asked for 7)
        2  Elm  (asked for 4)
        3  Fir

    3 of 3 teams settled by tick 52. The highest number is 3, and the limit is 5.
    The run ended at tick 52.
    Messages: 12 heard (0 of them twice), 0 lost, 2 out of reach.
    Gaps in cover: none.

    """
  with_tool(() => { expect run_day(file) == CommandResult { stdout: expected } })
}

test "it prints the call numbers in README.md's example of a named number" with scenarios {
  events = "0 Ash asks 1\n20 Fir asks 3\n40 Elm asks 3\n"
  expected = "\nCall numbers\n    1  Ash\n    3  Fir\n    4  Elm  (asked for 3)\n\n"
  with_tool(() => { expect run_day(three_on + events).stdout.contains(expected) })
}
