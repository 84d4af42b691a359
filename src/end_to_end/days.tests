// The reports of days, in which radios switch, move and ask when a file says so.
import server/scenarios { CommandResult }
import ../day { roster_of }
import ../main { run_day, with_tool }

// This is the day in README.md.
test "the evening crew gets a number once someone is called back" with scenarios {
  file = """
    # The morning crew goes home before the evening crew comes.
    radio Truck 00AB-1234-5678-9DEF
    radio Maple 7c01-0000-0000-0002
    radio Oak   7B00-0000-0000-0003
    radio Birch F000-0000-0000-0004
    radio Spare 9000-0000-0000-0005

    0 Truck on
    5 Maple on
    5 Maple asks
    5 Oak on
    5 Oak asks
    40 Maple off
    50 Oak off
    60 Birch on
    60 Birch asks
    90 Maple on   # called back

    """
  expected = """
    Roster of 5: 3 teams, 1 on standby, 1 absent. A majority is 3.

    Team Maple
      tick   5  switches on
      tick   5  attempt 1: suggests 1
      tick  11  clashes on 1 with Oak, and ranks 2
      tick  11  attempt 2: suggests 3
      tick  17  settles on 3
      tick  40  switches off
      tick  90  switches on

    Team Oak
      tick   5  switches on
      tick   5  attempt 1: suggests 1
      tick  11  clashes on 1 with Maple, and ranks 1
      tick  11  attempt 2: suggests 2
      tick  17  settles on 2
      tick  50  switches off

    Team Birch
      tick  60  switches on
      tick  60  attempt 1: suggests 1
      tick 102  settles on 1

    Call numbers
        1  Birch
        2  Oak
        3  Maple

    3 of 3 teams settled by tick 102. The highest number is 3, and the limit is 5.
    The run ended at tick 102.
    Messages: 20 heard (0 of them twice), 0 lost, 19 out of reach.
    Gaps in cover: 0-4, 40-89.

    """
  with_tool(() => { expect run_day(file) == CommandResult { stdout: expected } })
}

test "an empty day ends at tick 0, with no cover" with scenarios {
  expected = """
    Roster of 0: 0 teams, 0 on standby, 0 absent. A majority is 1.

    0 of 0 teams settled.
    The run ended at tick 0.
    Messages: 0 heard (0 of them twice), 0 lost, 0 out of reach.
    Gaps in cover: 0-0.

    """
  with_tool(() => { expect run_day("") == CommandResult { stdout: expected } })
}

test "cover is judged once all of a tick's events are over" with scenarios {
  (events, gaps) = each(
    ("", "0-0"),
    ("0 Ash on\n0 Elm on", "none"),
    ("0 Ash on\n0 Elm on\n5 Elm off\n5 Fir on", "none"),
    ("0 Ash on\n0 Elm on\n5 Ash moves hill\n5 Elm moves hill", "none"),
    ("0 Ash on\n0 Elm on\n5 Ash moves hill\n6 Elm moves Hill\n8 Elm moves hill", "5-7"),
    ("0 Ash on\n3 Elm on\n3 Elm off\n7 Fir on", "0-6"),
    ("1 Ash on\n1 Elm on\n9 Elm off", "0-0, 9-9"),
  )
  roster = roster_of(["Ash", "Elm", "Fir"])
  with_tool(() => {
    expect run_day(roster + events).stdout.ends_with("Gaps in cover: {gaps}.\n")
  })
}

test "answers from different places add up" with scenarios {
  file = roster_of(["Truck", "Depot", "Scout", "Spare-1", "Spare-2"]) + """
    0 Depot moves quarry
    0 Depot on
    0 Truck on
    0 Scout on
    0 Scout asks
    10 Scout moves quarry

    """
  expected = """
    Roster of 5: 1 team, 2 on standby, 2 absent. A majority is 3.

    Team Scout
      tick  0  switches on
      tick  0  attempt 1: suggests 1
      tick 10  moves to quarry
      tick 18  settles on 1

    Call numbers
        1  Scout

    1 of 1 team settled by tick 18. The highest number is 1, and the limit is 1.
    The run ended at tick 18.
    Messages: 4 heard (0 of them twice), 0 lost, 5 out of reach.
    Gaps in cover: 0-18.

    """
  with_tool(() => { expect run_day(file) == CommandResult { stdout: expected } })
}

test "a team that switches off forgets who has answered" with scenarios {
  file = roster_of(["Truck", "Depot", "Scout", "Spare-1", "Spare-2"]) + """
    0 Depot moves quarry
    0 Depot on
    0 Truck on
    0 Scout on
    0 Scout asks
    8 Scout off
    9 Scout moves quarry
    10 Scout on

    """
  expected = """
    Roster of 5: 1 team, 2 on standby, 2 absent. A majority is 3.

    Team Scout
      tick  0  switches on
      tick  0  attempt 1: suggests 1
      tick  8  switches off
      tick  9  moves to quarry
      tick 10  switches on

    Call numbers
        -  Scout  still waiting, with 2 of the 3 radios it needs

    0 of 1 team settled.
    The run ended at tick 40.
    Messages: 4 heard (0 of them twice), 0 lost, 12 out of reach.
    Gaps in cover: 0-40.

    """
  with_tool(() => {
    expect run_day(file, "--steady --loss 0 --repeats 0 --patience 30")
      == CommandResult { exit_code: 1, stdout: expected }
  })
}

test "a post lands after its sender has gone home without a number" with scenarios {
  file = roster_of(["Ash", "Elm", "Fir"]) + """
    0 Ash on
    0 Elm on
    0 Ash asks
    2 Ash off
    3 Fir on
    20 Elm asks

    """
  expected = """
    Roster of 3: 2 teams, 1 on standby, 0 absent. A majority is 2.

    Team Ash
      tick  0  switches on
      tick  0  attempt 1: suggests 1
      tick  2  switches off

    Team Elm
      tick  0  switches on
      tick 20  attempt 1: suggests 3
      tick 26  settles on 3

    Call numbers
        3  Elm
        -  Ash  switched off without a number

    1 of 2 teams settled by tick 26. The highest number is 3, and the limit is 3.
    The run ended at tick 26.
    Messages: 4 heard (0 of them twice), 0 lost, 3 out of reach.
    Gaps in cover: 2-2.

    """
  with_tool(() => {
    expect run_day(file) == CommandResult { exit_code: 1, stdout: expected }
  })
}

test "a team's first post is too late for a radio that switches off a tick later" with scenarios {
  file = roster_of(["Ash", "Truck"]) + """
    0 Ash on
    0 Truck on
    0 Ash asks
    1 Truck off
    10 Ash off
    500 Ash moves home

    """
  expected = """
    Roster of 2: 1 team, 1 on standby, 0 absent. A majority is 2.

    Team Ash
      tick   0  switches on
      tick   0  attempt 1: suggests 1
      tick  10  switches off
      tick 500  moves to home

    Call numbers
        -  Ash  switched off without a number

    0 of 1 team settled.
    The run ended at tick 500.
    Messages: 0 heard (0 of them twice), 0 lost, 1 out of reach.
    Gaps in cover: 1-500.

    """
  with_tool(() => {
    expect run_day(file, "--loss 0 --repeats 0 --seed 13")
      == CommandResult { exit_code: 1, stdout: expected }
  })
}

test "no post has landed by the end of the tick in which its team asked" with scenarios {
  file = roster_of(["Ash", "Elm", "Fir", "Oak"]) + """
    0 Ash on
    0 Elm on
    0 Fir on
    0 Oak on
    7 Ash asks
    7 Elm asks
    7 Fir asks
    7 Oak asks

    """
  expected = """
    Roster of 4: 4 teams, 0 on standby, 0 absent. A majority is 3.

    Team Ash
      tick 0  switches on
      tick 7  attempt 1: suggests 1

    Team Elm
      tick 0  switches on
      tick 7  attempt 1: suggests 1

    Team Fir
      tick 0  switches on
      tick 7  attempt 1: suggests 1

    Team Oak
      tick 0  switches on
      tick 7  attempt 1: suggests 1

    Call numbers
        -  Ash  still waiting, with 1 of the 3 radios it needs
        -  Elm  still waiting, with 1 of the 3 radios it needs
        -  Fir  still waiting, with 1 of the 3 radios it needs
        -  Oak  still waiting, with 1 of the 3 radios it needs

    0 of 4 teams settled.
    The run ended at tick 7.
    Messages: 0 heard (0 of them twice), 0 lost, 0 out of reach.
    Gaps in cover: none.

    """
  with_tool(() => {
    expect run_day(file, "--patience 0") == CommandResult { exit_code: 1, stdout: expected }
  })
}

const elm_on_the_hill = roster_of(["Elm", "Truck"]) + """
  0 Elm moves hill
  0 Elm on
  0 Truck on
  0 Elm asks

  """

test "a visit of 15 ticks is enough, though it starts just too late for a post" with scenarios {
  expected = """
    Roster of 2: 1 team, 1 on standby, 0 absent. A majority is 2.

    Team Elm
      tick  0  moves to hill
      tick  0  switches on
      tick  0  attempt 1: suggests 1
      tick 18  settles on 1

    Call numbers
        1  Elm

    1 of 1 team settled by tick 18. The highest number is 1, and the limit is 1.
    The run ended at tick 19.
    Messages: 2 heard (0 of them twice), 0 lost, 1 out of reach.
    Gaps in cover: 0-3, 19-19.

    """
  with_tool(() => {
    expect run_day(elm_on_the_hill + "4 Truck moves hill\n19 Truck moves base\n")
      == CommandResult { stdout: expected }
  })
}

test "visits of 14 ticks in every 60 can all be missed" with scenarios {
  visits =
    List.filled_by(100, n => "{60 * n + 4} Truck moves hill\n{60 * n + 18} Truck moves base\n")
  with_tool(() => {
    outcome = run_day(elm_on_the_hill + visits.join(""))
    expect outcome.exit_code == 1
    expect outcome.stdout.contains("Elm  still waiting, with 1 of the 2 radios it needs")
  })
}

test "a repeated post gets two replies, which can each be repeated too" with scenarios {
  file = roster_of(["Ash", "Truck"]) + """
    0 Ash on
    0 Truck on
    0 Ash asks

    """
  expected = """
    Roster of 2: 1 team, 1 on standby, 0 absent. A majority is 2.

    Team Ash
      tick 0  switches on
      tick 0  attempt 1: suggests 1
      tick 6  settles on 1

    Call numbers
        1  Ash

    1 of 1 team settled by tick 6. The highest number is 1, and the limit is 1.
    The run ended at tick 6.
    Messages: 3 heard (3 of them twice), 0 lost, 0 out of reach.
    Gaps in cover: none.

    """
  with_tool(() => {
    expect run_day(file, "--steady --loss 0 --repeats 100") == CommandResult { stdout: expected }
  })
}

test "a team that switches off and on within a tick posts again in that tick" with scenarios {
  file = roster_of(["Ash", "Truck", "Spare"]) + """
    0 Ash on
    0 Truck on
    0 Ash asks
    5 Ash off
    5 Ash on
    5 Ash moves base

    """
  expected = """
    Roster of 3: 1 team, 1 on standby, 1 absent. A majority is 2.

    Team Ash
      tick  0  switches on
      tick  0  attempt 1: suggests 1
      tick  5  switches off
      tick  5  switches on
      tick  5  moves to base

    Call numbers
        -  Ash  still waiting, with 1 of the 2 radios it needs

    0 of 1 team settled.
    The run ended at tick 30.
    Messages: 0 heard (0 of them twice), 6 lost, 0 out of reach.
    Gaps in cover: none.

    """
  with_tool(() => {
    expect run_day(file, "--steady --loss 100 --patience 25")
      == CommandResult { exit_code: 1, stdout: expected }
  })
}

test "a seed decides a day on the default channel" with scenarios {
  file = roster_of(["Ash", "Elm", "Fir", "Truck"]) + """
    0 Truck on
    0 Fir on
    0 Elm on
    0 Ash on
    0 Fir asks
    0 Ash asks
    4 Elm asks 2
    9 Fir off
    12 Fir moves hill
    20 Fir on
    30 Truck moves hill
    45 Fir moves base

    """
  expected = """
    Roster of 4: 3 teams, 1 on standby, 0 absent. A majority is 3.

    Team Fir
      tick  0  switches on
      tick  0  attempt 1: suggests 1
      tick  9  switches off
      tick 12  moves to hill
      tick 20  switches on
      tick 45  moves to base
      tick 48  settles on 1

    Team Ash
      tick  0  switches on
      tick  0  attempt 1: suggests 1
      tick  9  clashes on 1 with 2 teams, and ranks 1
      tick  9  attempt 2: suggests 2
      tick 16  settles on 2

    Team Elm
      tick  0  switches on
      tick  4  asks for 2
      tick  4  attempt 1: suggests 1
      tick 10  clashes on 1 with 2 teams, and ranks 2
      tick 10  attempt 2: suggests 3
      tick 30  settles on 3

    Call numbers
        1  Fir
        2  Ash
        3  Elm  (asked for 2)

    3 of 3 teams settled by tick 48. The highest number is 3, and the limit is 5.
    The run ended at tick 48.
    Messages: 25 heard (1 of them twice), 9 lost, 7 out of reach.
    Gaps in cover: 30-44.

    """
  with_tool(() => {
    expect run_day(file, "--seed 5") == CommandResult { stdout: expected }
  })
}
