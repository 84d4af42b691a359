// The reports of runs without a day, whose rosters, arrivals and restarts are drawn from the seed.
import server/scenarios { CommandResult, run_command }
import ../main { with_tool }

test "it prints each team's attempts and final number" with scenarios {
  expected = """
    Roster of 5: 3 teams, 1 on standby, 1 absent. A majority is 3.

    Team AFA7-8247-C6A8-2034
      tick  3  attempt 1: suggests 1
      tick 10  clashes on 1 with 2 teams, and ranks 3
      tick 10  attempt 2: suggests 4
      tick 14  settles on 4

    Team 3C69-A1B6-D15C-F0D0
      tick  8  attempt 1: suggests 1
      tick 11  clashes on 1 with A5A9-FDD1-8948-C400, and ranks 1
      tick 11  attempt 2: suggests 2
      tick 16  settles on 2

    Team A5A9-FDD1-8948-C400
      tick  8  attempt 1: suggests 1
      tick 18  settles on 1

    Call numbers
        1  A5A9-FDD1-8948-C400
        2  3C69-A1B6-D15C-F0D0
        4  AFA7-8247-C6A8-2034

    3 of 3 teams settled by tick 18. The highest number is 4, and the limit is 5.
    The run ended at tick 18.
    Messages: 21 heard (0 of them twice), 3 lost, 4 out of reach.

    """
  with_tool(() => {
    expect run_command("--teams 3 --standby 1 --spread 10 --restarts 0 --seed 2")
      == CommandResult { stdout: expected }
  })
}

test "it prints the example in README.md" with scenarios {
  expected = """
    Roster of 7: 3 teams, 3 on standby, 1 absent. A majority is 4.

    Team DDFD-B48A-B9ED-4A21
      tick 24  attempt 1: suggests 1
      tick 40  clashes on 1 with EEBD-114B-D872-26D1, and ranks 2
      tick 40  attempt 2: suggests 4
      tick 57  settles on 4

    Team 6195-4DCC-47B1-E89D
      tick 27  attempt 1: suggests 1
      tick 38  clashes on 1 with 2 teams, and ranks 1
      tick 38  attempt 2: suggests 2
      tick 48  restarts, off for 18 ticks, still suggesting 2
      tick 91  settles on 2

    Team EEBD-114B-D872-26D1
      tick 36  attempt 1: suggests 1
      tick 50  settles on 1
      tick 52  restarts, off for 9 ticks, still settled on 1

    Call numbers
        1  EEBD-114B-D872-26D1
        2  6195-4DCC-47B1-E89D
        4  DDFD-B48A-B9ED-4A21

    3 of 3 teams settled by tick 91. The highest number is 4, and the limit is 5.
    The run ended at tick 91.
    Messages: 44 heard (1 of them twice), 16 lost, 23 out of reach.

    """
  with_tool(() => {
    expect run_command("--teams 3 --restarts 6") == CommandResult { stdout: expected }
  })
}

test "with --steady, every exchange takes 6 ticks" with scenarios {
  expected = """
    Roster of 2: 2 teams, 0 on standby, 0 absent. A majority is 2.

    Team 853B-5596-4736-4CEA
      tick  0  attempt 1: suggests 1
      tick  6  clashes on 1 with 92F8-9756-082A-4514, and ranks 1
      tick  6  attempt 2: suggests 2
      tick 12  settles on 2

    Team 92F8-9756-082A-4514
      tick  0  attempt 1: suggests 1
      tick  6  clashes on 1 with 853B-5596-4736-4CEA, and ranks 2
      tick  6  attempt 2: suggests 3
      tick 12  settles on 3

    Call numbers
        2  853B-5596-4736-4CEA
        3  92F8-9756-082A-4514

    2 of 2 teams settled by tick 12. The highest number is 3, and the limit is 3.
    The run ended at tick 12.
    Messages: 8 heard (0 of them twice), 0 lost, 0 out of reach.

    """
  with_tool(() => {
    roster = "--teams 2 --standby 0 --absent 0 --spread 0 --restarts 0"
    expect run_command("{roster} --steady --loss 0 --repeats 0")
      == CommandResult { stdout: expected }
  })
}

test "the totals say when the last team settled, though a restart came later" with scenarios {
  expected = """
    Roster of 9: 5 teams, 3 on standby, 1 absent. A majority is 5.

    Team AB49-ED3D-B4C6-6435
      tick  1  attempt 1: suggests 1
      tick 25  clashes on 1 with 2 teams, and ranks 2
      tick 25  attempt 2: suggests 4
      tick 31  settles on 4

    Team DDFD-B48A-B9ED-4A21
      tick  2  attempt 1: suggests 3
      tick 26  settles on 3

    Team E3FA-941B-0521-9325
      tick 18  attempt 1: suggests 1
      tick 22  clashes on 1 with 2 teams, and ranks 4
      tick 22  attempt 2: suggests 6
      tick 29  settles on 6
      tick 40  restarts, off for 9 ticks, still settled on 6

    Team 1498-C2C1-2208-7C87
      tick 20  attempt 1: suggests 1
      tick 24  clashes on 1 with AB49-ED3D-B4C6-6435, and ranks 1
      tick 24  attempt 2: suggests 2
      tick 29  settles on 2

    Team EECA-3115-E23B-C8F1
      tick 20  attempt 1: suggests 1
      tick 35  settles on 1
      tick 79  restarts, off for 1 tick, still settled on 1

    Call numbers
        1  EECA-3115-E23B-C8F1
        2  1498-C2C1-2208-7C87
        3  DDFD-B48A-B9ED-4A21
        4  AB49-ED3D-B4C6-6435
        6  E3FA-941B-0521-9325

    5 of 5 teams settled by tick 35. The highest number is 6, and the limit is 9.
    The run ended at tick 80.
    Messages: 88 heard (6 of them twice), 26 lost, 18 out of reach.

    """
  with_tool(() => { expect run_command("") == CommandResult { stdout: expected } })
}

test "a team can settle by tick 0, and the column of ticks is as wide as the run's end"
    with scenarios {
  expected = """
    Roster of 1: 1 team, 0 on standby, 0 absent. A majority is 1.

    Team B3F2-AF6D-0FC7-10C5
      tick   0  attempt 1: suggests 1
      tick   0  settles on 1

    Call numbers
        1  B3F2-AF6D-0FC7-10C5

    1 of 1 team settled by tick 0. The highest number is 1, and the limit is 1.
    The run ended at tick 500.
    Messages: 0 heard (0 of them twice), 0 lost, 0 out of reach.

    """
  with_tool(() => {
    expect run_command("--teams 1 --standby 0 --absent 0 --restarts 0 --spread 0 --reconnect 500")
      == CommandResult { stdout: expected }
  })
}

test "the totals say when the last team settled, while another is still waiting" with scenarios {
  expected = """
    Roster of 6: 2 teams, 3 on standby, 1 absent. A majority is 4.

    Team 6195-4DCC-47B1-E89D, behind the ridge
      tick  27  attempt 1: suggests 1

    Team 1230-04EF-8DF5-10E6
      tick  38  attempt 1: suggests 1
      tick  59  settles on 1

    Call numbers
        1  1230-04EF-8DF5-10E6
        -  6195-4DCC-47B1-E89D  still waiting, with 1 of the 4 radios it needs

    1 of 2 teams settled by tick 59. The highest number is 1, and the limit is 3.
    The run ended at tick 138.
    Messages: 7 heard (1 of them twice), 14 lost, 42 out of reach.

    """
  with_tool(() => {
    expect run_command("--teams 2 --cut-off 1 --restarts 0 --patience 100")
      == CommandResult { exit_code: 1, stdout: expected }
  })
}

test "if no team settled, the totals give only the run's end" with scenarios {
  expected = """
    Roster of 2: 1 team, 0 on standby, 1 absent. A majority is 2.

    Team 853B-5596-4736-4CEA
      tick  0  attempt 1: suggests 1

    Call numbers
        -  853B-5596-4736-4CEA  still waiting, with 1 of the 2 radios it needs

    0 of 1 team settled.
    The run ended at tick 30.
    Messages: 0 heard (0 of them twice), 2 lost, 1 out of reach.

    """
  with_tool(() => {
    expect run_command("--teams 1 --standby 0 --absent 1 --restarts 0 --spread 0 --patience 30")
      == CommandResult { exit_code: 1, stdout: expected }
  })
}

test "an empty roster has nothing to settle" with scenarios {
  with_tool(() => {
    outcome = run_command("--teams 0 --standby 0 --absent 0")
    expect outcome.exit_code == 0 and outcome.stdout.contains("0 of 0 teams settled")
  })
}

test "a full roster with no teams is run, and ends at once" with scenarios {
  expected = """
    Roster of 500: 0 teams, 300 on standby, 200 absent. A majority is 251.

    0 of 0 teams settled.
    The run ended at tick 0.
    Messages: 0 heard (0 of them twice), 0 lost, 0 out of reach.

    """
  with_tool(() => {
    expect run_command("--teams 0 --standby 300 --absent 200 --restarts 0")
      == CommandResult { stdout: expected }
  })
}

test "a restart is reported with the number that the team kept" with scenarios {
  with_tool(() => {
    alone = run_command("--teams 1 --standby 0 --absent 0 --restarts 2")
    expect alone.stdout.count(", still settled on 1\n") == 2

    waiting = run_command("--teams 1 --standby 0 --absent 1 --restarts 2 --patience 0")
    expect waiting.stdout.count(", still suggesting 1\n") == 2
  })
}

test "a restart of a radio that's already off says when it's really back on" with scenarios {
  expected = """
      tick 35  restarts, off for 14 ticks, still settled on 2
      tick 37  restarts, off for 12 ticks, still settled on 2

    """
  with_tool(() => { expect run_command("--seed 135").stdout.contains(expected) })
}

test "teams without a majority are reported as waiting, with exit code 1" with scenarios {
  with_tool(() => {
    outcome = run_command("--teams 2 --standby 1 --absent 3 --spread 0 --restarts 0 --patience 500")
    expect outcome.exit_code == 1
    expect outcome.stdout.count("still waiting, with 3 of the 4 radios it needs\n") == 2
    expect outcome.stdout.contains("\n0 of 2 teams settled.\nThe run ended at tick 500.\n")
  })
}

test "teams behind the ridge wait until they're reconnected" with scenarios {
  with_tool(() => {
    apart = run_command("--cut-off 2 --patience 500")
    expect apart.exit_code == 1 and apart.stdout.count(", behind the ridge\n") == 2
    expect apart.stdout.contains("\n3 of 5 teams settled")

    together = run_command("--cut-off 2 --reconnect 500")
    expect together.exit_code == 0 and together.stdout.contains("\n5 of 5 teams settled")
  })
}

test "a post crosses the ridge if it lands on the tick of the reconnection" with scenarios {
  roster = "--teams 2 --standby 0 --absent 0 --spread 0 --restarts 0"
  expected = """
    Roster of 2: 2 teams, 0 on standby, 0 absent. A majority is 2.

    Team 853B-5596-4736-4CEA, behind the ridge
      tick  0  attempt 1: suggests 1
      tick 18  clashes on 1 with 92F8-9756-082A-4514, and ranks 1
      tick 18  attempt 2: suggests 2
      tick 24  settles on 2

    Team 92F8-9756-082A-4514
      tick  0  attempt 1: suggests 1
      tick 18  clashes on 1 with 853B-5596-4736-4CEA, and ranks 2
      tick 18  attempt 2: suggests 3
      tick 24  settles on 3

    Call numbers
        2  853B-5596-4736-4CEA
        3  92F8-9756-082A-4514

    2 of 2 teams settled by tick 24. The highest number is 3, and the limit is 3.
    The run ended at tick 24.
    Messages: 8 heard (0 of them twice), 0 lost, 2 out of reach.

    """
  with_tool(() => {
    expect run_command("{roster} --cut-off 1 --reconnect 15 --steady --loss 0 --repeats 0")
      == CommandResult { stdout: expected }
  })
}

test "a waiting team that restarts twice is back on when the longer restart ends" with scenarios {
  expected = """
    Roster of 3: 2 teams, 1 on standby, 0 absent. A majority is 2.

    Team 21E9-0BC8-3080-5B17
      tick  4  attempt 1: suggests 1
      tick  6  settles on 1
      tick 22  restarts, off for 19 ticks, still settled on 1

    Team EBAB-75B2-766C-0965
      tick  4  attempt 1: suggests 1
      tick 42  clashes on 1 with 21E9-0BC8-3080-5B17, and ranks 2
      tick 42  attempt 2: suggests 3
      tick 43  restarts, off for 19 ticks, still suggesting 3
      tick 45  restarts, off for 17 ticks, still suggesting 3
      tick 78  settles on 3

    Call numbers
        1  21E9-0BC8-3080-5B17
        3  EBAB-75B2-766C-0965

    2 of 2 teams settled by tick 78. The highest number is 3, and the limit is 3.
    The run ended at tick 78.
    Messages: 11 heard (1 of them twice), 7 lost, 4 out of reach.

    """
  with_tool(() => {
    expect run_command("--teams 2 --standby 1 --absent 0 --spread 5 --restarts 4 --seed 9")
      == CommandResult { stdout: expected }
  })
}
