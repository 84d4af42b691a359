# Short Numbers Without a Leader

After a tornado, cleanup teams arrive with radios that have long identifiers, and they need short
call numbers. Nobody is in charge, and nobody knows how many teams will turn out. This project has
the rules by which the radios pick different small numbers among themselves, and a simulator that
shows those rules at work while teams come and go, messages are lost and radios restart. You can let
it make up a run, or write down your own day and rehearse that.

## How the radios pick their numbers

Every radio has the same *roster*, which is the list of all the radios that might turn up. A radio
on it is a *team* if it asks for a number. It's on *standby* if it only answers the others, and it's
*absent* if it's never switched on. A *majority* is more than half of the whole roster, including
the absent radios.

A team *posts* a suggested number to the other radios, and their replies tell it what the other
teams have suggested. Once a majority have answered, counting the team itself and any radios on
standby, it *settles* on its number if it has heard of no other team with that number. Otherwise
there's a *clash*, and it makes another attempt. It *ranks* itself by identifier among the teams
that it knows of that haven't settled, so the lowest tries the first free number, the next tries the
second, and so on.

The simulator counts time in *ticks*. Messages go over a *channel*, which can lose or repeat them,
and each takes 3 ticks on average to land. A waiting team posts again every 12 ticks to the radios
that haven't answered, and if it can't reach a majority, it keeps waiting. A radio that *restarts*
forgets who has answered it, but keeps its own suggestion or number, and all that it has heard of
the other teams' numbers.

## Running it

Build the program, and simulate three teams with six restarts:

    stet build
    tmp/main --teams 3 --restarts 6

```
Roster of 7: 3 teams, 3 on standby, 1 absent. A majority is 4.

Team DDFD-B48A-B9ED-4A21
  tick 24  attempt 1: suggests 1
  tick 40  clashes on 1 with EEBD-114B-D872-26D1, and ranks 2
  tick 40  attempt 2: suggests 4
  tick 57  settles on 4

Team 6195-4DCC-47B1-E89D
  tick 27  attempt 1: suggests 1
  tick 38  clashes on 1 with 2 teams, and ranks 1
  tick 38  attempt 2: suggests 2
  tick 48  restarts, off for 18 ticks, still suggesting 2
  tick 91  settles on 2

Team EEBD-114B-D872-26D1
  tick 36  attempt 1: suggests 1
  tick 50  settles on 1
  tick 52  restarts, off for 9 ticks, still settled on 1

Call numbers
    1  EEBD-114B-D872-26D1
    2  6195-4DCC-47B1-E89D
    4  DDFD-B48A-B9ED-4A21

3 of 3 teams settled by tick 91. The highest number is 4, and the limit is 5.
The run ended at tick 91.
Messages: 44 heard (1 of them twice), 16 lost, 23 out of reach.
```

The report gives each team's history, and then the call numbers. The limit is one less than twice
the count of teams, and no number is ever above it. A message is out of reach if it lands while its
receiver is off or out of range.

"By tick 91" is when the last team settled, so it's the figure to compare between runs. It counts
only the teams that did settle, and is left out if none did. The run may end later, if something
such as a restart is still to come, or a team is still waiting.

The same options always give the same run, and `--seed` chooses another. `--cut-off` puts some teams
behind a *ridge*, where they hear only each other until the tick that `--reconnect` gives. If teams
are still waiting when nothing else is planned, the run goes on for `--patience` ticks, which is
10,000 by default. Here are some more runs to try:

    tmp/main --teams 12 --spread 0 --loss 60 --seed 4   # a crowd on a bad channel
    tmp/main --teams 2 --standby 30 --absent 20         # a long roster, and still numbers below 4
    tmp/main --cut-off 2                                # two teams behind a ridge keep waiting
    tmp/main --cut-off 2 --reconnect 200                # until they're back in range
    tmp/main --steady --loss 0 --repeats 0              # a run to follow by hand
    tmp/main --help

With `--steady`, every message takes exactly 3 ticks, and they land in the order that they were
sent. The program exits with 0 if every team settled, and with 1 if any has no number. The other
codes are under [Exit codes](#exit-codes).

## Rehearsing a day

A *day* is a file that lists the roster, and then says at which tick each radio switches on, asks
for a number, moves or switches off. Save this one as day.txt:

```
# The morning crew goes home before the evening crew comes.
radio Truck 00AB-1234-5678-9DEF
radio Maple 7c01-0000-0000-0002
radio Oak   7B00-0000-0000-0003
radio Birch F000-0000-0000-0004
radio Spare 9000-0000-0000-0005

0 Truck on
5 Maple on
5 Maple asks
5 Oak on
5 Oak asks
40 Maple off
50 Oak off
60 Birch on
60 Birch asks
90 Maple on   # called back
```

Then run it on a channel that loses and repeats nothing:

    tmp/main --day day.txt --steady --loss 0 --repeats 0

```
Roster of 5: 3 teams, 1 on standby, 1 absent. A majority is 3.

Team Maple
  tick   5  switches on
  tick   5  attempt 1: suggests 1
  tick  11  clashes on 1 with Oak, and ranks 2
  tick  11  attempt 2: suggests 3
  tick  17  settles on 3
  tick  40  switches off
  tick  90  switches on

Team Oak
  tick   5  switches on
  tick   5  attempt 1: suggests 1
  tick  11  clashes on 1 with Maple, and ranks 1
  tick  11  attempt 2: suggests 2
  tick  17  settles on 2
  tick  50  switches off

Team Birch
  tick  60  switches on
  tick  60  attempt 1: suggests 1
  tick 102  settles on 1

Call numbers
    1  Birch
    2  Oak
    3  Maple

3 of 3 teams settled by tick 102. The highest number is 3, and the limit is 5.
The run ended at tick 102.
Messages: 20 heard (0 of them twice), 0 lost, 19 out of reach.
Gaps in cover: 0-4, 40-89.
```

So Birch has to wait until Maple is called back. The *gaps in cover* are the ticks in which, after
that tick's events, no place has a majority of the roster switched on.

| Event | What it means |
|-|-|
| `5 Maple on` | Every radio starts off. While it's on, it answers others, settled or not. |
| `5 Maple asks` | It's now a team, and posts a suggestion. It has to be on, and asks once. |
| `5 Maple asks 3` | It asks, and names the number that it would like. See the next section. |
| `40 Maple moves quarry` | Every radio starts at `base`. It can move while it's off. |
| `90 Maple off` | This is a restart that lasts until `on`. |

A message is heard only if, when it lands, its receiver is on and where its sender then is. Answers
that a team gathers in different places add up. The rest of the rules are under
[A day's file](#a-days-file).

## Asking for yesterday's number

A team may want the number that it had yesterday. In a day's file, `40 Elm asks 3` names the number
that Elm would like. That becomes the team's first suggestion, except in two cases, where it picks
by its rank:

- The latest that its radio has heard of another team is that it suggests that number, or has
  settled on it.
- The number is too high for the teams that its radio has heard of. Numbers stay below twice the
  count of teams, so a radio that has heard of no other team can use only 1, one that has heard of
  one can use up to 3, and so on.

From there it's like any other team: it needs a majority, has no priority, and picks by its rank
after a clash. Two teams may name the same number. Save this as named.txt:

```
radio Ash 0000-0000-0000-000A
radio Elm 0000-0000-0000-000B
radio Fir 0000-0000-0000-000C
0 Ash on
0 Elm on
0 Fir on
0 Ash asks 1
20 Fir asks 3
40 Elm asks 3
```

    tmp/main --day named.txt --steady --loss 0 --repeats 0

Elm's history has "asks for 3" just before its first attempt. Fir has that number already, so Elm
settles on another, and the call numbers say so:

```
Call numbers
    1  Ash
    3  Fir
    4  Elm  (asked for 3)
```

**To keep the most numbers, switch the radios on first, and ask in order of number, lowest first.**
This is how many of 14 teams got yesterday's number in 2,000 rehearsals of each kind, asking 20
ticks apart on the default channel. Yesterday's numbers came from a day on which each radio switched
on as it asked:

| | Asking in any order | Lowest number first |
|-|-|-|
| Each radio switches on as it asks | 12% | 14% |
| All are on before the first asks | 36% | 99% |

## What's proved

A proved rule holds for every input, and `stet prove` checks that it does. The proofs are about the
radios and the simulator's own records. The next section says what they leave out.

A radio's *board* is its saved record of the latest number that it has heard of for each team, which
may be out of date. A team's *rival* is another team with the same number, and a *contender* is a
team that hasn't settled.

The radios' rules are proved on any day, and for a roster of any size. The proofs assume that radios
share a roster and follow the rules, that messages aren't altered, and that a save is whole and
lasting before the radio sends anything.

**In any order of arrivals, restarts, and late, repeated or lost messages, and whatever numbers
teams name** (src/fleet.stet):

- No two teams settle on the same number.
- A settled number never changes, even across a restart.
- Every number, suggested or settled, is at least 1 and below twice the count of teams that have
  made a suggestion so far.
- A team's first suggestion is never a number that its own board shows as taken. It may be one that
  its radio hasn't heard is taken.
- On a roster of two or more, a team first suggests the number that it named, unless its board shows
  that number as taken, or too few teams to allow it. Otherwise it picks by its rank.
- No team settles until a majority of the roster, counting itself, have saved its number.
- A waiting team keeps its suggestion until a majority have answered it. Each time that it posts
  again, it asks every radio that hasn't, and every post that's heard gets a reply.
- The answer that completes a majority ends the attempt. The team settles if it knows of no rival.
  Otherwise it suggests the r-th number that's free on its board, where r is its rank among the
  contenders that it knows of.
- A restart leaves a radio with the board that it had, and makes it forget who has answered.
- No radio hangs or panics, unless a team has made 2^63 - 1 attempts or memory runs out.

**A clash can be resolved** (src/board.stet). Two contenders who each have a rival, and see the same
board, pick different numbers. Two whose boards differ may clash again.

**There are no dead ends** (src/progress.stet). Whatever has gone wrong before, a waiting team
settles within four rounds if it can talk undisturbed to a majority, counting itself. If none of
those radios knows of a rival, it keeps its number and settles in one round.

In a round, the team exchanges a post and a reply with each of those radios that hasn't answered, in
roster order. Undisturbed means that these messages get through, no others land, and no radio asks
or restarts.

**Only a radio that's on and in the same place hears a message** (src/channel.stet,
src/simulator.stet). Places are compared when the message lands, so what a radio sent before it
switched off or moved can still be heard. While messages land and teams post again, a radio that's
off doesn't change and sends nothing new.

**A tick lands only messages that were in the air when it began** (src/channel.stet,
src/simulator.stet), with or without a day or `--steady`. So no message lands in the tick in which
it was sent.

**A tick that a day runs is in a gap exactly if it ends with no place having a majority switched
on** (src/cover.stet, src/simulator.stet). The gaps are whole and in order.

**No run has more than 500 radios or 100,000 restarts** (src/plan.stet, src/simulator.stet). In a
day, each `off` is a restart.

**The tick for "settled by" is the latest settlement in the histories** (src/history.stet), and
there's one exactly if the histories have a settlement.

## What's only tested

`stet test --scripts` runs the tests, which check these things on examples and on drawn inputs:

- Every team that stays with a majority gets a number in the end, even if teams keep interrupting
  each other. The tests try drawn runs with faults, some of which hold back each message that would
  let a team settle. For a roster of three teams, they also try every order of joining, with or
  without a named number, and hearing each other's current boards, with no restarts or late
  messages.
- With `--steady --loss 0`, 15 ticks with a majority end an attempt. The tests try drawn days, and a
  visit that starts at each of the 12 ticks between a team's posts.
- Messages within reach do get through, apart from the share that `--loss` takes. They're repeated
  as often as was asked, and take 3 ticks on average, or exactly 3 with `--steady`. The ridge blocks
  them until the reconnection.
- Teams arrive and post again when they should, and the right radios restart for the right time.
- A run goes through each tick just once, from tick 0 until it should end, and a day starts with no
  gaps.
- A day's file is read correctly. Radios switch and move when it says, each is given the number that
  it names, and things happen in the right order within a tick. Drawn days are compared with a plain
  model (src/model.tests).
- No run within the limits of 500 radios and 100,000 restarts is refused for its size.
- The histories, the printed report with its notes, the options and the exit codes are right.

Some things are checked on every call, and aren't proved never to panic. These are that a radio is
on when it asks, and the indexes and arithmetic in the simulator and the report. Nothing is proved
about a run's time or memory, and the costs below are only measured.

## Details

### Exit codes

The program exits with 0 if every team settled, 1 if any has no number, 2 for a wrong option or a
wrong or unreadable day, and 3 if the report couldn't be written. `--help` exits with 101 if its
text can't be written. If the reader closes its pipe early, as `head` does, the program exits
quietly with 141.

### A day's file

The roster comes first, and then the events, whose ticks go from 0 to 1,000,000 and never go down.
Names and places are 1 to 20 ASCII letters, digits or hyphens, and case matters. Identifiers can be
in either case, and decide rank. Blank lines, extra white space and comments are ignored. A comment
runs from `#` to the end of its line, and a line ends with LF, CR LF or CR alone, in any mix.

A named number is digits alone, from 1 to 999, and may have leading zeros. It goes without `#`,
which starts a comment. So that it isn't lost that way, an `asks` that names no number is a wrong
line if its comment has a digit straight after the `#`, as in `asks #2` or `asks#2`. Every other
comment is only a comment, as in `asks # 2`, `asks #second`, `asks 2 #3` and `on #2`.

`--loss`, `--repeats`, `--seed`, `--patience` and `--steady` work with `--day`, and the other
settings are refused. So is a second `--day`, even for the same file. A wrong file is refused before
anything runs, with its first wrong line and why. A name or an identifier can't be on the roster
twice, `on` and `off` have to alternate, and a day has at most 500 radios and 100,000 `off` events.

### Timing

In each tick of a day, events happen in the file's order, then messages land, and then teams that
are due post again. The run ends once the events are over and no team that's on is waiting, or else
`--patience` ticks after the last event. A waiting team that ends up off is listed as "switched off
without a number", and makes the exit code 1.

A team posts to radios in order of identifier, and teams that are due together go in that order too.
With `--steady`, that's also the order in which their messages land.

**If a radio visits a team to give it a majority, have it stay at least 15 ticks.** With
`--steady --loss 0`, a waiting team that's in one place with a majority for 15 ticks in a row, all
on and none switching or moving, settles or begins its next attempt within those ticks, unless
`--patience` ends the run first. The team counts toward that majority, and a visit from
`4 Truck moves hill` to `19 Truck moves base` is just long enough. After a clash, the team may need
another visit.

Shorter visits can all be missed if they repeat in a multiple of 12 ticks, since a waiting team
posts every 12 ticks. If Elm asks at tick 0, and the truck that it needs comes for 14 ticks in every
60, from tick 4, Elm never gets a number.

### Limits and costs

A roster has at most 500 radios. That's `--teams`, `--standby` and `--absent` together, whether
given or left at their defaults. `--restarts` is at most 100,000. More than either is a wrong
option.

Time and memory grow with the cube of the count of teams, so a full roster can be costly. 500 teams
usually take a few seconds and 260 MB, or 1 GB if they all arrive at once. Without `--steady` or
`--day`, the most memory that has been seen is 3.5 GB, in 14 s, for this:

    tmp/main --teams 500 --standby 0 --absent 0 --spread 0 --loss 0 --repeats 100

With `--steady`, that takes 4.5 GB, since every reply is in the air at once.

`--spread`, `--reconnect` and `--patience` have no such limit. Every tick is simulated, even if
nothing happens in it, and with the default roster 100 million take a few seconds.

A long wait on a full roster is slow, since each waiting team keeps posting to every radio that
hasn't answered. 250 of 500 radios waiting for 100,000 ticks took 15 s.

In a day, 500 teams that ask at once, with 100,000 `off` events spread over a million ticks, take
about 9 s and 1 GB, or 2 GB with `--steady`. A waiting team posts again whenever it's switched on,
so switching all 500 off and on in every tick is far worse: 65 s and 4.5 GB, or 7.5 GB with
`--steady`, and more with a lower `--loss` or a higher `--repeats`.

## The code

| In src/ | What it holds |
|-|-|
| board.stet | what a radio knows of the suggestions, and the pick by rank |
| radio.stet | the rules that each radio follows |
| fleet.stet | all the radios, their disks and the messages in the air |
| safety.stet | why the fleet's claims hold |
| progress.stet | why a team that reaches a majority settles |
| plan.stet, roster.stet | the roster and what each radio will do, and drawing those from a seed |
| day.stet | reading a plan from a day's file, and that file's mistakes |
| simulator.stet | the ticks: following the plan, and when teams post |
| device.stet | where a radio is, and whether it's on |
| channel.stet | when messages land, and which are heard, lost or out of reach |
| history.stet | what has happened to each radio |
| cover.stet | the gaps in cover |
| main.stet, settings.stet, report.stet | the command, its options and its report |

A module's tests are beside it, in a .tests file of the same name. The tests in src/end_to_end/ run
the whole command, with the helpers in src/main.tests. src/drawn_days.tests makes up days for other
tests, and the scripts in test/ give the built program its largest inputs.
