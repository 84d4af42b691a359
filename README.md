# Short Numbers Without a Leader

Volunteer teams' radios pick distinct small call numbers, with no leader and without knowing how
many teams will turn out. This is the rules that each radio follows, and a simulator that staggers
arrivals, loses messages and restarts radios. It can also rehearse a day that you write.

A team posts a suggested number, and gathers the other teams' suggestions from the replies. Once a
majority of the roster have answered, it settles if nobody else has that number. After a clash, the
contender with the r-th lowest identifier tries the r-th free number.

## Running it

    stet build
    tmp/main --teams 3 --restarts 6

```
Roster of 7: 3 teams, 3 on standby, 1 absent. A majority is 4.

Team DDFD-B48A-B9ED-4A21
  tick 24  attempt 1: suggests 1
  tick 40  clashes on 1 with EEBD-114B-D872-26D1, and ranks 2
  tick 40  attempt 2: suggests 4
  tick 57  settles on 4

Team 6195-4DCC-47B1-E89D
  tick 27  attempt 1: suggests 1
  tick 38  clashes on 1 with 2 teams, and ranks 1
  tick 38  attempt 2: suggests 2
  tick 48  restarts, off for 18 ticks, still suggesting 2
  tick 91  settles on 2

Team EEBD-114B-D872-26D1
  tick 36  attempt 1: suggests 1
  tick 50  settles on 1
  tick 52  restarts, off for 9 ticks, still settled on 1

Call numbers
    1  EEBD-114B-D872-26D1
    2  6195-4DCC-47B1-E89D
    4  DDFD-B48A-B9ED-4A21

3 of 3 teams settled by tick 91. The highest number is 4, and the limit is 5.
The run ended at tick 91.
Messages: 44 heard (1 of them twice), 16 lost, 23 out of reach.
```

"By tick 91" is when the last team settled, so it's the figure to compare between runs. It counts
only the teams that did settle, and is left out if none did. The run may end later, if a restart or
a reconnection is still to come, or a team is still waiting.

    tmp/main --teams 12 --spread 0 --loss 60 --seed 4   # a crowd on a bad channel
    tmp/main --teams 2 --standby 30 --absent 20         # a long roster, and still numbers below 4
    tmp/main --cut-off 2                                # two teams behind a ridge keep waiting
    tmp/main --cut-off 2 --reconnect 200                # until they're back in range
    tmp/main --steady --loss 0 --repeats 0              # a run to follow by hand
    tmp/main --help

With `--steady`, every message takes exactly 3 ticks, and they land in the order sent. A team posts
to radios in order of identifier, and teams that are due together go in that order too.

It exits with 0 if every team settled, 1 if any has no number, 2 for a wrong option or a wrong or
unreadable day, and 3 if the report couldn't be written. If the reader closes its pipe early, as
`head` does, it exits quietly with 141.

A roster has at most 500 radios. That's `--teams`, `--standby` and `--absent` together, whether
given or left at their defaults. `--restarts` is at most 100,000. More than either is a wrong
option.

Time and memory grow with the cube of the count of teams, so a full roster can be costly. 500 teams
usually take a few seconds and 260 MB, or 1 GB if they all arrive at once. Without `--steady` or
`--day`, the most memory that has been seen is 3.5 GB, in 14 s, for this:

    tmp/main --teams 500 --standby 0 --absent 0 --spread 0 --loss 0 --repeats 100

With `--steady`, that takes 4.5 GB, since every reply is in the air at once.

`--spread`, `--reconnect` and `--patience` have no such limit. Every tick is simulated, even if
nothing happens in it, and with the default roster 100 million take a few seconds.

## Rehearsing a day

Save this as day.txt:

```
# The morning crew goes home before the evening crew comes.
radio Truck 00AB-1234-5678-9DEF
radio Maple 7c01-0000-0000-0002
radio Oak   7B00-0000-0000-0003
radio Birch F000-0000-0000-0004
radio Spare 9000-0000-0000-0005

0 Truck on
5 Maple on
5 Maple asks
5 Oak on
5 Oak asks
40 Maple off
50 Oak off
60 Birch on
60 Birch asks
90 Maple on   # called back
```

    tmp/main --day day.txt --steady --loss 0 --repeats 0

```
Roster of 5: 3 teams, 1 on standby, 1 absent. A majority is 3.

Team Maple
  tick   5  switches on
  tick   5  attempt 1: suggests 1
  tick  11  clashes on 1 with Oak, and ranks 2
  tick  11  attempt 2: suggests 3
  tick  17  settles on 3
  tick  40  switches off
  tick  90  switches on

Team Oak
  tick   5  switches on
  tick   5  attempt 1: suggests 1
  tick  11  clashes on 1 with Maple, and ranks 1
  tick  11  attempt 2: suggests 2
  tick  17  settles on 2
  tick  50  switches off

Team Birch
  tick  60  switches on
  tick  60  attempt 1: suggests 1
  tick 102  settles on 1

Call numbers
    1  Birch
    2  Oak
    3  Maple

3 of 3 teams settled by tick 102. The highest number is 3, and the limit is 5.
The run ended at tick 102.
Messages: 20 heard (0 of them twice), 0 lost, 19 out of reach.
Gaps in cover: 0-4, 40-89.
```

So Birch has to wait until Maple is called back. The gaps are the ticks in which, after that tick's
events, no place has a majority of the roster switched on.

The roster comes first, and then the events, whose ticks go from 0 to 1,000,000 and never go down.
Names and places are 1 to 20 ASCII letters, digits or hyphens, and case matters. Identifiers can be
in either case, and decide rank. Blank lines, extra white space and comments are ignored. A comment
runs from `#` to the end of its line, and a line ends with LF, CR LF or CR alone, in any mix.

| Event | |
|-|-|
| `5 Maple on` | Every radio starts off. While it's on, it answers others. |
| `5 Maple asks` | It's now a team, and posts its first suggestion. It has to be on, and asks once. |
| `5 Maple asks 3` | The same, and it names the number that it would like. See below. |
| `40 Maple moves quarry` | Every radio starts at `base`. It can move while it's off. |
| `90 Maple off` | This is a restart that lasts until `on`. |

A radio that never asks is on standby if it's ever on, and otherwise absent. A message is out of
reach unless, when it lands, its receiver is on and where its sender then is. Answers that a team
gathers in different places add up.

In each tick, events happen in the file's order, then messages land, and then teams that are due
post again. The run ends once the events are over and no team that's on is waiting, or else
`--patience` ticks after the last event. A waiting team that ends up off is listed as "switched off
without a number", and makes the exit code 1.

**Make a visit last at least 15 ticks.** With `--steady --loss 0`, a waiting team that's in one
place with a majority for 15 ticks in a row, all on and none switching or moving, settles or begins
its next attempt within those ticks, unless `--patience` ends the run first. The team counts toward
that majority, and a visit from `4 Truck moves hill` to `19 Truck moves base` is just long enough.
After a clash, the team may need another visit.

Shorter visits can all be missed if they repeat in a multiple of 12 ticks, since a waiting team
posts every 12 ticks. If Elm asks at tick 0, and the truck that it needs comes for 14 ticks in every
60, from tick 4, Elm never gets a number.

`--loss`, `--repeats`, `--seed`, `--patience` and `--steady` work with `--day`, and the other
settings are refused. So is a second `--day`, even for the same file. A wrong file is refused before
anything runs, with its first wrong line and why. A name or an identifier can't be on the roster
twice, `on` and `off` have to alternate, and a day has at most 500 radios and 100,000 `off` events.

500 teams that ask at once, with 100,000 `off` events spread over a million ticks, take about 9 s
and 1 GB, or 2 GB with `--steady`. A waiting team posts again whenever it's switched on, so
switching all 500 off and on in every tick is far worse: 65 s and 4.5 GB, or 7.5 GB with `--steady`,
and more with a lower `--loss` or a higher `--repeats`.

## Asking for yesterday's number

In a day's file, `20 Elm asks 3` names the number that Elm would like. It's digits alone, from 1 to
999, and may have leading zeros. Two teams may name the same number.

The number goes without `#`, which starts a comment. So that it isn't lost that way, an `asks` that
names no number is a wrong line if its comment has a digit straight after the `#`, as in `asks #2`
or `asks#2`. Every other comment is only a comment, as in `asks # 2`, `asks #second`, `asks 2 #3`
and `on #2`.

A named number is the team's first suggestion, except in two cases, where it picks by its rank:

- The latest that its radio has heard of another team is that it suggests that number, or has
  settled on it.
- The number is too high for the teams that its radio has heard of. Numbers stay below twice the
  count of teams, so a radio that has heard of no other team can use only 1, one that has heard of
  one can use up to 3, and so on.

From there it's like any other team: it needs a majority, has no priority, and picks by its rank
after a clash. Its history has "asks for 3" just before its first attempt. If it settles on another
number, the call numbers say so:

```
Call numbers
    1  Ash
    3  Fir
    4  Elm  (asked for 3)
```

**To keep the most numbers, switch the radios on first, and ask in order of number, lowest first.**
This is how many of 14 teams got yesterday's number in 2,000 rehearsals of each kind, asking 20
ticks apart on the default channel. Yesterday's numbers came from a day on which each radio switched
on as it asked:

| | Asking in any order | Lowest number first |
|-|-|-|
| Each radio switches on as it asks | 12% | 14% |
| All are on before the first asks | 36% | 99% |

## What's proved

A radio's *board* is its saved record of the latest number that it has heard of for each team, which
may be out of date. A team's *rival* is another team with the same number, and a *contender* is a
team that hasn't settled.

The proofs are about the radios and the simulator's own records. Reading the day's file, switching
and moving radios when it says, recording the histories and printing the report are only tested.

The radios' rules are proved on any day, and for a roster of any size. The proofs assume that radios
share a roster and follow the rules, that messages aren't altered, and that a save is whole and
lasting before the radio sends anything.

**In any order of arrivals, restarts, and late, repeated or lost messages, and whatever numbers
teams name** (src/fleet.stet):

- No two teams settle on the same number.
- A settled number never changes, even across a restart.
- Every number, suggested or settled, is at least 1 and below twice the count of teams that have
  made a suggestion so far.
- A team's first suggestion is never a number that its own board shows as taken. It may be one that
  its radio hasn't heard is taken.
- On a roster of two or more, a team first suggests the number that it named, unless its board shows
  that number as taken, or too few teams to allow it. Otherwise it picks by its rank.
- No team settles until a majority of the roster, counting itself, have saved its number.
- A waiting team keeps its suggestion until a majority have answered it. Each time that it posts
  again, it asks every radio that hasn't, and every post that's heard gets a reply.
- The answer that completes a majority ends the attempt. The team settles if it knows of no rival.
  Otherwise it suggests the r-th number that's free on its board, where r is its rank among the
  contenders that it knows of.
- A restart leaves a radio with the board that it had, and makes it forget who has answered.
- No radio hangs or panics, unless a team has made 2^63 - 1 attempts or memory runs out.

**A clash can be resolved** (src/board.stet). Two contenders who each have a rival, and see the same
board, pick different numbers. Two whose boards differ may clash again.

**There are no dead ends** (src/progress.stet). Whatever has gone wrong before, a waiting team
settles within four rounds if it can talk undisturbed to a majority, counting itself. If none of
those radios knows of a rival, it keeps its number and settles in one round.

In a round, the team exchanges a post and a reply with each of those radios that hasn't answered, in
roster order. Undisturbed means that these messages get through, no others land, and no radio asks
or restarts. So it isn't proved that every team gets a number in the end.

**Only a radio that's on and in the same place hears a message** (src/simulator.stet). Places are
compared when the message lands, so what a radio sent before it switched off or moved can still be
heard. While messages land and teams post again, a radio that's off doesn't change and sends nothing
new. That a radio is on when it asks is checked on every call. That messages within reach do get
through is only tested.

**No message lands in the tick in which it was sent** (src/simulator.stet), with or without a day or
`--steady`. A tick lands only messages that were in the air when it began. That each tick is run
just once, and that messages take 3 ticks on average, are only tested.

**A tick is in a gap exactly if it ends with no place having a majority switched on**
(src/cover.stet, src/simulator.stet). The gaps are whole and in order. This is proved for each tick
that's run. That a day starts with no gaps, and runs every tick from 0, is only tested.

**No run has more than 500 radios or 100,000 restarts** (src/simulator.stet, src/day.stet). In a
day, each `off` is a restart. That nothing within these limits is refused is only tested. Nothing is
proved about a run's time or memory, and the costs above are only measured.

**The tick for "settled by" is the latest settlement in the histories** (src/simulator.stet), and
there's one exactly if the histories have a settlement.

## What's only tested

- That teams which keep interrupting each other all finish. The tests try drawn runs with faults,
  some of which hold back each message that would let a team settle. For a roster of three teams,
  they also try every order of joining, with or without a named number, and hearing each other's
  current boards, with no restarts or late messages.
- That 15 ticks with a majority end an attempt, with `--steady --loss 0`. The tests try drawn days,
  and a visit that starts at each of the 12 ticks between a team's posts.
- The simulator: when teams arrive and post again, which radios restart and how long they're off,
  how messages are lost, delayed and repeated, what the ridge blocks and until when, and when a run
  ends.
- Reading a day, the order of things within a tick, and the timing of `--steady`. Drawn days are
  compared with a plain model (src/model.tests).
- That the number in the file is the one that the radio is given.
- The histories, the printed report with its notes, the options and the exit codes.

The simulator's and the report's indexes and arithmetic are checked at run time, and aren't proved
never to panic.

## The code

| In src/ | |
|-|-|
| board.stet | what a radio knows of the suggestions, and the pick by rank |
| radio.stet | the rules that each radio follows |
| fleet.stet | all the radios, their disks and the messages in the air |
| safety.stet | why the fleet's claims hold |
| progress.stet | why a team that reaches a majority settles |
| simulator.stet, roster.stet | time, arrivals and faults |
| day.stet | a day's file, and its mistakes |
| cover.stet | the gaps in cover |
| main.stet, settings.stet, report.stet | the command |
