# Short Numbers Without a Leader

Volunteer teams' radios pick distinct small call numbers, with no leader and without knowing how
many teams will turn out. This is the rules that each radio follows, and a simulator that staggers
arrivals, loses messages and restarts radios.

A team posts a suggested number, and gathers the other teams' suggestions from the replies. Once a
majority of the roster have answered, it settles if nobody else has that number. After a clash, the
contender with the r-th lowest identifier tries the r-th free number.

## Running it

    stet build
    tmp/main --teams 3 --restarts 6

```
Roster of 7: 3 teams, 3 on standby, 1 absent. A majority is 4.

Team DDFD-B48A-B9ED-4A21
  tick 24  attempt 1: suggests 1
  tick 40  clashes on 1 with EEBD-114B-D872-26D1, and ranks 2
  tick 40  attempt 2: suggests 4
  tick 57  settles on 4

Team 6195-4DCC-47B1-E89D
  tick 27  attempt 1: suggests 1
  tick 38  clashes on 1 with 2 teams, and ranks 1
  tick 38  attempt 2: suggests 2
  tick 48  restarts, off for 18 ticks, still suggesting 2
  tick 91  settles on 2

Team EEBD-114B-D872-26D1
  tick 36  attempt 1: suggests 1
  tick 50  settles on 1
  tick 52  restarts, off for 9 ticks, still settled on 1

Call numbers
    1  EEBD-114B-D872-26D1
    2  6195-4DCC-47B1-E89D
    4  DDFD-B48A-B9ED-4A21

3 of 3 teams settled by tick 91. The highest number is 4, and the limit is 5.
The run ended at tick 91.
Messages: 44 heard (1 of them twice), 16 lost, 23 out of reach.
```

"By tick 91" is when the last team settled, so it's the figure to compare between runs. It counts
only the teams that did settle, and is left out if none did. The run may end later, if a restart or
a reconnection is still to come, or a team is still waiting.

    tmp/main --teams 12 --spread 0 --loss 60 --seed 4   # a crowd on a bad channel
    tmp/main --teams 2 --standby 30 --absent 20         # a long roster, and still numbers below 4
    tmp/main --cut-off 2                                # two teams behind a ridge keep waiting
    tmp/main --cut-off 2 --reconnect 200                # until they're back in range
    tmp/main --help

It exits with 0 if every team settled, 1 if any is still waiting, 2 for a wrong option, and 3 if the
report couldn't be written. If the reader closes its pipe early, as `head` does, it exits quietly
with 141.

A roster has at most 500 radios. That's `--teams`, `--standby` and `--absent` together, whether
given or left at their defaults. `--restarts` is at most 100,000. More than either is a wrong
option.

Time and memory grow with the cube of the count of teams, so a full roster can be costly. 500 teams
usually take a few seconds and 260 MB, or 1 GB if they all arrive at once. The most memory that has
been seen is 3.5 GB, in 14 s, for this:

    tmp/main --teams 500 --standby 0 --absent 0 --spread 0 --loss 0 --repeats 100

`--spread`, `--reconnect` and `--patience` have no such limit. Every tick is simulated, even if
nothing happens in it, and with the default roster 100 million take a few seconds.

## What's proved

The proofs of the radios' rules are about `Fleet`, which is the radios, disks and messages that the
simulator runs. They hold for a roster of any size, even one that the simulator refuses. They assume
that radios share a roster and follow the rules, that messages aren't altered, and that a save is
whole and lasting before the radio sends anything.

**In any order of arrivals, restarts, and late, repeated or lost messages** (src/fleet.stet):

- No two teams settle on the same number.
- A settled number never changes, even across a restart.
- Every number, suggested or settled, is at least 1 and below twice the count of teams that have
  made a suggestion so far.
- No team settles until a majority of the roster have saved its number.
- A waiting team keeps its suggestion until a majority have answered it. Each time that it posts
  again, it asks every radio that hasn't, and every post that's heard gets a reply.
- The answer that completes a majority ends the attempt. The team settles if it knows of no rival.
  Otherwise it suggests the r-th number that's free on its board, where r is its place among the
  contenders that it knows of.
- A restart leaves a radio with the board that it had, and makes it forget who has answered.
- No join, post, delivery, loss or restart hangs or panics, unless a team has made 2^63 - 1 attempts
  or memory runs out.

**A clash can be resolved** (src/board.stet). Two contenders who each have a rival, and see the same
board, pick different numbers. Nothing is proved of two whose boards differ, and they may clash
again.

**There are no dead ends** (src/progress.stet). Start from any state that those faults can lead to,
and let one waiting team talk to any majority that includes it. In a round, it goes through those
radios in roster order, and exchanges a post and a reply with each that hasn't answered its attempt.

- If none of them has a rival for its number on its board, it settles on that number in one round.
- Whatever rivals it has, it settles within four rounds.

This stops short of "every team gets a number in the end". It supposes that during those rounds the
team's messages get through, no others land, and no radio joins or restarts.

**No run is too large** (src/simulator.stet). The options are checked against the limits when
they're read, and it's proved from there that no simulation has more than 500 radios, or more than
100,000 restarts planned. That nothing within the limits is refused is only tested, and the costs
above are only measured.

**The tick for "settled by" is the latest settlement in the histories** (src/simulator.stet), and
there's one exactly if the histories have a settlement. Recording the histories, and printing them
and that tick, are only tested.

## What's only tested

- That teams which keep interrupting each other all finish. The tests try drawn runs with faults,
  some of which hold back each message that would let a team settle. For a roster of three teams,
  they also try every order of joining and hearing each other's current boards, with no restarts or
  late messages.
- The simulator: when teams arrive and post again, which radios restart and how long they're off,
  how messages are lost, delayed and repeated, what the ridge blocks and until when, and when a run
  ends.
- The histories, the printed report, the options and the exit codes.

The simulator's and the report's indexes and arithmetic are checked at run time, and aren't proved
never to panic.

## The code

| In src/ | |
|-|-|
| board.stet | what a radio knows of the suggestions, and the pick by rank |
| radio.stet | the rules that each radio follows |
| fleet.stet | all the radios, their disks and the messages in the air |
| safety.stet | why the fleet's claims hold |
| progress.stet | why a team that reaches a majority settles |
| simulator.stet, roster.stet | time, arrivals and faults |
| main.stet, settings.stet, report.stet | the command |
