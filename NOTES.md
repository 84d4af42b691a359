# Notes

## Open questions
None.

## Rules that must always hold
1. No two teams ever settle on the same number, whatever numbers they name.
2. Once a team has settled, its number never changes, even if its radio restarts or another team
   names that number.
3. Every number is at least 1, and below twice the count of teams that have taken part so far. A
   team takes part from its first suggestion.
4. A team that can't reach a majority of the roster keeps waiting. It doesn't settle or give up.
   Answers that it gathers in different places add up, so it can settle during a gap in cover.
5. With `--steady --loss 0`, a waiting team that's in one place with a majority for 15 ticks in a
   row, all on and none switching or moving, settles or begins its next attempt within those ticks.
   Shorter visits promise nothing, however many there are. On any channel that lets messages
   through, a team that stays with a majority gets a number in the end.
6. The tick after "settled by" is that of the latest "settles on" line in the histories.
7. No run starts with more than 500 radios or 100,000 restarts, and none within those limits is
   refused for its size. In a day, each `off` is a restart. These limits are the simulator's: rules
   1 to 5 hold for any roster, and on every day, whoever moves or goes home.
8. A radio that's off sends and hears nothing, and nothing is heard from another place.
9. A tick of a day's run is in a listed gap exactly when, after that tick's events, no place has a
   majority of the roster switched on.
10. A team first suggests the number that it named exactly if, as far as its radio has heard, no
    other team has that number, and it's below twice the count of teams, including this one.
    Otherwise it picks by its rank. Naming decides only that first suggestion: it gives no priority,
    and the team doesn't go back to the number later, unless its rank leads there.
11. A day gives the same report, or the same mistake, whichever line ends it's saved with.
12. No message lands in the tick in which it was sent, not even a team's first posts. Without
    `--steady`, a message takes 3 ticks on average, and may overtake others.

## Other rules
- A radio whose disk is wiped must not rejoin under the same identifier, since others rely on what
  it told them.
- A message that `--loss` takes is counted as lost, even if its receiver was out of reach.
- With `--steady`, a repeated message is heard twice in a row. If hearing a post starts a team's
  next attempt, its new posts go out before its reply.
- A waiting team that comes back on, after a restart or an `off`, posts in that same tick, once the
  messages have landed.
- If an option other than `--day` is repeated, its last value counts.
- Histories are printed in the order that the teams asked, and then the call numbers in order, with
  teams that have none last. What happens to a radio on standby isn't printed.

Without `--day`:
- The simulator makes up 64-bit identifiers from the seed. A team's radio is off until it arrives.
- A restart can hit any radio that has turned up, until 40 ticks after `--spread`, and leaves it off
  for 1 to 20 ticks.
- A restart can hit a radio that's still off, and never brings it back sooner. Each restart's line
  says how long the radio is off from then.
- A run ends when every arrival, restart and reconnection has happened and no team is waiting, or
  else `--patience` ticks after the last of those. That ends only the watching: no radio gives up.

With `--day`:
- A move to the place where a radio already is counts as an event, and is printed.
- "asks for 3" is printed even if the number is passed over. The history doesn't say why it was.
- A file with no events, or with no radios either, is a day that ends at tick 0.
- A tick is digits alone, and may have leading zeros. `radio` and the events' words are in lower
  case, and any of them can also be a name or a place.
- White space is ASCII's. A comment can hold any bytes but a line end, and a byte-order mark at the
  start is ignored.
