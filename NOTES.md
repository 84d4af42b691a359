# Notes

## Open questions
None.

## Rules that must always hold
1. No two teams ever settle on the same number.
2. Once a team has settled, its number never changes, even if its radio restarts.
3. Every number is at least 1, and below twice the count of teams that have taken part so far.
4. A team that can't reach a majority of the roster keeps waiting. It doesn't settle or give up.
5. A team that can keep reaching a majority gets a number in the end.
6. The tick after "settled by" is that of the latest "settles on" line in the histories.
7. No run starts with more than 500 radios or 100,000 restarts, and none within those limits is
   refused for its size. These limits are the simulator's: rules 1 to 5 hold for any roster.

## Other rules
- A team takes part from its first suggestion. A radio on standby counts toward a majority, but asks
  for no number, and isn't a team that has taken part.
- A team that has settled isn't a contender. Its number stays taken, but a radio that knows it has
  settled leaves it out of the ranking, so latecomers get smaller numbers.
- A restart loses a radio's memory, and keeps its disk. A radio whose disk is wiped must not rejoin
  under the same identifier, since others rely on what it told them.
- A majority is over half of the whole roster, including absent radios. A team counts itself.
- A team's radio is off until it arrives. It goes on answering others after it settles.
- The simulator makes up 64-bit identifiers from the seed.
- A message takes 3 ticks on average, and may overtake others. One that lands while its receiver is
  off or out of range is gone, and is counted as "out of reach".
- A waiting team posts again every 12 ticks, to the radios that haven't answered this attempt.
- A restart can hit any radio that has turned up, until 40 ticks after `--spread`, and leaves it off
  for 1 to 20 ticks. A waiting team keeps its suggestion, and gathers its majority again as soon
  as it's back on. Restarts of radios on standby aren't printed.
- A restart can hit a radio that's still off, and never brings it back sooner. Each restart's line
  says how long the radio is off from then.
- A run ends when every arrival, restart and reconnection has happened and no team is waiting, or
  else `--patience` ticks after the last of those. That ends only the watching: no radio gives up.
- Histories are printed in order of arrival, and then the call numbers in order, with waiting teams
  last.
