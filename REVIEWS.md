# Reviews

## 2027-01-09, of 0da9aa0

One small bug, in a day's timing. No run had a shared, changed or too high number, or a panic.

### Bug: in a day, a team's first posts take 2 ticks on average, and not 3

Save this as day.txt, and run `tmp/main --day day.txt --loss 0 --repeats 0 --seed N` for each N from
1 to 10,000:

    radio A 0000-0000-0000-0001
    radio B 0000-0000-0000-0002
    0 A on
    0 B on
    0 A asks

- **The right answer.** A needs one post and one reply, so it should settle at tick 6 on average.
  NOTES.md says that without `--steady`, "a message takes 3 ticks on average". With `--steady` it
  settles at tick 6, and without a day, `--teams 1 --standby 1 --absent 0 --spread 0 --restarts 0`
  averages 6.03, and is never below 2.
- **What it did.** It averaged 5.03. In 1,107 runs, such as seed 13, it settled at tick 1, so the
  post took no time at all.

So a day's times come out a little early. Mending that would change the seeded runs of days, which
TICKET.md wanted left as they were, so the owner may prefer to change NOTES.md's rule.

### For the owner to decide

1. **A free number within the limit can be passed over** (NOTES.md's open question). Ash and Fir are
   on, and settle on 1 and 3. Then come `40 Elm on` and `40 Elm asks 4`. The limit is 5 and nobody
   has 4, so TICKET.md would have Elm suggest 4. It suggests 1 and settles on 2, since its radio has
   heard of nobody, and the history doesn't say why. When 14 radios switch on as they ask, 12% keep
   yesterday's number, which is about the one in ten that the ticket complains of. README.md's 99%
   also needs the teams to ask apart: it's 93% at 5 ticks apart, and 26% if all ask in one tick.
2. **A file with CR alone for line ends can pass as an empty day.** README.md's sample, saved that
   way, starts with a comment and so is all comment. It prints "Roster of 0" and exits with 0.
   NOTES.md allows only LF or CR LF, but the file isn't refused.
3. **A team can settle although no place ever has a majority on.** On a roster of 4, A hears B at
   base, moves to the hill, hears C and settles, all within "Gaps in cover: 0-18". The day's ticket
   asked for this, and numbers stay distinct, but a gap doesn't mean that nobody settles in it.
4. **A long wait on a full roster is slower than any cost in README.md.** If 250 of 500 radios ask
   at tick 0, and the rest switch on at tick 1,000,000, the run takes 160 s, for 5 billion posts.
   With 7 of 14 it takes 0.2 s.

### What was tried

- 20,000 drawn days with `--steady`, against a separate model. Every report and exit code matched.
  They had moves, restarts, repeats, named numbers, events in one tick, names such as `radio` and
  `007`, the lowest and highest identifiers, CR LF, a byte-order mark and comments like events.
- 8,000 runs without a day, with losses, restarts and the ridge. Numbers were distinct and within
  the limit at each tick, and exactly the teams that could reach a majority settled. No team in
  either set needed more than 7 attempts.
- The 24 given cases, and README.md's two sample reports and its table, which all agree.
- Odd text after `asks`, bad identifiers, and the edges of the options. Files that are doubled, cut
  short, linked, piped or UTF-16, a 100 MB comment, and a report fed back in as a day.
- 500 teams with heavy loss, split by the ridge, and all at once.

## 2027-01-09, second review, of b8f5206

No new bug. The code is the same as in the review above, so its bug and its four questions stand.

### For the owner to decide

Both inputs were run with `--steady --loss 0 --repeats 0`.

1. **A team can miss every visit of its majority.** NOTES.md's rule 5 promises a number to a team
   that "can keep reaching a majority". In this day, the truck visits for 14 ticks in every 60:

       radio Elm 0000-0000-0000-0001
       radio Truck 0000-0000-0000-0002
       0 Elm moves hill
       0 Elm on
       0 Truck on
       0 Elm asks
       4 Truck moves hill
       18 Truck moves base
       # Repeat the last two lines 60 ticks later, for 100 visits in all.

   Elm never settles, and the exit code is 1, though it has 1,400 ticks of cover and a round trip
   takes 6. It posts every 12 ticks, as NOTES.md also says, so it misses each visit in the same way.
   If it asks at tick 2, it settles at tick 8. With the default channel, it settled for each of 1,000
   seeds. So `--steady` can mislead about a schedule that repeats in a multiple of 12 ticks, and
   rule 5 doesn't say how long a contact has to last. Here 15 ticks is enough.
2. **`asks #2` names no number, and gives no warning.** The `#` starts a comment, as the day's ticket
   says, but it's also a usual way to write a number:

       radio Ash 0000-0000-0000-0001
       radio Elm 0000-0000-0000-0002
       0 Ash on
       0 Elm on
       0 Ash asks
       20 Elm asks #2

   Elm settles on 3 with no "(asked for 2)", so the coordinator doesn't know to tell it, and the exit
   code is 0. With `asks 2`, it gets 2.

### What was tried

- "Runs exactly as before", against builds from before each of the last three tickets. 3,000 drawn
  sets of options, with and without `--steady`, and 3,000 days without named numbers all matched,
  wherever the older build had the options, apart from the totals that a ticket changed. The order
  of a day's roster changed nothing.
- 20,000 drawn days, with losses up to 100% and mostly without `--steady`. The histories, gaps, notes,
  last tick and exit code agreed with each file, and numbers were distinct and within the limit.
- 10,000 `--steady` runs without a day, with restarts, repeats and the ridge, against a separate
  model. Every history and count of messages matched. They had no losses and nobody on standby.
- A search of 128,000 days for moves and restarts that keep 2 to 5 teams clashing. All settled, and
  none took more than 7 attempts.
- Large runs: 3 million moves, 100,000 gaps, 500 radios for a million ticks, 500 teams with 100,000
  restarts, and `--reconnect 100000000`. None took over 10 s or 3 GB.
- The 501st radio, the 100,001st `off`, control bytes, and repeated or misspelt options. Of two
  `--day` options, only the last is read.
- Output that's full, closed or over a size limit. A report exits with 3, as README.md says. `--help`
  to a full disk exits with 101, which it doesn't list.
