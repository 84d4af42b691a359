type Radios = Int where 0 <= it <= 300
type Margin = Int where -3 <= it <= 3

// Nothing is run here, so a size that's wrongly let through can't fill the memory.
fn is_accepted(teams: Size, standby: Size, absent: Size, restarts: Size) -> Bool {
  line = "--teams {teams} --standby {standby} --absent {absent} --restarts {restarts}"
  _ = cli.parse<Settings>("callsigns", line.words().list()) catch _ { return false }
  true
}

test "a roster is accepted exactly if it has at most 500 radios, in any roles" (
  first: Radios,
  second: Radios,
  margin: Margin,
) {
  third = max(500 + margin - first - second, 0)
  fits = first + second + third <= 500
  expect is_accepted(first, second, third, 100_000) == fits
  expect is_accepted(second, third, first, 100_000) == fits
  expect is_accepted(third, first, second, 100_000) == fits
}

test "options of any size are accepted exactly if they're within both limits" (
  teams: Size,
  standby: Size,
  absent: Size,
  restarts: Size,
) {
  expect is_accepted(teams, standby, absent, 0) == (teams + standby + absent <= 500)
  expect is_accepted(500, 0, 0, restarts) == (restarts <= 100_000)
}

expect is_accepted(500, 0, 0, 100_000) and not is_accepted(0, 0, 0, 100_001)

test "the options that count ticks have no limit of their own" (ticks: Size) {
  line = "--spread {ticks} --reconnect {ticks} --patience {ticks}"
  expect cli.parse<Settings>("callsigns", line.words().list())
    == Settings { spread: ticks, reconnect: ticks, patience: ticks }
}
