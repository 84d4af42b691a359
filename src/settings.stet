// What a simulation is asked to do. The comments on Options and Settings become the text of --help.
import cli
import system

// These limit every run, with or without a day. The text of --help and the messages of the `where`
// on Settings have to spell them out, since neither can use a constant.
pub const max_radios = 500
pub const max_restarts = 100_000

pub type Percent = Int where 0 <= it <= 100

// Simulates volunteer teams' radios picking short call numbers without a leader.
// A roster has at most 500 radios, which is --teams, --standby and --absent together.
// A run has at most 100,000 restarts.
// A day's file has a line "radio NAME 00AB-1234-5678-9DEF" for each radio, and then its events in
// order, as "TICK NAME on", "TICK NAME off", "TICK NAME asks" or "TICK NAME moves PLACE".
// With "TICK NAME asks NUMBER", a team names the number that it would like, from 1 to 999. It tries
// that first, if as far as its radio has heard, it's free and below twice the count of teams.
// With --day, the only other options are --loss, --repeats, --seed, --patience and --steady.
pub data Options {
  settings: Settings,
  day: cli.File?,  // take the roster and the events from this file, and not from the seed
}

pub Options is cli.Cli { day as "--day FILE" }

pub data Settings {
  teams: Size = 5,          // teams that turn out and ask for a number
  standby: Size = 3,        // radios that answer from the start, but ask for no number
  absent: Size = 1,         // radios on the roster that never turn up
  spread: Size = 40,        // teams arrive at random, from tick 0 to this tick
  loss: Percent = 20,       // percent of messages that are lost
  repeats: Percent = 5,     // percent of messages that are heard twice
  restarts: Size = 3,       // times that a radio loses its memory and is off for a while
  cut_off: Size = 0,        // teams that are behind a ridge, and hear only each other
  reconnect: Size? = none,  // the tick from which those teams are in range of the rest
  patience: Size = 10_000,  // ticks to watch waiting teams for, once nothing else is planned
  seed: Int = 1,            // the same seed and options give the same run
  steady: Bool = false,     // every message takes exactly 3 ticks, and they land in the order sent
}
  where teams + standby + absent <= max_radios,
    "--teams, --standby and --absent add up to more than 500 radios",
    restarts <= max_restarts, "--restarts is above 100,000",
    cut_off <= teams, "--cut-off is above --teams"

pub Settings is cli.Cli

// A day's file says all that these would.
const replaced_by_day: List<Text> = [
  "--teams", "--standby", "--absent", "--spread", "--restarts", "--cut-off", "--reconnect",
]

// A mistake about --day outranks any that `cli.read` finds, so it's looked for whether or not that
// fails. It can't be looked for first, because --help, which `cli.read` prints, outranks both.
pub fn from_command_line() -> Options {
  options = cli.read<Options>("callsigns") catch e {
    fail mistake_about_day() else with_limit_named(e)
  }

  if mistake_about_day() is some(error) { fail error }
  options
}

fn mistake_about_day() -> cli.Error? {
  match times_given("--day") {
    0 => none
    1 => option_replaced_by_day()
    else => cli.invalid("callsigns", "--day can't be given more than once")
  }
}

fn option_replaced_by_day() -> cli.Error? {
  option = try replaced_by_day.first_where(name => times_given(name) > 0)
  cli.invalid("callsigns", "{system.unquoted_line(option)} can't be used with --day")
}

// Options keeps only an option's last value, and can't tell one that's given at its default from
// one that's left out. A value can't be mistaken for an option here, since one that starts with a
// dash has to be joined to its name.
fn times_given(option: Str) -> Size { Env.args().count(argument => argument.cut('=').0 == option) }

// A figure that's too large for a Size is refused before the limits above are checked, in words
// that don't give them. So this refuses it as it would a figure that's just over its limit.
fn with_limit_named(take error: cli.Error) -> cli.Error {
  if error.reason is not :invalid { return error }

  position = error.position else return error
  figure = Env.args()[position].trim_prefix("{error.name}=")
  if figure.starts_with("-") { return error }

  option = "{error.name}"
  limit = match option {
    "--teams" | "--standby" | "--absent" => max_radios
    "--restarts" => max_restarts
    else => return error
  }

  _ = cli.parse<Settings>("callsigns", [option, "{limit + 1}"]) catch refusal { return refusal }
  panic("Settings refuses a figure that's over its limit")
}
