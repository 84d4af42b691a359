// The command: it runs one simulation, and prints each team's attempts and final number.
import cli
import io
import ./day { WrongLine }
import ./report
import ./settings
import ./simulator

// Exits with 0 if every team settled, 1 if any has no number, 2 for a wrong option or a wrong or
// unreadable day, and 3 if the report couldn't be written.
fn main() -> u8 {
  options = settings.from_command_line() catch e { return cli.report(e) }
  given_day = options.day.map(file => day.read(file.path())) catch e {
    return match e {
      WrongLine(wrong) => io.report(2, "callsigns: line {wrong.number}: {wrong.mistake.message}")
      io.Error(reason) => io.report(2, "callsigns: {reason}")
    }
  }

  simulation = simulator.run(options.settings, given_day)
  io.with_stdout(add => add(report.text(simulation))) catch e {
    return io.report(3, "callsigns: the output is incomplete: {e}")
  }

  if simulation.has_waiting_team() { 1 } else { 0 }
}
