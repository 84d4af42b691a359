// The command: it runs one simulation, and prints each team's attempts and final number.
import cli
import io
import ./report
import ./settings
import ./simulator

// Exits with 0 if every team settled, 1 if any is still waiting, 2 for a wrong option, and 3 if the
// report couldn't be written.
fn main() -> u8 {
  options = settings.from_command_line() catch e { return cli.report(e) }
  simulation = simulator.run(options)
  io.with_stdout(add => add(report.text(simulation))) catch e {
    return io.report(3, "callsigns: the output is incomplete: {e}")
  }

  if simulation.has_waiting_team() { 1 } else { 0 }
}
