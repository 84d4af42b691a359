// What the tests in end_to_end/ share. They run the real main on a simulated machine.
import server/scenarios { CommandResult, run_command, write_file }
import ./day { roster_of }

pub fn with_tool(scene: fn()) { scenarios.run(main, autostart: false, scene) }

pub fn run_day(file: [u8], options: Str = "--steady --loss 0 --repeats 0") -> CommandResult {
  write_file("day.txt", file)
  run_command("--day day.txt {options}")
}

pub fn refusal(message: Str) -> CommandResult {
  CommandResult { exit_code: 2, stderr: "callsigns: {message}\n" }
}

pub const three_on = roster_of(["Ash", "Elm", "Fir"]) + "0 Ash on\n0 Elm on\n0 Fir on\n"
