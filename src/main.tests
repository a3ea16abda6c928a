// Runs the real main on a simulated machine. The tests that do so are in command/, by subject.
import server/scenarios { CommandResult, run_command, write_file }

pub fn with_tool(scene: fn()) { scenarios.run(main, autostart: false, scene) }

pub fn run_survey(survey: Str, options: Str) -> CommandResult {
  write_file("mine.txt", survey)
  run_command("--survey mine.txt {options}")
}
