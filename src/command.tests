// Helpers for the tests that run the real main on a simulated machine.
import server/scenarios { CommandResult }
import ./main as command

pub fn with_tool(scene: fn()) { scenarios.run(command.main, autostart: false, scene) }

// What the command gives when there's no answer. A refusal prints nothing before its message.
pub fn no_answer(message: Str, stdout: Str = "") -> CommandResult {
  CommandResult { exit_code: 1, stdout, stderr: "queue-machine: {message}\n" }
}
