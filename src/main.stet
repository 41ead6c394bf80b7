// rotate preview POLICY
//
// Exits with 0 if all went well, 1 if something went wrong with a log, and 2 if the command line or
// the policy is wrong.
import cli
import io
import settings
import system
import ./policy { Policy }
import ./preview

// Rotates logs by size and age, and completes any rotation that was interrupted.
data Options { command: Command }

type Command =
  | preview(policy: cli.File)  // explain what a run would do, and change nothing

Options is cli.Cli { command as "COMMAND" }

fn Command.policy_file(self) -> cli.File {
  match self {
    :preview(file) => file
  }
}

fn load_policies() -> List<Policy> {
  policies = settings.load(() => {
    options = cli.given<Options>() catch _ { panic("main has read the command line already") }
    policy.read(options.command.policy_file())
  })

  policy.check_for_overlap(policies)
  policies
}

fn complain(exit_code: u8, subject: Str, reason: Str) -> u8 {
  io.report(exit_code, "rotate: {system.unquoted_line("{subject}: {reason}")}")
}

fn main() -> u8 {
  Options { command } = cli.read<Options>("rotate") catch e { return cli.report(e) }
  policies = load_policies() catch e { return complain(2, command.policy_file().text(), e.reason) }

  // One log's trouble doesn't hold up the others.
  var exit_code: u8 = 0
  for log in policies {
    var lines = List<Text>()
    _ = preview.preview(log, edit lines) catch e { exit_code = complain(1, log.path, e.unquoted()) }
    for line in lines { Console.line(system.unquoted_line("{log.path}: {line}")) }
  }

  exit_code
}
