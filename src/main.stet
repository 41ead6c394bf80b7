// rotate preview POLICY
//
// Exits with 0 if all went well, and 2 if the command line or the policy is wrong.
import cli
import io
import settings
import system
import ./policy { Policy }

// Rotates logs by size and age, and completes any rotation that was interrupted.
data Options { command: Command }

type Command =
  | preview(policy: cli.File)  // explain what a run would do, and change nothing

Options is cli.Cli { command as "COMMAND" }

fn Command.policy_file(self) -> cli.File {
  match self {
    :preview(file) => file
  }
}

fn load_policies() -> List<Policy> {
  policies = settings.load(() => {
    options = cli.given<Options>() catch _ { panic("main has read the command line already") }
    policy.read(options.command.policy_file())
  })

  policy.check_for_overlap(policies)
  policies
}

fn complain(exit_code: u8, subject: Str, reason: Str) -> u8 {
  io.report(exit_code, "rotate: {system.unquoted_line("{subject}: {reason}")}")
}

fn main() -> u8 {
  Options { command } = cli.read<Options>("rotate") catch e { return cli.report(e) }
  policies = load_policies() catch e { return complain(2, command.policy_file().text(), e.reason) }
  for log in policies { Console.line(system.unquoted_line(log.path)) }
  0
}
