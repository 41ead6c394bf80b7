// rotate run POLICY
// rotate preview POLICY
//
// Exits with 0 if all went well, 1 if something went wrong with a log, and 2 if the command line or
// the policy is wrong.
import cli
import file_details
import io
import settings
import system
import ./compression
import ./deletion
import ./drafts
import ./journal
import ./moves
import ./policy { Policy }
import ./preview { Forecast }
import ./report { Report }
import ./rotation { Turn }
import ./shared_signal { Waiting }
import ./sharing { Sharing, id_of }
import ./shifting
import ./writer

// These are the only calls that change the disk. The first group can't destroy a file, and each
// function in the second has claims about the one that it may remove or replace.
claim never uses files except [
  files.read,
  io.Folder.open_to_edit,
  io.Folder.make_folders,
  io.Folder.lock,
  io.Folder.create_new,
  io.Folder.rename_new,
  file_details.make_hard_link_in,
  drafts.try_to_give_owner,
  io.Folder.sync,
  io.File.sync,
  journal.Journal.save,
  drafts.discard_draft,
  moves.unlink_old_name,
  moves.replace_linked_log,
  deletion.delete_if_closed,
  compression.write_draft,
  compression.remove_if_untouched,
  compression.undo,
]

// No other code can get around the order that these functions claim for their calls.
claim never uses journal.Journal.save except [
  compression.compress,
  compression.clear_up_last,
  rotation.take_over_gz,
  shifting.run,
  rotation.record_turn,
  rotation.make_room,
  shared_signal.report_and_record,
]

claim never uses moves.perform except [shifting.run]
claim never uses moves.install_fresh except [shifting.run]
claim never uses deletion.delete_if_closed except [rotation.follow_plan, rotation.make_room]
claim never uses writer.Writer.ask_to_reopen except [rotation.see_to_signal, shared_signal.send]
claim never uses shared_signal.report_and_record except [shared_signal.send]
claim never uses Report.say_rotated except [shifting.run]
claim never uses shifting.run except [rotation.follow_plan]
claim never uses rotation.see_to_signal except [rotation.follow_plan]
claim never uses rotation.record_turn except [rotation.follow_plan]
claim never uses rotation.follow_plan except [rotation.run]
claim never uses rotation.make_room except [rotation.run]
claim never uses compression.compress except [compression.run]
claim never uses compression.remove_if_untouched except [compression.compress]
claim never uses compression.undo except [compression.compress, compression.clear_up_last]

// Whoever gives up a .gz has just found that its plain copy still has its lines.
claim before compression.undo(_, undone) {
  last compression.unpack_and_compare(_, undone) returned :redundant
}

// No code can get around `carry_out`, which claims that a preview isn't a run.
claim never uses rotation.run except [carry_out]
claim never uses shared_signal.send except [carry_out]
claim never uses compression.run except [carry_out]

// No lock can hold up the other logs for over 10 seconds.
claim before io.Folder.lock(_, wait, _) { wait <= 10s }

// This is the only way to signal a process, and it has claims about which one.
claim never uses ProcessControl except [writer.Writer.ask_to_reopen]

// Rotates logs by size and age, and completes any rotation that was interrupted.
data Options { command: Command }

type Command =
  | run(policy: cli.File)      // rotate the logs that are due, and compress old copies
  | preview(policy: cli.File)  // explain what a run would do, and change nothing

Options is cli.Cli { command as "COMMAND" }

fn Command.policy_file(self) -> cli.File {
  match self {
    :run(file) | :preview(file) => file
  }
}

fn load_policies() -> List<Policy> {
  policies = settings.load(() => policy.read(cli.given<Options>().command.policy_file()))
  policy.check_for_overlap(policies)
  policies
}

fn complain(exit_code: u8, subject: Str, reason: Str) -> u8 {
  io.report(exit_code, "rotate: {system.unquoted_line("{subject}: {reason}")}")
}

// Prints a log's report, and returns the exit code that it calls for. That comes after the log's
// work, so a slow reader can't hold up a rotation halfway.
fn print_report(path: Str, report: Report) -> u8 {
  var exit_code: u8 = 0
  for line in report.lines { Console.line(system.unquoted_line("{path}: {line}")) }
  for problem in report.problems { exit_code = complain(1, path, problem) }
  exit_code
}

// Sends a shared signal, and prints the reports of the logs that were waiting for it.
fn signal_and_print(shared: writer.Writer, logs: [Waiting]) -> u8 {
  var exit_code: u8 = 0
  for at, report in shared_signal.send(shared, logs) {
    exit_code = max(exit_code, print_report(logs[at].path, report))
  }

  exit_code
}

// A run makes one pass over all the logs and then another, so a big copy can't delay a rotation.
fn run_all(policies: [Policy]) -> u8 {
  // A log that shares its writer never signals it in its own turn.
  claim before rotation.run(rotated, shares_writer, _) {
    shares_writer or rotated.writer is none or every a in 0..policies.size {
      every b in 0..a {
        id_of(policies[a]) != id_of(rotated) or id_of(policies[b]) != id_of(rotated)
      }
    }
  }

  // Nor is any writer sent a shared signal twice.
  claim before shared_signal.send(next, _) {
    every shared_signal.send(earlier, _) returned _ { earlier.id() != next.id() }
  }

  // Every log has its turn. If it asks for a shared signal, its own writer's is then tried for it.
  claim rotation.take_turn.calls.size == policies.size
  claim before rotation.take_turn(log, _) {
    identical(policies.get(rotation.take_turn.calls.size), some(log))
  }

  claim after rotation.take_turn(log, _) returned taken {
    if taken.waiting is some(asked) { was_tried(log, asked) }
  }

  sharing = Sharing.new(policies)
  var exit_code: u8 = 0, to_compress = List<Policy>()
  var waiting_for_turn = Map<Size, List<Waiting>>()
  for turn, log in policies {
    invariant every shared_signal.send(signaled, _) returned _ {
      sharing.is_done(signaled.id(), turn)
    }

    invariant after rotation.take_turn(earlier, _) returned taken {
      if taken.waiting is some(asked) {
        was_tried(earlier, asked)
          or (sharing.last_turn(earlier) is some(last)
            and turn <= last < policies.size
            and id_of(policies[last]) == id_of(earlier)
            and waiting_for_turn.get(last) is some(logs)
            and includes(logs, asked))
      }
    }

    last_turn = sharing.last_turn(log)
    Turn { report, is_past_rotation, waiting, .. } = rotation.take_turn(log, last_turn is not none)
    exit_code = max(exit_code, print_report(log.path, report))
    if is_past_rotation and log.compress_from is not none { to_compress.push(log) }

    if last_turn is some(last) and log.writer is some(shared) {
      if waiting is some(asking) { waiting_for_turn.get_or_insert(last, []).push(asking) }
      if turn == last and waiting_for_turn.get(turn) is some(logs) {
        exit_code = max(exit_code, signal_and_print(shared, logs))
      }
    }
  }

  for log in to_compress {
    exit_code = max(exit_code, print_report(log.path, compression.run(log)))
  }

  exit_code
}

spec fn was_tried(log: Policy, asked: Waiting) -> Bool {
  any shared_signal.send(signaled, logs) returned _ {
    id_of(log) == signaled.id() and includes(logs, asked)
  }
}

spec fn includes(logs: [Waiting], asked: Waiting) -> Bool {
  any log in logs { identical(log, asked) }
}

fn preview_all(policies: [Policy]) -> u8 {
  sharing = Sharing.new(policies)
  var exit_code: u8 = 0, held = List<Forecast>(), held_until = 0
  var seen = writer.Sightings.new()
  for turn, log in policies {
    held.push(preview.forecast(log, edit seen))

    // A line about a shared signal can depend on that writer's later logs.
    if sharing.last_turn(log) is some(last) { held_until = max(held_until, last) }
    if turn < held_until { continue }

    logs = policies[..turn + 1].last_items(held.size)
    for at, report in preview.reports(logs, held) {
      exit_code = max(exit_code, print_report(logs[at].path, report))
    }

    held.clear()
  }

  exit_code
}

// Returns the exit code. One log's trouble doesn't hold up the others.
fn carry_out(command: Command, policies: [Policy]) -> u8 {
  // A preview changes nothing.
  claim if command is :preview(_) {
    rotation.run never called and shared_signal.send never called and compression.run never called
  }

  match command {
    :run(_) => run_all(policies)
    :preview(_) => preview_all(policies)
  }
}

fn main() -> u8 {
  Options { command } = cli.read<Options>("rotate") catch e { return cli.report(e) }
  policies = load_policies() catch e {
    return match e {
      cli.Error(error) => cli.report(error)
      policy.Invalid { reason } => complain(2, command.policy_file().text(), reason)
    }
  }

  carry_out(command, policies)
}
