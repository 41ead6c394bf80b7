// Sends one signal for all the logs that share a writer.
//
// Each log's turn saves the signal as owed, and lets go of its lock. So a kill can't lose the
// signal, and a run never holds one log's lock while it waits for another's.
import unix
import ./failures
import ./journal { Journal, Record }
import ./report { Report }
import ./signal_need { Need }
import ./writer { Copies, Outcome, Writer, were_found_closed }

// A log that has had its turn, and needs the signal.
pub data Waiting {
  path: Text,
  copies: Copies,
  need: Need,
  // The journal as the turn left it, or none if the turn failed before that was saved.
  record: Record? = none,
}

// Signals the writer, and returns a report for each of these logs.
pub fn send(writer: Writer, logs: [Waiting]) -> List<Report> {
  claim ProcessControl.signal_exact.calls.size <= 1
  claim result.size == logs.size

  // The signal is tried, going by the copies of all these logs.
  claim Writer.ask_to_reopen called
  claim before Writer.ask_to_reopen(asked, signaled) {
    identical(asked, writer)
      and signaled is :shared(copies)
      and copies.size == logs.size
      and every at in 0..logs.size { identical(copies[at], logs[at].copies) }
  }

  // No log is passed over in silence.
  claim every at in 0..logs.size {
    not result[at].problems.is_empty()
      or any report_and_record(_, _, told, _, _) returned _ { identical(told, logs[at]) }
  }

  // Each log is told what really became of the signal, and any failure is reported.
  claim before report_and_record(_, told, _, _, _) { Writer.ask_to_reopen returned told }
  claim if not logs.is_empty() and (Writer.ask_to_reopen failed _ or report_and_record failed _) {
    any report in result { not report.problems.is_empty() }
  }

  all_copies = logs.map(log => log.copies)
  outcome = writer.ask_to_reopen(:shared(all_copies)) catch e {
    return List.filled(logs.size, Report.of_problem(failures.reason(() => fail e)))
  }

  var reports = List<Report>()
  for log in logs {
    var report = Report.new()
    report_and_record(writer, outcome, log, reports.is_empty(), edit report) catch e {
      report.complain(failures.reason(() => fail e))
    }

    reports.push(report)
  }

  reports
}

// Reports what the outcome means for one log, and records it if the signal is no longer owed.
fn report_and_record(
  writer: Writer,
  outcome: Outcome,
  log: Waiting,
  is_first: Bool,
  edit report: Report,
) {
  // It fails unless the signal was sent, or every one of this log's copies is closed.
  claim if succeeds {
    outcome is :sent(_) or were_found_closed(log.copies.old_logs)
  }

  claim before Copies.open_folder(opened) { identical(opened, log.copies) }

  // A signal that was already owed has to be sent. A new one needn't be, if every copy is closed.
  claim before Journal.save(_, _) {
    outcome is :sent(_) or (not log.need.is_overdue and were_found_closed(log.copies.old_logs))
  }

  // The journal forgets nothing else, nor a signal for any rotation that it has recorded since.
  claim before Journal.save(_, saved) {
    last Journal.load returned loaded
      and log.record == loaded
      and saved == Record { ..loaded, owes_signal: false }
  }

  if outcome is :withheld(fault) {
    folder = log.copies.open_folder()
    writer.confirm_stopped(log.copies.files_in(folder), log.copies.old_logs, fault)
  }

  if not log.need.conclude(writer, outcome, is_first, edit report) { return }
  record = log.record else return
  journal = Journal.open_to_edit(log.copies.open_folder(), log.copies.name)

  // Another run may have rotated the log since the signal, and then a new one is owed.
  if journal.load() == record { journal.save(Record { ..record, owes_signal: false }) }
}
