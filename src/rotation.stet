// Carries out the plan for one log.
import io
import ./compression
import ./deletion
import ./expiry
import ./failures
import ./gz_copies
import ./journal { Journal, Record }
import ./late_copies
import ./log_files { LogFiles }
import ./plan { Plan }
import ./policy { Policy }
import ./report { Report }
import ./shared_signal { Waiting }
import ./shifting
import ./signal_need { Need }
import ./wildcards
import ./writer { Copies, OldLogs, Writer, were_found_closed }

// What came of one log's turn, however far it got.
pub data Turn {
  report: Report = Report.new(),
  // The log doesn't exist, and no rotation of it is under way.
  is_missing: Bool = false,
  // The log has been rotated or didn't need to be, so its copies may be compressed.
  is_past_rotation: Bool = false,
  // The log needs a signal that it shares with others.
  waiting: Waiting? = none,
}

// Does all that a run has to for one log before it compresses any, while it holds that log's lock.
// If the log shares its writer, any signal is left to the caller.
pub fn take_turn(log: Policy, shares_writer: Bool) -> Turn {
  // Unless its turn fails, which is reported, the log asks for a shared signal that it needs.
  claim follow_plan returned _ or not result.report.problems.is_empty()
  claim if shares_writer and result.waiting is none {
    not follow_plan returned _ or (last Plan.make returned planned and not planned.needs_signal)
  }

  // It asks for no other, nor before its shift is complete, and it lists all of its copies.
  claim if not shares_writer { result.waiting is none }
  claim if result.waiting is some(handed) {
    last Plan.decide(_, _, loaded, _) returned (_, planned)
      and has_shifted(planned)
      and planned.needs_signal
      and handed.need.is_overdue == loaded.owes_signal
      and handed.copies.old_logs == OldLogs { first: 1, end: planned.slots.size }
  }

  // A signal that fails is reported.
  claim if Writer.ask_to_reopen failed _ or Writer.confirm_stopped failed _ {
    not result.report.problems.is_empty()
  }

  var turn = Turn {}
  run(log, shares_writer, edit turn) catch e { turn.report.complain(failures.reason(() => fail e)) }

  wildcards.check(log, turn.is_missing, edit turn.report)
  turn
}

fn run(log: Policy, shares_writer: Bool, edit turn: Turn) {
  claim follow_plan.calls.size <= 1
  claim before follow_plan(policy, _, _, _, _) {
    (policy.copies, policy.limits, policy.writer is none)
      == (log.copies, log.limits, log.writer is none)
  }

  claim if shares_writer { Writer.ask_to_reopen never called }
  claim before make_room(policy, _, _, _, _) { policy.copies == log.copies }

  // Nothing is shifted or deleted before an interrupted compression has been dealt with.
  claim before follow_plan(_, _, _, _, _) { compression.recover returned _ }

  // A rotation that fails is reported, even once room has been made.
  claim if succeeds {
    follow_plan returned _ or not turn.report.problems.is_empty()
  }

  folder = io.Folder.open_to_edit(log.folder)
  journal = Journal.open_to_edit(folder, log.name)
  compression.recover(folder, log.name, journal)
  files = take_over_gz(log, folder, journal)
  follow_plan(log, shares_writer, files, journal, edit turn) catch io.Error(error) {
    if error.reason is not :full { fail error }
    make_room(log, files, journal, error, edit turn.report)
  }
}

// Decides whether .gz files are copies, and records it, whatever becomes of the rest of the run.
fn take_over_gz(log: Policy, folder: io.Folder, journal: Journal) -> LogFiles {
  from log, folder

  claim before Journal.save(_, record) {
    last Journal.load returned loaded and record == Record { ..loaded, counts_gz: true }
  }

  saved = journal.load()
  files = gz_copies.files_of(log, folder, saved)
  record = gz_copies.noted_in(saved, files)

  // On a full disk, it's left to the run's next save.
  if record != saved {
    journal.save(record) catch io.Error { reason: :full, .. } {}
  }

  files
}

// Rotates the log if it's due, or completes its last rotation, and then deletes surplus copies. The
// claims here are about the order of those stages, and each stage has claims about its own work.
fn follow_plan(
  log: Policy,
  shares_writer: Bool,
  files: LogFiles,
  journal: Journal,
  edit turn: Turn,
) {
  // It has one plan, which is made from this log's policy and from what the journal held.
  claim Plan.make.calls.size <= 1
  claim before Plan.decide(policy, _, record, _) {
    (policy.copies, policy.limits) == (log.copies, log.limits)
      and last Journal.load returned loaded
      and record == loaded
  }

  claim shifting.run.calls.size <= 1
  claim before shifting.run(listed, _, record, planned, _) {
    listed.gz == files.gz and is_the_plan(planned, record)
  }

  // A writer that reopened before the shift was complete would get the old log again.
  claim if succeeds { see_to_signal.calls.size == 1 }
  claim before see_to_signal(policy, is_shared, _, record, planned, _) {
    (policy.writer is none, is_shared) == (log.writer is none, shares_writer)
      and is_the_plan(planned, record)
      and has_shifted(planned)
  }

  // A shift leaves the journal only after that, so a kill can't lose the signal.
  claim before record_turn(listed, _, _, _, owes_signal) {
    listed.gz == files.gz and last see_to_signal returned owes_signal
  }

  // Only the plan's surplus copies are deleted, and only once they have the numbers that it gave.
  claim before deletion.delete_if_closed(_, extra) {
    last Plan.make returned planned
      and has_shifted(planned)
      and planned.surplus.has(extra)
      and extra.is_surplus_in(planned.slots, log.copies)
  }

  saved = journal.load()
  (status, plan) = Plan.decide(log, files, saved, Clock.now())
  turn.is_missing = status is :missing
  if plan.shift is none {
    late_copies.check(files, plan, saved, edit turn.report)
  } else {
    turn.report.say(plan.explain(status, files))
    shifting.run(files, journal, saved, plan, edit turn.report)
  }

  turn.is_past_rotation = true

  // This comes before anything else can fail, since the writer has to reopen its log regardless.
  is_owed = see_to_signal(log, shares_writer, files, saved, plan, edit turn)
  recorded = record_turn(files, journal, saved, plan, is_owed)
  if edit turn.waiting is some(waiting) { waiting.record = recorded }
  deletion.delete_surplus(files, plan.surplus, edit turn.report)
}

spec fn is_the_plan(plan: Plan, record: Record) -> Bool {
  last Plan.decide(_, _, loaded, _) returned (_, decided) and plan == decided and record == loaded
}

spec fn has_shifted(plan: Plan) -> Bool { plan.shift is none or shifting.run returned _ }

// Sends the log's signal if it needs one, or hands it on if it's shared. Returns whether it's owed.
fn see_to_signal(
  log: Policy,
  shares_writer: Bool,
  files: LogFiles,
  saved: Record,
  plan: Plan,
  edit turn: Turn,
) -> Bool {
  proved require plan.needs_signal == (plan.shift is not none or saved.owes_signal)

  // A log's own signal is tried exactly if it's needed, and a shared one is never sent from here.
  claim Writer.ask_to_reopen.calls.size
    == if plan.needs_signal and log.writer is not none and not shares_writer { 1 } else { 0 }

  // It stops being owed only once it's settled.
  claim result or log.writer is none or is_signal_settled(plan, saved)

  if not plan.needs_signal { return false }
  need = Need { has_shifted: plan.shift is not none, is_overdue: saved.owes_signal }
  old_logs = OldLogs { first: 1, end: plan.slots.size }
  if shares_writer {
    copies = Copies { folder: log.folder, name: log.name, gz: files.gz, old_logs }
    turn.waiting = Waiting { path: log.path, copies, need }
    return true
  }

  writer = log.writer else return false
  {
    outcome = writer.ask_to_reopen(:own(files, old_logs))
    if outcome is :withheld(fault) { writer.confirm_stopped(files, old_logs, fault) }
    not need.conclude(writer, outcome, is_first: true, edit turn.report)
  } catch e {
    turn.report.complain(failures.reason(() => fail e))
    true
  }
}

// A signal that was already owed has to be sent. A new one needn't be, if every copy is closed.
spec fn is_signal_settled(plan: Plan, loaded: Record) -> Bool {
  Writer.ask_to_reopen returned :sent(_)
    or (not loaded.owes_signal
      and (plan.shift is none or were_found_closed(OldLogs { first: 1, end: plan.slots.size })))
}

// Takes any shift out of the journal and brings the rest up to date. Returns what it then holds.
fn record_turn(
  files: LogFiles,
  journal: Journal,
  saved: Record,
  plan: Plan,
  owes_signal: Bool,
) -> Record {
  // A signal that's owed is saved as such, and the next run will take the same files for copies.
  claim before Journal.save(_, record) {
    record.shift is none
      and record.owes_signal == owes_signal
      and (record.counts_gz or not files.gz.counts())
  }

  started = files.find(0).map(log => saved.start_of(log.id, Clock.now()))
  reach = max(saved.reach, plan.highest_number())
  ended = gz_copies.noted_in(Record { ..saved, shift: none, owes_signal, started, reach }, files)
  if plan.shift is not none or ended != saved { journal.save(ended) }
  ended
}

// Deletes the copies that are surplus as the files stand, which takes no space. It looks at the
// journal and the files afresh, since a change that failed may still have been made.
fn make_room(log: Policy, files: LogFiles, journal: Journal, cause: io.Error, edit report: Report) {
  // The failure that led here is reported.
  claim not report.problems.is_empty()

  // Nothing is deleted during an unfinished shift.
  claim before deletion.delete_if_closed(_, _) {
    last Journal.load returned loaded
      and last Plan.make(_, _, record, _) returned planned
      and record == loaded
      and planned.shift == loaded.shift
      and planned.steps.is_empty()
      and (loaded.shift is none or not shifting.lacks_log(planned))
  }

  // The newer copies are on the disk now, so a rotation that never happened can't cost one.
  claim before deletion.delete_if_closed(_, extra) {
    last LogFiles.survey returned found
      and expiry.are_distinct(found)
      and extra.is_surplus_in(found, log.copies)
  }

  // The journal keeps its shift and any signal that's owed.
  claim before Journal.save(_, record) {
    last Journal.load returned loaded
      and record == gz_copies.noted_in(Record { ..loaded, reach: record.reach }, files)
  }

  report.complain(cause.unquoted())
  saved = journal.load()
  plan = Plan.make(log, files, saved, saved.shift)
  if not plan.steps.is_empty() or plan.needs_fresh_log() { return }
  deletion.delete_surplus(files, plan.surplus, edit report)

  // A copy that was kept may now be beyond a gap, and there may be room to record that.
  reach = max(saved.reach, plan.highest_number())
  record = gz_copies.noted_in(Record { ..saved, reach }, files)
  if record != saved {
    journal.save(record) catch io.Error { reason: :full, .. } {}
  }
}
