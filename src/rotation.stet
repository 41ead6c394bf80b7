// Carries out the plan for one log.
import io
import ./compression
import ./deletion
import ./drafts
import ./expiry
import ./failures
import ./gz_copies
import ./journal { Journal, Record, Started }
import ./log_files { LogFiles }
import ./moves
import ./plan { Plan }
import ./policy { Policy }
import ./report { Report }
import ./shared_signal { Waiting }
import ./signal_need { Need }
import ./wildcards
import ./writer { Copies, OldLogs, Writer, were_found_closed }

// What came of one log's turn, however far it got.
pub data Turn {
  report: Report = Report.new(),
  // The log doesn't exist, and no rotation of it is under way.
  is_missing: Bool = false,
  // The log has been rotated or didn't need to be, so its copies may be compressed.
  is_past_rotation: Bool = false,
  // The log needs a signal that it shares with others.
  waiting: Waiting? = none,
}

// Does all that a run has to for one log before it compresses any, while it holds that log's lock.
// If the log shares its writer, any signal is left to the caller.
pub fn take_turn(log: Policy, shares_writer: Bool) -> Turn {
  // Unless its turn fails, which is reported, the log asks for a shared signal that it needs.
  claim follow_plan returned _ or not result.report.problems.is_empty()
  claim if shares_writer and result.waiting is none {
    not follow_plan returned _ or (last Plan.make returned planned and not planned.needs_signal)
  }

  claim if not shares_writer { result.waiting is none }

  var turn = Turn {}
  run(log, shares_writer, edit turn) catch e { turn.report.complain(failures.reason(() => fail e)) }

  wildcards.check(log, turn.is_missing, edit turn.report)
  turn
}

fn run(log: Policy, shares_writer: Bool, edit turn: Turn) {
  claim follow_plan.calls.size <= 1
  claim before follow_plan(policy, _, _, _, _) {
    (policy.copies, policy.limits, policy.writer is none)
      == (log.copies, log.limits, log.writer is none)
  }

  claim if shares_writer { Writer.ask_to_reopen never called }
  claim before make_room(policy, _, _, _) { policy.copies == log.copies }

  // Nothing is shifted or deleted before an interrupted compression has been dealt with.
  claim before follow_plan(_, _, _, _, _) { compression.recover returned _ }

  // A rotation that fails is reported, even once room has been made.
  claim if succeeds {
    follow_plan returned _ or not turn.report.problems.is_empty()
  }

  folder = io.Folder.open_to_edit(log.folder)
  journal = Journal.open_to_edit(folder, log.name)
  compression.recover(folder, log.name, journal)
  files = take_over_gz(log, folder, journal)
  follow_plan(log, shares_writer, files, journal, edit turn) catch io.Error(error) {
    if error.reason is not :full { fail error }
    turn.report.complain(error.unquoted())
    make_room(log, files, journal, edit turn.report)
  }
}

// Decides whether .gz files are copies, and records it, whatever becomes of the rest of the run.
fn take_over_gz(log: Policy, folder: io.Folder, journal: Journal) -> LogFiles {
  from log, folder

  claim before Journal.save(_, record) {
    last Journal.load returned loaded and record == Record { ..loaded, counts_gz: true }
  }

  saved = journal.load()
  files = gz_copies.files_of(log, folder, saved)
  record = gz_copies.noted_in(saved, files)

  // On a full disk, it's left to the run's next save.
  if record != saved {
    journal.save(record) catch io.Error { reason: :full, .. } {}
  }

  files
}

// Rotates the log if it's due, or completes its last rotation, and then deletes surplus copies.
fn follow_plan(
  log: Policy,
  shares_writer: Bool,
  files: LogFiles,
  journal: Journal,
  edit turn: Turn,
) {
  // It has one plan, which is made from this log's policy and from what the journal held.
  claim Plan.make.calls.size <= 1
  claim before Plan.decide(policy, _, record, _) {
    (policy.copies, policy.limits) == (log.copies, log.limits)
      and last Journal.load returned loaded
      and record == loaded
  }

  // The steps that are taken are the plan's, in order, and its shift is in the journal meanwhile.
  claim before moves.perform(_, step) {
    last Plan.make returned planned
      and is_in_journal(planned)
      and moves.perform never failed
      and planned.steps.get(moves.perform.calls.size) == step
  }

  claim before moves.install_fresh(_, _) {
    last Plan.make returned planned and is_in_journal(planned) and has_taken_all_steps(planned)
  }

  // A shift leaves the journal only once it's complete, and the signal is settled or saved as owed.
  claim before Journal.save(_, record) {
    last Plan.make(_, _, loaded, _) returned planned
      and if record.shift is none {
        is_complete(planned)
          and (record.owes_signal or log.writer is none or is_signal_settled(planned, loaded))
      } else {
        record.shift == planned.shift and record.owes_signal == loaded.owes_signal
      }
  }

  // Whichever run reads the journal next will take the same files for copies.
  claim before Journal.save(_, record) { record.counts_gz or not files.gz.counts() }

  // A writer that reopened any sooner would get the old log again.
  claim before Writer.ask_to_reopen(_, _) {
    last Plan.make returned planned and is_complete(planned)
  }

  // Only the plan's surplus copies are deleted, and only once they have the numbers that it gave.
  claim before deletion.delete_if_closed(_, extra) {
    last Plan.make returned planned
      and is_complete(planned)
      and planned.surplus.has(extra)
      and extra.is_surplus_in(planned.slots, log.copies)
  }

  // A run that gets to its end has completed its shift, and tried any signal that's needed.
  claim if succeeds { last Plan.make returned planned and is_complete(planned) }
  claim if succeeds and log.writer is not none and not shares_writer {
    last Plan.make(_, _, loaded, _) returned planned
      and Writer.ask_to_reopen.calls.size
        == if planned.shift is not none or loaded.owes_signal { 1 } else { 0 }
  }

  // A shared signal is never sent from here. It's handed on exactly if it's needed, and only once
  // the shift is complete.
  claim if shares_writer { Writer.ask_to_reopen never called }
  claim if old turn.waiting is none and turn.waiting is some(handed) {
    last Plan.make(_, _, loaded, _) returned planned
      and is_complete(planned)
      and planned.needs_signal
      and handed.need.is_overdue == loaded.owes_signal
      and handed.copies.old_logs == OldLogs { first: 1, end: planned.slots.size }
  }

  claim if succeeds and shares_writer {
    last Plan.make returned planned and (turn.waiting is not none or not planned.needs_signal)
  }

  // It says "rotated" only once it has completed a shift that leaves the old log as copy 1.
  claim before Report.say_rotated(_) {
    last Plan.make returned planned
      and is_complete(planned)
      and planned.shift is some(done)
      and done.files.first() is some(old_log)
      and planned.slots.get(1) == some(some(old_log))
  }

  // A signal that fails is reported.
  claim if succeeds and (Writer.ask_to_reopen failed _ or Writer.confirm_stopped failed _) {
    not turn.report.problems.is_empty()
  }

  var saved = journal.load()
  (status, plan) = Plan.decide(log, files, saved, Clock.now())
  turn.is_missing = status is :missing

  if plan.shift is none {
    report_late_copies(files, plan, saved, edit turn.report)
  } else {
    turn.report.say(plan.explain(status, files))
    {
      // If no fresh log can be made, it's better to find that out before anything moves.
      if saved.shift is none { drafts.draft_fresh(files, journal.folder, 0) }

      // A recovery saves and syncs too, since what a killed run wrote last may not be durable yet.
      journal.save(gz_copies.noted_in(Record { ..saved, shift: plan.shift }, files))
    } catch e {
      if saved.shift is none { report_late_copies(files, plan, saved, edit turn.report) }
      fail e
    }

    saved.shift = plan.shift
    files.folder.sync()

    for step in plan.steps { moves.perform(files, step) }
    if plan.needs_fresh_log() { moves.install_fresh(files, journal.folder) }
    if plan.rotates_log() { turn.report.say_rotated() }
  }

  turn.is_past_rotation = true

  // This comes before anything else can fail, since the writer has to reopen its log regardless.
  need = Need { has_shifted: plan.shift is not none, is_overdue: saved.owes_signal }
  old_logs = OldLogs { first: 1, end: plan.slots.size }
  if shares_writer and plan.needs_signal {
    turn.waiting = Waiting {
      path: log.path,
      copies: Copies { folder: log.folder, name: log.name, gz: files.gz, old_logs },
      need,
    }
  }

  // The shift stays in the journal until the signal is tried or owed, so a kill can't lose it.
  owes_signal = plan.needs_signal
    and log.writer is some(process)
    and (shares_writer or not signal(process, files, old_logs, need, edit turn.report))
  started = current_start(files, saved)
  reach = max(saved.reach, plan.highest_number())
  record = gz_copies.noted_in(Record { ..saved, shift: none, owes_signal, started, reach }, files)
  if record != saved { journal.save(record) }
  if edit turn.waiting is some(waiting) { waiting.record = record }
  deletion.delete_surplus(files, plan.surplus, edit turn.report)
}

// Deletes the copies that are surplus as the files stand, which takes no space. It looks at the
// journal and the files afresh, since a change that failed may still have been made.
fn make_room(log: Policy, files: LogFiles, journal: Journal, edit report: Report) {
  // Nothing is deleted during an unfinished shift.
  claim before deletion.delete_if_closed(_, _) {
    last Journal.load returned loaded
      and last Plan.make(_, _, record, _) returned planned
      and record == loaded
      and planned.shift == loaded.shift
      and planned.steps.is_empty()
      and (loaded.shift is none or not lacks_log(planned))
  }

  // The newer copies are on the disk now, so a rotation that never happened can't cost one.
  claim before deletion.delete_if_closed(_, extra) {
    last LogFiles.survey returned found
      and expiry.are_distinct(found)
      and extra.is_surplus_in(found, log.copies)
  }

  // The journal keeps its shift and any signal that's owed.
  claim before Journal.save(_, record) {
    last Journal.load returned loaded
      and record == gz_copies.noted_in(Record { ..loaded, reach: record.reach }, files)
  }

  saved = journal.load()
  plan = Plan.make(log, files, saved, saved.shift)
  if not plan.steps.is_empty() or plan.needs_fresh_log() { return }
  deletion.delete_surplus(files, plan.surplus, edit report)

  // A copy that was kept may now be beyond a gap, and there may be room to record that.
  reach = max(saved.reach, plan.highest_number())
  record = gz_copies.noted_in(Record { ..saved, reach }, files)
  if record != saved {
    journal.save(record) catch io.Error { reason: :full, .. } {}
  }
}

spec fn is_in_journal(plan: Plan) -> Bool {
  plan.shift is not none and last Journal.save(_, latest) returned _ and latest.shift == plan.shift
}

spec fn has_taken_all_steps(plan: Plan) -> Bool {
  moves.perform.calls.size == plan.steps.size and moves.perform never failed
}

// Whether every step has succeeded, and so has the fresh log if the shift freed the log's number.
spec fn is_complete(plan: Plan) -> Bool {
  plan.shift is none
    or (has_taken_all_steps(plan) and (not lacks_log(plan) or moves.install_fresh returned _))
}

spec fn lacks_log(plan: Plan) -> Bool {
  plan.slots.size > 1 and plan.slots[0] is none and plan.slots[1] is not none
}

// A signal that was already owed has to be sent. A new one needn't be, if every copy is closed.
spec fn is_signal_settled(plan: Plan, loaded: Record) -> Bool {
  Writer.ask_to_reopen returned :sent(_)
    or (not loaded.owes_signal
      and (plan.shift is none or were_found_closed(OldLogs { first: 1, end: plan.slots.size })))
}

// How long a writer may take to move to the fresh log.
const minutes_to_reopen = 5

// A writer that ignores its signal leaves the log empty, and so never due, while its copy grows.
fn report_late_copies(files: LogFiles, plan: Plan, record: Record, edit report: Report) {
  started = current_start(files, record) else return
  for number in 1..plan.slots.size {
    name = files.name_at(number)
    modified = files.folder.stat(name)?.modified else continue
    if modified.moment() > started.at + 1m * minutes_to_reopen
        and files.writers(number) is :somebody {
      report.complain(
        "{name} is still open for writing, and was written to over {minutes_to_reopen} minutes "
          + "after {files.name} was started"
      )
    }
  }
}

// Signals a writer that no other log shares, and returns whether that met the need.
fn signal(
  writer: Writer,
  files: LogFiles,
  old_logs: OldLogs,
  need: Need,
  edit report: Report,
) -> Bool {
  {
    outcome = writer.ask_to_reopen(:own(files, old_logs))
    if outcome is :withheld(fault) { writer.confirm_stopped(files, old_logs, fault) }
    need.conclude(writer, outcome, is_first: true, edit report)
  } catch e {
    report.complain(failures.reason(() => fail e))
    false
  }
}

fn current_start(files: LogFiles, record: Record) -> Started? {
  log = try files.find(0)
  record.start_of(log.id, Clock.now())
}
