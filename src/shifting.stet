// Carries out a plan's shift, in an order that lets the next run complete it if this one dies.
import ./drafts
import ./gz_copies
import ./journal { Journal, Record }
import ./late_copies
import ./log_files { LogFiles }
import ./moves
import ./plan { Plan }
import ./report { Report }

// Moves the files and makes a fresh log. The shift is still in the journal afterward.
pub fn run(files: LogFiles, journal: Journal, saved: Record, plan: Plan, edit report: Report) {
  proved require plan.shift is not none

  // The steps that are taken are the plan's, in order, and its shift is in the journal meanwhile.
  claim before moves.perform(_, step) {
    is_in_journal(plan)
      and moves.perform never failed
      and plan.steps.get(moves.perform.calls.size) == step
  }

  claim before moves.install_fresh(_, _) { is_in_journal(plan) and has_taken_all_steps(plan) }
  claim if succeeds { is_complete(plan) }

  // The journal keeps any signal that's owed, and the next run will take the same files for copies.
  claim before Journal.save(_, record) {
    record.shift == plan.shift
      and record.owes_signal == saved.owes_signal
      and (record.counts_gz or not files.gz.counts())
  }

  // It says "rotated" only once it has completed a shift that leaves the old log as copy 1.
  claim before Report.say_rotated(_) {
    is_complete(plan)
      and plan.shift is some(done)
      and done.files.first() is some(old_log)
      and plan.slots.get(1) == some(some(old_log))
  }

  is_new = saved.shift is none
  {
    // If no fresh log can be made, it's better to find that out before anything moves.
    if is_new { drafts.draft_fresh(files, journal.folder, 0) }

    // A recovery saves and syncs too, since what a killed run wrote last may not be durable yet.
    journal.save(gz_copies.noted_in(Record { ..saved, shift: plan.shift }, files))
  } catch e {
    if is_new { late_copies.check(files, plan, saved, edit report) }
    fail e
  }

  files.folder.sync()
  for step in plan.steps { moves.perform(files, step) }
  if plan.needs_fresh_log() { moves.install_fresh(files, journal.folder) }
  if plan.rotates_log() { report.say_rotated() }
}

spec fn is_in_journal(plan: Plan) -> Bool {
  last Journal.save(_, latest) returned _ and latest.shift == plan.shift
}

spec fn has_taken_all_steps(plan: Plan) -> Bool {
  moves.perform.calls.size == plan.steps.size and moves.perform never failed
}

// Whether every step has succeeded, and so has the fresh log if the shift freed the log's number.
spec fn is_complete(plan: Plan) -> Bool {
  has_taken_all_steps(plan) and (not lacks_log(plan) or moves.install_fresh returned _)
}

pub spec fn lacks_log(plan: Plan) -> Bool {
  plan.slots.size > 1 and plan.slots[0] is none and plan.slots[1] is not none
}
