// Carries out the plan for one log.
import io
import ./journal { Journal }
import ./log_files { LogFiles }
import ./plan { Plan }
import ./policy { Policy }

// Rotates the log if it's due, or completes its last rotation. It adds what it did to `lines`.
pub fn run(log: Policy, edit lines: List<Text>) {
  files = LogFiles.new(io.Folder.open_to_edit(log.folder), log.name)
  journal = Journal.open_to_edit(files)
  var record = journal.load()
  plan = Plan.make(log, files, record, Clock.now())
  if plan.shift is none { return }
  lines.push(plan.explain(files))

  // If no fresh log can be made, it's better to find that out before anything moves.
  if record.shift is none { files.draft_fresh(journal.folder, 0) }

  // A recovery saves and syncs too, since what a killed run wrote last may not be durable yet.
  record.shift = plan.shift
  journal.save(record)
  files.folder.sync()

  for step in plan.steps { files.perform(step) }
  if plan.needs_fresh_log() { files.install_fresh(journal.folder) }
  lines.push("rotated")

  record.shift = none
  journal.save(record)
}
