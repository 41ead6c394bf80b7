// Carries out the plan for one log.
import io
import ./journal { Journal, Record, Started }
import ./log_files { LogFiles }
import ./plan { Plan }
import ./policy { Policy }

// Rotates the log if it's due, or completes its last rotation. It adds what it did to `lines`.
pub fn run(log: Policy, edit lines: List<Text>) {
  files = LogFiles.new(io.Folder.open_to_edit(log.folder), log.name)
  journal = Journal.open_to_edit(files)
  var saved = journal.load()
  plan = Plan.make(log, files, saved, Clock.now())

  if plan.shift is not none {
    lines.push(plan.explain(files))

    // If no fresh log can be made, it's better to find that out before anything moves.
    if saved.shift is none { files.draft_fresh(journal.folder, 0) }

    // A recovery saves and syncs too, since what a killed run wrote last may not be durable yet.
    saved.shift = plan.shift
    journal.save(saved)
    files.folder.sync()

    for step in plan.steps { files.perform(step) }
    if plan.needs_fresh_log() { files.install_fresh(journal.folder) }
    lines.push("rotated")
  }

  record = Record { shift: none, started: current_start(files, saved) }
  if record != saved { journal.save(record) }
}

fn current_start(files: LogFiles, record: Record) -> Started? {
  log = try files.find(0)
  Started { file: log.id, at: record.start_of(log.id, Clock.now()) }
}
