// A writer that ignores its signal leaves the log empty, and so never due, while its copy grows.
import ./journal { Record }
import ./log_files { LogFiles }
import ./plan { Plan }
import ./report { Report }

// How long a writer may take to move to the fresh log.
const minutes_to_reopen = 5

// Adds an error for each copy that's still being written after that time.
pub fn check(files: LogFiles, plan: Plan, record: Record, edit report: Report) {
  log = files.find(0) else return
  started = record.start_of(log.id, Clock.now())
  for number in 1..plan.slots.size {
    name = files.name_at(number)
    modified = files.folder.stat(name)?.modified else continue
    if modified.moment() > started.at + 1m * minutes_to_reopen
        and files.writers(number) is :somebody {
      report.complain(
        "{name} is still open for writing, and was written to over {minutes_to_reopen} minutes "
          + "after {files.name} was started"
      )
    }
  }
}
