// Explains what a run would do.
import io
import ./due
import ./log_files { LogFiles }
import ./policy { Policy }

// Adds the explanation for one log to `lines`.
pub fn preview(log: Policy, edit lines: List<Text>) {
  claim never uses files except [files.read]

  files = LogFiles.new(io.Folder.open_to_read(log.folder), log.name)
  found = files.find(0) else return lines.push("not due: it doesn't exist")
  now = Clock.now()
  started = if found.id.born is some(nanos) { Moment.epoch() + 1us * (nanos / 1000) } else { now }
  lines.push(due.Reading { size: found.size, age: now - started, limits: log.limits }.explain())
}
