// Explains what a run would do.
import io
import ./journal { Record }
import ./log_files { LogFiles }
import ./plan { Plan }
import ./policy { Policy }

// Adds the explanation for one log to `lines`.
pub fn preview(log: Policy, edit lines: List<Text>) {
  claim never uses files except [files.read]

  files = LogFiles.new(io.Folder.open_to_read(log.folder), log.name)
  lines.push(Plan.make(log, files, Record {}, Clock.now()).explain(files))
}
