// Explains what a run would do.
import io
import unix
import ./compression
import ./expiry { Surplus }
import ./failures
import ./journal { Journal, Record }
import ./log_files { LogFiles }
import ./plan { Plan, counts_gz }
import ./policy { Policy }
import ./report { Report }
import ./shift { FileId }
import ./writer { OldLogs, Recipient, Sightings, Writer, WriterId }

// Which of a report's lines is about the signal, and the process that would get it.
pub data SignalLine { at: Size, process: Recipient? }

// Returns the explanation for one log, as if it shared its writer with no other.
pub fn preview(log: Policy, edit seen: Sightings) -> Report {
  claim never uses files except [files.read, io.Folder.lock]
  claim never uses ProcessControl
  claim before io.Folder.lock(_, _, is_shared) { is_shared }

  var files = LogFiles.new(io.Folder.open_to_read(log.folder), log.name)
  loop {
    if Journal.open_to_read(files) is some(journal) {
      return describe(log, edit files, journal.load(), edit seen)
    }

    // There's nothing to lock before a log's first run, so look again if that began meanwhile.
    lines = describe(log, edit files, Record {}, edit seen) catch e {
      if Journal.exists(files) { continue }
      fail e
    }

    if not Journal.exists(files) { return lines }
  }
}

// Rewords these logs' reports, since a signal that one of them would get sent serves all that share
// its writer. That includes an earlier log whose own copies wouldn't clear a doubtful pid file.
pub fn share_signals(logs: [Policy], edit reports: [Report]) {
  var recipients = Map<WriterId, Recipient>()
  for at, log in logs {
    if log.writer is some(writer) and reports[at].signal_line?.process is some(process) {
      recipients[writer.id()] = process
    }
  }

  var announced = Set<WriterId>()
  for at, edit report in reports {
    writer = logs[at].writer else continue
    process = recipients.get(writer.id()) else continue
    line = report.signal_line else continue
    verb = if announced.has(writer.id()) { "share the" } else { "send" }
    report.lines[line.at] = would_signal(verb, writer, process)
    announced.add(writer.id())
  }
}

fn describe(log: Policy, edit files: LogFiles, record: Record, edit seen: Sightings) -> Report {
  files.leftover_gz = none
  if record.compression is some(last) and compression.is_unfinished(files, last) {
    files.leftover_gz = last.number
  }

  files.counts_gz = counts_gz(log, files, record)
  plan = Plan.make(log, files, record, Clock.now())
  var lines: List<Text> = [plan.explain(files)]

  // A writer that ignores its signal leaves the log empty, and so never due, while the copy grows.
  if plan.shift is none {
    for number in 1..plan.slots.size {
      if files.writers(number) is :somebody {
        lines.push("{files.name_at(number)} is still open for writing")
      }
    }
  }

  for step in plan.steps {
    (:move(number) | :unlink(number)) = step
    lines.push("would move {files.name_at(number)} to {files.next_name(number)}")
  }

  if plan.needs_fresh_log() { lines.push("would create a fresh {files.name}") }
  var signal_line: SignalLine? = none
  if plan.needs_signal and log.writer is some(writer) {
    first = if plan.steps.last() == :move(0) { 0 } else { 1 }
    old_logs = OldLogs { first, end: plan.slots.size }
    (line, process) = describe_signal(writer, files, old_logs, edit seen)
    signal_line = SignalLine { at: lines.size, process }
    lines.push(line)
  }

  for extra in reverse plan.surplus { lines.push(describe_deletion(files, extra)) }
  if files.counts_gz {
    for number in plan.numbers_to_compress(log) {
      if describe_compression(files, plan, number) is some(line) { lines.push(line) }
    }
  }

  Report { lines, is_missing: plan.status is :missing, signal_line }
}

fn describe_signal(
  writer: Writer,
  files: LogFiles,
  old_logs: OldLogs,
  edit seen: Sightings,
) -> (Text, Recipient?) {
  found = writer.foresee(files, old_logs, edit seen) catch e {
    return ("would fail to signal the writer: {failures.reason(() => fail e)}", none)
  }

  process = found else return ("would send no signal, since the writer isn't running", none)
  (would_signal("send", writer, process), process)
}

fn would_signal(verb: Str, writer: Writer, process: Recipient) -> Text {
  "would {verb} {writer.signal_name()} to process {process.pid}"
}

fn describe_deletion(files: LogFiles, extra: Surplus) -> Text {
  current = current_number(files, extra.number, extra.file)
  name = files.name_as(extra.number, files.form_at(current))
  match files.writers(current) {
    :nobody => "would delete {name}"
    :somebody => "would keep {name} while it's open for writing"
    :unknown => "would keep {name}, since the system can't say whether it's open"
  }
}

// Returns none if the copy is compressed already.
fn describe_compression(files: LogFiles, plan: Plan, number: Size) -> Text? {
  current = current_number(files, number, plan.slots[number])
  if files.form_at(current) is :gz { return none }
  name = files.name_as(number, :plain)
  match files.writers(current) {
    :nobody => "would compress {name}"
    :somebody => "would leave {name} uncompressed while it's open for writing"
    :unknown => "would leave {name} uncompressed, since the system can't say whether it's open"
  }
}

// Returns the number that this file has now, given the one that it will have after the shift.
fn current_number(files: LogFiles, number: Int, file: FileId?) -> Int {
  if files.find(number)?.id == file { number } else { number - 1 }
}
