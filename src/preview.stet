// Explains what a run would do.
import io
import unix
import ./compression
import ./expiry { Surplus }
import ./failures
import ./gz_copies
import ./journal { Journal, Record }
import ./log_files { LogFiles }
import ./plan { Plan, Status }
import ./policy { Policy }
import ./report { Report }
import ./shift { FileId }
import ./wildcards
import ./writer { OldLogs, Recipient, Sightings, Writer, WriterId }

// What a run would do with one log. The line about its signal can't be worded until the other logs
// that share its writer have been examined too.
pub type Forecast {
  is_missing: Bool = false,
  before_signal: Report = Report.new(),
  signal: Signal? = none,
  after_signal: Report = Report.new(),
}

// What would become of a log's signal, if it shared its writer with no other.
type Signal = reaches(Recipient) | finds_no_writer | goes_wrong(reason: Text)

pub fn forecast(log: Policy, edit seen: Sightings) -> Forecast {
  claim never uses files except [files.read, io.Folder.lock]
  claim never uses ProcessControl
  claim before io.Folder.lock(_, _, is_shared) { is_shared }

  var found = examine(log, edit seen) catch e {
    Forecast { before_signal: Report.of_problem(failures.reason(() => fail e)) }
  }

  wildcards.check(log, found.is_missing, edit found.after_signal)
  found
}

fn examine(log: Policy, edit seen: Sightings) -> Forecast {
  folder = io.Folder.open_to_read(log.folder)
  loop {
    if Journal.open_to_read(folder, log.name) is some(journal) {
      return describe(log, folder, journal.load(), edit seen)
    }

    // There's nothing to lock before a log's first run, so look again if that began meanwhile.
    found = describe(log, folder, Record {}, edit seen) catch e {
      if Journal.exists(folder, log.name) { continue }
      fail e
    }

    if not Journal.exists(folder, log.name) { return found }
  }
}

// Returns a report for each of these logs. A signal that one of them would get sent serves all that
// share its writer, even an earlier log whose own copies wouldn't clear a doubtful pid file.
pub fn reports(logs: [Policy], forecasts: [Forecast]) -> List<Report> {
  var recipients = Map<WriterId, Recipient>()
  for at, log in logs {
    if log.writer is some(writer) and forecasts[at].signal is some(:reaches(process)) {
      recipients[writer.id()] = process
    }
  }

  var finished = List<Report>(), announced = Set<WriterId>()
  for at, found in forecasts {
    var report = copy found.before_signal
    if logs[at].writer is some(writer) and found.signal is some(alone) {
      signal: Signal = if recipients.get(writer.id()) is some(to) { :reaches(to) } else { alone }
      report.say(signal.describe(writer, is_first: not announced.has(writer.id())))
      announced.add(writer.id())
    }

    report.append(found.after_signal)
    finished.push(report)
  }

  finished
}

fn Signal.describe(self, writer: Writer, is_first: Bool) -> Text {
  match self {
    :reaches(process) => {
      verb = if is_first { "send" } else { "share the" }
      "would {verb} {writer.signal_name()} to process {process.pid}"
    }
    :finds_no_writer => "would send no signal, since the writer isn't running"
    :goes_wrong(reason) => "would fail to signal the writer: {reason}"
  }
}

fn describe(log: Policy, folder: io.Folder, record: Record, edit seen: Sightings) -> Forecast {
  files = files_once_recovered(log, folder, record)
  (status, plan) = Plan.decide(log, files, record, Clock.now())
  Forecast {
    is_missing: status is :missing,
    before_signal: describe_rotation(files, status, plan),
    signal: foresee_signal(log, files, plan, edit seen),
    after_signal: describe_old_copies(log, files, plan),
  }
}

// Returns the files as a run would find them, once it had undone any interrupted compression.
fn files_once_recovered(log: Policy, folder: io.Folder, record: Record) -> LogFiles {
  from log, folder

  files = gz_copies.files_of(log, folder, record)
  last = record.compression else return files
  is_leftover = compression.unpack_and_compare(files, last) is :redundant
  if not is_leftover or not files.gz.counts() { return files }
  LogFiles.new(folder, log.name, :counted_except(last.number))
}

fn describe_rotation(files: LogFiles, status: Status, plan: Plan) -> Report {
  var report = Report.new()
  report.say(plan.explain(status, files))

  // A writer that ignores its signal leaves the log empty, and so never due, while the copy grows.
  if plan.shift is none {
    for number in 1..plan.slots.size {
      if files.writers(number) is :somebody {
        report.say("{files.name_at(number)} is still open for writing")
      }
    }
  }

  for step in plan.steps {
    (:move(number) | :unlink(number)) = step
    report.say("would move {files.name_at(number)} to {files.next_name(number)}")
  }

  if plan.needs_fresh_log() { report.say("would create a fresh {files.name}") }
  report
}

// Returns none if the log would need no signal.
fn foresee_signal(log: Policy, files: LogFiles, plan: Plan, edit seen: Sightings) -> Signal? {
  if not plan.needs_signal { return none }
  writer = try log.writer
  first = if plan.steps.last() == :move(0) { 0 } else { 1 }
  found = writer.foresee(files, OldLogs { first, end: plan.slots.size }, edit seen) catch e {
    return :goes_wrong(failures.reason(() => fail e))
  }

  if found is some(process) { :reaches(process) } else { :finds_no_writer }
}

fn describe_old_copies(log: Policy, files: LogFiles, plan: Plan) -> Report {
  var report = Report.new()
  for extra in reverse plan.surplus { report.say(describe_deletion(files, extra)) }
  if files.gz.counts() {
    for number in plan.numbers_to_compress(log) {
      if describe_compression(files, plan, number) is some(line) { report.say(line) }
    }
  }

  report
}

fn describe_deletion(files: LogFiles, extra: Surplus) -> Text {
  current = current_number(files, extra.number, extra.file)
  name = files.name_as(extra.number, files.form_at(current))
  match files.writers(current) {
    :nobody => "would delete {name}"
    :somebody => "would keep {name} while it's open for writing"
    :unknown => "would keep {name}, since the system can't say whether it's open"
  }
}

// Returns none if the copy is compressed already.
fn describe_compression(files: LogFiles, plan: Plan, number: Size) -> Text? {
  current = current_number(files, number, plan.slots[number])
  if files.form_at(current) is :gz { return none }
  name = files.name_as(number, :plain)
  match files.writers(current) {
    :nobody => "would compress {name}"
    :somebody => "would leave {name} uncompressed while it's open for writing"
    :unknown => "would leave {name} uncompressed, since the system can't say whether it's open"
  }
}

// Returns the number that this file has now, given the one that it will have after the shift.
fn current_number(files: LogFiles, number: Int, file: FileId?) -> Int {
  if files.find(number)?.id == file { number } else { number - 1 }
}
