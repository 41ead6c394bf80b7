// What one run leaves for the next. It's kept in a private folder beside the log, .NAME.rotate.
//
// That folder is also the log's lock. Anyone who can read a folder can lock it, so locking the
// log's own folder would let any user stop rotation.
import file_details
import io
import json { Json }
import unix
import ./shift { FileId, Shift }

pub data Record {
  // The rotation that's under way. It's saved before the first rename, and not between renames,
  // because the files' inodes show how far it got.
  shift: Shift? = none,
  // The shift is complete, but the writer couldn't be signaled, so each run tries again.
  owes_signal: Bool = false,
  // When the current log was started, since not every disk keeps a file's creation time.
  started: Started? = none,
  // The highest number that a copy has had. A copy that's held open can outlive those before it,
  // and this is how it's found beyond the gap.
  reach: Size = 0,
  // The log has been run with `compress_from`, so its .gz files are copies from now on.
  counts_gz: Bool = false,
  // The compression that's under way. It's saved before the .gz gets its name.
  compression: Compression? = none,
}

// The log's age counts from `at`. While the clock is before the log's start, that's a restart, and
// `original` keeps the start itself.
pub data Started { file: FileId, at: Moment, original: Moment? = none }

// The .gz that's replacing a plain copy. It's told from a stranger's by its identity and size.
pub data Compression { number: Size, gz: FileId, gz_size: Int }

pub Record is Json { is_saved = true }
pub Compression is Json { removed = ["plain", "contents"] }

// Returns when this log's age counts from. That's never in the future, or a clock that was once set
// far ahead would put off rotation for as long.
pub fn Record.start_of(self, log: FileId, now: Moment) -> Started {
  claim result.at <= now

  // Whatever clock an earlier run saw, a log is no older than its file.
  claim if log.born is some(nanos) { now < moment_of(nanos) or result.at >= moment_of(nanos) }

  // Once the clock has caught up with the start, that's what counts, and any restart is forgotten.
  claim if @original_start(log) is some(start) and start <= now {
    result == Started { file: log, at: start }
  }

  // Saving the result never changes that start, whatever the clock says.
  claim Record { started: result }.original_start(log) == (@original_start(log) else now)

  original = @original_start(log) else now
  if original <= now { return Started { file: log, at: original } }
  restart = if @started is some(saved) and saved.file == log { min(saved.at, now) } else { now }
  Started { file: log, at: restart, original }
}

// When the log was created, or if the disk doesn't say, when a run first saw it.
fn Record.original_start(self, log: FileId) -> Moment? {
  if log.born is some(nanos) { return moment_of(nanos) }
  saved = try @started
  if saved.file == log { saved.original else saved.at } else { none }
}

fn moment_of(nanos: Int) -> Moment { Moment.epoch() + 1us * (nanos / 1000) }

pub program_only type Journal { pub readonly folder: io.Folder, lock: io.Lock }

// The journal can't be locked or relied on, so its log is left alone.
pub data Unusable { reason: Text }

const record_name = "journal.json"
const max_lock_wait = 10s

// Waits a while for any other run at work on this log, and keeps others out until it's dropped.
pub fn Journal.open_to_edit(log_folder: io.Folder, log_name: Str) -> Journal {
  log_folder.make_folders(folder_name(log_name), mode: 0o700)
  open_locked(log_folder, log_name, shared: false)
}

// Like `open_to_edit`, but it lets other readers in, and returns none if no run has made a journal.
pub fn Journal.open_to_read(log_folder: io.Folder, log_name: Str) -> Journal? {
  if not Journal.exists(log_folder, log_name) { return none }
  open_locked(log_folder, log_name, shared: true)
}

fn open_locked(log_folder: io.Folder, log_name: Str, shared: Bool) -> Journal {
  folder = open_own_folder(log_folder, log_name)
  lock = folder.lock(max_lock_wait, shared) catch io.Error { reason: :busy, .. } {
    fail Unusable { reason: "it's busy: {folder.name} is still locked after {max_lock_wait}" }
  }

  Journal { folder, lock }
}

pub fn Journal.exists(log_folder: io.Folder, log_name: Str) -> Bool {
  log_folder.exists(folder_name(log_name))
}

pub fn Journal.load(self) -> Record { read_record(@folder) }

// Reads the journal without waiting for its lock, so a run may be about to change it.
pub fn peek(log_folder: io.Folder, log_name: Str) -> Record {
  if Journal.exists(log_folder, log_name) {
    read_record(open_own_folder(log_folder, log_name))
  } else {
    Record {}
  }
}

fn read_record(folder: io.Folder) -> Record {
  saved = folder.read(record_name) catch io.Error { reason: :missing, .. } { return Record {} }
  json.decode_saved<Record>(saved) catch e {
    fail Unusable { reason: "{folder.name_of(record_name)} is damaged: {e}" }
  }
}

pub fn Journal.save(self, record: Record) {
  claim never uses files except [io.Folder.save]
  claim before io.Folder.save(_, name, contents, _, durable) {
    name == record_name and contents == json.encode(record).bytes and durable
  }

  claim if succeeds { io.Folder.save returned _ }

  @folder.save(record_name, json.encode(record))
}

fn folder_name(log_name: Str) -> Text { ".{log_name}.rotate" }

// A service that can write in its log's folder could plant a journal there for root to follow.
fn open_own_folder(log_folder: io.Folder, log_name: Str) -> io.Folder {
  folder = log_folder.subfolder(folder_name(log_name))
  if file_details.metadata_of(folder).user != Process.user() {
    fail Unusable { reason: "{folder.name} belongs to another user" }
  }

  folder
}
