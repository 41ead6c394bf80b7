// Replaces a log's plain copies with compressed ones.
//
// A .gz is written in the journal's folder, recorded in the journal, and then moved beside its
// plain copy, which goes last. Until then the plain one is the copy, so a compression that stops
// early is simply undone. That takes no space, and keeps any line that has been added since. But if
// the plain copy has lost lines meanwhile, both stay.
import file_details
import gzip
import io
import system
import unix
import ./drafts { Draft, create_draft, discard_draft }
import ./failures
import ./gz_copies
import ./journal { Compression, Journal, Record }
import ./log_files { BothForms, LogFiles, Writers }
import ./plan { Plan }
import ./policy { Policy }
import ./report { Report }
import ./wildcards

// Compresses the copies that this log's policy asks for, while it holds that log's lock.
pub fn run(log: Policy) -> Report {
  // Only the copies that the policy asks for are compressed, and never during a shift, which knows
  // each file by its inode.
  claim before compress(_, _, number) {
    log.compress_from is some(first)
      and number >= first
      and last Plan.make(_, _, record, _) returned planned
      and record.shift is none
      and planned.shift is none
      and Journal.load returned record
  }

  var report = Report.new()
  compress_copies(log, edit report) catch e { report.complain(failures.reason(() => fail e)) }
  wildcards.check(log, is_missing: false, edit report)
  report
}

fn compress_copies(log: Policy, edit report: Report) {
  folder = io.Folder.open_to_edit(log.folder)
  journal = Journal.open_to_edit(folder, log.name)

  // Another run may have come, and even died, since this one rotated the log.
  recover(folder, log.name, journal)
  saved = journal.load()
  if saved.shift is not none { return }
  files = gz_copies.files_of(log, folder, saved)
  plan = Plan.make(log, files, saved, shift: none)

  for number in plan.numbers_to_compress(log) {
    if files.form_at(number) is :plain { compress_and_report(files, journal, number, edit report) }
  }

  recover(folder, log.name, journal)
}

fn compress_and_report(files: LogFiles, journal: Journal, number: Size, edit report: Report) {
  proved require files.gz is :counted

  name = files.name_as(number, :plain)
  writers = {
    // The journal has room for one compression, so the last has to be over.
    clear_up_last(files, journal)
    compress(files, journal, number)
  } catch e {
    // The whole log is left alone from here on, as it will be by the next run.
    if e is BothForms(both) { fail both }
    return report.complain("can't compress {name}: {failures.reason(() => fail e)}")
  }

  left = "left {name} uncompressed"
  match writers {
    :nobody => report.say("compressed {name}")
    :somebody => report.say("{left}, since it's still being written")
    :unknown => report.complain("{left}, since the system can't say whether it's open")
  }
}

// Replaces a plain copy with its .gz if nobody is writing to it, and returns who is. However it
// ends, `clear_up_last` has to follow.
fn compress(files: LogFiles, journal: Journal, number: Size) -> Writers {
  proved require files.gz is :counted

  // A .gz gets its name only once it's whole and synced, and the journal can explain it.
  claim before io.Folder.rename_new(_, from, to, durable, _) {
    (from == Draft.compressed.name and to == files.name_as(number, :gz) and durable)
      and last write_draft returned written
      and written.number == number
      and last Journal.save(_, record) returned _
      and record.compression == written
      and record.counts_gz
  }

  // The plain copy goes only after that, and is compared with how it was before it was read.
  claim before remove_if_untouched(_, removed, compared) {
    removed == files.name_as(number, :plain)
      and io.Folder.rename_new returned _
      and last write_draft(_, _, _, _, before_reading) returned _
      and compared == before_reading
  }

  // It never removes both forms.
  claim before undo(_, _) {
    last remove_if_untouched returned found and found is not :nobody
  }

  claim before Journal.save(_, record) {
    last Journal.load returned loaded
      and record == Record { ..loaded, counts_gz: true, compression: record.compression }
  }

  name = files.name_as(number, :plain)
  plain = files.folder.open(name)
  original = file_details.metadata_of(plain)
  var writers = files.writers_of(name)
  if writers is not :nobody { return writers }

  compression = write_draft(files, journal.folder, number, plain, original) catch io.Error(error) {
    // That's how a read fails if the file has become shorter.
    if error.reason is :busy and writers_since(files, name, original) is :somebody {
      return :somebody
    }

    fail error
  }

  writers = writers_since(files, name, original)
  if writers is not :nobody { return writers }

  journal.save(gz_copies.noted_in(Record { ..journal.load(), compression }, files))
  journal.folder.rename_new(Draft.compressed.name, files.name_as(number, :gz), into: files.folder)

  // Those syncs took time, so this looks once more.
  writers = remove_if_untouched(files, name, original)
  if writers is :nobody { return writers }
  if unpack_and_compare(files, compression) is :redundant { undo(files, compression) }
  if files.form_at(number) is :gz { files.check_has_no_plain(number) }
  writers
}

fn write_draft(
  files: LogFiles,
  drafts: io.Folder,
  number: Size,
  plain: io.File,
  original: unix.Metadata,
) -> Compression {
  claim never uses files except [
    files.read,
    create_draft,
    io.File.add,
    file_details.set_metadata,
    io.File.sync,
  ]
  claim before io.File.add(_, _) { io.File.sync never called }
  claim if succeeds { io.File.sync returned _ and result.number == number }

  draft = create_draft(files, drafts, :compressed, files.name_as(number, :plain))
  gzip.Compressor.new(:gzip)
    .compress_to(bytes => draft.add(bytes), pack => plain.read_with(chunk => pack(chunk)))
  file_details.set_metadata(draft, modified: original.modified)
  draft.sync()
  packed = log_files.identify(draft, :gz)
  Compression { number, gz: packed.id, gz_size: packed.size }
}

// Like `writers_of`, but it also counts anybody who has changed the file and closed it again.
fn writers_since(files: LogFiles, name: Str, original: unix.Metadata) -> Writers {
  writers = files.writers_of(name)
  if is_unchanged(original, details_of(files, name)) { writers } else { :somebody }
}

fn details_of(files: LogFiles, name: Str) -> unix.Metadata {
  file_details.metadata_in(files.folder, name) else fail files.folder.error(name, :missing)
}

// A writer can put `modified` back, but not `changed`.
fn is_unchanged(a: unix.Metadata, b: unix.Metadata) -> Bool {
  a.is_same_file(b) and (a.size, a.modified, a.changed) == (b.size, b.modified, b.changed)
}

fn remove_if_untouched(files: LogFiles, name: Str, original: unix.Metadata) -> Writers {
  claim never uses files except [files.read, io.Folder.remove]

  // Nobody has it open for writing, and it's still the same file, with the same size and times.
  claim before io.Folder.remove(_, removed, _) {
    removed == name
      and last io.Folder.is_open_for_writing(_, name) returned some(false)
      and last file_details.metadata_in(_, name) returned some(now)
      and (now.inode, now.size) == (original.inode, original.size)
      and (now.modified, now.changed) == (original.modified, original.changed)
  }

  claim if succeeds { (result is :nobody) == (io.Folder.remove called) }

  writers = writers_since(files, name, original)
  if writers is :nobody { files.folder.remove(name) }
  writers
}

// Removes what an interrupted compression left. On a full disk the journal may go on listing it,
// which does no harm once the copy has one form.
pub fn recover(folder: io.Folder, log_name: Str, journal: Journal) {
  // Only a log whose .gz files count can have had a compression.
  files = LogFiles.new(folder, log_name, :counted)
  clear_up_last(files, journal) catch io.Error { reason: :full, .. } {}
}

// Undoes the last compression if it didn't finish, and takes it out of the journal.
fn clear_up_last(files: LogFiles, journal: Journal) {
  // A .gz is given up only if the journal lists it.
  claim before undo(_, undone) {
    last Journal.load returned loaded and loaded.compression == undone
  }

  // The journal forgets a compression only once there's nothing to undo, and forgets no more.
  claim before Journal.save(_, record) {
    last Journal.load returned loaded
      and record == Record { ..loaded, compression: none }
      and (loaded.compression is none
        or unpack_and_compare returned :absent
        or unpack_and_compare returned :needed
        or undo returned _)
      and io.Folder.sync returned _
  }

  saved = journal.load()
  if saved.compression is none and not journal.folder.exists(Draft.compressed.name) { return }
  discard_draft(journal.folder, :compressed)
  if saved.compression is some(compression)
      and unpack_and_compare(files, compression) is :redundant {
    undo(files, compression)
  }

  // What a killed run removed last could otherwise come back, with no record to explain it.
  files.folder.sync()

  // With nothing to change, this still clears away a save that was cut short.
  journal.save(Record { ..saved, compression: none })
}

// What has become of the .gz that a compression made.
pub type GzState =
  | absent     // It isn't in the log's folder, though another file may have its name.
  | redundant  // Its plain copy still has all its lines.
  | needed     // Its plain copy has gone, or has lost lines.

// Unpacks the whole .gz if both forms exist, so this can take a while.
pub fn unpack_and_compare(files: LogFiles, compression: Compression) -> GzState {
  claim if succeeds and result is :redundant {
    LogFiles.find_as(_, compression.number, :plain) returned some(_)
      and last plain_begins_with_gz(_, compression.number) returned true
  }

  if not has_gz(files, compression) { return :absent }
  name = files.name_as(compression.number, :plain)

  // A change meanwhile may be to a part that has been compared, so it calls for a second look. That
  // one lets the copy grow, since a writer may never stop adding lines.
  for is_second_look in [false, true] {
    if files.find_as(compression.number, :plain) is none { return :needed }
    before = details_of(files, name)
    if not plain_begins_with_gz(files, compression.number) { return :needed }
    now = details_of(files, name)
    has_grown = now.is_same_file(before) and now.size > before.size
    if is_unchanged(before, now) or (is_second_look and has_grown) { return :redundant }
  }

  fail files.folder.error(name, :changed)
}

// Compares the bytes themselves, since a file can be rewritten with the same inode and size.
fn plain_begins_with_gz(files: LogFiles, number: Size) -> Bool {
  plain = files.folder.open(files.name_as(number, :plain))
  packed = files.folder.open(files.name_as(number, :gz))
  var unpacker = gzip.Decompressor.new(:gzip, system.no_limit), packed_at: Size = 0, plain_at = 0
  loop {
    next = unpacker.next(() => packed.next_at(edit packed_at)) catch gzip.Error(_) { return false }
    chunk = next else return true
    if plain.read_exact(plain_at, chunk.size) != chunk { return false }
    plain_at += chunk.size
  }
}

fn has_gz(files: LogFiles, compression: Compression) -> Bool {
  files.find_as(compression.number, :gz) is some(found)
    and (found.id, found.size) == (compression.gz, compression.gz_size)
}

// Removes the .gz that this compression made, and never anybody else's.
fn undo(files: LogFiles, compression: Compression) {
  claim never uses files except [files.read, io.Folder.remove]
  claim before io.Folder.remove(_, name, _) {
    name == files.name_as(compression.number, :gz)
      and last LogFiles.find_as(_, compression.number, :gz) returned some(found)
      and found.id == compression.gz
  }

  if has_gz(files, compression) { files.folder.remove(files.name_as(compression.number, :gz)) }
}
