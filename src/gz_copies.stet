// Decides whether a log's .gz files are copies, and what its journal remembers of that.
import io
import ./journal { Record }
import ./log_files { LogFiles }
import ./policy { Policy }

// Returns this log's files, among which a .gz counts once the log has been run with
// `compress_from`.
pub fn files_of(log: Policy, folder: io.Folder, record: Record) -> LogFiles {
  from log, folder

  claim if record.counts_gz or record.shift is none or log.compress_from is none {
    succeeds and (result.gz is :counted) == (record.counts_gz or log.compress_from is not none)
  }

  with_gz = LogFiles.new(folder, log.name, :counted)
  if record.counts_gz { return with_gz }
  if log.compress_from is none { return LogFiles.new(folder, log.name, :ignored) }

  // A shift that began by ignoring them could never be completed if one had a number that it needs.
  begun = record.shift else return with_gz
  for number in 1..=begun.files.size {
    if with_gz.form_at(number) is :gz {
      return LogFiles.new(folder, log.name, :ignored_during_shift)
    }
  }

  with_gz
}

// Returns this record as it should be saved, so that later runs count the same files or more.
pub fn noted_in(record: Record, files: LogFiles) -> Record {
  claim result == Record { ..record, counts_gz: result.counts_gz }
  claim if record.shift is not none or files.gz is not :ignored_during_shift {
    result.counts_gz == (record.counts_gz or files.gz.counts())
  } else {
    result.counts_gz
  }

  counts_gz = match files.gz {
    :ignored => false
    :ignored_during_shift => record.shift is none
    :counted | :counted_except(_) => true
  }

  Record { ..record, counts_gz: record.counts_gz or counts_gz }
}
