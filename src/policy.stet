// Reads the administrator's policy file.
import cli
import file_details
import io
import json { Json }
import settings
import time
import unix
import ./due
import ./journal
import ./writer { PidFile, Writer }

// What to do with one log. `path` is as the administrator wrote it, and names the log in messages.
pub data Policy {
  path: Text,
  folder: Path,
  name: Text,
  limits: due.Limits,
  copies: Size,
  compress_from: CopyNumber?,
  writer: Writer?,
}

pub type CopyNumber = Int where it >= 1, "must be 1 or more"

pub data Invalid { reason: Text }

data PolicyFile is Json { logs: List<Entry> }

data Entry {
  path: FilePath,
  size: SizeLimit?,
  age: AgeLimit?,
  copies: Size,
  compress_from: CopyNumber?,
  pid_file: FilePath?,
  signal: SignalName?,
}
  where size is not none or age is not none, "needs a size, an age or both",
    signal is none or pid_file is not none, "has a signal, so it needs a pid_file"

Entry is Json

type FilePath = Text where split_path(it).1 is not ("" | "." | ".."), "must end in a file's name"

data SizeLimit { bytes: Int }

SizeLimit is Shown, FromText {
  is_number = true
  misfit = "must be a size above 0, such as 500K or 10M"

  fn text(self) -> Text { "{@bytes}" }

  fn read(text: Str) -> SizeLimit? {
    bytes = try settings.SizeBase.binary.parse_size(text)
    if bytes > 0 { SizeLimit { bytes } } else { none }
  }
}

data AgeLimit { age: Duration }

AgeLimit is Shown, FromText {
  misfit = "must be an age above 0, such as 12h or 7d"

  fn text(self) -> Text { "{@age}" }

  fn read(text: Str) -> AgeLimit? {
    age = try time.parse_duration(text)
    if age > 0s { AgeLimit { age } } else { none }
  }
}

data SignalName { kind: unix.SignalKind }

SignalName is Shown, FromText {
  misfit = "must be a signal that a process can catch, such as HUP or USR1"

  fn text(self) -> Text { @kind.name.upper_ascii() }

  fn read(text: Str) -> SignalName? {
    kind = try unix.SignalKind.from_name(text.lower_ascii().trim_prefix("sig"))
    if kind.can_be_received { SignalName { kind } } else { none }
  }
}

// Reads the policies in `file`. This has to run inside `settings.load`, which is what gives the
// program access to the folders that they name.
pub fn read(file: cli.File) -> List<Policy> {
  source = settings.read_file(file.path()) catch e { fail Invalid { reason: e.reason.text() } }
  entries = json.decode_strict<PolicyFile>(source).logs catch e { fail Invalid { reason: "{e}" } }
  home = split_path(file.text()).0

  var policies = List<Policy>()
  for entry in entries {
    (folder, name) = split_path(entry.path)
    writer: Writer? = if entry.pid_file is some(pid_file) {
      Writer { pid_file: pid_file_at(home, pid_file), signal: entry.signal?.kind else :hup }
    } else {
      none
    }

    policies.push(Policy {
      path: entry.path,
      folder: folder_at(place(home, folder)),
      name,
      limits: due.Limits { size: entry.size?.bytes, age: entry.age?.age },
      copies: entry.copies,
      compress_from: entry.compress_from,
      writer,
    })
  }

  policies
}

// Returns the folder with its final slash, or nothing if there's none, and then the name.
fn split_path(path: Str) -> (Str, Str) {
  slash = path.find_last('/') else return ("", path)
  (path[..slash + 1], path[slash + 1..])
}

// A relative path starts from `home`, the policy file's folder, so it means the same under cron.
fn place(home: Str, path: Str) -> Text {
  full = if path.starts_with("/") { "{path}" } else { "{home}{path}" }
  if full.is_empty() { "./" } else { full }
}

fn folder_at(name: Str) -> Path {
  Path.read(name) else fail Invalid { reason: "{name} can't be used, or holds the policy itself" }
}

// The writer decides what's at this name, so a bad one mustn't get the whole policy refused.
fn pid_file_at(home: Str, spelling: Str) -> PidFile {
  name = place(home, spelling)
  PidFile { spelling, name, path: Path.read(name) }
}

// Fails if two policies govern one file, however its folder is spelled, since the stricter would
// delete what the other keeps.
pub fn check_for_overlap(policies: [Policy]) {
  var logs = Map<(Int, Int, Text), Policy>()
  for policy in policies {
    // A folder that can't be examined is reported when its log's turn comes.
    folder = (file_details.metadata(policy.folder, true) catch _ { none }) else continue
    key = (folder.device, folder.inode, policy.name)
    if logs.get(key) is some(earlier) {
      fail Invalid { reason: "{earlier.path} and {policy.path} are the same log" }
    }

    logs[key] = policy
  }

  for (device, inode, name), policy in logs {
    (stem, some(suffix)) = name.trim_suffix(".gz").cut_last('.') else continue
    if suffix.parse_digits(10) is some(number) and number > 0 and suffix == "{number}" {
      log = logs.get((device, inode, copy stem)) else continue
      if name.ends_with(".gz") and not log.has_had_compress_from() { continue }
      fail Invalid { reason: "{policy.path} has the name of a copy of {log.path}" }
    }
  }
}

fn Policy.has_had_compress_from(self) -> Bool {
  if @compress_from is not none { return true }

  // A log whose journal can't be read is left alone, and reported when its turn comes.
  journal.peek(io.Folder.open_to_read(@folder), @name).counts_gz catch _ { false }
}
