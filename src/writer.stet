// Finds the process that writes a log, and asks it to reopen the log.
import file_details
import io
import unix
import ./processes { OpenFile }
import ./log_files { GzRule, LogFiles }

pub data Writer { pid_file: PidFile, signal: unix.SignalKind }

// `spelling` is as the policy has it, and `name` is that from the working folder. `path` is none if
// the runtime won't give access to that name, as when it's a link to the policy.
pub data PidFile { spelling: Text, name: Text, path: Path? }

// Logs share a writer if they agree on this.
pub data WriterId { pid_file: Text, signal: unix.SignalKind }

pub fn Writer.id(self) -> WriterId { WriterId { pid_file: @pid_file.spelling, signal: @signal } }

// The pid that a pid file holds, and what the disk says of that file. `is_link` is about its name,
// and the rest is about the file that the name leads to.
data PidEntry { pid: Pid, written: Moment, owner: Int, mode: Int, is_link: Bool }

// `start_time` is in hundredths of a second since the machine booted. It keeps a signal from
// reaching a later process with the same pid.
pub data Recipient { pid: Pid, start_time: Int }

// The runtime can't signal pid 1.
pub type Pid = Int where 1 < it <= 0x7fff_ffff

// The numbers, `first..end`, of the files that a writer has to let go of. That's every copy and not
// just the newest, since a writer that has missed a signal stays on its file as that's shifted.
pub data OldLogs { first: Size, end: Size }

// Where to find a log's copies again after its turn. Keeping each log's folder open instead would
// limit how many can share a writer.
pub data Copies { folder: Path, name: Text, gz: GzRule, old_logs: OldLogs }

pub fn Copies.open_folder(self) -> io.Folder { io.Folder.open_to_edit(@folder) }

pub fn Copies.files_in(self, folder: io.Folder) -> LogFiles { LogFiles.new(folder, @name, @gz) }

pub data Unreachable { reason: Text }

pub fn Writer.signal_name(self) -> Text { "SIG{@signal.name.upper_ascii()}" }

// The logs that one signal is for.
pub type Logs =
  | own(files: read LogFiles, old_logs: OldLogs)  // One log, during its turn.
  | shared([Copies])                              // Logs that have had their turns.

// What became of a signal. `fault` is what's wrong with the pid file.
pub type Outcome = sent(Recipient) | withheld(fault: Text)

// Signals the writer once for these logs. If that's withheld, each has to `confirm_stopped`.
pub fn Writer.ask_to_reopen(self, logs: Logs) -> Outcome {
  claim ProcessControl.signal_exact.calls.size <= 1
  claim if succeeds and result is :sent(sent) {
    ProcessControl.signal_exact(sent.pid, sent.start_time, @signal) returned :done
  }

  // It's withheld only if the process has gone, or is in doubt and isn't seen to write a copy.
  claim if succeeds and result is :withheld(_) {
    ProcessControl.signal_exact returned :failed(:missing)
      or Writer.named_process returned :absent
      or (Writer.named_process returned :doubted(_, _) and Recipient.writes_to returned false)
  }

  // The signal could kill a bystander, so it goes only to the process in the pid file, and only if
  // the file is beyond doubt or the process has been seen writing to an old log.
  claim before ProcessControl.signal_exact(pid, start_time, signal) {
    signal == @signal
      and Pid.of(pid) is some(id)
      and was_identified(Recipient { pid: id, start_time })
  }

  match @choose(doubted => doubted.writes_to(logs)) {
    // If it has just exited, it may still have handed its log on to another process.
    :safe(process) => if @send_signal(process) { :sent(process) } else { :withheld(no_process) }
    :nobody(fault) => :withheld(fault)
  }
}

pub spec fn were_found_closed(old_logs: OldLogs) -> Bool {
  every number in old_logs.first..old_logs.end { LogFiles.writers(_, number) returned :nobody }
}

spec fn was_identified(process: Recipient) -> Bool {
  last Writer.read_pid_file returned some(entry)
    and entry.pid == process.pid
    and (was_beyond_doubt(entry, process) or Recipient.writes_to(process, _) returned true)
}

// Only root or the process's own user could have put the pid there, and the file's date is neither
// before the process nor in the future.
spec fn was_beyond_doubt(entry: PidEntry, process: Recipient) -> Bool {
  last processes.real_user(process.pid) returned some(user)
    and (entry.owner == 0 or entry.owner == user)
    and not entry.is_link
    and (entry.mode & 0o022) == 0
    and Recipient.started_after(process, entry.written) returned false
    and any Clock.now returned now { entry.written <= now + 2s }
}

// The files that each process was writing when a preview first looked. Reading them again for each
// log would take minutes, if the process has thousands of logs and sockets.
pub type Sightings { written: Map<Recipient, Set<OpenFile>> }

pub fn Sightings.new() -> Sightings { Sightings { written: Map() } }

// Returns the process that `ask_to_reopen` would signal, or none if the writer isn't running.
pub fn Writer.foresee(
  self,
  files: LogFiles,
  old_logs: OldLogs,
  edit seen: Sightings,
) -> Recipient? {
  choice = @choose(doubted => {
    written = seen.written.get_or_insert_by(doubted, () => processes.written_by(doubted.pid))
    old_logs.has_any(files, written)
  })

  match choice {
    :safe(process) => process
    :nobody(fault) => {
      @confirm_stopped(files, old_logs, fault)
      none
    }
  }
}

// Whom it's safe to signal. `fault` is what's wrong with the pid file.
type Choice = safe(Recipient) | nobody(fault: Text)

fn Writer.choose(self, writes_to_old_log: fn(Recipient) -> Bool fails io.Error) -> Choice {
  match @named_process() {
    :trusted(process) => :safe(process)
    // The real writer's file can be in doubt too, as after a step of the clock, but it has the log.
    :doubted(process, doubt) => if writes_to_old_log(process) {
      :safe(process)
    } else {
      :nobody(doubt)
    }
    :absent => :nobody(no_process)
  }
}

// Whom a pid file names.
type Named = trusted(Recipient) | doubted(process: Recipient, doubt: Text) | absent

const no_process = "names no running process"

fn Writer.named_process(self) -> Named {
  entry = @read_pid_file() else return :absent
  process = running_process(entry.pid) else return :absent
  doubt = entry.doubt_about(process) else return :trusted(process)
  :doubted(process, doubt)
}

// Says why the file may name a bystander, which the signal could kill, or returns none.
fn PidEntry.doubt_about(self, process: Recipient) -> Text? {
  if @is_link { return "is a symbolic link" }

  group_or_others_write = 0o022
  if (@mode & group_or_others_write) != 0 { return "can be written by its group or others" }
  if @written > Clock.now() + file_time_error { return "is dated in the future" }

  user = processes.real_user(process.pid)
    else return "names process {process.pid}, whose user can't be learned"
  if @owner != 0 and @owner != user {
    return "belongs to user {@owner}, who is neither root nor the user of process {process.pid}"
  }

  // A process that's younger than the file has only inherited the pid.
  if process.started_after(@written) {
    return "is older than process {process.pid}, which may not be the writer"
  }

  none
}

// Fails unless all the old logs are known to be closed. `fault` is what's wrong with the pid file.
pub fn Writer.confirm_stopped(self, files: LogFiles, old_logs: OldLogs, fault: Str) {
  claim if succeeds { were_found_closed(old_logs) }

  for number in old_logs.first..old_logs.end {
    state = match files.writers(number) {
      :nobody => continue
      :somebody => "is open"
      :unknown => "may be open"
    }

    fail Unreachable { reason: "{files.name_at(number)} {state}, but {@pid_file.name} {fault}" }
  }
}

// Returns false if the process has exited since it was found.
fn Writer.send_signal(self, process: Recipient) -> Bool {
  match ProcessControl.signal_exact(process.pid, process.start_time, @signal) {
    :done => true
    :failed(:missing) => false
    :failed(reason) => fail Unreachable { reason: "can't signal process {process.pid}: {reason}" }
  }
}

const pid_line_bytes = 64

// Reads the pid on the file's first line. A writer that isn't running may have removed the file or
// emptied it.
fn Writer.read_pid_file(self) -> PidEntry? {
  path = @pid_file.path
    else fail Unreachable { reason: "{@pid_file.name} can't be used, or leads to the policy" }
  file = file_details.open_regular_file(path) catch io.Error { reason: :missing, .. } {
    return none
  }

  // The writer owns this file, and mustn't be able to exhaust our memory with a huge one.
  version = file.stat()
  start = file.read_exact(0, min(version.size, pid_line_bytes)) else fail file.error(:changed)
  opened = file_details.metadata_of(file)

  // A rewrite meanwhile could cut the pid short, or make a stale one look new.
  if file.stat() != version { fail file.error(:changed) }

  // A link that was followed could have been swapped for a file since.
  named = file_details.metadata(path, false) else fail file.error(:changed)
  is_link = named.kind is :link
  if not is_link and not named.is_same_file(opened) { fail file.error(:changed) }

  (line, rest) = start.cut('\n')
  is_whole_line = rest is not none or start.size == version.size
  if is_whole_line and line.trim().is_empty() { return none }
  if is_whole_line and Pid.of(line.trim().parse_digits(10) else 0) is some(pid) {
    written = version.modified.moment()
    return PidEntry { pid, written, owner: opened.user, mode: opened.mode, is_link }
  }

  fail Unreachable { reason: "{@pid_file.name} doesn't hold a process id above 1" }
}

fn running_process(pid: Pid) -> Recipient? {
  match Machine.process(pid) {
    :ok(process) => Recipient {
      pid,
      start_time: process.start_time
        else fail Unreachable { reason: "can't tell when process {pid} started" },
    }
    :failed(:missing) => none
    :failed(reason) => fail Unreachable { reason: "can't examine process {pid}: {reason}" }
  }
}

// Some disks round a file's time by this much.
const file_time_error = 2s

fn Recipient.started_after(self, moment: Moment) -> Bool {
  boot = Clock.now() - 1us * (Process.read_clock(:since_boot) / 1000)
  boot + 10ms * @start_time > moment + file_time_error
}

// Whether this very process can be seen to have one of the old logs open for writing.
fn Recipient.writes_to(self, logs: Logs) -> Bool {
  claim if succeeds and result {
    last processes.written_by(@pid) returned open_files
      and last LogFiles.find(_, at) returned some(old_log)
      and open_files.has(OpenFile { inode: old_log.id.inode, mount: old_log.mount })
      and match logs {
        :own(_, old_logs) => old_logs.first <= at < old_logs.end
        :shared(_) => last Copies.open_folder(opened) returned _
          and opened.old_logs.first <= at < opened.old_logs.end
      }
  }

  written = processes.written_by(@pid)
  match logs {
    :own(files, old_logs) => old_logs.has_any(files, written)
    :shared(all) => {
      for log in all {
        // Copies that can't be examined mustn't cost the other logs their signal.
        is_written = log.old_logs.has_any(log.files_in(log.open_folder()), written) catch _ {
          continue
        }

        if is_written { return true }
      }

      false
    }
  }
}

fn OldLogs.has_any(self, files: LogFiles, written: Set<OpenFile>) -> Bool {
  for number in @first..@end {
    file = files.find(number) else continue
    if written.has(OpenFile { inode: file.id.inode, mount: file.mount }) { return true }
  }

  false
}
