// Runs the real main beside a simulated writer.
import sockets
import system
import tasks
import server/scenarios { HostProcess, read_file, remove_file, start_command, wait, write_file }
import ./scenes {
  due, kill_run_at, killed, log_contents, metadata_of, must, no_signal, on_host, preview, rotate,
  says, set_policy, while_open, with_log,
}
import ./sweeps { sweep }
import ./main

with scenarios

// Prints each line that it adds to the log, and reopens the log at SIGUSR1.
fn write_log(signals: sockets.SignalQueue) {
  io.save("app.pid", "{Process.pid()}\n")
  var log = io.open_to_write("logs/app.log"), count = 0
  while not tasks.is_canceled() {
    count += 1
    log.add("{count}\n")
    io.write_stdout("{count}\n")
    if tasks.limit_waits(1s, () => signals.next()) is not none {
      log = io.open_to_write("logs/app.log")
    }
  }
}

// The scene's other programs are the writer, and a bystander that SIGUSR1 would kill.
fn other_program(name: Str) -> u8 {
  must(() => show_user_in_proc(Process.pid(), 0))
  if name == "writer" {
    must(() => sockets.receive_signals([:usr1], write_log))
  } else {
    Console.print("{Process.pid()}")
    _ = tasks.sleep(forever)
  }

  0
}

const writer_fields = `"pid_file": "app.pid", "signal": "USR1"`

fn on_machine(scene: fn()) {
  scenarios.run(main.main, autostart: false, other_programs: other_program, () => {
    set_policy("\"size\": 1, \"copies\": 9, {writer_fields}")
    write_file("logs/app.log", "")
    scene()
  })
}

fn start_other(name: Str) -> HostProcess {
  process = start_command("", program: name)
  wait(100ms)
  process
}

// Whether the writer's latest line went to the log itself, and not to a copy.
fn has_reopened() -> Bool {
  wait(2s)
  log_contents()[0] != ""
}

test "the writer is asked to reopen its log, and none of its lines is lost" {
  on_machine(() => {
    writer = start_other("writer")
    pid = (read_file("app.pid") else "").trim().to_int() else panic("the writer has started")
    expect preview().stdout.ends_with("would send SIGUSR1 to process {pid}\n")
    for _ in 0..3 {
      expect rotate().stdout.ends_with("sent SIGUSR1 to process {pid}\n")
      expect has_reopened()
    }

    expect log_contents().size == 4 and log_contents().reversed().join("") == writer.stdout()
  })
}

test "wherever a run is killed, the writer ends up on the fresh log" {
  sweep((edit stop) => on_machine(() => {
    writer = start_other("writer")
    exit_code = stop.kill_run()
    expect exit_code == if stop.was_reached { killed } else { 0 }
    expect rotate().exit_code == 0
    expect has_reopened()
    expect log_contents().reversed().join("") == writer.stdout()
  }))
}

// The recipient uses no files, so every fault hits the rotator. The signal ends it.
test "whatever fails, the signal is sent by that run or the next" {
  on_machine(() => {
    write_file("logs/app.log", "a")
    recipient = start_other("bystander")
    write_file("app.pid", recipient.stdout())

    // A crash could end the recipient too. The test above kills just the run.
    _ = simulate(except: [:crash, :power_loss, :process_crash], rotate)
    expect rotate().exit_code == 0
    expect recipient.wait_for_exit(1s) == 138 and log_contents() == ["", "a"]
  })
}

test "a signal that couldn't be sent is tried again until it is" {
  on_machine(() => {
    _ = start_other("writer")
    pid_line = read_file("app.pid") else panic("the writer has started")
    remove_file("app.pid")
    expect rotate().stderr
      == "rotate: logs/app.log: app.log.1 is open, but app.pid names no running process\n"

    write_file("app.pid", each("0", "1", "-1", "nginx", "99999999999"))
    expect rotate().stderr == "rotate: logs/app.log: app.pid doesn't hold a process id above 1\n"
    expect not has_reopened()
    expect preview().stdout.contains("app.log.1 is still open for writing")

    expect preview().stdout.contains("would fail to signal the writer: app.pid doesn't hold")

    write_file("app.pid", pid_line)
    expect rotate().stdout.contains("sent SIGUSR1")
    expect has_reopened()
  })
}

test "a signal is still owed after later rotations have moved the writer's file along" {
  copies = each(9, 0)  // With none kept, there's a gap before the writer's file.
  on_machine(() => {
    set_policy("\"size\": 1, \"copies\": {copies}, {writer_fields}")
    _ = start_other("writer")
    pid_line = read_file("app.pid") else panic("the writer has started")
    remove_file("app.pid")
    expect rotate().exit_code == 1

    write_file("logs/app.log", "from another process")
    problem = "app.log.2 is open, but app.pid names no running process\n"
    expect preview().stdout.contains("would fail to signal the writer: app.log.1 is open")
    for _ in 0..2 {
      result = rotate()
      expect (result.exit_code, result.stderr) == (1, "rotate: logs/app.log: {problem}")
      expect preview().stdout.contains("would fail to signal the writer: {problem}")
    }

    write_file("app.pid", pid_line)
    expect rotate().stdout.contains("sent SIGUSR1")
    expect has_reopened()
  })
}

test "a signal is still owed after the writer's file has been moved out of the set" {
  on_machine(() => {
    _ = start_other("writer")
    pid_line = read_file("app.pid") else panic("the writer has started")
    remove_file("app.pid")
    expect rotate().exit_code == 1

    on_host(() => io.rename("logs/app.log.1", "kept"))
    expect rotate() == says([])

    write_file("app.pid", pid_line)
    expect rotate() == says(["sent SIGUSR1 to process {pid_line.trim()}"])
    expect has_reopened()
  })
}

test "a signal that's refused, or whose process exits and leaves the log open, is sent later" {
  reason: system.FsError = each(:denied, :missing)
  on_machine(() => {
    _ = start_other("writer")
    ProcessControl.signal_exact.answer_next(:failed(reason))
    expect rotate().exit_code == 1 and not has_reopened()
    expect rotate().exit_code == 0 and has_reopened()
  })
}

test "a writer isn't taken for stopped if the system can't say whether a copy is open" {
  on_machine(() => {
    _ = start_other("writer")
    pid_line = read_file("app.pid") else panic("the writer has started")
    remove_file("app.pid")
    FileInfo.has_writer_in.answer_next(:unknown)
    expect rotate().stderr
      == "rotate: logs/app.log: app.log.1 may be open, but app.pid names no running process\n"

    write_file("app.pid", pid_line)
    expect rotate().exit_code == 0 and has_reopened()
  })
}

test "a writer that isn't running needs no signal" {
  pid_line: Text? = each(none, "", "12345\n")
  on_machine(() => {
    write_file("logs/app.log", "a")
    if pid_line is some(line) { write_file("app.pid", line) }
    expect preview().stdout.ends_with("would send no signal, since the writer isn't running\n")
    result = rotate()
    expect result.exit_code == 0 and result.stdout.ends_with("since the writer isn't running\n")
    expect rotate() == says([])
  })
}

test "a pid file that names no process is no trouble if every copy is closed" {
  with_log(`"size": 1, "copies": 2, "pid_file": "run/app.pid"`, ["new\n"], () => {
    write_file("run/app.pid", "2147483647\n")
    expect rotate() == says([due(4), "rotated", no_signal])
  })
}

test "a process that has only inherited the writer's pid isn't signaled" {
  on_machine(() => {
    write_file("logs/app.log", "a")
    bystander = start_other("bystander")
    write_file("app.pid", bystander.stdout())
    backdate_pid_file()
    expect rotate().stdout.ends_with("{no_signal}\n")
    expect bystander.wait_for_exit(1s) is none
  })
}

test "a writer that has the log open is signaled, even if the clock has jumped" {
  on_machine(() => {
    _ = start_other("writer")
    show_log_in_proc("flags:\t01")
    backdate_pid_file()
    expect rotate().exit_code == 0 and has_reopened()
  })
}

test "a process that has inherited the pid isn't signaled just because the writer has the log" {
  // The bystander is hidden, reads the log, or writes to a file with its inode on another disk.
  descriptor: Text? = each(none, "flags:\t00", "flags:\t01\nmnt_id:\t77")
  on_machine(() => {
    _ = start_other("writer")
    pid_line = read_file("app.pid") else panic("the writer has started")
    bystander = start_other("bystander")
    write_file("app.pid", bystander.stdout())
    if descriptor is some(fields) { show_log_in_proc(fields) }
    backdate_pid_file()

    problem = "is open, but app.pid is older than process {bystander.stdout().trim()}"
    expect preview().stdout.contains("would fail to signal the writer: app.log {problem}")
    result = rotate()
    expect result.exit_code == 1 and result.stderr.contains("app.log.1 {problem}")
    expect bystander.wait_for_exit(1s) is none

    write_file("app.pid", pid_line)
    expect rotate() == says(["sent SIGUSR1 to process {pid_line.trim()}"])
    expect has_reopened()
  })
}

test "a writer that rewrites a stale pid file during a run gets no bystander signaled" {
  sweep((edit stop) => on_machine(() => {
    _ = start_other("writer")
    pid_line = read_file("app.pid") else panic("the writer has started")
    bystander = start_other("bystander")
    write_file("app.pid", bystander.stdout())
    backdate_pid_file()

    (_, rewritten) = stop.pause_run(() => write_file("app.pid", pid_line))

    expect bystander.wait_for_exit(1s) is none
    if rewritten is none { write_file("app.pid", pid_line) }
    expect rotate().exit_code == 0 and has_reopened()
  }))
}

// What a pid file may hold. Only `stale` has the bystander's whole pid, and it's plainly too old.
type PidText = writers | stale | blank | longer_pid | padded_longer_pid

fn write_pid_text(text: PidText, writer: Str, bystander: Str) {
  write_file("app.pid", match text {
    :writers => "{writer}\n"
    :stale => "{bystander}\n"
    :blank => " ".repeat(bystander.size)
    :longer_pid => "{bystander}7\n"
    :padded_longer_pid => "{bystander.pad_start(pid_line_bytes)}7\n"
  })

  if text is :stale { backdate_pid_file() }
}

test "whatever the pid file holds and whenever that changes, only the writer is signaled" {
  set_time_limit(120s)
  before = each(PidText.all)
  after = each(PidText.all.filter(text => text is not :stale))  // A change gives it a new time.
  sweep((edit stop) => on_machine(() => {
    _ = start_other("writer")
    pid_line = read_file("app.pid") else panic("the writer has started")
    bystander = start_other("bystander")
    bystander_line = bystander.stdout()
    write_pid_text(before, pid_line.trim(), bystander_line.trim())

    (result, _) =
      stop.pause_run(() => write_pid_text(after, pid_line.trim(), bystander_line.trim()))

    expect bystander.wait_for_exit(1s) is none
    expect (result.exit_code == 0) == has_reopened()

    write_file("app.pid", pid_line)
    expect rotate().exit_code == 0 and has_reopened()
  }))
}

const nobody = 65_534

test "a pid file that somebody could have planted gets no bystander signaled" {
  trick = each("owner", "link", "mode", "date")
  on_machine(() => {
    write_file("logs/app.log", "a")
    bystander = start_other("bystander")
    write_file("app.pid", bystander.stdout())
    on_host(() => match trick {
      "owner" => file_details.chown("app.pid", nobody, none)
      "link" => make_pid_file_a_link()
      "mode" => file_details.chmod("app.pid", 0o666)
      else => date_pid_file(Clock.now() + 24h)
    })

    result = rotate()
    expect bystander.wait_for_exit(1s) is none
    expect result.exit_code == 0 and log_contents() == ["", "a"]
  })
}

// Who has the log open for writing: the process that the pid file names, or another.
type Holder = no_process | named_process | other_process

test "a process is signaled exactly if its pid file is beyond doubt, or it writes to a copy" {
  set_time_limit(120s)
  owner = each(0, 33, nobody)
  real_user: Int? = each(0, 33, none)
  (is_link, mode, ahead) = (each(false, true), each(0o644, 0o664, 0o602), each(0s, 2s, 3s))
  holder = each(Holder.all)

  var doubts = List<Text>()
  if real_user is none { doubts.push("whose user can't be learned") }
  if owner != 0 and owner != real_user { doubts.push("belongs to user {owner}") }
  if is_link { doubts.push("is a symbolic link") }
  if mode != 0o644 { doubts.push("can be written by its group or others") }
  if ahead > 2s { doubts.push("is dated in the future") }

  on_machine(() => {
    write_file("logs/app.log", "a")
    process = start_other("bystander")
    pid = process.stdout().trim().to_int() else panic("it prints its pid")
    write_file("app.pid", "{pid}\n")
    if holder is :named_process { show_log_in_proc("flags:\t01") }
    on_host(() => {
      if real_user is some(user) {
        show_user_in_proc(pid, user)
      } else {
        io.remove("/proc/{pid}/status")
      }

      file_details.chmod("app.pid", mode)
      file_details.chown("app.pid", owner, none)
      date_pid_file(Clock.now() + ahead)
      if is_link { make_pid_file_a_link() }
    })

    if doubts.is_empty() or holder is :named_process {
      expect preview().stdout.ends_with("would send SIGUSR1 to process {pid}\n")
      expect rotate().exit_code == 0 and process.wait_for_exit(1s) == 138
    } else if holder is :no_process {
      expect preview().stdout.ends_with("would send no signal, since the writer isn't running\n")
      expect rotate().exit_code == 0 and process.wait_for_exit(1s) is none
    } else {
      while_open(0, () => expect_signal_withheld(process, doubts))
    }

    expect log_contents() == ["", "a"]
  })
}

// Expects an error that gives one of these reasons, and a signal once the pid file is put right.
fn expect_signal_withheld(process: HostProcess, doubts: [Text]) {
  forecast = preview().stdout
  expect forecast.contains("would fail to signal the writer: app.log is open, but app.pid ")
  expect doubts.any(doubt => forecast.contains(doubt))

  result = rotate()
  expect result.exit_code == 1 and result.stderr.contains("app.log.1 is open, but app.pid ")
  expect doubts.any(doubt => result.stderr.contains(doubt))
  expect process.wait_for_exit(1s) is none

  pid = process.stdout().trim().to_int() else panic("it prints its pid")
  on_host(() => {
    show_user_in_proc(pid, 0)
    io.remove("app.pid")
    io.save("app.pid", "{pid}\n")
  })

  expect rotate() == says(["sent SIGUSR1 to process {pid}"])
}

test "a link that's swapped for a file during a run gets no bystander signaled" {
  sweep((edit stop) => on_machine(() => {
    write_file("logs/app.log", "a")
    bystander = start_other("bystander")
    write_file("app.pid", bystander.stdout())
    on_host(() => make_pid_file_a_link())

    _ = stop.pause_run(() => {
      on_host(() => {
        io.save("new.pid", "12345\n")
        io.rename("new.pid", "app.pid")
      })
    })

    expect bystander.wait_for_exit(1s) is none
  }))
}

fn make_pid_file_a_link() {
  io.rename("app.pid", "other.pid")
  file_details.make_symlink("other.pid", "app.pid")
}

fn date_pid_file(moment: Moment) {
  file_details.set_times("app.pid", system.FileTime.of(moment), system.FileTime.of(moment))
}

// The simulated machine has no /proc, so this and the next function add entries. test/run.sh tries
// the real one. Only the first of these four users is the real user.
fn show_user_in_proc(pid: Int, user: Int) {
  io.make_folders("/proc/{pid}")
  io.save("/proc/{pid}/status", "Name:\tapp\nUid:\t{user}\t{nobody}\t{nobody}\t{nobody}\n")
}

// Adds an entry with these fields, which says that the process in the pid file has a file with the
// log's inode open.
fn show_log_in_proc(fields: Str) {
  pid_line = read_file("app.pid") else panic("there's a pid file")
  log = metadata_of("logs/app.log")
  write_file("/proc/{pid_line.trim()}/fdinfo/3", "{fields}\nino:\t{log.inode}\n")
}

fn backdate_pid_file() { on_host(() => date_pid_file(Moment.epoch())) }

type PidState = right | missing | empty | exited | inherited
type Operation = Int where 1 <= it <= 200

// Before each run, another process may add to the log, and an earlier run may be killed.
data Turn { pid_file: PidState, adds_line: Bool, kill_at: Operation? }
type Turns = List<Turn> where it.size <= 6

test "a run exits with 0 only if the writer is on the log, and kills nobody" (turns: Turns) {
  set_time_limit(120s)
  on_machine(() => {
    set_policy("\"size\": 1, \"copies\": 1, {writer_fields}")
    writer = start_other("writer")
    pid_line = read_file("app.pid") else panic("the writer has started")
    bystander = start_other("bystander")
    for turn in turns {
      match turn.pid_file {
        :right => write_file("app.pid", pid_line)
        :missing => if read_file("app.pid") is not none { remove_file("app.pid") }
        :empty => write_file("app.pid", "")
        :exited => write_file("app.pid", "12345\n")
        :inherited => {
          write_file("app.pid", bystander.stdout())
          backdate_pid_file()
        }
      }

      if turn.adds_line and log_contents()[0] == "" { write_file("logs/app.log", "other\n") }
      if turn.kill_at is some(operation) { _ = kill_run_at(operation) }
      exit_code = rotate().exit_code
      wait(2s)
      is_on_log = log_contents()[0].lines().last() == writer.stdout().lines().last()
      expect (exit_code, is_on_log) == if turn.pid_file is :right { (0, true) } else { (1, false) }
      expect bystander.exit_code() is none
    }
  })
}
