// Runs the real main beside a simulated server, which writes the logs a, b and c.
import file_details
import io
import sockets
import server/scenarios {
  CommandResult, HostProcess, read_file, remove_file, set_disk_fault, start_command, wait,
  write_file,
}
import ./scenes {
  due, entry, fill_logs, hold_lock, metadata_of, must, no_signal, on_host, preview, prints, release,
  rotate, rotated, set_entries,
}
import ./sweeps { sweep }
import ./main

with scenarios

const names: List<Str> = ["a", "b", "c"]
const fields = `"size": 1, "copies": 9, "pid_file": "web.pid", "signal": "USR1"`

// Prints its pid, holds these logs open, and reopens them at each signal.
fn serve(held: Str) -> u8 {
  must(() => sockets.receive_signals([:usr1], signals => {
    io.write_stdout("{Process.pid()}\n")
    loop {
      _logs = held.words().map(name => io.open_to_write("logs/{name}"))
      if signals.next() is none { break }
    }
  }))

  0
}

data Server { pid: Text }

// Runs a scene in which the three logs are due, and the server has those in `held` open.
fn with_server(held: Str, scene: fn(Server)) {
  scenarios.run(main.main, autostart: false, other_programs: serve, () => {
    set_entries(names.map(name => entry(name, fields)))
    fill_logs(names)
    process = start_command("", program: " {held}")
    wait(100ms)
    pid = copy process.stdout().trim()
    write_file("web.pid", pid)
    write_file("/proc/{pid}/status", "Uid:\t0\n")
    scene(Server { pid })
  })
}

// Gives the server time to act on any signal, and returns how many have been sent.
fn signal_count() -> Int {
  wait(100ms)
  ProcessControl.signal_exact.calls.count(call => call.result == :done)
}

// The lines of these logs, if they needed the signal and it was sent.
fn Server.sent_for(self, logs: [Str]) -> List<Text> {
  List.filled_by(logs.size, at => {
    verb = if at == 0 { "sent" } else { "shared the" }
    "{logs[at]}: {verb} SIGUSR1 to process {@pid}"
  })
}

// Returns a preview's lines about signals, in the words that a run would use.
fn foretold() -> List<Text> {
  preview().stdout.lines().filter(line => line.contains("would s")).map(line => {
    line.trim_prefix("logs/").replace("would send", "sent").replace("would share", "shared")
  })
}

fn is_open(name: Str) -> Bool { on_host(() => io.is_open_for_writing("logs/{name}")) == true }

test "one signal is sent for whichever logs are due, and none if none is" {
  due_logs = names.filter(_ => each(false, true))
  with_server("a b c", server => {
    for name in names {
      if not due_logs.has(name) { write_file("logs/{name}", "") }
    }

    expect foretold() == server.sent_for(due_logs) and signal_count() == 0
    expect rotate() == prints(rotated(due_logs) + server.sent_for(due_logs))
    expect rotate() == prints([])
    expect signal_count() == min(due_logs.size, 1) and names.all(is_open)
  })
}

test "two writers whose logs alternate each get their own signal" {
  with_server("a c", server => {
    other = `"size": 1, "copies": 9, "pid_file": "db.pid"`
    set_entries([entry("a", fields), entry("b", other), entry("c", fields), entry("d", other)])
    fill_logs(["d"])
    lines = rotated(names) + server.sent_for(["a", "c"]) + rotated(["d"])
    expect rotate() == prints(lines + ["b: {no_signal}", "d: {no_signal}"])
  })
}

test "a preview keeps each log's lines together, even if the writer's last log fails" {
  with_server("", server => {
    keep_none = fields.replace("9", "0")
    no_writer = `"size": "1K", "copies": 9`
    set_entries([
      entry("a", keep_none),
      entry("b", no_writer),
      entry("c", fields),
      entry("absent/d", fields),
    ])
    result = preview()
    lines: List<Text> = [
      "a: {due(4)}",
      "a: would move a to a.1",
      "a: would create a fresh a",
      "a: would send SIGUSR1 to process {server.pid}",
      "a: would delete a.1",
      "b: not due: its size of 4 bytes is under 1,024 bytes",
      "c: {due(4)}",
      "c: would move c to c.1",
      "c: would create a fresh c",
      "c: would share the SIGUSR1 to process {server.pid}",
    ]

    expect (result.exit_code, result.stdout) == (1, prints(lines).stdout)
  })
}

test "a log that fails or is busy doesn't cost the others their signal" {
  (broken, is_busy) = (each(names), each(false, true))
  with_server("a b c", server => {
    write_file("logs/.{broken}.rotate/journal.json", "damaged")
    held = if is_busy { some(hold_lock(broken)) } else { none }
    others = names.filter(name => name != broken)
    result = rotate()
    release(held)
    expect result.stdout == prints(rotated(others) + server.sent_for(others)).stdout
    expect (result.exit_code, signal_count()) == (1, 1)
  })
}

test "if no signal is sent, it stays owed for just the logs that have an open copy" {
  with_server("b c", server => {
    remove_file("web.pid")
    errors = ["b", "c"].map(name => {
      "rotate: logs/{name}: {name}.1 is open, but web.pid names no running process\n"
    })

    lines = prints(rotated(names) + ["a: {no_signal}"])
    expect rotate() == CommandResult { ..lines, exit_code: 1, stderr: errors.join("") }
    expect rotate() == CommandResult { exit_code: 1, stderr: errors.join("") }

    // It's still owed once the writer's files have left the set.
    for name in ["b", "c"] { remove_file("logs/{name}.1") }
    expect rotate() == prints([])
    write_file("web.pid", server.pid)
    expect foretold() == server.sent_for(["b", "c"])
    expect rotate() == prints(server.sent_for(["b", "c"]))
    expect rotate() == prints([]) and signal_count() == 1
  })
}

test "a signal that's refused is every log's error, and isn't tried again in that run" {
  with_server("a b c", server => {
    ProcessControl.signal_exact.answer_next(:failed(:denied))
    reason = "can't signal process {server.pid}: access is denied"
    stderr = names.map(name => "rotate: logs/{name}: {reason}\n").join("")
    expect rotate() == CommandResult { ..prints(rotated(names)), exit_code: 1, stderr }
    expect signal_count() == 0
    expect rotate() == prints(server.sent_for(names))
  })
}

test "if the process exits just before its signal, each log is judged by its own copies" {
  with_server("b", server => {
    ProcessControl.signal_exact.answer_next(:failed(:missing))
    lines = prints(rotated(names) + ["a: {no_signal}", "c: {no_signal}"])
    stderr = "rotate: logs/b: b.1 is open, but web.pid names no running process\n"
    expect rotate() == CommandResult { ..lines, exit_code: 1, stderr }
    expect rotate() == prints(server.sent_for(["b"]))
  })
}

// Makes the pid file doubtful, and has /proc show that the server writes to this file.
fn Server.put_in_doubt(self, written: Str) {
  on_host(() => file_details.chmod("web.pid", 0o666))
  inode = metadata_of("logs/{written}").inode
  write_file("/proc/{@pid}/fdinfo/3", "flags:\t01\nino:\t{inode}\n")
}

test "a doubtful process is signaled only if it writes a copy of a log that needs the signal" {
  held = each(names)
  due_logs = names.filter(_ => each(false, true))
  with_server(held, server => {
    server.put_in_doubt(held)
    if not due_logs.has(held) { on_host(() => io.rename("logs/{held}", "logs/{held}.1")) }

    for name in names {
      if not due_logs.has(name) { write_file("logs/{name}", "") }
    }

    lines = if due_logs.has(held) {
      server.sent_for(due_logs)
    } else {
      due_logs.map(name => "{name}: {no_signal}")
    }

    expect foretold() == lines
    expect rotate() == prints(rotated(due_logs) + lines)
    expect signal_count() == if due_logs.has(held) { 1 } else { 0 }
  })
}

// How many times any command has read what a process has open.
fn descriptor_reads() -> Int {
  Fs.read.calls.count(call => call.args.at is :path(path) and path.display().contains("fdinfo"))
}

test "however logs share a doubtful process, a preview examines it no more often than a run" {
  held = each(names)
  pid_files = names.map(_ => each("web.pid", "./web.pid"))
  with_server(held, server => {
    server.put_in_doubt(held)
    set_entries(List.filled_by(3, at => entry(names[at], fields.replace("web.pid", pid_files[at]))))
    forecast = foretold()
    previews_reads = descriptor_reads()
    lines = rotate().stdout
      .lines()
      .filter(line => line.contains("SIG") or line.contains("signal"))
      .map(line => copy line.trim_prefix("logs/"))
    expect forecast.sorted() == lines.sorted()
    expect 0 < previews_reads <= descriptor_reads() - previews_reads
  })
}

test "wherever a run is killed, the next puts the server on its fresh logs with one signal" {
  set_time_limit(120s)
  sweep((edit stop) => with_server("a b c", server => {
    _ = stop.kill_run()
    earlier = signal_count()
    result = rotate()
    if not stop.was_reached { expect result == prints([]) }
    expect result.exit_code == 0 and earlier <= 1 and signal_count() <= earlier + 1
    expect names.all(name => is_open(name) and read_file("logs/{name}") == "")
    expect rotate() == prints([])
  }))
}

// This server uses no files, so every fault hits the rotator. A crash could end it too.
test "whatever fails, the last rotation is followed by a signal, and no run sends two" {
  set_time_limit(120s)
  with_server("", server => {
    set_entries([entry("a", fields), entry("b", fields)])
    _ = simulate(except: [:crash, :power_loss, :process_crash], rotate)
    earlier = signal_count()
    result = rotate()
    later = signal_count() - earlier
    expect result.exit_code == 0 and earlier <= 1 and later <= 1
    if earlier == 0 or result.stdout.contains("rotated") { expect later == 1 }
  })
}

test "whenever the disk fills up, that run signals for the logs that it has rotated" {
  set_time_limit(120s)
  sweep((edit stop) => with_server("", server => {
    (result, _) = stop.pause_run(() => set_disk_fault(:full, optional: true))

    done = names.filter(name => result.stdout.contains("{name}: rotated"))
    expect result.stdout.ends_with(prints(server.sent_for(done)).stdout)
    expect signal_count() == min(done.size, 1)
  }))
}

// Starts a run, and returns once it has sent the signal and is waiting for the first log's lock.
fn stall_run_after_signal() -> (HostProcess, io.Lock) {
  write_file("logs/.c.rotate/journal.json", "\{}")
  last = hold_lock("c")
  run = start_command("run policy.json")
  wait(1s)
  expect signal_count() == 0
  first = hold_lock("a")
  release(last)
  wait(1s)
  expect signal_count() == 1
  (run, first)
}

test "a run doesn't clear a signal that another run has come to owe since" {
  with_server("a b c", server => {
    (run, held) = stall_run_after_signal()
    set_entries([entry("b", fields), entry("c", fields)])
    fill_logs(["b"])
    remove_file("web.pid")
    expect rotate().exit_code == 1
    release(held)
    expect run.wait_for_exit(2s) == 0 and not is_open("b")

    write_file("web.pid", server.pid)
    expect rotate() == prints(server.sent_for(["b"]))
    expect signal_count() == 2 and names.all(is_open)
  })
}

test "a log that's busy once the signal has been sent is signaled for again" {
  with_server("a b c", server => {
    (run, held) = stall_run_after_signal()
    expect run.wait_for_exit(10s) == 1
    expect run.stdout() == prints(rotated(names) + server.sent_for(names)).stdout
    expect run.stderr() == "rotate: logs/a: it's busy: logs/.a.rotate is still locked after 10s\n"
    release(held)
    expect rotate() == prints(server.sent_for(["a"]))
  })
}

test "runs at once, with the logs in opposite orders, rotate each once and leave nothing owed" {
  with_server("a b c", server => {
    write_file("forward.json", read_file("policy.json") else panic("there's a policy"))
    set_entries(names.reversed().map(name => entry(name, fields)))
    runs = ["forward", "policy"].map(file => start_command("run {file}.json"))
    expect runs.all(run => run.wait_for_exit(5s) == 0)
    expect runs.sum(run => run.stdout().count("rotated")) == 3
    expect 1 <= signal_count() <= 2 and names.all(is_open)
    expect rotate() == prints([])
  })
}
