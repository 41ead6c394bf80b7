// Helpers for the tests that run the real main on a simulated machine.
import file_details
import gzip
import io
import sim
import unix
import server/scenarios { CommandResult, main_host, run_command, start_command, write_file }
import ./main

// Runs a scene in which logs/app.log has this policy. `contents` are those of the log and its
// copies, in order, where "-" leaves a number free.
pub fn with_log(policy: Str, contents: [Str], scene: fn()) {
  scenarios.run(main.main, autostart: false, files: [("logs/other", "")], () => {
    set_policy(policy)
    for number, text in contents {
      if text != "-" { write_file(path_at(number).display(), text) }
    }

    scene()
  })
}

pub fn set_policy(policy: Str) { set_policies(["logs/app.log"], policy) }

// Gives each of these logs the same policy.
pub fn set_policies(paths: [Str], policy: Str) {
  set_entries(paths.map(path => "\{\"path\": \"{path}\", {policy}}"))
}

// The policy's entry for the log of this name in logs/.
pub fn entry(name: Str, fields: Str) -> Text { "\{\"path\": \"logs/{name}\", {fields}}" }

pub fn set_entries(entries: [Text]) {
  write_file("policy.json", "\{\"logs\": [{entries.join(", ")}]}")
}

pub fn fill_logs(names: [Str]) {
  for name in names { write_file("logs/{name}", "new\n") }
}

// Runs a step of a test that has to succeed.
pub fn must<T, E: Shown>(step: fn() -> T fails E) -> T {
  step() catch e { panic("{e}") }
}

// Like `must`, for a step that uses the simulated machine's files.
pub fn on_host<T, E: Shown>(step: fn() -> T fails E) -> T {
  main_host().run_function(() => must(step))
}

pub fn metadata_of(path: Path) -> unix.Metadata {
  on_host(() => file_details.metadata(path, false)) else panic("{path.display()} is missing")
}

pub fn hold_open(path: Path) -> io.File { on_host(() => io.open_to_write(path)) }

// Takes the lock of the log of this name in logs/.
pub fn hold_lock(name: Str, is_shared: Bool = false) -> io.Lock {
  on_host(() => io.lock("logs/.{name}.rotate/", shared: is_shared))
}

// Lets go of files or locks, which has to happen on their own machine.
pub fn release<T>(take held: T) {
  var slot: T? = some(held)
  main_host().run_function(() => { _ = slot.take() })
}

pub fn path_at(number: Int) -> Path {
  if number == 0 { "logs/app.log" } else { "logs/app.log.{number}" }
}

// Returns the contents of the log and its copies, as `with_log` takes them. It doesn't use
// `read_file`, which sees only one name of a file that has two.
pub fn log_contents() -> List<Text> {
  var contents = on_host(() => List.filled_by(16, number => {
    io.read_text(path_at(number)) catch io.Error { reason: :missing, .. } { "-" }
  }))

  while contents.last() == "-" { _ = contents.pop() }
  contents
}

// The simulated disk keeps no creation times. From now on it gives this one for every file.
pub fn set_creation_time(born: Moment) {
  identity = unix.FileIdentity { mount: 1, created: (born - Moment.epoch()).micros() * 1000 }
  for _ in 0..500 { FileInfo.id_of.answer_next(:ok(identity)) }
}

pub fn rotate() -> CommandResult { run_command("run policy.json") }

// The exit code of a process that gets SIGKILL.
pub const killed = 137

// Starts a run, and kills it at this file operation if it gets that far. Returns its exit code.
pub fn kill_run_at(operation: Int) -> Int? {
  run = start_command("run policy.json")
  sim.pause_at_file_operation(operation, 1m, () => run.wait_for_exit(1m), _ => run.signal(:kill)).0
}

pub fn preview() -> CommandResult { run_command("preview policy.json") }

// What a command returns if it succeeds and says these things about the log.
pub fn says(lines: [Str]) -> CommandResult {
  CommandResult { stdout: lines.map(line => "logs/app.log: {line}\n").join("") }
}

// Like `says`, but each line begins with the name of its own log.
pub fn prints(lines: [Text]) -> CommandResult {
  CommandResult { stdout: lines.map(line => "logs/{line}\n").join("") }
}

// The line for a log of this size, if its policy's size is 1.
pub fn due(size: Int) -> Text {
  "due: its size of {size.with_noun("byte", "bytes")} has reached 1 byte"
}

// What `prints` takes for logs that are rotated after `fill_logs`.
pub fn rotated(names: [Str]) -> List<Text> {
  names.flat_map(name => ["{name}: {due(4)}", "{name}: rotated"])
}

pub const no_signal = "sent no signal, since the writer isn't running"

// What a command returns if app.log has both a plain copy and a .gz with this number.
pub fn both_forms(number: Int) -> CommandResult {
  CommandResult {
    exit_code: 1,
    stderr: "rotate: logs/app.log: app.log.{number} and app.log.{number}.gz have the same number, "
      + "so move one elsewhere\n",
  }
}

// Runs `scene` while the file that has this number now is open for writing.
pub fn while_open(number: Int, scene: fn()) { while_all_open([number], scene) }

pub fn while_all_open(numbers: [Int], scene: fn()) {
  files = numbers.map(number => hold_open(path_at(number)))
  scene()
  release(files)
}

// Returns "NAME=CONTENTS" for the log and each file that's named after it, in the order of their
// names and without the "app." in front. What's in gzip's format is unpacked, and has to be whole.
pub fn listing() -> List<Text> { on_host(list_files) }

fn list_files() -> List<Text> {
  io.list_names("logs").filter(name => name.starts_with("app.log")).map(name => {
    stored = io.read("logs/{name}")
    contents = if stored.starts_with([0x1f, 0x8b]) { gzip.decompress(stored) } else { stored }
    "{name.trim_prefix("app.")}={contents.utf8_lossy()}"
  })
}

// Like `with_log`, but takes the files as `listing` gives them, and stores their contents as given.
pub fn with_files(policy: Str, files: [Str], scene: fn()) {
  with_log(policy, [], () => {
    for file in files {
      (name, some(contents)) = file.cut('=') else panic("{file} has no contents")
      write_file("logs/app.{name}", contents)
    }

    scene()
  })
}
