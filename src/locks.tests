// What the real main does while another process holds a log's lock.
import server/scenarios { HostProcess, read_file, start_command, wait, write_file }
import ./scenes { hold_lock, log_contents, release, rotate, says, set_policies, with_log }

with scenarios

// Runs a scene in which app.log and then web.log have journals and are due. The first has a
// surplus copy.
fn with_two_logs(scene: fn()) {
  paths: List<Str> = ["logs/app.log", "logs/web.log"]
  with_log("", ["", "b", "c"], () => {
    set_policies(paths, `"size": 1, "copies": 2`)
    expect rotate() == says([])
    set_policies(paths, `"size": 1, "copies": 1`)
    for path in paths { write_file(path, "a") }
    scene()
  })
}

fn while_locked(names: [Str], is_shared: Bool, scene: fn()) {
  locks = names.map(name => hold_lock(name, is_shared))
  scene()
  release(locks)
}

test "one held lock doesn't stall the next log" {
  with_two_logs(() => while_locked(["app.log"], false, () => {
    expect start_command("run policy.json").wait_for_exit(11s) == 1
    expect log_contents() == ["a", "b", "c"]
    expect read_file("logs/web.log.1") == "a"
  }))
}

test "a command waits 10 seconds for each log's lock, and then passes over just that log" {
  command = each("run", "preview")
  is_shared = each(false, true)
  locked: List<Str> = each(["app.log"], ["web.log"], ["app.log", "web.log"])
  busy: List<Str> = if command == "preview" and is_shared { [] } else { locked }
  with_two_logs(() => while_locked(locked, is_shared, () => {
    before = [state_of("app.log"), state_of("web.log")]
    process = start_command("{command} policy.json")
    if not busy.is_empty() {
      expect process.wait_for_exit(10s * busy.size - 500ms) is none
    }

    expect process.wait_for_exit(1s) == if busy.is_empty() { 0 } else { 1 }
    expect process.stderr() == busy.map(busy_error).join("")

    for at, name in ["app.log", "web.log"] {
      expect process.stdout().contains(name) == not busy.has(name)
      expect (state_of(name) == before[at]) == (command == "preview" or busy.has(name))
    }
  }))
}

test "a lock that's let go of in time is no trouble" {
  command = each("run", "preview")
  with_two_logs(() => {
    var process: HostProcess? = none
    while_locked(["app.log"], false, () => {
      process = start_command("{command} policy.json")
      wait(9.5s)
    })

    expect process is some(waiter)
      and waiter.wait_for_exit(1s) == 0
      and waiter.stdout().contains("app.log: due")
    expect log_contents() == if command == "run" { ["", "a"] } else { ["a", "b", "c"] }
  })
}

// The contents of a log, its copies and its journal.
fn state_of(name: Str) -> List<Text?> {
  names: List<Text> = [name, "{name}.1", "{name}.2", ".{name}.rotate/journal.json"]
  names.map(file => read_file("logs/{file}"))
}

fn busy_error(name: Str) -> Text {
  "rotate: logs/{name}: it's busy: logs/.{name}.rotate is still locked after 10s\n"
}
