// How the real main reads a policy, and keeps one log's trouble from the others.
import unix
import server/scenarios { CommandResult, read_file, run_command, write_file }
import ./scenes { on_host, preview, rotate, says, set_policies, with_log }

with scenarios

fn on_machine(scene: fn()) {
  scenarios.run(main, autostart: false, files: [("logs/app.log", "")], scene)
}

// Returns why a policy file with these entries is refused.
fn refusal(entries: Str) -> Text {
  write_file("policy.json", "\{\"logs\": [{entries}]}")
  result = run_command("preview policy.json")
  expect result.exit_code == 2 and result.stdout.is_empty()
  copy result.stderr.trim_prefix("rotate: policy.json: ").trim_end()
}

test "a wrong policy is refused, with the place and the reason" {
  on_machine(() => {
    expect refusal(`{"path": "logs/a", "copies": 1}`) == `"logs[0]": needs a size, an age or both`
    expect refusal(`{"path": "logs/a", "size": "1M"}`) == `"logs[0].copies": is needed`
    expect refusal(`{"path": "logs/a", "size": 0, "copies": 1}`)
      == `"logs[0].size": must be a size above 0, such as 500K or 10M`
    expect refusal(`{"path": "logs/a", "age": "-1d", "copies": 1}`)
      == `"logs[0].age": must be an age above 0, such as 12h or 7d`
    expect refusal(`{"path": "logs/a", "age": "1d", "copies": -1}`)
      == `"logs[0].copies": must be at least 0, and not too large`
    expect refusal(`{"path": "logs/a", "age": "1d", "copies": 1, "sise": 1}`)
      == `"logs[0]": line 1: sise isn't allowed here. Did you mean size?`
    expect refusal(`{"path": "logs/a", "size": 1, "copies": 1, "signal": "HUP"}`)
      == `"logs[0]": has a signal, so it needs a pid_file`
    expect refusal(`{"path": "logs/a", "size": 1, "copies": 1, "pid_file": "p", "signal": "KILL"}`)
      == `"logs[0].signal": must be a signal that a process can catch, such as HUP or USR1`
    expect refusal(`{"path": "logs/", "age": "1d", "copies": 1}`)
      == `"logs[0].path": must end in a file's name`
  })
}

test "a policy takes just the signals that README.md lists, however they're spelled" {
  named = "HUP INT QUIT TERM USR1 USR2 ALRM CHLD CONT IO PROF PWR TSTP VTALRM WINCH XCPU"
  listed = named.words().map(name => copy name) + List.filled_by(31, number => "RT{number}")
  known = unix.SignalKind.all.map(kind => kind.name.upper_ascii())
  name = each(known + ["RT31", "RTMIN", "RTMIN+1", "1"])
  spelling = each("{name}", "SIG{name}", "sig{name.lower_ascii()}")
  expect known.count(other => listed.has(other)) == listed.size
  with_log(
    "\"size\": 1, \"copies\": 1, \"pid_file\": \"p\", \"signal\": \"{spelling}\"",
    [],
    () => {
      expect preview().exit_code == if listed.has(name) { 0 } else { 2 }
    },
  )
}

test "compress_from has to be a whole number of 1 or more" {
  value = each("0", "-1", "1.5", `"2"`, "true", "[1]")
  on_machine(() => {
    entry = `{"path": "logs/a", "size": 1, "copies": 3, "compress_from": ` + value + "}"
    expect refusal(entry).starts_with(`"logs[0].compress_from": `)
  })
}

test "the policy can't be in a log's folder, where a writer could change it" {
  on_machine(() => {
    expect refusal(`{"path": "app.log", "age": "1d", "copies": 1}`)
      .ends_with("./ can't be used, or holds the policy itself")
  })
}

test "two policies can't govern one file" {
  on_machine(() => {
    first = `{"path": "logs/app.log", "size": 1, "copies": 9}`
    expect refusal(first + `, {"path": "/here/logs/../logs/app.log", "size": 1, "copies": 1}`)
      == "logs/app.log and /here/logs/../logs/app.log are the same log"
    expect refusal(`{"path": "logs/app.log.2", "size": 1, "copies": 1}, ` + first)
      == "logs/app.log.2 has the name of a copy of logs/app.log"
  })
}

test "a log can't have the name of a compressed copy, once those count" {
  on_machine(() => {
    packed = `{"path": "logs/app.log.2.gz", "size": 1, "copies": 1}, `
    without_field = packed + `{"path": "logs/app.log", "size": 1, "copies": 9}`
    write_file("policy.json", "\{\"logs\": [{without_field}]}")
    expect rotate() == says([])

    reason = "logs/app.log.2.gz has the name of a copy of logs/app.log"
    fields = `"size": 1, "copies": 9, "compress_from": 5`
    expect refusal(packed + `{"path": "logs/app.log", ` + fields + "}") == reason

    set_policies(["logs/app.log"], fields)
    expect rotate() == says([])
    expect refusal(without_field) == reason
  })
}

test "a policy that's refused rotates no log, even one that comes before the mistake" {
  with_log("", ["new\n"], () => {
    write_file("logs/web.log", "get\n")
    set_policies(["logs/web.log", "logs/app.log", "logs/app.log.2"], `"size": 1, "copies": 3`)
    expect rotate() == CommandResult {
      exit_code: 2,
      stderr: "rotate: policy.json: logs/app.log.2 has the name of a copy of logs/app.log\n",
    }

    expect read_file("logs/web.log") == "get\n"
  })
}

test "a missing policy file is reported" {
  on_machine(() => {
    expect run_command("preview absent.json")
      == CommandResult { exit_code: 2, stderr: "rotate: absent.json: no such file or folder\n" }
  })
}

test "a preview says why each log is due, and goes on past one that it can't examine" {
  on_machine(() => {
    write_file("logs/big", "0123456789")
    write_file("logs/small", "01")
    write_file("logs/folder/file", "")
    entries = ["big", "folder", "small", "app.log", "absent"].map(
      name => "\{\"path\": \"../logs/{name}\", \"size\": 10, \"copies\": 1}"
    )
    write_file("etc/policy.json", "\{\"logs\": [{entries.join(", ")}]}")

    expect run_command("preview etc/policy.json") == CommandResult {
      exit_code: 1,
      stdout: """
        ../logs/big: due: its size of 10 bytes has reached 10 bytes
        ../logs/big: would move big to big.1
        ../logs/big: would create a fresh big
        ../logs/small: not due: its size of 2 bytes is under 10 bytes
        ../logs/app.log: not due: it's empty
        ../logs/absent: not due: it doesn't exist

        """,
      stderr: "rotate: ../logs/folder: etc/../logs/folder: it's a folder\n",
    }
  })
}

// The first log's writer owns the folders `first` and `run`. Both logs are due.
fn set_up_two_logs() {
  write_file("first/app.log", "a")
  write_file("run/other", "")
  write_file("logs/app.log", "b")
  write_file(
    "policy.json",
    """
      \{"logs": [
        \{"path": "first/app.log", "size": 1, "copies": 1, "pid_file": "run/app.pid"},
        \{"path": "logs/app.log", "size": 1, "copies": 1}
      ]}
      """,
  )
}

test "a pid file that's a link to the policy is only its own log's trouble" {
  on_machine(() => {
    set_up_two_logs()
    on_host(() => file_details.make_symlink("../policy.json", "run/app.pid"))

    result = run_command("run policy.json")
    expect (result.exit_code, read_file("logs/app.log.1")) == (1, "b")

    // The signal stays owed.
    expect run_command("run policy.json").stderr
      == "rotate: first/app.log: run/app.pid can't be used, or leads to the policy\n"
  })
}

const writers_names: List<Text> = [
  "run/app.pid", "first/app.log", "first/app.log.1", "first/.app.log.rotate",
]

// The rest are the targets of symbolic links.
const planted: List<Text> = [
  "pipe", "folder", "/", "..", "../policy.json", "../logs", "../logs/app.log", "../run/app.pid",
  "absent",
]

test "whatever a writer puts in place of its own files, the next log is rotated" {
  (name, thing) = (each(writers_names), each(planted))
  on_machine(() => {
    set_up_two_logs()
    on_host(() => plant(thing, system.any_path(name)))
    expect run_command("run policy.json").stdout.ends_with("logs/app.log: rotated\n")
    expect (read_file("logs/app.log"), read_file("logs/app.log.1")) == ("", "b")
  })
}

fn plant(thing: Str, at: Path) {
  io.remove(at)
  match thing {
    "pipe" => file_details.make_pipe(at, 0o644)
    "folder" => io.make_folders(at)
    else => file_details.make_symlink(system.any_path(thing), at)
  }
}
