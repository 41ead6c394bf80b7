// Which logs share a writer, as the order of the real main's lines shows. No writer is running.
import server/scenarios { CommandResult, write_file }
import ./scenes {
  due, entry, fill_logs, no_signal, preview, prints, rotate, rotated, set_entries, with_log,
}

with scenarios

const web = `"size": 1, "copies": 2, "pid_file": "web.pid"`
const no_writer = `"size": 1, "copies": 2`

// Runs a scene with a log of each name, which has those fields in the policy and holds one line.
fn with_logs(logs: [(Str, Str)], scene: fn()) {
  with_log("", [], () => {
    set_entries(logs.map(((name, fields)) => entry(name, fields)))
    fill_logs(logs.map(log => log.0))
    scene()
  })
}

test "logs that share a writer report on its signal once they've all been rotated" {
  with_logs([("access.log", web), ("error.log", web)], () => {
    expect rotate() == prints(
      rotated(["access.log", "error.log"]) + ["access.log: {no_signal}", "error.log: {no_signal}"]
    )
    expect rotate() == prints([])

    fill_logs(["access.log"])
    expect preview() == prints([
      "access.log: {due(4)}",
      "access.log: would move access.log.1 to access.log.2",
      "access.log: would move access.log to access.log.1",
      "access.log: would create a fresh access.log",
      "access.log: would send no signal, since the writer isn't running",
      "error.log: not due: it's empty",
    ])
  })
}

test "other logs keep their turns between and after those that share a writer" {
  signal = each("SIGHUP", "HUP", "hup")
  db = `"size": 1, "copies": 2, "pid_file": "db.pid"`
  spelled = "{web}, \"signal\": \"{signal}\""
  with_logs(
    [("access.log", web), ("db.log", db), ("error.log", spelled), ("cron.log", no_writer)],
    () => {
      expect rotate() == prints(
        rotated(["access.log", "db.log"])
          + ["db.log: {no_signal}"]
          + rotated(["error.log"])
          + ["access.log: {no_signal}", "error.log: {no_signal}"]
          + rotated(["cron.log"])
      )
    },
  )
}

test "the signal waits for the last log's turn, even if that log isn't due" {
  not_due = `"size": "1K", "copies": 2, "pid_file": "web.pid"`
  with_logs([("access.log", web), ("cron.log", no_writer), ("error.log", not_due)], () => {
    write_file("web.pid", "")
    expect rotate() == prints(rotated(["access.log", "cron.log"]) + ["access.log: {no_signal}"])
  })
}

test "logs with different signals share no writer" {
  keep_one = `"size": 1, "copies": 1, "pid_file": "web.pid"`
  with_logs([("access.log", keep_one), ("error.log", web + `, "signal": "USR1"`)], () => {
    write_file("logs/access.log.1", "one\n")
    expect rotate() == prints(
      rotated(["access.log"])
        + ["access.log: {no_signal}", "access.log: deleted access.log.2"]
        + rotated(["error.log"])
        + ["error.log: {no_signal}"]
    )
  })
}

test "logs that spell one pid file differently share no writer" {
  spelling = each("./web.pid", "/here/web.pid")
  with_logs([("a", web), ("b", "{no_writer}, \"pid_file\": \"{spelling}\"")], () => {
    expect scenarios.run_command("run /here/policy.json")
      == prints(rotated(["a"]) + ["a: {no_signal}"] + rotated(["b"]) + ["b: {no_signal}"])
  })
}

test "a shared signal comes after the deletions, and before any compression" {
  keep_one = `"size": 1, "copies": 1, "pid_file": "web.pid"`
  with_logs([("access.log", keep_one + `, "compress_from": 1`), ("error.log", keep_one)], () => {
    for name in ["access.log", "error.log"] { write_file("logs/{name}.1", "one\n") }
    expect rotate() == prints(
      rotated(["access.log"])
        + ["access.log: deleted access.log.2"]
        + rotated(["error.log"])
        + ["error.log: deleted error.log.2"]
        + ["access.log: {no_signal}", "error.log: {no_signal}"]
        + ["access.log: compressed access.log.1"]
    )
  })
}

test "a signal that failed stays owed, whether the log shares its writer or not" {
  db = `"size": 1, "copies": 2, "pid_file": "db.pid"`
  with_logs([("a", web), ("b", db), ("c", web)], () => {
    write_file("web.pid", "nginx\n")
    write_file("db.pid", "1\n")
    no_pid = "doesn't hold a process id above 1"
    expect rotate() == CommandResult {
      ..prints(rotated(["a", "b", "c"])),
      exit_code: 1,
      stderr: "rotate: logs/b: db.pid {no_pid}\nrotate: logs/a: web.pid {no_pid}\n"
        + "rotate: logs/c: web.pid {no_pid}\n",
    }

    expect preview() == prints([
      "a: not due: it's empty",
      "a: would fail to signal the writer: web.pid {no_pid}",
      "b: not due: it's empty",
      "b: would fail to signal the writer: db.pid {no_pid}",
      "c: not due: it's empty",
      "c: would fail to signal the writer: web.pid {no_pid}",
    ])

    for name in ["web.pid", "db.pid"] { write_file(name, "") }
    fill_logs(["a", "b"])
    expect rotate() == prints(rotated(["a", "b"]) + ["b: {no_signal}", "a: {no_signal}"])
    expect preview() == prints(["a", "b", "c"].flat_map(name => [
      "{name}: not due: it's empty",
      "{name}: would send no signal, since the writer isn't running",
    ]))
  })
}
