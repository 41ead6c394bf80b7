// What the real main does with a path that looks like a pattern.
import server/scenarios { CommandResult }
import ./scenes { entry, fill_logs, preview, prints, rotate, set_entries, with_log }

with scenarios

const fields = `"size": 1, "copies": 2`
const due = "due: its size of 4 bytes has reached 1 byte"

fn wildcard_error(path: Str) -> Text {
  "rotate: logs/{path}: it doesn't exist, and wildcards aren't supported, so list each log\n"
}

test "a wildcard is an error, which doesn't hold up the next log" {
  pattern = each("*.log", "app[12].log")
  with_log("", [], () => {
    set_entries([entry(pattern, fields), entry("web.log", fields)])
    fill_logs(["app1.log", "web.log"])
    failure = CommandResult { exit_code: 1, stderr: wildcard_error(pattern) }
    expect rotate()
      == CommandResult { ..failure, stdout: prints(["web.log: {due}", "web.log: rotated"]).stdout }

    forecast = prints(["{pattern}: not due: it doesn't exist", "web.log: not due: it's empty"])
    expect preview() == CommandResult { ..failure, stdout: forecast.stdout }
  })
}

test "a file or a folder can really have such a name" {
  with_log("", [], () => {
    names: List<Str> = ["app[1].log", "why?.log", "gone.log", "[old]/gone.log"]
    set_entries(names.map(name => entry(name, fields)))
    fill_logs(["app[1].log", "why?.log", "[old]/note"])
    expect rotate() == prints([
      "app[1].log: {due}",
      "app[1].log: rotated",
      "why?.log: {due}",
      "why?.log: rotated",
    ])
  })
}
