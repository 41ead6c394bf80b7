// What the real main does with a path that looks like a pattern.
import server/scenarios { CommandResult, main_host, read_file, set_disk_fault }
import ./scenes { due, entry, fill_logs, preview, prints, rotate, set_entries, with_log }
import ./sweeps { sweep }

with scenarios

const fields = `"size": 1, "copies": 2`

fn wildcard_error(path: Str) -> Text {
  "rotate: logs/{path}: it doesn't exist, and wildcards aren't supported, so list each log\n"
}

test "a wildcard is an error, which doesn't hold up the next log" {
  pattern = each("*.log", "app[12].log")
  with_log("", [], () => {
    set_entries([entry(pattern, fields), entry("web.log", fields)])
    fill_logs(["app1.log", "web.log"])
    failure = CommandResult { exit_code: 1, stderr: wildcard_error(pattern) }
    expect rotate() == CommandResult {
      ..failure,
      stdout: prints(["web.log: {due(4)}", "web.log: rotated"]).stdout,
    }

    forecast = prints(["{pattern}: not due: it doesn't exist", "web.log: not due: it's empty"])
    expect preview() == CommandResult { ..failure, stdout: forecast.stdout }
  })
}

test "a file or a folder can really have such a name" {
  with_log("", [], () => {
    names: List<Str> = ["app[1].log", "why?.log", "gone.log", "[old]/gone.log"]
    set_entries(names.map(name => entry(name, fields)))
    fill_logs(["app[1].log", "why?.log", "[old]/note"])
    expect rotate() == prints([
      "app[1].log: {due(4)}",
      "app[1].log: rotated",
      "why?.log: {due(4)}",
      "why?.log: rotated",
    ])
  })
}

type LogState = present | missing | missing_with_copies | on_full_disk | without_folder

test "a log gets that error exactly if it's missing and its own name has a wildcard" {
  mark = each("*", "?", "[", "]", "\{", "-")
  name = each("{mark}", "{mark}a", "a{mark}", "a{mark}.log")
  path = "{each("plain", "[*?]")}/{name}"
  state = each(LogState.all)
  with_log("", [], () => {
    set_entries([entry(path, fields)])
    match state {
      :present => fill_logs([path])
      :missing => fill_logs(["{path}~"])
      :missing_with_copies | :on_full_disk => fill_logs(["{path}.1", "{path}.2", "{path}.3"])
      :without_folder => {}
    }

    if state is :on_full_disk { set_disk_fault(:full) }
    is_pattern = state is not :present and mark is "*" | "?" | "["
    (forecast, result) = (preview(), rotate())
    expect forecast.stderr.count(wildcard_error(path)) == Int(is_pattern)
    expect result.stderr.count(wildcard_error(path)) == Int(is_pattern)
    expect forecast.exit_code == Int(is_pattern or state is :without_folder)
    expect result.exit_code == Int(is_pattern or state is :without_folder | :on_full_disk)

    // Apart from the error, it's like any missing log.
    has_surplus = state is :missing_with_copies | :on_full_disk
    expect result.stdout.contains("deleted {name}.3") == has_surplus
  })
}

test "wherever a run is killed, a log that has such a name is rotated with no error" {
  sweep((edit stop) => with_log("", [], () => {
    // On this disk, the log's name is missing for a moment.
    main_host().edit_disk(disk => disk.supports_links = false)
    set_entries([entry("*.log", fields)])
    fill_logs(["*.log"])
    _ = stop.kill_run()
    expect preview().exit_code == 0
    result = rotate()
    if not stop.was_reached { expect result == prints([]) }
    expect result.exit_code == 0
    expect (read_file("logs/*.log"), read_file("logs/*.log.1")) == ("", "new\n")
  }))
}
