// What the real main says of a writer that stays on a copy.
import file_details
import json
import system
import unix
import server/scenarios { CommandResult, read_file, remove_file, set_disk_fault, wait, write_file }
import ./scenes {
  must, on_host, path_at, preview, rotate, says, set_policy, while_all_open, while_open, with_log,
}

with scenarios

const keep_five = `"size": 3, "copies": 5`

test "a writer that goes on filling a copy is reported" {
  with_log(keep_five, ["new"], () => {
    while_open(0, () => {
      expect rotate().exit_code == 0
      wait(6m)
      write_file("logs/app.log.1", "new, and more")
      expect rotate() == CommandResult { exit_code: 1, stderr: late_error(1) }
    })

    expect rotate() == says([])
  })
}

// A copy is in time if it was last written exactly 5 minutes after the log was started.
table CopyState | is_open: Bool | written_after: Duration {
  closed_late   | false         | 301s
  open_in_time  | true          | 300s
  open_late     | true          | 301s
}

test "a run that doesn't rotate reports exactly the copies that are open and were written late" {
  set_time_limit(120s)
  log = each("", "ab", "new", "-")
  states = [each(CopyState.all), each(CopyState.all), each(CopyState.all)]
  copies = each(0, 5)
  pid_file = each("", `, "pid_file": "app.pid"`)
  numbers = [1, 2, 4]  // The last is beyond a gap.
  with_log(keep_five, ["", "a", "b", "c", "d"], () => {
    expect rotate() == says([])
    remove_file("logs/app.log.3")
    if log == "-" { remove_file("logs/app.log") } else { write_file("logs/app.log", log) }
    set_policy("\"size\": 3, \"copies\": {copies}{pid_file}")
    wait(1h)

    var open = List<Int>(), errors = ""
    for at, state in states {
      date_copy(numbers[at], state.written_after)
      if state.is_open { open.push(numbers[at]) }
      if state is :open_late and log != "-" { errors.add(late_error(numbers[at])) }
    }

    while_all_open(open, () => {
      forecast = preview()
      still_open = forecast.stdout.lines().filter(line => line.contains("still open"))
      result = rotate()
      if log == "new" {
        expect still_open.is_empty() and not result.stderr.contains("still open")
        return
      }

      expect forecast.exit_code == 0
      expect still_open.join("\n")
        == open.map(number => "logs/app.log: app.log.{number} is still open for writing").join("\n")
      expect (result.exit_code, result.stderr) == (if errors == "" { 0 } else { 1 }, errors)
      for number in numbers {
        is_kept = read_file(path_at(number).display()) is not none
        expect is_kept == (copies > 0 or open.has(number))
      }
    })
  })
}

test "a late copy is reported if a rotation can't begin, but not if it isn't known to be open" {
  with_log(keep_five, ["", "a"], () => {
    expect rotate() == says([])
    date_copy(1, 1h)
    while_open(1, () => {
      FileInfo.has_writer_in.answer_next(:unknown)
      expect rotate() == says([])

      write_file("logs/app.log", "new")
      set_disk_fault(:full)
      result = rotate()
      expect result.stderr.contains(late_error(1)) and result.stderr.contains("the disk is full")
    })
  })
}

// Dates a copy this long after the start that the journal has for the log.
fn date_copy(number: Int, after_start: Duration) {
  saved = read_file("logs/.app.log.rotate/journal.json") else panic("there has been a run")
  started = must(() => json.decode_saved<Record>(saved)).started else panic("it has seen the log")
  time = system.FileTime.of(started.at + after_start)
  on_host(() => file_details.set_times(path_at(number), time, time))
}

fn late_error(number: Int) -> Text {
  "rotate: logs/app.log: app.log.{number} is still open for writing, and was written to over "
    + "5 minutes after app.log was started\n"
}
