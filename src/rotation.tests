import file_details
import json
import system
import unix
import server/scenarios {
  CommandResult, day, main_host, move_clock, read_file, remove_file, set_disk_fault, wait,
  write_file,
}
import ./scenes {
  log_contents, metadata_of, must, on_host, path_at, preview, rotate, says, set_creation_time,
  set_policy, while_all_open, while_open, with_log,
}

with scenarios

const keep_five = `"size": 3, "copies": 5`

test "a log that's due is shifted along with its copies, once" {
  with_log(keep_five, ["new", "mid", "old"], () => {
    expect rotate() == says(["due: its size of 3 bytes has reached 3 bytes", "rotated"])
    expect log_contents() == ["", "new", "mid", "old"]
    expect rotate() == says([])
    expect log_contents() == ["", "new", "mid", "old"]
  })
}

test "a log that's small or missing is left alone" {
  log = each("ab", "-")
  with_log(keep_five, [log, "old"], () => {
    expect rotate() == says([])
    expect log_contents() == [log, "old"]
  })
}

test "the fresh log has the old one's owner and mode" {
  with_log(keep_five, ["new"], () => {
    set_log_permissions(33, 4, 0o640)
    expect rotate().exit_code == 0
    fresh = metadata_of("logs/app.log")
    expect (fresh.size, fresh.user, fresh.group, fresh.mode) == (0, 33, 4, 0o640)
  })
}

fn set_log_permissions(user: Int, group: Int, mode: Int) {
  on_host(() => {
    file_details.chown("logs/app.log", user, group)
    file_details.chmod("logs/app.log", mode)
  })
}

// Runs as a user who owns the log's folder, and whose only group has the same number.
fn rotate_as(user: Int) -> CommandResult {
  on_host(() => file_details.chown("logs", user, user))
  main_host().edit_disk(disk => {
    disk.user = user
    disk.group = user
  })

  Process.user.answer_next(user)
  rotate()
}

test "a log isn't rotated by an owner who can't give the fresh one its group" {
  with_log(keep_five, ["new", "old"], () => {
    set_log_permissions(33, 4, 0o660)
    result = rotate_as(33)
    expect result.exit_code == 1
      and result.stderr.ends_with("can't give a fresh log the owner, group and mode of app.log\n")
    expect log_contents() == ["new", "old"]
  })
}

// Returns the permission bits that the log gives to a user who is in just this group.
fn rights_to_log(user: Int, group: Int) -> Int {
  log = metadata_of("logs/app.log")
  (log.mode >> if user == log.user { 6 } else if group == log.group { 3 } else { 0 }) & 0o7
}

test "whoever rotates a log, everybody keeps exactly the rights that they had to it" {
  runner = each(0, 33)
  (owner, group) = (each(33, 34), each(4, 33))
  (group_rights, others_rights) = (each(0, 4, 6), each(0, 4, 6))
  people = [(33, 33), (34, 34), (50, 4), (50, 33), (50, 50)]
  with_log(keep_five, ["new", "old"], () => {
    set_log_permissions(owner, group, 0o600 + 8 * group_rights + others_rights)
    before = people.map(((user, member_of)) => rights_to_log(user, member_of))
    exit_code = rotate_as(runner).exit_code
    expect people.map(((user, member_of)) => rights_to_log(user, member_of)) == before

    // It's only refused if that couldn't be done.
    can_keep =
      runner == 0 or (runner == owner and (runner == group or group_rights == others_rights))
    expect exit_code == if can_keep { 0 } else { 1 }
    expect log_contents() == if can_keep { ["", "new", "old"] } else { ["new", "old"] }
  })
}

test "a symbolic link among the copies stops the rotation before anything moves" {
  with_log(keep_five, ["new", "-", "old"], () => {
    on_host(() => file_details.make_symlink("other", "logs/app.log.1"))

    result = rotate()
    expect result.exit_code == 1 and result.stderr.contains("app.log.1: it's a symbolic link")
    expect log_contents() == ["new", "", "old"]
  })
}

test "a damaged journal is reported, and its log is left alone" {
  with_log(keep_five, ["new", "old"], () => {
    write_file("logs/.app.log.rotate/journal.json", `{"shift":`)
    result = rotate()
    expect result.exit_code == 1 and result.stderr.contains("journal.json is damaged")
    expect log_contents() == ["new", "old"]
  })
}

test "a journal that another user planted isn't followed" {
  with_log(keep_five, ["new"], () => {
    write_file("logs/.app.log.rotate/journal.json", "\{}")
    on_host(() => file_details.chown("logs/.app.log.rotate", 33, 33))

    expect rotate().stderr == "rotate: logs/app.log: logs/.app.log.rotate belongs to another user\n"
    expect log_contents() == ["new"]
  })
}

// The simulated disk keeps no creation times.
test "a log's age counts from its first run, and then from each rotation" {
  with_log(`"age": "7d", "copies": 5`, ["first"], () => {
    expect rotate() == says([])
    move_clock(day * 6)
    write_file("logs/app.log", "second")
    expect preview() == says(["not due: its age of 6d is under 7d"])
    expect rotate() == says([])

    move_clock(day * 2)
    expect rotate() == says(["due: its age of 8d has reached 7d", "rotated"])
    write_file("logs/app.log", "third")
    move_clock(day * 3)
    expect preview() == says(["not due: its age of 3d is under 7d"])
    expect log_contents() == ["third", "second"]
  })
}

test "a clock that was set far ahead doesn't put off the next rotation" {
  with_log(`"age": "7d", "copies": 5`, ["first"], () => {
    move_clock(day * 9000)
    expect rotate() == says([])
    move_clock(day * -9000)
    expect rotate() == says([])
    move_clock(day * 7)
    expect rotate() == says(["due: its age of 7d has reached 7d", "rotated"])
  })
}

test "one run with a slow clock doesn't age a log" {
  with_log(`"age": "7d", "copies": 1`, ["new", "old"], () => {
    expect rotate() == says([])
    move_clock(day * -20_000)
    expect rotate() == says([])
    move_clock(day * 20_001)
    expect preview() == says(["not due: its age of 1d is under 7d"])
    expect rotate() == says([]) and log_contents() == ["new", "old"]
  })
}

// Days after the log was started, or before it.
type Days = Int where -12 <= it <= 12
data Visit { clock: Days, is_run: Bool }
type Visits = List<Visit> where it.size <= 8

test "wherever the clock goes, a log's age counts from its start once that's past" (
  visits: Visits,
) {
  has_creation_time = each(false, true)
  with_log(`"age": "99d", "copies": 1`, ["new"], () => {
    // Without a creation time, it's started by the first run that sees it.
    started = on_host(() => Clock.now())
    if not has_creation_time { expect rotate() == says([]) } else { set_creation_time(started) }

    // The earliest that any run has found the clock, since one last found it caught up.
    var clock = 0, earliest = 0
    for visit in visits {
      move_clock(day * (visit.clock - clock))
      clock = visit.clock
      age = if clock >= 0 { clock } else { max(clock - earliest, 0) }
      age_text = if age == 0 { "0s" } else { "{age}d" }
      expect preview() == says(["not due: its age of {age_text} is under 99d"])
      if visit.is_run {
        expect rotate() == says([])
        earliest = if clock >= 0 { 0 } else { min(earliest, clock) }
      }
    }
  })
}

test "a writer that goes on filling a copy is reported" {
  with_log(keep_five, ["new"], () => {
    while_open(0, () => {
      expect rotate().exit_code == 0
      wait(6m)
      write_file("logs/app.log.1", "new, and more")
      expect rotate() == CommandResult { exit_code: 1, stderr: late_error(1) }
    })

    expect rotate() == says([])
  })
}

// A copy is in time if it was last written exactly 5 minutes after the log was started.
table CopyState | is_open: Bool | written_after: Duration {
  closed_late   | false         | 301s
  open_in_time  | true          | 300s
  open_late     | true          | 301s
}

test "a run that doesn't rotate reports exactly the copies that are open and were written late" {
  set_time_limit(120s)
  log = each("", "ab", "new", "-")
  states = [each(CopyState.all), each(CopyState.all), each(CopyState.all)]
  copies = each(0, 5)
  pid_file = each("", `, "pid_file": "app.pid"`)
  numbers = [1, 2, 4]  // The last is beyond a gap.
  with_log(keep_five, ["", "a", "b", "c", "d"], () => {
    expect rotate() == says([])
    remove_file("logs/app.log.3")
    if log == "-" { remove_file("logs/app.log") } else { write_file("logs/app.log", log) }
    set_policy("\"size\": 3, \"copies\": {copies}{pid_file}")
    wait(1h)

    var open = List<Int>(), errors = ""
    for at, state in states {
      date_copy(numbers[at], state.written_after)
      if state.is_open { open.push(numbers[at]) }
      if state is :open_late and log != "-" { errors.add(late_error(numbers[at])) }
    }

    while_all_open(open, () => {
      forecast = preview()
      still_open = forecast.stdout.lines().filter(line => line.contains("still open"))
      result = rotate()
      if log == "new" {
        expect still_open.is_empty() and not result.stderr.contains("still open")
        return
      }

      expect forecast.exit_code == 0
      expect still_open.join("\n")
        == open.map(number => "logs/app.log: app.log.{number} is still open for writing").join("\n")
      expect (result.exit_code, result.stderr) == (if errors == "" { 0 } else { 1 }, errors)
      for number in numbers {
        is_kept = read_file(path_at(number).display()) is not none
        expect is_kept == (copies > 0 or open.has(number))
      }
    })
  })
}

test "a late copy is reported if a rotation can't begin, but not if it isn't known to be open" {
  with_log(keep_five, ["", "a"], () => {
    expect rotate() == says([])
    date_copy(1, 1h)
    while_open(1, () => {
      FileInfo.has_writer_in.answer_next(:unknown)
      expect rotate() == says([])

      write_file("logs/app.log", "new")
      set_disk_fault(:full)
      result = rotate()
      expect result.stderr.contains(late_error(1)) and result.stderr.contains("the disk is full")
    })
  })
}

// Dates a copy this long after the start that the journal has for the log.
fn date_copy(number: Int, after_start: Duration) {
  saved = read_file("logs/.app.log.rotate/journal.json") else panic("there has been a run")
  started = must(() => json.decode_saved<Record>(saved)).started else panic("it has seen the log")
  time = system.FileTime.of(started.at + after_start)
  on_host(() => file_details.set_times(path_at(number), time, time))
}

fn late_error(number: Int) -> Text {
  "rotate: logs/app.log: app.log.{number} is still open for writing, and was written to over "
    + "5 minutes after app.log was started\n"
}
