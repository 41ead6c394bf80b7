// When a log's age counts from, wherever the clock goes.
import server/scenarios { day, move_clock, write_file }
import ./scenes { log_contents, on_host, preview, rotate, says, set_creation_time, with_log }
import ./journal { Record, Started }
import ./shift { FileId }

with scenarios

test "a log that the journal doesn't know starts at its creation time" {
  now = Moment.from_seconds(100)
  record = Record { started: Started { file: FileId { inode: 7, born: 1 }, at: Moment.epoch() } }
  expect record.start_of(FileId { inode: 7, born: 40_000_000_000 }, now).at
    == Moment.from_seconds(40)
  expect record.start_of(FileId { inode: 7, born: Int.max_value() }, now).at == now
}

// The simulated disk keeps no creation times.
test "a log's age counts from its first run, and then from each rotation" {
  with_log(`"age": "7d", "copies": 5`, ["first"], () => {
    expect rotate() == says([])
    move_clock(day * 6)
    write_file("logs/app.log", "second")
    expect preview() == says(["not due: its age of 6d is under 7d"])
    expect rotate() == says([])

    move_clock(day * 2)
    expect rotate() == says(["due: its age of 8d has reached 7d", "rotated"])
    write_file("logs/app.log", "third")
    move_clock(day * 3)
    expect preview() == says(["not due: its age of 3d is under 7d"])
    expect log_contents() == ["third", "second"]
  })
}

test "a clock that was set far ahead doesn't put off the next rotation" {
  with_log(`"age": "7d", "copies": 5`, ["first"], () => {
    move_clock(day * 9000)
    expect rotate() == says([])
    move_clock(day * -9000)
    expect rotate() == says([])
    move_clock(day * 7)
    expect rotate() == says(["due: its age of 7d has reached 7d", "rotated"])
  })
}

test "one run with a slow clock doesn't age a log" {
  with_log(`"age": "7d", "copies": 1`, ["new", "old"], () => {
    expect rotate() == says([])
    move_clock(day * -20_000)
    expect rotate() == says([])
    move_clock(day * 20_001)
    expect preview() == says(["not due: its age of 1d is under 7d"])
    expect rotate() == says([]) and log_contents() == ["new", "old"]
  })
}

// Days after the log was started, or before it.
type Days = Int where -12 <= it <= 12
data Visit { clock: Days, is_run: Bool }
type Visits = List<Visit> where it.size <= 8

test "wherever the clock goes, a log's age counts from its start once that's past" (
  visits: Visits,
) {
  has_creation_time = each(false, true)
  with_log(`"age": "99d", "copies": 1`, ["new"], () => {
    // Without a creation time, it's started by the first run that sees it.
    started = on_host(() => Clock.now())
    if not has_creation_time { expect rotate() == says([]) } else { set_creation_time(started) }

    // The earliest that any run has found the clock, since one last found it caught up.
    var clock = 0, earliest = 0
    for visit in visits {
      move_clock(day * (visit.clock - clock))
      clock = visit.clock
      age = if clock >= 0 { clock } else { max(clock - earliest, 0) }
      age_text = if age == 0 { "0s" } else { "{age}d" }
      expect preview() == says(["not due: its age of {age_text} is under 99d"])
      if visit.is_run {
        expect rotate() == says([])
        earliest = if clock >= 0 { 0 } else { min(earliest, clock) }
      }
    }
  })
}
