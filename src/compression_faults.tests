// Compression by the real main, when it fails, is killed or has company.
import file_details
import io
import unix
import server/scenarios {
  CommandResult, HostProcess, becomes_true, check_concurrent, main_host, power_loss, remove_file,
  set_disk_fault, start_command, write_file,
}
import ./scenes {
  both_forms, due, hold_open, killed, listing, on_host, preview, release, rotate, says,
  set_creation_time, set_policy, with_files,
}
import ./sweeps { sweep }

with scenarios

const compress_all = `"size": 1, "copies": 3, "compress_from": 1`

// Runs a scene with these copies, in which the log is empty and its journal is up to date.
fn with_copies(copies: [Str], scene: fn()) {
  with_files(`"size": 1, "copies": 3, "compress_from": 9`, copies, () => {
    write_file("logs/app.log", "")
    expect rotate() == says([])
    set_policy(compress_all)
    scene()
  })
}

fn has_no_leftovers() -> Bool {
  on_host(() => io.list_names("logs/.app.log.rotate")) == ["journal.json"]
}

// Adds to copy 1 as `>>` would.
fn add_to_copy(text: Str) { on_host(() => io.open_to_write("logs/app.log.1").add(text)) }

// Starts a slow run, and returns once this copy's .gz is beside it.
fn start_run_until_both_forms(number: Int) -> HostProcess {
  set_disk_fault(:slow(1s))
  run = start_command("run policy.json")
  expect becomes_true(1m, () => listing().count(file => file.starts_with("log.{number}")) == 2)
  run
}

fn kill_run_with_both_forms(number: Int) {
  run = start_run_until_both_forms(number)
  run.signal(:kill)
  expect run.wait_for_exit(1m) == killed
  set_disk_fault(:ok)
}

test "whatever fails, no line is lost and each copy ends up with one form" {
  set_time_limit(120s)
  has_exclusive_renames = each(true, false)
  with_copies(["log.1=a", "log.2=b"], () => {
    main_host().edit_disk(disk => disk.supports_new_renames = has_exclusive_renames)
    _ = simulate(rotate)
    expect_recovery()
  })
}

test "whatever fails in a recovery, no line is lost either" {
  set_time_limit(120s)
  with_copies(["log.1=a", "log.2=b"], () => {
    kill_run_with_both_forms(2)
    _ = simulate(rotate)
    expect_recovery()
  })
}

fn expect_recovery() {
  expect listing().all(file => file is "log=" | "log.1=a" | "log.1.gz=a" | "log.2=b" | "log.2.gz=b")
  write_file("logs/app.log", "z")
  expect rotate().exit_code == 0 and has_no_leftovers()
  power_loss()
  expect listing() == ["log=", "log.1.gz=z", "log.2.gz=a", "log.3.gz=b"]
}

test "wherever a run is killed, lines added since are kept, even if the field is gone" {
  sweep((edit stop) => with_copies(["log.1=a"], () => {
    _ = stop.kill_run()
    is_plain = listing().has("log.1=a")
    if is_plain { add_to_copy("b") }
    set_policy(`"size": 1, "copies": 3`)
    write_file("logs/app.log", "z")
    expect rotate() == says([due(1), "rotated"])
    expect listing() == ["log=", "log.1=z", if is_plain { "log.2=ab" } else { "log.2.gz=a" }]
    expect has_no_leftovers()
  }))
}

test "wherever a run is killed, a preview counts the copy once and changes nothing" {
  sweep((edit stop) => with_copies(["log.1=a"], () => {
    _ = stop.kill_run()
    before = listing()
    var lines: List<Str> = ["not due: it's empty"]
    if before.has("log.1=a") { lines.push("would compress app.log.1") }
    expect preview() == says(lines) and listing() == before
  }))
}

test "wherever a run is killed, a full disk loses its leftovers and its surplus copies" {
  sweep((edit stop) => with_copies(["log.1=a", "log.2.gz=b"], () => {
    _ = stop.kill_run()
    is_plain = listing().has("log.1=a")
    set_policy(`"size": 1, "copies": 1`)
    set_disk_fault(:full, optional: true)
    expect rotate() == says(["deleted app.log.2.gz"])
    expect listing() == ["log=", if is_plain { "log.1=a" } else { "log.1.gz=a" }]
    expect has_no_leftovers()
  }))
}

// Returns copy 1 if it's left open.
fn disturb_copy(change: Str) -> io.File? {
  if change == "open" { return hold_open("logs/app.log.1") }
  if change == "add" { add_to_copy("b") } else { write_file("logs/app.log.1", "") }
  none
}

test "a copy that's changed or opened at any point before its last check stays plain" {
  set_time_limit(120s)
  change = each("add", "cut", "open")
  sweep((edit stop) => with_copies(["log.1=a"], () => {
    (result, paused) = stop.pause_run(() => {
      // It asks three times whether the copy is open.
      is_in_time = FileInfo.has_writer_in.calls.size is 1 | 2
      (is_in_time, if is_in_time { disturb_copy(change) } else { none })
    })

    was_in_time = paused.map(pair => pair.0)
    if not stop.was_reached { expect FileInfo.has_writer_in.calls.size == 3 }
    if was_in_time == true and change == "cut" and FileControl.rename_new_in called {
      expect result == both_forms(1) and listing() == ["log=", "log.1=", "log.1.gz=a"]
    } else if was_in_time == true {
      expect result == says(["left app.log.1 uncompressed, since it's still being written"])
      expect listing() == [
        "log=",
        match change {
          "add" => "log.1=ab"
          "cut" => "log.1="
          else => "log.1=a"
        },
      ]
      expect has_no_leftovers()
    }

    release(paused)
  }))
}

test "a .gz that the rotator didn't make is never taken for its leftover" {
  sweep((edit stop) => with_copies(["log.1=a"], () => {
    _ = stop.kill_run()
    if not listing().has("log.1=a") { return }
    write_file("logs/app.log.1.gz", "mine")
    expect rotate().stderr.contains("app.log.1 and app.log.1.gz")
    expect listing() == ["log=", "log.1=a", "log.1.gz=mine"]
  }))
}

// The simulated disk keeps no creation times, so this is how a reused inode looks.
test "a .gz isn't given up for a later file that has its plain copy's name" {
  later = each("", "z", "za")
  with_copies(["log.1=a"], () => {
    kill_run_with_both_forms(1)
    write_file("logs/app.log.1", later)
    expect rotate().stderr.contains("app.log.1 and app.log.1.gz")
    expect listing() == ["log=", "log.1={later}", "log.1.gz=a"]
  })
}

test "a .gz isn't given up for a plain copy that was emptied or rewritten after a kill" {
  later = each("", "z")
  with_copies(["log.1=a"], () => {
    set_creation_time(Moment.epoch())
    kill_run_with_both_forms(1)
    write_file("logs/app.log.1", later)
    expect (preview(), rotate(), rotate()) == (both_forms(1), both_forms(1), both_forms(1))
    expect listing() == ["log=", "log.1={later}", "log.1.gz=a"]
  })
}

test "nor for one that's emptied just after the .gz appears" {
  with_copies(["log.1=a"], () => {
    run = start_run_until_both_forms(1)
    write_file("logs/app.log.1", "")
    expect (run.wait_for_exit(1m), run.stdout(), run.stderr()) == (1, "", both_forms(1).stderr)
    expect listing() == ["log=", "log.1=", "log.1.gz=a"]
  })
}

// These two have the same size and the same CRC-32.
const packed = "plumless"
const lookalike = "buckeroo"

test "a .gz is given up exactly if its plain copy still begins with all that's in it" {
  later = packed[..each(0, 4, packed.size)] + each("", "more", lookalike)
  (is_killed, is_replaced) = (each(false, true), each(false, true))
  has_creation_times = each(false, true)
  with_copies(["log.1={packed}"], () => {
    if has_creation_times { set_creation_time(Moment.epoch()) }
    run = start_run_until_both_forms(1)
    if is_killed { run.signal(:kill) }
    if is_replaced { remove_file("logs/app.log.1") }
    write_file("logs/app.log.1", later)

    has_lines = later.starts_with(packed)
    expect run.wait_for_exit(1m) == if is_killed { killed } else if has_lines { 0 } else { 1 }
    set_disk_fault(:ok)
    if has_lines {
      expect preview() == says(["not due: it's empty", "would compress app.log.1"])
      expect rotate() == says(["compressed app.log.1"])
      expect listing() == ["log=", "log.1.gz={later}"]
    } else {
      expect (preview(), rotate()) == (both_forms(1), both_forms(1))
      expect listing() == ["log=", "log.1={later}", "log.1.gz={packed}"]
    }
  })
}

test "a copy that's rewritten while a recovery compares it doesn't cost the .gz" {
  sweep((edit stop) => with_copies(["log.1=a"], () => {
    kill_run_with_both_forms(1)
    earlier_looks = looks_at_copy()
    (result, was_in_time) = stop.pause_run(() => {
      // It looks at the copy's size and times before the comparison, and after it.
      is_in_time = looks_at_copy() < earlier_looks + 2
      if is_in_time { write_file("logs/app.log.1", "z") }
      is_in_time
    })

    if stop.operation == 1 { expect was_in_time == true }
    if was_in_time == true {
      expect result == both_forms(1) and listing() == ["log=", "log.1=z", "log.1.gz=a"]
    }
  }))
}

fn looks_at_copy() -> Int {
  FileInfo.stat.calls.count(call => call.args.at is :below(_, name) and name == "app.log.1".bytes)
}

test "lines that an editor has added since a kill, by replacing the plain copy, are kept" {
  with_copies(["log.1=a"], () => {
    kill_run_with_both_forms(1)
    on_host(() => io.save("logs/app.log.1", "ab"))
    expect rotate() == says(["compressed app.log.1"])
    expect listing() == ["log=", "log.1.gz=ab"]
  })
}

test "on a full disk each copy stays plain, with an error that names it" {
  with_copies(["log.1=a", "log.2=b"], () => {
    set_disk_fault(:full)
    result = rotate()
    expect (result.exit_code, result.stdout) == (1, "")
    expect result.stderr.lines() is [first, second]
      and first.contains("can't compress app.log.2: ")
      and second.contains("can't compress app.log.1: ")
      and second.ends_with("the disk is full")
    expect listing() == ["log=", "log.1=a", "log.2=b"] and has_no_leftovers()
  })
}

test "a log that failed to rotate isn't compressed" {
  with_copies(["log.1=a"], () => {
    write_file("logs/app.log", "z")
    Disk.write_at.answer_next(:failed(each(:full, :other)))
    expect rotate().exit_code == 1 and listing() == ["log=z", "log.1=a"]
  })
}

test "a copy stays plain if the system can't say whether it's open, and the run goes on" {
  with_copies(["log.1=a", "log.2=b"], () => {
    FileInfo.has_writer_in.answer_next(:unknown)
    expect rotate() == CommandResult {
      ..says(["compressed app.log.1"]),
      exit_code: 1,
      stderr: "rotate: logs/app.log: left app.log.2 uncompressed, since the system can't say "
        + "whether it's open\n",
    }

    expect listing() == ["log=", "log.1.gz=a", "log.2=b"]
  })
}

test "a copy stays plain if its group can't be kept" {
  with_files(compress_all, ["log=", "log.1=a"], () => {
    on_host(() => {
      file_details.chown("logs", 33, 33)
      file_details.chown("logs/app.log.1", 33, 4)
      file_details.chmod("logs/app.log.1", 0o640)
    })

    main_host().edit_disk(disk => {
      disk.user = 33
      disk.group = 33
    })

    for _ in 0..2 { Process.user.answer_next(33) }
    expect rotate().stderr
      .ends_with("can't give a compressed copy the owner, group and mode of app.log.1\n")
    expect listing() == ["log=", "log.1=a"] and has_no_leftovers()
  })
}

test "two commands at once act as if one ran after the other" {
  second = each("run", "preview")
  with_copies(["log.1=a"], () => {
    check_concurrent("run policy.json", "{second} policy.json", busy: ["busy"])
  })
}
