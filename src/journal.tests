// Interrupts the real main at each of its file operations, and then runs it again.
import server/scenarios {
  becomes_true, check_concurrent, main_host, power_loss, remove_file, set_disk_fault, start_command,
  write_file,
}
import ./scenes { due, killed, log_contents, on_host, path_at, preview, rotate, says, with_log }
import ./sweeps { sweep }

with scenarios

const keep_three = `"size": 3, "copies": 3`

// Each of these takes a different route through a rotation.
table DiskKind              | has_links: Bool | has_exclusive_renames: Bool {
  ordinary                  | true            | true
  without_links             | false           | true
  without_exclusive_renames | true            | false
  without_either            | false           | false
}

fn use_disk(kind: DiskKind) {
  main_host().edit_disk(disk => {
    disk.supports_links = kind.has_links
    disk.supports_new_renames = kind.has_exclusive_renames
  })
}

const like_tmp = 0o1777

fn set_folder_mode(mode: Int) { on_host(() => file_details.chmod("logs", mode)) }

// Starts a run, and kills it as soon as the files have these contents.
fn kill_run_once_files_are(contents: List<Text>) {
  set_disk_fault(:slow(1s))
  run = start_command("run policy.json")
  expect becomes_true(1m, () => log_contents() == contents)
  run.signal(:kill)
  expect run.wait_for_exit(1m) == killed
  set_disk_fault(:ok)
}

test "whatever fails, each file is shifted exactly once" {
  set_time_limit(120s)
  kind = each(DiskKind.all)
  mode = each(0o755, 0o777, 0o1775, like_tmp)
  with_log(keep_three, ["new", "mid", "old"], () => {
    use_disk(kind)
    set_folder_mode(mode)
    _ = simulate(rotate)
    expect_recovery(may_lack_log: not kind.has_links or mode == like_tmp)
  })
}

test "whatever fails in a recovery, each file is still shifted exactly once" {
  halfway: List<Text> = each(["new", "mid", "-", "old"], ["new", "new", "mid", "old"])
  mode = each(0o755, like_tmp)
  with_log(keep_three, ["new", "mid", "old"], () => {
    kill_run_once_files_are(halfway)
    set_folder_mode(mode)
    _ = simulate(rotate)
    expect_recovery(may_lack_log: mode == like_tmp)
  })
}

fn expect_recovery(may_lack_log: Bool) {
  // Even a half-shifted set has every file, in order, and a log to write to.
  var kept = log_contents().filter(text => text is not ("" | "-"))
  kept.dedup()
  expect kept == ["new", "mid", "old"]
  expect may_lack_log or log_contents()[0] != "-"

  expect rotate().exit_code == 0
  power_loss()
  expect log_contents() == ["", "new", "mid", "old"]
}

test "a preview tells where the last run died" {
  with_log(keep_three, ["new", "mid", "old"], () => {
    kill_run_once_files_are(["new", "mid", "-", "old"])
    expect preview() == says([
      "interrupted: the last run stopped before moving app.log.1 to app.log.2",
      "would move app.log.1 to app.log.2",
      "would move app.log to app.log.1",
      "would create a fresh app.log",
    ])
    expect log_contents() == ["new", "mid", "-", "old"]

    kill_run_once_files_are(["new", "new", "mid", "old"])
    expect rotate()
      == says(["interrupted: the last run stopped before creating a fresh log", "rotated"])
    expect log_contents() == ["", "new", "mid", "old"]
  })
}

test "a fresh log that has filled up since the crash isn't taken for the old one" {
  with_log(keep_three, ["new", "old"], () => {
    kill_run_once_files_are(["", "new", "old"])
    write_file("logs/app.log", "newer")
    expect rotate() == says(["interrupted: the last run stopped after the shift", "rotated"])
    expect log_contents() == ["newer", "new", "old"]
  })
}

test "a log that the writer created since the crash is kept" {
  with_log(keep_three, ["new", "old"], () => {
    use_disk(:without_links)
    kill_run_once_files_are(["-", "new", "old"])
    write_file("logs/app.log", "newer")
    expect rotate().exit_code == 0
    expect log_contents() == ["newer", "new", "old"]
  })
}

// There the log moves by a rename, which a disk such as NFS makes of a link and an unlink.
test "a log that was left with both names in a folder such as /tmp is replaced" {
  with_log(keep_three, ["new", "old"], () => {
    kill_run_once_files_are(["new", "new", "old"])
    set_folder_mode(like_tmp)
    expect rotate()
      == says(["interrupted: the last run stopped before creating a fresh log", "rotated"])
    expect log_contents() == ["", "new", "old"]
  })
}

test "a file that was put in the gap isn't overwritten" {
  with_log(keep_three, ["new", "mid", "old"], () => {
    kill_run_once_files_are(["new", "mid", "-", "old"])
    write_file("logs/app.log.2", "mine")
    expect rotate().stderr
      == "rotate: logs/app.log: app.log.2 is in the way of a shift, so move it elsewhere\n"
    expect log_contents() == ["new", "mid", "mine", "old"]

    remove_file("logs/app.log.2")
    expect rotate().exit_code == 0
    expect log_contents() == ["", "new", "mid", "old"]
  })
}

const replaced = "interrupted: the file being rotated has been replaced or removed"

test "a run doesn't say that it rotated a log that has been replaced since the kill" {
  with_log(`"size": 1, "copies": 3`, ["new\n", "-", "one\n", "two\n"], () => {
    files = [1, 2, 3].map(n => "\{\"inode\":90000000000{n},\"born\":1700000000000000000}").join(",")
    write_file(
      "logs/.app.log.rotate/journal.json",
      "\{\"shift\":\{\"files\":[{files}]},\"owes_signal\":false,\"reach\":0,\"counts_gz\":false}",
    )

    expect (preview(), rotate()) == (says([replaced]), says([replaced]))
    expect log_contents() == ["new\n", "-", "one\n", "two\n"]
    expect rotate() == says([due(4), "rotated"])
  })
}

// What an administrator may do. The last is as if the whole folder had been copied.
type Meddling = nothing | edit_log | remove_log | remove_first_copy | replace_all

fn meddle(how: Meddling) {
  contents = log_contents()
  on_host(() => change_files(how, contents))
}

fn change_files(how: Meddling, contents: [Text]) {
  if how is :remove_log { io.remove(path_at(0)) }
  if how is :remove_first_copy { io.remove(path_at(1)) }

  // As with `cp -a`, every new file is made while the old ones still have their inodes.
  var numbers = List<Int>()
  for number, text in contents {
    if text != "-" and (how is :replace_all or (how is :edit_log and number == 0)) {
      io.save("logs/new.{number}", "{text}'")
      numbers.push(number)
    }
  }

  for number in numbers { io.rename("logs/new.{number}", path_at(number)) }
}

test "whatever is done after a kill, a run says `rotated` exactly if the old log became copy 1" {
  set_time_limit(120s)
  how = each(Meddling.all)
  sweep((edit stop) => with_log(keep_three + `, "pid_file": "app.pid"`, ["new", "old"], () => {
    _ = stop.kill_run()
    if not preview().stdout.contains("interrupted") { return }

    meddle(how)
    is_lost = not log_contents().first_items(2).has("new")
    (forecast, result) = (preview(), rotate())
    if result.stderr.contains("is in the way") { return }
    expect result.exit_code == 0 and (log_contents().get(1) == "new") == not is_lost
    expect forecast.stdout.starts_with(says([replaced]).stdout) == is_lost
    expect result.stdout.starts_with(says([replaced]).stdout) == is_lost
    expect result.stdout.contains(": rotated") == not is_lost
    expect result.stdout.contains("sent no signal") and not preview().stdout.contains("interrupted")
  }))
}

test "nor does it if the log is replaced or removed during the run" {
  how: Meddling = each(:edit_log, :remove_log)
  sweep((edit stop) => with_log(keep_three, ["new"], () => {
    (result, _) = stop.pause_run(() => meddle(how))
    if result.stdout.contains(": rotated") { expect log_contents().get(1) is some("new" | "new'") }
  }))
}

test "two commands at once act as if one ran after the other" {
  (first, second) = each(("run", "run"), ("run", "preview"), ("preview", "run"))
  with_log(keep_three, ["new", "old"], () => {
    check_concurrent("{first} policy.json", "{second} policy.json", busy: ["busy"])
  })
}
