// Which logs the real main rotates, and which it leaves alone.
import file_details
import server/scenarios { CommandResult, main_host, read_file, run_command, write_file }
import ./scenes { due, log_contents, on_host, rotate, says, set_policies, with_log }
import ./sweeps { sweep }

with scenarios

const keep_five = `"size": 3, "copies": 5`

test "a log that's due is shifted along with its copies, once" {
  with_log(keep_five, ["new", "mid", "old"], () => {
    expect rotate() == says(["due: its size of 3 bytes has reached 3 bytes", "rotated"])
    expect log_contents() == ["", "new", "mid", "old"]
    expect rotate() == says([])
    expect log_contents() == ["", "new", "mid", "old"]
  })
}

test "a log that's small or missing is left alone" {
  log = each("ab", "-")
  with_log(keep_five, [log, "old"], () => {
    expect rotate() == says([])
    expect log_contents() == [log, "old"]
  })
}

test "a log that the writer creates during a rotation isn't overwritten" {
  sweep((edit stop) => with_log(`"size": 1, "copies": 2`, ["a"], () => {
    main_host().edit_disk(disk => disk.supports_links = false)
    (result, was_created) = stop.pause_run(() => {
      is_missing = read_file("logs/app.log") is none
      if is_missing { write_file("logs/app.log", "mine") }
      is_missing
    })

    expect result.exit_code == 0
    expect log_contents() == [if was_created == true { "mine" } else { "" }, "a"]
  }))
}

test "a symbolic link among the copies stops the rotation before anything moves" {
  with_log(keep_five, ["new", "-", "old"], () => {
    on_host(() => file_details.make_symlink("other", "logs/app.log.1"))

    result = rotate()
    expect result.exit_code == 1 and result.stderr.contains("app.log.1: it's a symbolic link")
    expect log_contents() == ["new", "", "old"]
  })
}

test "a damaged journal is reported, and its log is left alone" {
  with_log(keep_five, ["new", "old"], () => {
    write_file("logs/.app.log.rotate/journal.json", `{"shift":`)
    result = rotate()
    expect result.exit_code == 1 and result.stderr.contains("journal.json is damaged")
    expect log_contents() == ["new", "old"]
  })
}

test "a journal that another user planted isn't followed" {
  with_log(keep_five, ["new"], () => {
    write_file("logs/.app.log.rotate/journal.json", "\{}")
    on_host(() => file_details.chown("logs/.app.log.rotate", 33, 33))

    expect rotate().stderr == "rotate: logs/app.log: logs/.app.log.rotate belongs to another user\n"
    expect log_contents() == ["new"]
  })
}

test "a folder among one log's copies doesn't hold up the next log" {
  keep_one = `"size": 1, "copies": 1`
  with_log(keep_one, ["new\n", "one\n", "two\n"], () => {
    write_file("logs/app.log.3/note", "a folder\n")
    write_file("logs/web.log", "get\n")
    set_policies(["logs/app.log", "logs/web.log"], keep_one)
    expect rotate() == CommandResult {
      exit_code: 1,
      stdout: "logs/web.log: {due(4)}\nlogs/web.log: rotated\n",
      stderr: "rotate: logs/app.log: logs/app.log.3: it's a folder\n",
    }
  })
}

test "a damaged journal doesn't hold up the next log, wherever the policy is" {
  with_log("", ["new\n", "one\n"], () => {
    write_file("logs/.app.log.rotate/journal.json", `{"shift":`)
    write_file("logs/web.log", "get\n")
    write_file(
      "etc/policy.json",
      """
        \{"logs": [
          \{"path": "../logs/app.log", "size": 1, "copies": 0, "compress_from": 1},
          \{"path": "../logs/web.log", "size": 1, "copies": 1}
        ]}
        """,
    )

    result = run_command("run etc/policy.json")
    expect result.stdout == "../logs/web.log: {due(4)}\n../logs/web.log: rotated\n"
    expect result.exit_code == 1 and result.stderr.count("journal.json is damaged") == 1
  })
}
