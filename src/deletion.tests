// Which copies the real main deletes.
import file_details
import unix
import server/scenarios { day, move_clock, read_file, write_file }
import ./scenes {
  due, entry, fill_logs, log_contents, on_host, preview, rotate, says, set_entries, set_policy,
  while_open, with_log,
}
import ./shift { FileId }

with scenarios

const keep_two = `"size": 1, "copies": 2`

test "a rotation deletes the copies beyond the policy's number" {
  with_log(keep_two, ["a", "b", "c"], () => {
    expect preview().stdout
      .ends_with("would create a fresh app.log\nlogs/app.log: would delete app.log.3\n")
    expect rotate() == says([due(1), "rotated", "deleted app.log.3"])
    expect log_contents() == ["", "a", "b"]

    set_policy(`"size": 1, "copies": 0`)
    expect rotate() == says(["deleted app.log.2", "deleted app.log.1"])
    expect log_contents() == [""]
  })
}

test "a log is cut down to one copy, and a late line in that copy is no trouble" {
  with_log(`"size": 1, "copies": 1`, ["new\n", "one\n", "two\n", "three\n"], () => {
    expect rotate()
      == says([due(4), "rotated", "deleted app.log.4", "deleted app.log.3", "deleted app.log.2"])
    expect preview() == says(["not due: it's empty"])

    write_file("logs/app.log.1", "new\nlate\n")
    expect rotate() == says([])
  })
}

test "a gap in the numbers doesn't cost a copy" {
  with_log(keep_two, ["a", "-", "b"], () => {
    expect rotate() == says([due(1), "rotated"])
    expect log_contents() == ["", "a", "b"]
  })
}

test "two names for one file don't count as two newer copies" {
  log = each("", "a")  // The log isn't due, or it is but its shift ends before the links.
  with_log(`"size": 1, "copies": 3`, [log, "-", "b", "-", "c", "d"], () => {
    write_file("logs/.app.log.rotate/journal.json", `{"reach": 5}`)
    on_host(() => file_details.make_hard_link("logs/app.log.2", "logs/app.log.3"))

    result = rotate()
    expect log_contents() == [log, "-", "b", "b", "c", "d"]
    expect result.stderr
      == "rotate: logs/app.log: app.log.2 and app.log.3 are one file, so remove a name\n"
  })
}

test "a file with a date in its name isn't a copy" {
  with_log(keep_two, ["a", "b", "c"], () => {
    write_file("logs/app.log.20270106", "mine")
    expect rotate() == says([due(1), "rotated", "deleted app.log.3"])
    expect read_file("logs/app.log.20270106") == "mine"
  })
}

test "a copy that's open is kept however old it is, and goes once it's closed" {
  with_log(keep_two, ["a", "b", "c", "d", "e"], () => {
    while_open(4, () => {
      expect preview().stdout.contains("would keep app.log.5 while it's open for writing")
      expect rotate().stdout.contains("kept app.log.5, which is open for writing")
      expect log_contents() == ["", "a", "b", "-", "-", "e"]

      move_clock(day * 9000)
      write_file("logs/app.log", "z")
      expect rotate().exit_code == 0
      expect log_contents() == ["", "z", "a", "-", "-", "e"]
    })

    expect rotate() == says(["deleted app.log.5"])
    expect log_contents() == ["", "z", "a"]
  })
}

test "a copy is kept if the system can't say whether it's open" {
  with_log(keep_two, ["", "a", "b", "c"], () => {
    FileInfo.has_writer_in.answer_next(:unknown)
    result = rotate()
    expect result.exit_code == 1
      and result.stderr.contains("kept app.log.3, since the system can't")
    expect log_contents() == ["", "a", "b", "c"]
  })
}

test "whatever fails, only the surplus copies that are closed are deleted" {
  with_log(keep_two, ["a", "b", "c", "d"], () => {
    while_open(3, () => {
      // A crash of the whole machine would close the file.
      _ = simulate(except: [:crash, :power_loss], rotate)
      expect rotate().exit_code == 0
      expect log_contents() == ["", "a", "b", "-", "d"]
    })
  })
}

test "whatever fails, the copies that the policy keeps are kept" {
  with_log(keep_two, ["a", "b", "c", "d"], () => {
    _ = simulate(rotate)
    expect rotate().exit_code == 0
    expect log_contents() == ["", "a", "b"]
  })
}

test "a file that has taken a surplus copy's name isn't deleted" {
  with_log(keep_two, ["", "mine"], () => {
    on_host(() => {
      folder = io.Folder.open_to_edit("logs")
      files = LogFiles.new(folder, "app.log", :ignored)
      expect delete_if_closed(files, Surplus {
        number: 1,
        file: FileId { inode: -1 },
      }) fails io.Error { reason: :changed, .. }
    })

    expect log_contents() == ["", "mine"]
  })
}

test "with no copies kept, a log's own lines go too, and a log under both limits stays" {
  with_log("", ["new\n", "one\n"], () => {
    set_entries([
      entry("app.log", `"size": 4, "age": "7d", "copies": 0`),
      entry("web.log", `"size": 5, "age": "7d", "copies": 0`),
    ])
    fill_logs(["web.log"])
    expect rotate() == says([
      "due: its size of 4 bytes has reached 4 bytes",
      "rotated",
      "deleted app.log.2",
      "deleted app.log.1",
    ])
  })
}
