// What the real main deletes when the disk is full.
import file_details
import unix
import server/scenarios { CommandResult, main_host, set_disk_fault, write_file }
import ./scenes {
  due, log_contents, on_host, path_at, preview, rotate, says, set_policy, while_all_open,
  while_open, with_log,
}
import ./sweeps { sweep }

with scenarios

const no_room = "rotate: logs/app.log: logs/.app.log.rotate/journal.json: the disk is full\n"

test "on a full disk, lowering the number of copies frees room" {
  with_log(`"size": 1, "copies": 1`, ["a", "b", "c", "d", "e"], () => {
    set_disk_fault(:full)
    deletions = says([due(1), "deleted app.log.4", "deleted app.log.3", "deleted app.log.2"])
    expect rotate() == CommandResult { ..deletions, exit_code: 1, stderr: no_room }
    expect log_contents() == ["a", "b"]

    set_disk_fault(:ok)
    expect rotate() == says([due(1), "rotated", "deleted app.log.2"])
    expect log_contents() == ["", "a"]
  })
}

// Runs a scene in which the files are `unrotated`, and `copies` has changed since the last run.
fn with_copies_changed(copies: Int, scene: fn()) {
  with_log(`"size": 1, "copies": 4`, ["", "b", "c", "d", "e"], () => {
    expect rotate() == says([])
    write_file("logs/app.log", "a")
    set_policy("\"size\": 1, \"copies\": {copies}")
    scene()
  })
}

// What has to be left of a log and its copies. `open` is the text of any that's open for writing.
fn kept(contents: [Str], copies: Int, open: Str = "") -> List<Text> {
  var left = List<Text>()
  for number, text in contents {
    left.push(if number <= copies or text == open { text } else { "-" })
  }

  while left.last() == "-" { _ = left.pop() }
  left
}

const unrotated: List<Str> = ["a", "b", "c", "d", "e"]
const rotated: List<Str> = ["", "a", "b", "c", "d", "e"]

test "whenever the disk fills up, exactly the surplus copies that are closed are deleted" {
  set_time_limit(120s)
  copies = each(0, 1, 4)
  open: Int? = each(none, 2, 4)
  sweep((edit stop) => with_copies_changed(copies, () => {
    open_text = if open is some(number) { unrotated[number] } else { "" }
    while_all_open(if open is some(number) { [number] } else { List<Int>() }, () => {
      (result, _) = stop.pause_run(() => set_disk_fault(:full, optional: true))

      if stop.operation == 1 { expect result.exit_code == 1 }
      expect result.stderr == if result.exit_code == 0 { "" } else { no_room }
      contents = if result.stdout.contains("rotated") { rotated } else { unrotated }
      expect log_contents() == kept(contents, copies, open_text)
    })

    set_disk_fault(:ok)
    expect rotate().exit_code == 0
    expect log_contents() == kept(rotated, copies)
  }))
}

test "wherever the last run was killed, a full disk deletes nothing until the shift is finished" {
  set_time_limit(120s)
  copies = each(0, 2)
  sweep((edit stop) => with_copies_changed(9, () => {
    _ = stop.kill_run()
    set_policy("\"size\": 1, \"copies\": {copies}")
    before = log_contents()
    was_interrupted = preview().stdout.contains("interrupted")
    if not stop.was_reached { expect before[0] == "" and not was_interrupted }

    set_disk_fault(:full, optional: true)
    _ = rotate()
    expect log_contents() == match (before[0] == "", was_interrupted) {
      (true, _) => kept(rotated, copies)
      (false, true) => before
      (false, false) => kept(unrotated, copies)
    }

    set_disk_fault(:ok)
    expect rotate().exit_code == 0
    expect log_contents() == kept(rotated, copies)
  }))
}

test "a log that isn't due loses its surplus copies, though its journal can't be saved" {
  with_log(`"size": 1, "copies": 1`, ["", "b", "c"], () => {
    set_disk_fault(:full)
    expect rotate()
      == CommandResult { ..says(["deleted app.log.2"]), exit_code: 1, stderr: no_room }
  })
}

test "an open copy that no journal knew of is still found beyond the gap that a full disk made" {
  with_log(`"size": 1, "copies": 1`, ["a", "b", "c", "d".repeat(1000), "e"], () => {
    while_open(4, () => {
      main_host().edit_disk(disk => disk.free_bytes = 0)
      expect rotate().stderr == no_room
      expect log_contents() == ["a", "b", "-", "-", "e"]
    })

    main_host().edit_disk(disk => disk.free_bytes = 1_000_000)
    expect rotate() == says([due(1), "rotated", "deleted app.log.4", "deleted app.log.2"])
  })
}

// The simulated disk has no quotas, so this has it refuse the owner, and gives that reason.
test "surplus copies go if the fresh log can't be given to an owner who is over quota" {
  with_copies_changed(1, () => {
    // The system only tells a file's owner whether it's open.
    for number in 1..=4 {
      on_host(() => file_details.chown(path_at(number), 1000, 1000))
    }

    main_host().edit_disk(disk => disk.user = 1000)
    FileControl.chown_in.answer_next(:failed(:full))
    result = rotate()
    expect result.exit_code == 1 and result.stderr.ends_with("the disk is full\n")
    expect log_contents() == ["a", "b"]
  })
}

test "a run that fails for any other reason deletes nothing" {
  with_log(`"size": 1, "copies": 1`, ["a", "b", "c"], () => {
    Disk.write_at.answer_next(:failed(each(:other, :read_only, :denied)))
    expect rotate().exit_code == 1
    expect log_contents() == ["a", "b", "c"]
  })
}
