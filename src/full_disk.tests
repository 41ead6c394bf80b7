// What the real main deletes when the disk is full.
import server/scenarios { CommandResult, set_disk_fault }
import ./scenes { log_contents, rotate, says, set_policy, with_log }

with scenarios

const due = "due: its size of 1 byte has reached 1 byte"
const no_room = "rotate: logs/app.log: logs/.app.log.rotate/journal.json: the disk is full\n"

test "on a full disk, lowering the number of copies frees room" {
  with_log(`"size": 1, "copies": 1`, ["a", "b", "c", "d", "e"], () => {
    set_disk_fault(:full)
    deletions = says([due, "deleted app.log.4", "deleted app.log.3", "deleted app.log.2"])
    expect rotate() == CommandResult { ..deletions, exit_code: 1, stderr: no_room }
    expect log_contents() == ["a", "b"]

    set_disk_fault(:ok)
    expect rotate() == says([due, "rotated", "deleted app.log.2"])
    expect log_contents() == ["", "a"]
  })
}
