// The owner, group and mode that a new file gets.
import server/scenarios { CommandResult, main_host }
import ./scenes { log_contents, metadata_of, on_host, rotate, with_log }

with scenarios

const keep_five = `"size": 3, "copies": 5`

test "the fresh log has the old one's owner and mode" {
  with_log(keep_five, ["new"], () => {
    set_log_permissions(33, 4, 0o640)
    expect rotate().exit_code == 0
    fresh = metadata_of("logs/app.log")
    expect (fresh.size, fresh.user, fresh.group, fresh.mode) == (0, 33, 4, 0o640)
  })
}

fn set_log_permissions(user: Int, group: Int, mode: Int) {
  on_host(() => {
    file_details.chown("logs/app.log", user, group)
    file_details.chmod("logs/app.log", mode)
  })
}

// Runs as a user who owns the log's folder, and whose only group has the same number.
fn rotate_as(user: Int) -> CommandResult {
  on_host(() => file_details.chown("logs", user, user))
  main_host().edit_disk(disk => {
    disk.user = user
    disk.group = user
  })

  Process.user.answer_next(user)
  rotate()
}

test "a log isn't rotated by an owner who can't give the fresh one its group" {
  with_log(keep_five, ["new", "old"], () => {
    set_log_permissions(33, 4, 0o660)
    result = rotate_as(33)
    expect result.exit_code == 1
      and result.stderr.ends_with("can't give a fresh log the owner, group and mode of app.log\n")
    expect log_contents() == ["new", "old"]
  })
}

// Returns the permission bits that the log gives to a user who is in just this group.
fn rights_to_log(user: Int, group: Int) -> Int {
  log = metadata_of("logs/app.log")
  (log.mode >> if user == log.user { 6 } else if group == log.group { 3 } else { 0 }) & 0o7
}

test "whoever rotates a log, everybody keeps exactly the rights that they had to it" {
  runner = each(0, 33)
  (owner, group) = (each(33, 34), each(4, 33))
  (group_rights, others_rights) = (each(0, 4, 6), each(0, 4, 6))
  people = [(33, 33), (34, 34), (50, 4), (50, 33), (50, 50)]
  with_log(keep_five, ["new", "old"], () => {
    set_log_permissions(owner, group, 0o600 + 8 * group_rights + others_rights)
    before = people.map(((user, member_of)) => rights_to_log(user, member_of))
    exit_code = rotate_as(runner).exit_code
    expect people.map(((user, member_of)) => rights_to_log(user, member_of)) == before

    // It's only refused if that couldn't be done.
    can_keep =
      runner == 0 or (runner == owner and (runner == group or group_rights == others_rights))
    expect exit_code == if can_keep { 0 } else { 1 }
    expect log_contents() == if can_keep { ["", "new", "old"] } else { ["new", "old"] }
  })
}

test "no fresh log is made that couldn't be given to the old one's owner" {
  with_log(`"size": 1, "copies": 2`, ["a"], () => {
    main_host().edit_disk(disk => disk.user = 1000)
    on_host(() => {
      folder = io.Folder.open_to_edit("logs")
      files = LogFiles.new(folder, "app.log", :ignored)
      expect draft_fresh(files, files.folder, 0) fails WouldChangeRights { .. }
    })
  })
}
