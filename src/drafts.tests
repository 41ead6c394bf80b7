// The owner, group and mode that a new file gets.
import server/scenarios { main_host }
import ./scenes { on_host, with_log }

with scenarios

test "no fresh log is made that couldn't be given to the old one's owner" {
  with_log(`"size": 1, "copies": 2`, ["a"], () => {
    main_host().edit_disk(disk => disk.user = 1000)
    on_host(() => {
      folder = io.Folder.open_to_edit("logs")
      files = LogFiles.new(folder, "app.log", :ignored)
      expect draft_fresh(files, files.folder, 0) fails WouldChangeRights { .. }
    })
  })
}
