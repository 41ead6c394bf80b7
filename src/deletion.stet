// Deletes the copies that src/expiry.stet has found surplus.
import io
import ./expiry { Surplus }
import ./log_files { LogFiles, Writers }
import ./report { Report }

// Deletes those of these copies that are closed, oldest first, and reports on each.
pub fn delete_surplus(files: LogFiles, surplus: [Surplus], edit report: Report) {
  claim before delete_if_closed(_, extra) { surplus.has(extra) }

  for extra in reverse surplus {
    name = files.name_at(extra.number)
    match delete_if_closed(files, extra) {
      :nobody => report.say("deleted {name}")
      :somebody => report.say("kept {name}, which is open for writing")
      :unknown => report.complain("kept {name}, since the system can't say whether it's open")
    }
  }
}

// Deletes a surplus copy if nobody has it open for writing, and returns who has.
fn delete_if_closed(files: LogFiles, extra: Surplus) -> Writers {
  claim never uses files except [files.read, io.Folder.remove]

  // The name isn't the log's, and it still has the file that was found surplus, which is closed.
  claim before io.Folder.remove(_, name, _) {
    name != files.name
      and last LogFiles.find(_, extra.number) returned some(found)
      and name == files.name_as(extra.number, found.form)
      and found.id == extra.file
      and last io.Folder.is_open_for_writing(_, name) returned some(false)
  }

  found = files.find(extra.number)
  name = files.name_as(extra.number, found?.form else :plain)
  if found?.id != extra.file { fail files.folder.error(name, :changed) }
  writers = files.writers_of(name)
  if writers is :nobody { files.folder.remove(name) }
  writers
}
