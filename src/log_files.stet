// A log and its numbered copies on the disk. No name here is followed if it's a symbolic link.
import file_details
import io
import unix
import ./shift { FileId }

pub program_only type LogFiles { pub readonly folder: io.Folder, pub readonly name: Text }

pub data Found { id: FileId, size: Int }

pub fn LogFiles.new(take folder: io.Folder, name: Str) -> LogFiles { LogFiles { folder, name } }

pub fn LogFiles.name_at(self, number: Int) -> Text {
  if number == 0 { @name } else { "{@name}.{number}" }
}

// Returns the file that has this number, and fails if it's anything but a regular file.
pub fn LogFiles.find(self, number: Int) -> Found? {
  name = @name_at(number)
  file = @folder.open(name) catch io.Error { reason: :missing, .. } { return none }
  born = match FileInfo.id_of(file.handle) {
    :ok(identity) => identity.created
    :unsupported => none
    :failed(reason) => fail @folder.error(name, reason)
  }

  metadata = file_details.metadata_of(file)
  Found { id: FileId { inode: metadata.inode, born }, size: metadata.size }
}
