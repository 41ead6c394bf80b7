// Whose a process is, and which files it has open for writing, as Linux reports them in /proc.
import io

// `mount` identifies the mount that the file was opened through. It tells apart files with the same
// inode on different disks, but a process in a container has other mounts even for the same disk.
pub data OpenFile { inode: Int, mount: Int? }

// Returns none if the process has exited, or is hidden from this user. The owner of its folder in
// /proc wouldn't do, since that's the effective user, or root.
pub fn real_user(pid: Int) -> Int? {
  status = io.read("/proc/{pid}/status") catch io.Error { reason: :missing | :denied, .. } {
    return none
  }

  field(status, "Uid:", 10)
}

// Returns the files that this process can be seen to have open for writing. That's none of them if
// it has exited or is hidden from this user, or before Linux 5.14, which first listed the inodes.
pub fn written_by(pid: Int) -> Set<OpenFile> {
  names = io.list_names("/proc/{pid}/fdinfo") catch io.Error { reason: :missing | :denied, .. } {
    return Set()
  }

  var written = Set<OpenFile>()
  for name in names {
    info = io.read("/proc/{pid}/fdinfo/{name}") catch io.Error { reason: :missing | :denied, .. } {
      continue
    }

    if written_file(info) is some(file) { written.add(file) }
  }

  written
}

// Parses one descriptor's fdinfo. Returns none if it's only open for reading, as `tail -f` has it.
fn written_file(info: [u8]) -> OpenFile? {
  write_only_or_read_write = 0o3
  flags = try field(info, "flags:", 8)
  if (flags & write_only_or_read_write) == 0 { return none }
  OpenFile { inode: try field(info, "ino:", 10), mount: field(info, "mnt_id:", 10) }
}

// Returns the first number on the line that has this label.
fn field(info: [u8], label: Str, radix: Int) -> Int? {
  for line in info.split('\n') {
    if line.strip_prefix(label) is some(value) {
      return (try value.words().first()).parse_digits(radix)
    }
  }

  none
}
