// Names and examines a log and its numbered copies. No name is followed if it's a symbolic link.
import file_details
import io
import unix
import ./shift { FileId }

pub program_only type LogFiles {
  pub readonly folder: read io.Folder,
  pub readonly name: Str,
  pub readonly gz: GzRule,
}

// Whether a name such as app.log.3.gz is a copy's. src/gz_copies.stet decides.
pub type GzRule =
  | ignored
  | ignored_during_shift  // They'll count once the shift that's under way is over.
  | counted
  | counted_except(leftover: Size)  // A preview overlooks a .gz that a run would begin by removing.

pub fn GzRule.counts(self) -> Bool {
  claim result == (self is not (:ignored | :ignored_during_shift))

  self is :counted | :counted_except(_)
}

pub table Form | ending: Str {
  plain        | ""
  gz           | ".gz"
}

pub data Found { id: FileId, form: Form, size: Int, mount: Int? }

pub fn LogFiles.new(folder: io.Folder, name: Str, gz: GzRule) -> LogFiles {
  LogFiles { folder, name, gz }
}

pub fn LogFiles.name_as(self, number: Int, form: Form) -> Text {
  claim (result == @name) == (number == 0)

  if number == 0 { @name } else { "{@name}.{number}{form.ending}" }
}

// Returns the form of the file that has this number now. A free number counts as plain.
pub fn LogFiles.form_at(self, number: Int) -> Form {
  claim if not @gz.counts() { succeeds and result is :plain }

  if not @gz.counts() or number == 0 or @gz == :counted_except(number) { return :plain }
  if @folder.exists(@name_as(number, :gz)) { :gz } else { :plain }
}

pub fn LogFiles.name_at(self, number: Int) -> Text { @name_as(number, @form_at(number)) }

// Returns the name that a shift gives to the file that has this number now.
pub fn LogFiles.next_name(self, number: Int) -> Text { @name_as(number + 1, @form_at(number)) }

// Returns the file that has this number, and fails if it's anything but a regular file.
pub fn LogFiles.find(self, number: Int) -> Found? {
  claim if succeeds {
    last LogFiles.form_at(_, number) returned form
      and last LogFiles.find_as(_, number, form) returned found
      and result == found
  }

  @find_as(number, @form_at(number))
}

pub fn LogFiles.find_as(self, number: Int, form: Form) -> Found? {
  claim before io.Folder.open(_, opened) { opened == @name_as(number, form) }
  claim if succeeds {
    match result {
      some(found) => last file_details.metadata_of returned details
        and found.id.inode == details.inode
        and found.form == form
      none => any io.Folder.open(_, _) failed error { error.reason is :missing }
    }
  }

  name = @name_as(number, form)
  file = @folder.open(name) catch io.Error { reason: :missing, .. } { return none }
  identify(file, form)
}

pub fn identify(file: io.File, form: Form) -> Found {
  identity: unix.FileIdentity? = match FileInfo.id_of(file.handle) {
    :ok(reported) => reported
    :unsupported => none
    :failed(reason) => fail file.error(reason)
  }

  metadata = file_details.metadata_of(file)
  id = FileId { inode: metadata.inode, born: identity?.created }
  Found { id, form, size: metadata.size, mount: identity?.mount }
}

// A number has two files, and only the administrator can say which is the copy.
pub data BothForms { reason: Text }

// Returns the slots up to number `through`, and on from there to the first free number. So a name
// such as app.log.20270106 isn't taken for a copy.
pub fn LogFiles.survey(self, through: Int) -> List<FileId?> {
  claim if succeeds { result.size > through and result.last() == some(none) }

  // No number in the set has both forms.
  claim if succeeds {
    after LogFiles.find(_, number) returned file {
      file?.form != :gz or io.Folder.exists(_, @name_as(number, :plain)) returned false
    }
  }

  var slots = List<FileId?>()
  loop {
    found = @find(slots.size)
    if found?.form == :gz { @check_has_no_plain(slots.size) }
    slots.push(found?.id)
    if found is none and slots.size > through { return slots }
  }
}

pub fn LogFiles.check_has_no_plain(self, number: Int) {
  (plain, gz) = (@name_as(number, :plain), @name_as(number, :gz))
  if @folder.exists(plain) {
    fail BothForms { reason: "{plain} and {gz} have the same number, so move one elsewhere" }
  }
}

// Whether any process has a file open for writing. The kernel says so for every process and every
// name of the file, but only on a local disk, and only to the file's owner or root.
pub type Writers = nobody | somebody | unknown

pub fn LogFiles.writers(self, number: Int) -> Writers {
  claim if succeeds and result is :nobody {
    last LogFiles.name_at(_, number) returned name
      and last io.Folder.is_open_for_writing(_, name) returned some(false)
  }

  @writers_of(@name_at(number))
}

pub fn LogFiles.writers_of(self, name: Str) -> Writers {
  match @folder.is_open_for_writing(name) {
    some(false) => :nobody
    some(true) => :somebody
    none => :unknown
  }
}
