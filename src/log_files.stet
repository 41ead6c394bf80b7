// A log and its numbered copies on the disk. No name here is followed if it's a symbolic link.
import file_details
import io
import unix
import ./expiry { Surplus }
import ./shift { FileId, Step }

pub program_only type LogFiles {
  pub readonly folder: read io.Folder,
  pub readonly name: Str,
  pub readonly gz: GzRule,
}

// Whether a name such as app.log.3.gz is a copy's. src/gz_copies.stet decides.
pub type GzRule =
  | ignored
  | ignored_during_shift  // They'll count once the shift that's under way is over.
  | counted
  | counted_except(leftover: Size)  // A preview overlooks a .gz that a run would begin by removing.

pub fn GzRule.counts(self) -> Bool { self is :counted | :counted_except(_) }

pub table Form | ending: Str {
  plain        | ""
  gz           | ".gz"
}

pub data Found { id: FileId, form: Form, size: Int, mount: Int? }

pub fn LogFiles.new(folder: io.Folder, name: Str, gz: GzRule) -> LogFiles {
  LogFiles { folder, name, gz }
}

pub fn LogFiles.name_as(self, number: Int, form: Form) -> Text {
  claim (result == @name) == (number == 0)

  if number == 0 { @name } else { "{@name}.{number}{form.ending}" }
}

// Returns the form of the file that has this number now. A free number counts as plain.
pub fn LogFiles.form_at(self, number: Int) -> Form {
  claim if not @gz.counts() { succeeds and result is :plain }

  if not @gz.counts() or number == 0 or @gz == :counted_except(number) { return :plain }
  if @folder.exists(@name_as(number, :gz)) { :gz } else { :plain }
}

pub fn LogFiles.name_at(self, number: Int) -> Text { @name_as(number, @form_at(number)) }

// Returns the name that a shift gives to the file that has this number now.
pub fn LogFiles.next_name(self, number: Int) -> Text { @name_as(number + 1, @form_at(number)) }

// Returns the file that has this number, and fails if it's anything but a regular file.
pub fn LogFiles.find(self, number: Int) -> Found? {
  claim if succeeds {
    last LogFiles.form_at(_, number) returned form
      and last LogFiles.find_as(_, number, form) returned found
      and result == found
  }

  @find_as(number, @form_at(number))
}

pub fn LogFiles.find_as(self, number: Int, form: Form) -> Found? {
  claim before io.Folder.open(_, opened) { opened == @name_as(number, form) }
  claim if succeeds {
    match result {
      some(found) => last file_details.metadata_of returned details
        and found.id.inode == details.inode
        and found.form == form
      none => any io.Folder.open(_, _) failed error { error.reason is :missing }
    }
  }

  name = @name_as(number, form)
  file = @folder.open(name) catch io.Error { reason: :missing, .. } { return none }
  identify(file, form)
}

pub fn identify(file: io.File, form: Form) -> Found {
  identity: unix.FileIdentity? = match FileInfo.id_of(file.handle) {
    :ok(reported) => reported
    :unsupported => none
    :failed(reason) => fail file.error(reason)
  }

  metadata = file_details.metadata_of(file)
  id = FileId { inode: metadata.inode, born: identity?.created }
  Found { id, form, size: metadata.size, mount: identity?.mount }
}

// A number has two files, and only the administrator can say which is the copy.
pub data BothForms { reason: Text }

// Returns the slots up to number `through`, and on from there to the first free number. So a name
// such as app.log.20270106 isn't taken for a copy.
pub fn LogFiles.survey(self, through: Int) -> List<FileId?> {
  claim if succeeds { result.size > through and result.last() == some(none) }

  // No number in the set has both forms.
  claim if succeeds {
    after LogFiles.find(_, number) returned file {
      file?.form != :gz or io.Folder.exists(_, @name_as(number, :plain)) returned false
    }
  }

  var slots = List<FileId?>()
  loop {
    found = @find(slots.size)
    if found?.form == :gz { @check_has_no_plain(slots.size) }
    slots.push(found?.id)
    if found is none and slots.size > through { return slots }
  }
}

pub fn LogFiles.check_has_no_plain(self, number: Int) {
  (plain, gz) = (@name_as(number, :plain), @name_as(number, :gz))
  if @folder.exists(plain) {
    fail BothForms { reason: "{plain} and {gz} have the same number, so move one elsewhere" }
  }
}

// Takes one step of a shift, and makes it durable. It fails if the next number is taken.
pub fn LogFiles.perform(self, step: Step) {
  // These are the changes that src/shift.stet proves can be resumed.
  claim before io.Folder.rename_new(_, from, to, durable, _) {
    @is_move(step, from, to) and durable
  }

  claim before file_details.make_hard_link_in(_, from, to) { @is_move(step, from, to) }
  claim before LogFiles.unlink_old_name(_, number) {
    step is :unlink(n)
      and n == number
      and (number > 0 or LogFiles.is_in_public_folder returned true)
  }

  claim never uses files except [
    files.read,
    io.Folder.rename_new,
    file_details.make_hard_link_in,
    io.Folder.sync,
    LogFiles.unlink_old_name,
  ]

  // A move isn't reported as made unless it was.
  claim if succeeds and step is :move(_) {
    io.Folder.rename_new returned _ or file_details.make_hard_link_in returned _
  }

  claim if succeeds {
    after file_details.make_hard_link_in(_, _, _) returned _ { io.Folder.sync returned _ }
  }

  match step {
    :move(0) => @make_log_first_copy()
    :move(number) => {
      form = @form_at(number)
      @folder.rename_new(@name_as(number, form), @name_as(number + 1, form))
    }
    // Where it can, the log keeps its name until `install_fresh` replaces it.
    :unlink(number) => if number > 0 or @is_in_public_folder() { @unlink_old_name(number) }
  }
}

// A file keeps its ending as it moves.
spec fn LogFiles.is_move(self, step: Step, from: Str, to: Str) -> Bool {
  step is :move(number) and any form: Form {
    from == @name_as(number, form) and to == @name_as(number + 1, form)
  }
}

// Where a disk renames by a link and an unlink, a kill can leave a file with both names.
fn LogFiles.unlink_old_name(self, number: Int) {
  claim never uses files except [files.read, io.Folder.remove]
  claim before io.Folder.remove(_, name, _) {
    last LogFiles.name_at(_, number) returned current
      and name == current
      and last LogFiles.is_same_file_as_next(_, number) returned true
  }

  if @is_same_file_as_next(number) { @folder.remove(@name_at(number)) }
}

// The log becomes copy 1 by a hard link, so that its own name is never missing. A writer that opens
// it for each line, and may not create it, would lose lines in such a gap.
fn LogFiles.make_log_first_copy(self) {
  first = @name_as(1, :plain)
  if @is_in_public_folder() { return @folder.rename_new(@name, first) }

  file_details.make_hard_link_in(
    @folder, @name, first,
  ) catch io.Error { reason: :unsupported, .. } {
    return @folder.rename_new(@name, first)
  }

  @folder.sync()
}

// In a folder such as /tmp, the runtime refuses to replace a file that has two names.
fn LogFiles.is_in_public_folder(self) -> Bool {
  sticky_and_public = 0o1002
  (file_details.metadata_of(@folder).mode & sticky_and_public) == sticky_and_public
}

// A file that's made ready in the journal's folder, where it has its case's name.
pub table Draft | noun: Str {
  fresh         | "a fresh log"
  compressed    | "a compressed copy"
}

// This user can't make a new file that the same people could use.
pub data WouldChangeRights { reason: Text }

// Makes a fresh log in `drafts`, with the owner and permissions of the file at `number`.
pub fn LogFiles.draft_fresh(self, drafts: io.Folder, number: Int) {
  @create_draft(drafts, :fresh, @name_at(number)).sync()
}

// Makes an empty file in `drafts`, with the owner and permissions of `name`, and opens it.
pub fn LogFiles.create_draft(self, drafts: io.Folder, kind: Draft, name: Str) -> io.File {
  original = file_details.metadata_in(@folder, name) else fail @folder.error(name, :missing)
  refusal = WouldChangeRights {
    reason: "can't give {kind.noun} the owner, group and mode of {name}",
  }

  // Only root can give a file to any owner and group. For others, `create_new` narrows the mode,
  // which could lock the writer out, and warns as if a file had been saved. So a blank one goes
  // first.
  if (original.user, original.group) != (Process.user(), Process.group()) {
    discard_draft(drafts, kind)
    blank = drafts.create_new(kind.name, none)
    try_to_give_owner(blank, original)
    if not @can_inherit(file_details.metadata_of(blank), name, original) { fail refusal }
  }

  discard_draft(drafts, kind)
  draft = drafts.create_new(kind.name, name, replacing_in: @folder)
  if not gives_same_rights(original, file_details.metadata_of(draft)) {
    try_to_give_owner(draft, original)
    fail refusal
  }

  draft
}

// Whether a file with this owner and group could keep the mode of `name`. With an ACL and another
// group, it would be left to its owner alone.
fn LogFiles.can_inherit(self, blank: unix.Metadata, name: Str, original: unix.Metadata) -> Bool {
  if not gives_same_rights(original, unix.Metadata { ..blank, mode: original.mode }) {
    return false
  }

  if blank.group == original.group or (original.mode & 0o077) == 0 { return true }
  file = @folder.open(name)
  attributes = file_details.attributes(file) catch io.Error { reason: :unsupported, .. } {
    return true
  }

  not attributes.has("system.posix_acl_access".bytes)
}

// Fails only with :full, if a quota is why the draft can't have the original's owner and group.
// `create_new` doesn't say.
fn try_to_give_owner(draft: io.File, original: unix.Metadata) {
  claim never uses files except [file_details.set_metadata]

  file_details.set_metadata(draft, user: original.user, group: original.group) catch e {
    if e.reason is :full { fail e }
  }
}

// The group doesn't matter if it has the same rights as everybody else.
fn gives_same_rights(a: unix.Metadata, b: unix.Metadata) -> Bool {
  a.user == b.user
    and (a.mode & 0o777) == (b.mode & 0o777)
    and (a.group == b.group or ((a.mode >> 3) & 0o7) == (a.mode & 0o7))
}

// Gives the log's name to a new, empty file, unless the writer has made one already.
pub fn LogFiles.install_fresh(self, drafts: io.Folder) {
  claim before io.Folder.rename_new(_, from, to, durable, _) {
    from == Draft.fresh.name and to == @name and durable and LogFiles.draft_fresh returned _
  }

  claim before io.Folder.rename(_, from, to, durable, _) {
    from == Draft.fresh.name and to == @name and durable and LogFiles.draft_fresh returned _
  }

  claim if succeeds {
    io.Folder.rename returned _
      or io.Folder.rename_new returned _
      or any io.Folder.rename_new(_, _, _, _, _) failed error { error.reason is :exists }
  }

  @draft_fresh(drafts, 1)
  if @replace_linked_log(drafts) { return }
  drafts.rename_new(Draft.fresh.name, @name, into: @folder) catch io.Error { reason: :exists, .. } {
    discard_draft(drafts, :fresh)
  }
}

// Renames the draft over the log, if the log is copy 1 too. Returns whether it did.
fn LogFiles.replace_linked_log(self, drafts: io.Folder) -> Bool {
  claim never uses files except [files.read, io.Folder.rename]
  claim before io.Folder.rename(_, _, name, _, _) {
    name == @name and last LogFiles.is_same_file_as_next(_, 0) returned true
  }

  if not @is_same_file_as_next(0) { return false }
  drafts.rename(Draft.fresh.name, @name, into: @folder)
  true
}

pub fn discard_draft(drafts: io.Folder, kind: Draft) {
  claim never uses files except [io.Folder.remove]
  claim before io.Folder.remove(_, name, _) { name == kind.name }

  drafts.remove(kind.name, durable: false)
}

// Whether any process has a file open for writing. The kernel says so for every process and every
// name of the file, but only on a local disk, and only to the file's owner or root.
pub type Writers = nobody | somebody | unknown

pub fn LogFiles.writers(self, number: Int) -> Writers {
  claim if succeeds and result is :nobody {
    last LogFiles.name_at(_, number) returned name
      and last io.Folder.is_open_for_writing(_, name) returned some(false)
  }

  @writers_of(@name_at(number))
}

pub fn LogFiles.writers_of(self, name: Str) -> Writers {
  match @folder.is_open_for_writing(name) {
    some(false) => :nobody
    some(true) => :somebody
    none => :unknown
  }
}

// Deletes a surplus copy if nobody has it open for writing, and returns who has.
pub fn LogFiles.delete_if_closed(self, extra: Surplus) -> Writers {
  claim never uses files except [files.read, io.Folder.remove]

  // The name isn't the log's, and it still has the file that was found surplus, which is closed.
  claim before io.Folder.remove(_, name, _) {
    name != @name
      and last LogFiles.find(_, extra.number) returned some(found)
      and name == @name_as(extra.number, found.form)
      and found.id == extra.file
      and last io.Folder.is_open_for_writing(_, name) returned some(false)
  }

  found = @find(extra.number)
  name = @name_as(extra.number, found?.form else :plain)
  if found?.id != extra.file { fail @folder.error(name, :changed) }
  writers = @writers_of(name)
  if writers is :nobody { @folder.remove(name) }
  writers
}

fn LogFiles.is_same_file_as_next(self, number: Int) -> Bool {
  claim if succeeds and result {
    any LogFiles.find(_, here) returned file {
      any LogFiles.find(_, above) returned next {
        here == number and above == number + 1 and file is not none and file?.id == next?.id
      }
    }
  }

  @find(number) is some(file) and @find(number + 1)?.id == file.id
}
