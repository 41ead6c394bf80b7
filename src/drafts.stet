// Makes new files ready in the journal's folder, with the rights of those that they'll replace.
import file_details
import io
import unix
import ./log_files { LogFiles }

// A draft's file has its case's name.
pub table Draft | noun: Str {
  fresh         | "a fresh log"
  compressed    | "a compressed copy"
}

// This user can't make a new file that the same people could use.
pub data WouldChangeRights { reason: Text }

// Makes a fresh log in `drafts`, with the owner and permissions of the file at `number`.
pub fn draft_fresh(files: LogFiles, drafts: io.Folder, number: Int) {
  create_draft(files, drafts, :fresh, files.name_at(number)).sync()
}

// Makes an empty file in `drafts`, with the owner and permissions of `name`, and opens it.
pub fn create_draft(files: LogFiles, drafts: io.Folder, kind: Draft, name: Str) -> io.File {
  original =
    file_details.metadata_in(files.folder, name) else fail files.folder.error(name, :missing)
  refusal = WouldChangeRights {
    reason: "can't give {kind.noun} the owner, group and mode of {name}",
  }

  if not could_keep_rights(files, drafts, kind, name, original) { fail refusal }
  discard_draft(drafts, kind)
  draft = drafts.create_new(kind.name, name, replacing_in: files.folder)
  if not gives_same_rights(original, file_details.metadata_of(draft)) {
    fail_if_over_quota(draft, original)
    fail refusal
  }

  draft
}

// Only root can give a file to any owner and group. For others, `create_new` narrows the mode,
// which could lock the writer out, and warns as if a file had been saved. So this tries a blank one
// first.
fn could_keep_rights(
  files: LogFiles,
  drafts: io.Folder,
  kind: Draft,
  name: Str,
  original: unix.Metadata,
) -> Bool {
  if (original.user, original.group) == (Process.user(), Process.group()) { return true }
  discard_draft(drafts, kind)
  blank = drafts.create_new(kind.name, none)
  try_to_give_owner(blank, original)
  can_inherit(files, file_details.metadata_of(blank), name, original)
}

// Whether a file with this owner and group could keep the mode of `name`. With an ACL and another
// group, it would be left to its owner alone.
fn can_inherit(files: LogFiles, blank: unix.Metadata, name: Str, original: unix.Metadata) -> Bool {
  if not gives_same_rights(original, unix.Metadata { ..blank, mode: original.mode }) {
    return false
  }

  if blank.group == original.group or (original.mode & 0o077) == 0 { return true }
  file = files.folder.open(name)
  attributes = file_details.attributes(file) catch io.Error { reason: :unsupported, .. } {
    return true
  }

  not attributes.has("system.posix_acl_access".bytes)
}

// `create_new` doesn't say why a draft didn't get its owner, so this tries again to find out. A
// quota has to be told from a refusal, since a run that lacks room still deletes surplus copies.
fn fail_if_over_quota(draft: io.File, original: unix.Metadata) {
  try_to_give_owner(draft, original)
}

// Gives a file the original's owner and group, if this user may. It fails only for lack of room.
fn try_to_give_owner(draft: io.File, original: unix.Metadata) {
  claim never uses files except [file_details.set_metadata]

  file_details.set_metadata(draft, user: original.user, group: original.group) catch e {
    if e.reason is :full { fail e }
  }
}

// The group doesn't matter if it has the same rights as everybody else.
fn gives_same_rights(a: unix.Metadata, b: unix.Metadata) -> Bool {
  a.user == b.user
    and (a.mode & 0o777) == (b.mode & 0o777)
    and (a.group == b.group or ((a.mode >> 3) & 0o7) == (a.mode & 0o7))
}

pub fn discard_draft(drafts: io.Folder, kind: Draft) {
  claim never uses files except [io.Folder.remove]
  claim before io.Folder.remove(_, name, _) { name == kind.name }

  drafts.remove(kind.name, durable: false)
}
