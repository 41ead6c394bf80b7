// Makes the changes that a shift consists of, and puts the fresh log in place.
import file_details
import io
import ./drafts { Draft, discard_draft, draft_fresh }
import ./log_files { Form, LogFiles }
import ./shift { Step }

// Takes one step of a shift, and makes it durable. It fails if the next number is taken.
pub fn perform(files: LogFiles, step: Step) {
  // These are the changes that src/shift.stet proves can be resumed.
  claim before io.Folder.rename_new(_, from, to, durable, _) {
    is_move(files, step, from, to) and durable
  }

  claim before file_details.make_hard_link_in(_, from, to) { is_move(files, step, from, to) }
  claim before unlink_old_name(_, number) {
    step is :unlink(n) and n == number and (number > 0 or is_in_public_folder returned true)
  }

  claim never uses files except [
    files.read,
    io.Folder.rename_new,
    file_details.make_hard_link_in,
    io.Folder.sync,
    unlink_old_name,
  ]

  // A move isn't reported as made unless it was.
  claim if succeeds and step is :move(_) {
    io.Folder.rename_new returned _ or file_details.make_hard_link_in returned _
  }

  claim if succeeds {
    after file_details.make_hard_link_in(_, _, _) returned _ { io.Folder.sync returned _ }
  }

  match step {
    :move(0) => make_log_first_copy(files)
    :move(number) => {
      form = files.form_at(number)
      files.folder.rename_new(files.name_as(number, form), files.name_as(number + 1, form))
    }
    // Where it can, the log keeps its name until `install_fresh` replaces it.
    :unlink(number) => if number > 0 or is_in_public_folder(files) {
      unlink_old_name(files, number)
    }
  }
}

// A file keeps its ending as it moves.
spec fn is_move(files: LogFiles, step: Step, from: Str, to: Str) -> Bool {
  step is :move(number) and any form: Form {
    from == files.name_as(number, form) and to == files.name_as(number + 1, form)
  }
}

// Where a disk renames by a link and an unlink, a kill can leave a file with both names.
fn unlink_old_name(files: LogFiles, number: Int) {
  claim never uses files except [files.read, io.Folder.remove]
  claim before io.Folder.remove(_, name, _) {
    last LogFiles.name_at(_, number) returned current
      and name == current
      and last is_same_file_as_next(_, number) returned true
  }

  if is_same_file_as_next(files, number) { files.folder.remove(files.name_at(number)) }
}

// The log becomes copy 1 by a hard link, so that its own name is never missing. A writer that opens
// it for each line, and may not create it, would lose lines in such a gap.
fn make_log_first_copy(files: LogFiles) {
  first = files.name_as(1, :plain)
  if is_in_public_folder(files) { return files.folder.rename_new(files.name, first) }

  file_details.make_hard_link_in(
    files.folder, files.name, first,
  ) catch io.Error { reason: :unsupported, .. } {
    return files.folder.rename_new(files.name, first)
  }

  files.folder.sync()
}

// In a folder such as /tmp, the runtime refuses to replace a file that has two names.
fn is_in_public_folder(files: LogFiles) -> Bool {
  sticky_and_public = 0o1002
  (file_details.metadata_of(files.folder).mode & sticky_and_public) == sticky_and_public
}

// Gives the log's name to a new, empty file, unless the writer has made one already.
pub fn install_fresh(files: LogFiles, drafts: io.Folder) {
  claim before io.Folder.rename_new(_, from, to, durable, _) {
    from == Draft.fresh.name and to == files.name and durable and draft_fresh returned _
  }

  claim before io.Folder.rename(_, from, to, durable, _) {
    from == Draft.fresh.name and to == files.name and durable and draft_fresh returned _
  }

  claim if succeeds {
    io.Folder.rename returned _
      or io.Folder.rename_new returned _
      or any io.Folder.rename_new(_, _, _, _, _) failed error { error.reason is :exists }
  }

  draft_fresh(files, drafts, 1)
  if replace_linked_log(files, drafts) { return }
  drafts.rename_new(
    Draft.fresh.name,
    files.name,
    into: files.folder,
  ) catch io.Error { reason: :exists, .. } {
    discard_draft(drafts, :fresh)
  }
}

// Renames the draft over the log, if the log is copy 1 too. Returns whether it did.
fn replace_linked_log(files: LogFiles, drafts: io.Folder) -> Bool {
  claim never uses files except [files.read, io.Folder.rename]
  claim before io.Folder.rename(_, _, name, _, _) {
    name == files.name and last is_same_file_as_next(_, 0) returned true
  }

  if not is_same_file_as_next(files, 0) { return false }
  drafts.rename(Draft.fresh.name, files.name, into: files.folder)
  true
}

fn is_same_file_as_next(files: LogFiles, number: Int) -> Bool {
  claim if succeeds and result {
    any LogFiles.find(_, here) returned file {
      any LogFiles.find(_, above) returned next {
        here == number and above == number + 1 and file is not none and file?.id == next?.id
      }
    }
  }

  files.find(number) is some(file) and files.find(number + 1)?.id == file.id
}
