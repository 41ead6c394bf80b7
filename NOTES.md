# Notes

## Open questions about the spec

None.

## Rules that must always hold

README.md's "Limits" lists the cases that these don't cover.

1. No line of my log is lost to a rotation or a compression, wherever a run dies. No file is
   overwritten. A plain copy gives way only when nobody has it open for writing and all of it is
   safely in its `.gz`, and a `.gz` is never given up for a plain copy that lacks its lines.
2. After a kill or a power cut, the next run completes the shift. No file is shifted or counted
   twice, even one that has had both a plain and a `.gz` form.
3. My copies stay numbered from newest to oldest, and a `.gz` name never holds a partial file.
4. A copy is deleted only when I have as many newer ones as I asked for and nobody has it open for
   writing, however old it is and however full the disk.
5. My writer is asked to reopen its log after every rotation, even an interrupted one, and a run
   sends at most one signal for all the logs that share it.
6. A pid file that a run finds stale or doubtful never gets a process signaled, unless that process
   is writing one of my copies. A run goes by the file's owner, mode and date and by the clock, so a
   bystander can still be signaled if those mislead it.
7. A preview changes no file, and says why each log is due and what a run would do.
8. While the clock is right, a log that was started with it right is never due early.
9. A run says `rotated` only if the old log became copy 1.

## Other rules that a user would notice

### Rotating

- An empty log is never due, and a missing one is passed over. A missing folder is an error.
- The error for a wildcard is added if the log's folder is missing too. It isn't while a rotation of
  that name is interrupted, or if the log is busy or left alone.
- A log's start is its creation, or on a disk that doesn't record that, the first run that saw it,
  by whatever clock that run had. A restart of its age is recorded, or forgotten, only by a run that
  gets as far as saving the journal at the end of the log's turn.
- A run rotates each log at most once. One that completes an interrupted rotation begins no other.
- A shift ends at the first free number, so it fills a gap and leaves the copies after it in place.
- If the file being rotated is now neither the log nor copy 1, with or without a kill, runs and
  previews begin with `interrupted: the file being rotated has been replaced or removed`. The other
  moves, the signal and the deletions go ahead, and the run after that judges the log afresh.
- A fresh log has the old one's owner, group and permissions, and its ACL and extended attributes
  where this user may set them. If it can't have the first three, nothing moves and only the refusal
  is printed, unless the only difference is a group that has the same rights as everybody else.
- The log's name is never missing, except for a moment (or after a kill, until the next run) on a
  disk with no hard links or in a folder such as /tmp. A log that the writer creates then is kept.
- In a folder such as /tmp, a log that has a second hard link is refused. A preview doesn't foresee
  that, or any other refused change.
- A log is left alone, with an error, if it or a copy isn't a regular file, if two of its numbers
  are hard links to one file, if a stranger's file is in the gap of an interrupted shift, or if its
  journal is damaged or is in a folder that belongs to another user.
- A policy is refused as a whole if it lists a log twice, or lists a log and one of its copies. That
  includes a `.gz` name, if the log counts those.

### Deleting

- A numbered file is a copy if it's joined to the set with no gap, or the set has had that number
  before. So `app.log.20270106` and `app.log.20270106.gz` are left alone.
- Only the number of copies decides what is deleted, and it may be 0. A surplus copy goes at the
  first run that finds it closed, even if the log isn't due or the copy has just had lines added.
- A reader doesn't keep a copy from being deleted. If the system can't tell whether it's open for
  writing, as on NFS, the copy is kept and the run exits with 1.
- A run that fails to rotate the log or to save its journal deletes nothing, unless it failed for
  lack of space or quota. Even then, a log's first run needs room for the journal's folder.
- On a full disk, a shift counts as finished once every file has moved and the fresh log is in
  place, even if the journal still lists it. The signal then waits for a run that has room.
- If a full disk leaves an open copy beyond a gap, at a number that no run has recorded, and there's
  no room to record it even after the deletions, that file is no longer taken for a copy.

### Signaling

- A log needs its writer's signal if its turn completed a shift, or found it not due but owed one.
  A shared signal is sent for those logs even if others that share it were busy or failed.
- A signal that can't be sent is an error. It stays owed, and each later run tries again. If the
  writer stops meanwhile, runs are quiet about it, and the next writer gets that signal. Taking
  `pid_file` out of the policy cancels it.
- A shared signal is owed from a log's turn until the run has sent it and taken that log's lock
  again to record that. If the log is busy then, or the disk is full, it gives that error after its
  line.
- The writer may be signaled twice after an interruption or such an error, or by runs that overlap.
- If the pid file is missing or empty, or its process has gone, no signal is sent. That's an error,
  and the signal stays owed, if any copy is open for writing or the system can't tell.
- Seeing that a process writes a copy takes Linux 5.14 and the same mounts as the rotator's, and the
  process must hold the copy itself. So a writer in a container, or one whose children hold the log,
  needs a pid file that's beyond doubt.
- A process's real user can't be learned if its status in /proc is missing or denied.
- The log is rotated, but its signal can't be sent, if that status can't be read for another reason,
  or if the pid file changes while it's read, names process 1, or leads to the policy or a folder
  above it. Other logs aren't affected.
- A preview looks ahead: if a doubtful pid file's process writes only a later log's copy, the first
  log that needs the signal still says `would send`, as it would say `sent` in a run. It looks just
  once at the files that such a process has open, however many logs name it.
- Late copies are looked for before an owed signal is tried, so the run that at last sends it can
  still report one. They're reported too if a due log's rotation can't begin, but not if the log is
  missing, busy or left alone for the state of its files, or while its shift is interrupted.

### Compressing

- A log's journal remembers that it has been run with `compress_from`, even by a run that left it
  alone for the state of its files. A preview doesn't count, nor a run that can't save the journal.
- A shift that began before `compress_from` was added is completed as it began, ignoring any `.gz`
  files that have its numbers. If a number then has both forms, the log is left alone.
- Copies are compressed even if the log is missing, or its signal or a deletion failed. They aren't
  while the journal lists a shift.
- A run takes a log's lock again to compress, and holds it until that log's copies are done. So
  another command can find that log busy.
- A copy whose owner, mode or times change while it's being compressed counts as still being
  written.
- Neither a run nor a preview mentions an interrupted compression that can be undone. If the `.gz`
  has been replaced or damaged since, the number just has both forms. A run that finds both while
  it's compressing gives the usual error, and compresses no more of that log's copies.
- If a plain copy keeps changing while it's compared with its `.gz`, other than by growing, that's
  an error. Both stay, and the next run compares them again.
