# Notes

## Open questions about the spec

None.

## Rules that must always hold

1. No line of my log is lost to a rotation: no file is overwritten, wherever a run is killed.
2. After a kill or a power cut, the next run completes the shift, and no file is shifted twice.
3. My copies stay numbered from newest to oldest.
4. A file that its writer still holds open is never deleted, however old it is.
5. A copy is deleted only when I have as many newer ones as I asked for.
6. My writer is asked to reopen its log after every rotation, even an interrupted one.
7. A preview changes nothing, and says why each log is due and what a run would do.
8. A pid file that's plainly older than the process it names never gets a bystander signaled.
9. A doubtful pid file never gets a process signaled unless that process is writing one of my copies.
10. Even on a full disk, no copy that my policy keeps, or that's open for writing, is deleted.
11. Compression loses no line, wherever a run dies: a plain copy gives way only when nobody has it
    open for writing and all of it is safely on the disk in its `.gz`.
12. No copy is counted or shifted twice because it has had two forms.
13. A copy's `.gz` name never holds a partial file.
14. A run sends at most one signal for all the logs that share a writer.
15. A `.gz` is never given up for a plain copy that lacks its lines.
16. While the clock is right, a log that was started with it right is never due early.
17. A run says `rotated` only if the old log became copy 1.

## Other rules that a user would notice

- An empty log is never due, and a missing one is passed over. A missing folder is an error.
- The error for a wildcard is added if the log's folder is missing too. It isn't while a rotation of
  that name is interrupted, or if the log is busy or left alone.
- A run rotates each log at most once. One that completes an interrupted rotation begins no other.
- If the file being rotated is now neither the log nor copy 1, runs and previews begin with
  `interrupted: the file being rotated has been replaced or removed`. The other moves, the signal
  and the deletions go ahead, and the run after that judges the log afresh. The same goes for a log
  that's replaced just as a run begins its shift, with no kill.
- The age says when a log is rotated. Only the number of copies decides what is deleted.
- A log's start is its creation, or on a disk that doesn't record that, the first run that saw it,
  by whatever clock that run had. A restart of its age is recorded, or forgotten, only by a run that
  gets as far as saving the journal at the end of the log's turn.
- A fresh log has the old one's owner, group and mode, and its ACL and extended attributes where
  this user may set them. If it can't have the first three, nothing moves and only the refusal is
  printed, unless the only difference is a group that has the same rights as everybody else.
- The log's name is never missing, except for a moment (or after a kill, until the next run) on a
  disk with no hard links or in a folder such as /tmp. A log that the writer creates then is kept.
- In a folder such as /tmp, a log that has a second hard link is refused, as another user's is. A
  preview doesn't foresee that, or any other refused change.
- A shift ends at the first free number, so it fills a gap and leaves the copies after it in place.
- A numbered file is a copy if it's joined to the set with no gap, or the set has had that number
  before. So `app.log.20270106` and `app.log.20270106.gz` are left alone.
- A log's journal remembers that it has been run with `compress_from`, even by a run that left it
  alone for the state of its files. A preview doesn't count, nor a run that can't save the journal.
- A shift that began before `compress_from` was added is completed as it began, ignoring any `.gz`
  files that have its numbers. If a number then has both forms, the log is left alone.
- Surplus copies are deleted even if the log isn't due, so lowering `copies` takes effect at once.
  It may be 0. A run that fails to rotate the log or to save its journal deletes nothing, unless it
  failed for lack of space or quota.
- On a full disk, a shift counts as finished once every file has moved and the fresh log is in place,
  even if the journal still lists it. The signal then waits for a run that has room.
- A log's first run needs room for the journal's folder, or it has no lock and deletes nothing.
- If a full disk leaves an open copy beyond a gap, at a number that no run has recorded, and there's
  no room to record it even after the deletions, that file is no longer taken for a copy.
- Only a process that has a copy open for writing keeps it from being deleted, and a reader doesn't.
  If the system can't tell, as on NFS, the copy is kept and the run exits with 1.
- A surplus copy goes at the first run after it's closed, even if it has just had lines added.
- A log is left alone, with an error, if it or a copy isn't a regular file, if two of its numbers
  are hard links to one file, if a stranger's file is in the gap of an interrupted shift, or if its
  journal is damaged or is in a folder that belongs to another user.
- After an interruption the writer may be signaled twice. A signal that can't be sent is an error,
  and each later run tries again until it's sent. If the writer stops meanwhile, runs are quiet
  about it, and the next writer gets that signal. Process 1 can't be signaled.
- A log needs its writer's signal if its turn completed a shift, or found it not due but owed one.
  A shared signal is sent for those logs even if others that share it were busy or failed.
- A shared signal is owed from a log's turn until it's sent. So if a run is killed meanwhile, or its
  output is blocked, the next treats it as any other that's owed. Runs that overlap may each
  send one.
- A run takes a log's lock again to record that a shared signal is no longer owed. If the log is
  busy then, or the disk is full, it gives that error after its line, and a later run signals again.
- A preview looks ahead: if a doubtful pid file's process writes only a later log's copy, the first
  log that needs the signal still says `would send`, as it would say `sent` in a run. It looks just
  once at the files that such a process has open, however many logs name it.
- If the pid file is missing or empty, or its process has gone, no signal is sent. If any copy is
  open for writing, or the system can't tell, as on NFS, the writer can't be confirmed stopped. Then
  the signal stays owed, and each run exits with 1.
- A pid file that changes while it's read, or that leads to the policy or a folder above it, is an
  error for its own log alone. The log is rotated, and the signal stays owed.
- The process in a stale or doubtful pid file counts as gone, unless /proc shows that it has a copy
  open for writing itself. That takes Linux 5.14 and the same mounts as the rotator's, so a writer
  in a container, or one whose children hold the log, needs a pid file that's beyond doubt.
- If a process's real user can't be learned, even a pid file of root's is doubtful. That's when its
  status in /proc is missing or denied. Any other failure to read it is an error, and the signal
  stays owed.
- Late copies are looked for before an owed signal is tried, so the run that at last sends it can
  still report one. They're reported too if a due log's rotation can't begin, but not if the log is
  missing, busy or left alone for the state of its files, or while its shift is interrupted.
- An interrupted compression is undone if the plain copy still begins with all that's in the `.gz`,
  and neither a run nor a preview mentions it. If it doesn't, or the `.gz` has been replaced or
  damaged since, the number just has both forms. A run that finds that while it's compressing gives
  the same error, and compresses no more of that log's copies.
- If a plain copy keeps changing while it's compared with its `.gz`, other than by growing, that's an
  error. Both stay, and the next run compares them again.
- A copy whose owner, mode or times change while it's being compressed counts as still being written.
- Copies are compressed even if the log is missing, or its signal or a deletion failed. They aren't
  while the journal lists a shift.
- A run takes a log's lock again to compress, and holds it until that log's copies are done. So
  another command can find that log busy.
- A policy is refused as a whole if it lists a log twice, or lists a log and one of its copies. That
  includes a `.gz` name, if the log counts those.
- A symbolic link inside one log's folder isn't followed out of it, so name the real folder.
