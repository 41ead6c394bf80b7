# Notes

## Open questions about the spec

- **Is the age when a log is rotated, or how long copies are kept?** It's taken as when a log is
  rotated, like the size. Only the number of copies decides what is deleted.
- **May a copy be deleted early to make room on a full disk?** No. A rotation that can't save its
  journal fails before it moves anything, so somebody has to free a few kilobytes first.
- **What happens to a surplus copy once its writer closes it?** The next run deletes it, even if
  lines were added to it a moment before.

## Rules that must always hold

1. No line of my log is lost to a rotation: no file is overwritten, wherever a run is killed.
2. After a kill or a power cut, the next run completes the shift, and no file is shifted twice.
3. My copies stay numbered from newest to oldest.
4. A file that its writer still holds open is never deleted, however old it is.
5. A copy is deleted only when I have as many newer ones as I asked for.
6. My writer is asked to reopen its log after every rotation, even an interrupted one.
7. A preview changes nothing, and says why each log is due and what a run would do.
