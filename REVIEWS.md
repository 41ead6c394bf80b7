# Reviews

## 2027-01-06, at 0135678

Two bugs were found, both in the preview. Outside the gaps that README.md and NOTES.md name, no run
lost a line, shifted a file twice or sent a shared writer two signals.

### What was tried

All of it was on the built program, as root, on ext4 and tmpfs.

- 1,288 kills, full disks and I/O errors, injected by strace into a run on two logs with a shared
  writer and compression, in an ordinary folder and one like /tmp. Each time, the next run left the
  right files, the writer was signaled, and a preview foretold the signals, deletions and compressions.
- Three runs and a preview at once, over and over, beside a writer that holds its logs open and one
  that opens them for each line. All 21 million lines were kept, in order.
- A busy log and a cut journal among logs that share a writer. Zombies, odd process names, spellings
  of a signal, and pipes and links as logs, folders and pid files.
- Odd file names, modes, owners, ACLs and dates, and extreme numbers in the policy. The policy from
  a pipe, and the output sent to a full disk, a blocked pipe and the log being rotated.
- 5,000 folders, 5,000 copies, and a copy of over 4 GiB.

Not tried: running as another user, NFS, containers, and a real power cut or full disk.

### Bugs

**1. With a doubtful pid file, a preview of a shared writer's logs takes minutes.**

Input: one process has `logs/s0` to `logs/s999` open for appending, with a byte in each, and 15,000
sockets. Its pid is in `w.pid`, with mode 0664, as a umask of 002 gives. Each log's policy is like
`{"path": "logs/s0", "size": 1, "copies": 2, "pid_file": "w.pid", "signal": "RT0"}`.

Right answer: `rotate preview policy.json` takes a few seconds at most, since the run makes the same
decisions and rotates every log in less. What it did:

| The writer has open | Preview | Run | Preview if `w.pid` is 0644 |
|-|-|-|-|
| 40 logs and 10,000 other files | 2.9 s | 0.3 s | 0.01 s |
| 1,000 logs | 7.3 s | 2.7 s | 0.1 s |
| 1,000 logs and 15,000 sockets | **136 s** | 2.9 s | 0.1 s |
| 2,000 logs | 30 s | 5.8 s | 0.3 s |
| 5,000 logs | **206 s** | 17 s | 0.5 s |

**2. A preview can make a writer fail to open its live log.**

Input: `{"logs": [{"path": "logs/s0", "size": 1, "copies": 2, "compress_from": 1}]}`. A writer loops
for 20 seconds: it opens the log with `O_WRONLY | O_APPEND | O_NONBLOCK`, writes a line, and closes
it. Meanwhile, repeat `rotate preview policy.json`.

Right answer: every open succeeds, since a preview changes nothing (NOTES.md, rule 7), and README.md
said that it only takes a shared lock. A writer that doesn't try again would lose that line.

What it did: 335 of 1.15 million opens failed with `EAGAIN`, during 10,824 previews. With a missing
`pid_file` in place of `compress_from`, 362 did. None failed with neither field, with `run` in place
of `preview`, or with no rotator. It takes a non-blocking open at just the wrong instant, so it
will be rare in use.

### For the owner to decide

README.md or NOTES.md allows each of these. Each was tried, and could hurt a user.

1. **Should recovery remove a `.gz` that has the only copy of its lines?** A run was killed when
   `a.1` and a complete `a.1.gz` both existed. Then `a.1` was emptied in place, as somebody who saw
   the `.gz` might do to free room. The next run replaced the `.gz` with an empty one, said
   `compressed a.1`, and exited with 0. The preview gave no warning.
2. **Should a new writer get a signal that was owed before it started?** With no writer running, a
   run was killed just before a shared signal. The next run was silent. Then a process was started
   and named in the pid file. It had no copy open, but the next run signaled it, which killed it.
3. **Should blocked output hold up a shared signal?** With 1,000 logs and a pipe that nobody read,
   as under `less`, 755 were rotated, and the writer got no signal until the pipe was read.
4. **Should a surplus copy with new lines go at once?** With `copies` at 1, a writer that was still
   on `a.2` added a line and closed it. The next run deleted it, though that was the newest line.
5. **Are the three ways to signal a bystander acceptable?** Each killed one: a pid file 1.5 seconds
   older than the process, one dated ahead once the clock had caught up, and a hard link to another
   of root's pid files.
6. **Should links to folders be trusted?** A link in place of a log's folder got another folder's
   log rotated and its copy deleted. One to the policy's folder got the whole policy refused. A pid
   file that was a link to a folder blocked another log.
7. **Should a pid file in a log's folder be able to link out of it?** With `logs/w.pid` as a link to
   `../w.pid`, the log was rotated, but each run said `access is denied`, and the writer, which had
   `a.1` open, was never signaled. NOTES.md's last rule covers that, but README.md's "The pid file"
   reads as if it would be. The same link from a folder with no log in it works.
8. **Should a path with a wildcard be silent?** A run on `logs/*.log` rotated nothing, printed
   nothing and exited with 0, so such logs would grow unnoticed.
9. **Is it acceptable that a full disk isn't always relieved?** A log's first run, with `copies` at
   0, deleted nothing. In another case an open `a.3` was left beyond a gap, and was still there after
   a run that found it closed and had room.
10. **Is the moment between the last check and a removal acceptable?** With the removal held up by
    strace, a copy that was opened for writing in that moment was removed, so any later line is lost.
11. **Should a preview foresee a refusal?** For another user's log in a folder like /tmp, it said
    `would move` and exited with 0, and the run failed.
