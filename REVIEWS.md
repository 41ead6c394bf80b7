# Reviews

## 2027-01-06, at 0135678

Two bugs were found, both in the preview. Outside the gaps that README.md and NOTES.md name, no run
lost a line, shifted a file twice or sent a shared writer two signals.

### What was tried

All of it was on the built program, as root, on ext4 and tmpfs.

- 1,288 kills, full disks and I/O errors, injected by strace into a run on two logs with a shared
  writer and compression, in an ordinary folder and one like /tmp. Each time, the next run left the
  right files, the writer was signaled, and a preview foretold the signals, deletions and compressions.
- Three runs and a preview at once, over and over, beside a writer that holds its logs open and one
  that opens them for each line. All 21 million lines were kept, in order.
- A busy log and a cut journal among logs that share a writer. Zombies, odd process names, spellings
  of a signal, and pipes and links as logs, folders and pid files.
- Odd file names, modes, owners, ACLs and dates, and extreme numbers in the policy. The policy from
  a pipe, and the output sent to a full disk, a blocked pipe and the log being rotated.
- 5,000 folders, 5,000 copies, and a copy of over 4 GiB.

Not tried: running as another user, NFS, containers, and a real power cut or full disk.

### Bugs

**1. With a doubtful pid file, a preview of a shared writer's logs takes minutes.**

Input: one process has `logs/s0` to `logs/s999` open for appending, with a byte in each, and 15,000
sockets. Its pid is in `w.pid`, with mode 0664, as a umask of 002 gives. Each log's policy is like
`{"path": "logs/s0", "size": 1, "copies": 2, "pid_file": "w.pid", "signal": "RT0"}`.

Right answer: `rotate preview policy.json` takes a few seconds at most, since the run makes the same
decisions and rotates every log in less. What it did:

| The writer has open | Preview | Run | Preview if `w.pid` is 0644 |
|-|-|-|-|
| 40 logs and 10,000 other files | 2.9 s | 0.3 s | 0.01 s |
| 1,000 logs | 7.3 s | 2.7 s | 0.1 s |
| 1,000 logs and 15,000 sockets | **136 s** | 2.9 s | 0.1 s |
| 2,000 logs | 30 s | 5.8 s | 0.3 s |
| 5,000 logs | **206 s** | 17 s | 0.5 s |

**2. A preview can make a writer fail to open its live log.**

Input: `{"logs": [{"path": "logs/s0", "size": 1, "copies": 2, "compress_from": 1}]}`. A writer loops
for 20 seconds: it opens the log with `O_WRONLY | O_APPEND | O_NONBLOCK`, writes a line, and closes
it. Meanwhile, repeat `rotate preview policy.json`.

Right answer: every open succeeds, since a preview changes nothing (NOTES.md, rule 7), and README.md
said that it only takes a shared lock. A writer that doesn't try again would lose that line.

What it did: 335 of 1.15 million opens failed with `EAGAIN`, during 10,824 previews. With a missing
`pid_file` in place of `compress_from`, 362 did. None failed with neither field, with `run` in place
of `preview`, or with no rotator. It takes a non-blocking open at just the wrong instant, so it
will be rare in use.

### For the owner to decide

README.md or NOTES.md allows each of these. Each was tried, and could hurt a user.

1. **Should recovery remove a `.gz` that has the only copy of its lines?** A run was killed when
   `a.1` and a complete `a.1.gz` both existed. Then `a.1` was emptied in place, as somebody who saw
   the `.gz` might do to free room. The next run replaced the `.gz` with an empty one, said
   `compressed a.1`, and exited with 0. The preview gave no warning.
2. **Should a new writer get a signal that was owed before it started?** With no writer running, a
   run was killed just before a shared signal. The next run was silent. Then a process was started
   and named in the pid file. It had no copy open, but the next run signaled it, which killed it.
3. **Should blocked output hold up a shared signal?** With 1,000 logs and a pipe that nobody read,
   as under `less`, 755 were rotated, and the writer got no signal until the pipe was read.
4. **Should a surplus copy with new lines go at once?** With `copies` at 1, a writer that was still
   on `a.2` added a line and closed it. The next run deleted it, though that was the newest line.
5. **Are the three ways to signal a bystander acceptable?** Each killed one: a pid file 1.5 seconds
   older than the process, one dated ahead once the clock had caught up, and a hard link to another
   of root's pid files.
6. **Should links to folders be trusted?** A link in place of a log's folder got another folder's
   log rotated and its copy deleted. One to the policy's folder got the whole policy refused. A pid
   file that was a link to a folder blocked another log.
7. **Should a pid file in a log's folder be able to link out of it?** With `logs/w.pid` as a link to
   `../w.pid`, the log was rotated, but each run said `access is denied`, and the writer, which had
   `a.1` open, was never signaled. NOTES.md's last rule covers that, but README.md's "The pid file"
   reads as if it would be. The same link from a folder with no log in it works.
8. **Should a path with a wildcard be silent?** A run on `logs/*.log` rotated nothing, printed
   nothing and exited with 0, so such logs would grow unnoticed.
9. **Is it acceptable that a full disk isn't always relieved?** A log's first run, with `copies` at
   0, deleted nothing. In another case an open `a.3` was left beyond a gap, and was still there after
   a run that found it closed and had room.
10. **Is the moment between the last check and a removal acceptable?** With the removal held up by
    strace, a copy that was opened for writing in that moment was removed, so any later line is lost.
11. **Should a preview foresee a refusal?** For another user's log in a folder like /tmp, it said
    `would move` and exited with 0, and the run failed.

## 2027-01-06, second review, at 82fa6ff

Three small bugs were found, and none of them loses a line. The code hasn't changed since the review
above, so its two bugs and its questions still stand.

### What was tried

All of it was on the built program, where the first review didn't look.

- 623 random histories of 40 runs each, on up to three logs, with the policy changing between runs
  and copies held open. 5,629 runs were killed, often one after another, and others met full disks or
  I/O errors. strace also took away hard links, exclusive renames and creation times, in every mix.
  No copy was lost, doubled or put out of order. After each undisturbed run the writer was on its log,
  and the preview had foretold the signals, deletions and compressions.
- Writers that lock, lease or map their log, that open and close sockets all the time, or that are
  restarted during a run. Pid files that name a thread, or whose folder comes and goes. Each standard
  signal's name, checked against what was sent.
- Log folders inside one another, or reached by links and `..`. Sticky and setgid folders, default
  ACLs, append-only and immutable files, and odd folder names. Root without its capabilities, to stand
  in for the logs' owner.
- Other working folders, umasks, closed standard streams, and limits on open files and file size.
  Doubtful units such as `"1M"` for an age, repeated keys, and wrong command lines.
- 4,000 logs with a pid file each, in 13 layouts, none of which took over 4 s on tmpfs. A preview's
  time grows faster than the number of folders: 0.6 s for 5,000, 6 s for 20,000 and 22 s for 40,000.
  Compressing random and very repetitive data, and unpacking it again.

Not tried: running as another user, NFS, containers, a change of the clock, and a real power cut or
full disk.

### Bugs

**1. If the log is replaced after a kill, the next run says that it rotated it, and hasn't.**

Input: `logs/a`, `logs/a.1` and `logs/a.2` have a line each, and the policy is
`{"logs": [{"path": "logs/a", "size": 1, "copies": 3}]}`. Kill a run just before it moves the log, and
then edit the log in a way that gives it a new inode:

    strace -f -o /dev/null -e inject=linkat:signal=KILL rotate run policy.json
    sed -i s/secret/x/ logs/a
    rotate run policy.json

Right answer: it rotates the log, or says that it hasn't. SPEC.md says that it can tell where its last
run died, and that was before moving `a` to `a.1`, as a preview says until the edit.

What it did: it moved nothing, so the line was still in `a` and there was no `a.1`. Yet it exited with
0, and printed this. A preview gave the first line too.

    logs/a: interrupted: the last run stopped after the shift
    logs/a: rotated

The same happens if the folder is replaced by a `cp -a` of itself, as when logs move to a bigger disk.
The run after that does rotate, so the harm is a false report and a rotation that's one run late.

**2. A fresh log and a `.gz` lose the setuid, setgid and sticky bits, with no warning.**

Input: `logs/a` has a line and mode 2640, and the policy is
`{"logs": [{"path": "logs/a", "size": 1, "copies": 3, "compress_from": 1}]}`.

Right answer: `a` and `a.1.gz` have mode 2640, or the documents say that those bits are dropped.
NOTES.md says that a fresh log has the old one's mode or else nothing moves, and README.md that a
`.gz` keeps its copy's.

What it did: both had mode 0640, and it exited with 0. Likewise 1644 became 0644, and 4755 became
0755. Few logs have those bits.

**3. Some signals that a process can catch are refused as if it couldn't.**

Input: a log with a `pid_file` and `"signal": "TTIN"`. `TTOU`, `URG`, `PIPE` and `ABRT` are refused too.

Right answer: it's accepted, or the error says truly which signals are allowed. No document limits them.

What it did: it refused the policy with `must be a signal that a process can catch, such as HUP or
USR1`. Few writers would want one of these.

### For the owner to decide

README.md or NOTES.md allows each of these, or doesn't rule it out. Each was tried, and could hurt a user.

1. **Should a `.gz` that isn't one count as a newer copy?** With `copies` and `compress_from` at 1, an
   `a.1.gz` of no bytes, made by somebody else, got `a.2` deleted. That was the only copy with lines.
2. **Should a folder that's copied after a kill cost a copy?** A run was killed while `a` and `a.1`
   were one file, and the folder was replaced by a `cp -rp` of itself, which makes them two. Two runs
   later the same lines were in `a.1` and `a.2`, and a real copy had gone to make room. Both exited with 0.
3. **Should two policy files be able to govern one log?** One kept 30 copies and the other 1. The second
   deleted what the first kept, and exited with 0. Within one policy, that's refused.
4. **Is a copied pid file an acceptable fourth way to signal a bystander?** A stale one was rightly
   passed over. Once it was replaced by a plain `cp` of itself, as a restore might do, the next rotation
   killed the process that it named. README.md's "Limits" doesn't list this.
5. **Should a number with both forms stop everything for its log?** After `gunzip -k a.3.gz`, as
   somebody might do to read it, the log wasn't rotated, and lowering `copies` to 1 deleted nothing.
   With both forms after a kill, the writer wasn't sent the signal that it needed. Each run exited with 1.
6. **Should the journal's folder survive `chown -R` and `chmod -R` on the logs?** After the first,
   root's runs refuse the log, with an error that doesn't say what to do. After `chmod -R 777` they go
   on trusting a journal that anybody may write or lock, and say nothing.
7. **Should a late copy be reported by a run that rotates?** A writer that ignored its signal got an
   error from a run that found the log not due, but none when it was due or missing. So if another
   process keeps the log due at every run, as with a daily age and a daily cron job, no error comes.
8. **Should one protected file stop all deletions?** With `copies` at 1 and an immutable `a.5`, `a.2`
   to `a.4` stayed too. With an append-only log, the copies were shifted before the log was refused,
   and the unfinished shift then kept every surplus copy. Both gave errors.
9. **Should logs named `a` and `a.8080` get the whole policy refused?** No log in it was rotated,
   though by NOTES.md's rule `a.8080` isn't one of `a`'s copies.

## 2027-01-07, third review, at c60ec43

Three bugs were found. One can kill a bystander after the clock is set back, and the others are small.
None loses a line. The code still hasn't changed, so the bugs and questions above stand.

### What was tried

All of it was on the built program, as root, where the two reviews above didn't look.

- A clock that's set back or ahead. A ptrace wrapper moved the time of day for the rotator alone, and
  left file dates and the time since boot as they were, as a real step does.
- 2,136 random histories, with 59,428 runs of which 18,722 were killed, and an administrator's edits
  between them: removing the log, a copy or the journal, `gzip`, `gunzip`, `touch`, `chmod` and
  hard-linked backups. No run lost a kept copy or put one out of order. After each that exited with 0,
  nothing was doubled, and the preview had foretold its deletions and compressions.
- The lock's folder removed at 24 points of a run, with a second run started. No line was lost, though
  some sets were left with an error for the administrator to sort out.
- SIGTERM, SIGINT and six other signals at each rename, link, unlink and write. A sync that takes 70 s.
- Old kernels and odd disks, by having strace refuse `openat2`, `statx`, pidfds, locks and other calls.
- Writers that are stopped, whose program has been deleted, or whose main thread has exited. Odd text
  in pid files, names that aren't UTF-8 or are very long, extended attributes, and extreme file dates.
- 1,800 copies of awkward sizes and contents, compressed and unpacked again, and a sparse one of 4 GiB.

Not tried: running as another user, NFS, containers, and a real power cut, full disk or clock step.

### Bugs

**1. Once the clock has been set back, a stale pid file gets a bystander signaled.**

Input: `logs/a` has a line, and the policy is
`{"logs": [{"path": "logs/a", "size": 1, "copies": 3, "pid_file": "w.pid"}]}`. `w.pid` is root's, has
mode 0644, and names a `sleep` that started 5 seconds after the file's date. Wait 5 seconds, set the
clock back by 4, and run. In use, that's a pid reused at 10:30 from a file of 10:00, and a clock that's
put back an hour at noon.

Right answer: no signal, as with the clock left alone. README.md calls a file stale if the process
started over 2 seconds after it was written, and NOTES.md's rule 8 says that it never gets a bystander
signaled. "Limits" excepts a file that's dated in the future, but this one never was.

What it did: it printed `sent SIGHUP to process 2527`, which killed the `sleep`, and exited with 0.

**2. A killed compression's leftovers stay until earlier logs have been rotated.**

Input: the policy lists `logs/a`, and then `logs/b` with `compress_from` at 1. Kill a run while it
compresses a large `b.1`, give `a` a line, and run again under strace.

Right answer: `logs/.b.rotate/compressed` goes first, or README.md says that it's log by log. It says
that the next run "removes its leftovers before it does anything else", and the ticket for compression
said "before it shifts or deletes anything".

What it did: it rotated `a`, and only then removed the leftover. That matters only if the leftover has
filled the disk, when the earlier logs would lack room for one more run. That case wasn't tried.

**3. Real-time signals are refused under their usual names, as if they couldn't be caught.**

Input: a log with a `pid_file` and `"signal": "SIGRTMIN+1"` or `"RTMIN"`, as `kill -l` spells them.
`"1"` and `"34"` are refused too.

Right answer: it's accepted, or the error or README.md says how to spell it. Only `RT0` to `RT30`
work, and neither mentions them. This is a neighbor of the second review's bug 3.

What it did: it refused the policy with `must be a signal that a process can catch, such as HUP or USR1`.

### For the owner to decide

README.md or NOTES.md allows each of these, or doesn't rule it out. Each was tried, and could hurt a user.

1. **Should a service be able to choose any process to be signaled?** "Limits" speaks of root's pid
   files, but any file of root's will do, such as an output log that root opened for the service. One
   whose first line was a bystander's pid was renamed to `logs/w.pid`, and the next rotation killed that
   process. The folder belonged to another user, and root stood in for it.
2. **Should a rotated log look deleted, and not renamed?** After an ordinary rotation, /proc showed the
   writer's file as `logs/a (deleted)`, though it was `a.1`. Emptying it through /proc, a common cure
   for a full disk, emptied `a.1`. And inotify reported no move of the old log, so a writer or a log
   shipper that waits for one wouldn't notice.
3. **Should one run with a slow clock age a log for good?** A log was seconds old, with an age of `7d`.
   One run saw a clock in 1970, as on a machine that boots without one. With the clock right again, the
   next said `its age of 20825d4h26m49s has reached 7d`, rotated it and deleted the oldest copy. Each
   such episode cost another early rotation.
4. **Should a `.gz` that can't fit be tried by every run?** With strace giving a full disk part of the
   way through, each run wrote until it was refused, and gave an error. On a real disk, each would take
   all the free room for a moment, and a writer could lose lines then.
5. **Should a suspended preview be able to stall a writer?** One that was stopped, as by Ctrl-Z, just as
   it asked whether the log was open, held up an ordinary open of the live log for 47 seconds. README.md
   warns only of non-blocking opens. It takes just the wrong instant.
6. **Should a lost journal pass in silence?** A cleanup of old files could remove `journal.json`. With
   it gone, and `compress_from` removed earlier, the `.gz` copies stopped counting, and `a.1` and `a.2`
   were made beside `a.1.gz` and `a.2.gz`. Each run exited with 0.
7. **Should a log that leaves the policy keep its leftovers?** After a killed compression, its partial
   `.gz` stayed in the hidden folder, and the next run didn't mention it.
