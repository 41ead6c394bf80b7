#!/usr/bin/env python3
"""Times a preview against a run, as a writer with many logs and sockets and a doubtful pid file."""
import json
import os
import resource
import signal
import socket
import subprocess
from pathlib import Path

PATHS = [f"logs/s{number}" for number in range(1000)]


def children_seconds():
    usage = resource.getrusage(resource.RUSAGE_CHILDREN)
    return usage.ru_utime + usage.ru_stime


def timed(command):
    """Returns its lines about the signal, and its processor time, which a busy disk can't stretch."""
    before = children_seconds()
    arguments = [os.environ["PROGRAM"], command, "policy.json"]
    output = subprocess.check_output(arguments, text=True, timeout=120)
    return [line for line in output.splitlines() if "SIG" in line], children_seconds() - before


_, most_files = resource.getrlimit(resource.RLIMIT_NOFILE)
resource.setrlimit(resource.RLIMIT_NOFILE, (most_files, most_files))
signal.pthread_sigmask(signal.SIG_BLOCK, {signal.SIGHUP})
Path("logs").mkdir()
Path("w.pid").write_text(f"{os.getpid()}\n")
Path("w.pid").chmod(0o664)
fields = {"size": 1, "copies": 2, "pid_file": "w.pid"}
Path("policy.json").write_text(json.dumps({"logs": [{"path": path, **fields} for path in PATHS]}))
for path in PATHS:
    Path(path).write_text("x")
logs = [open(path, "a") for path in PATHS]
sockets = [socket.socket(socket.AF_UNIX) for _ in range(min(15_000, most_files - 1100))]

foretold, preview_seconds = timed("preview")
sent, run_seconds = timed("run")
assert len(sent) == len(PATHS)
for forecast, line in zip(foretold, sent, strict=True):
    assert forecast.replace("would send", "sent").replace("would share", "shared") == line
assert preview_seconds <= run_seconds, (preview_seconds, run_seconds)
