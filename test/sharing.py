#!/usr/bin/env python3
"""Writes many logs itself, and counts the signals that the built program sends it for them."""
import json
import os
import resource
import signal
import subprocess
from pathlib import Path

# Real-time signals are queued, so two can't be taken for one.
REOPEN = {signal.SIGRTMIN}
PATHS = [f"logs/site{number}.log" for number in range(200)]


def allow_fewer_files_than_logs():
    resource.setrlimit(resource.RLIMIT_NOFILE, (128, 128))


def signal_lines(command):
    output = subprocess.check_output(
        [os.environ["PROGRAM"], command, "policy.json"],
        text=True,
        preexec_fn=allow_fewer_files_than_logs,
    )
    return [line for line in output.splitlines() if "SIG" in line]


def expected_lines(first, rest):
    return [
        f"{path}: {first if path == PATHS[0] else rest} SIGRT0 to process {os.getpid()}"
        for path in PATHS
    ]


def signals_received():
    count = 0
    while signal.sigtimedwait(REOPEN, 0):
        count += 1
    return count


os.umask(0o022)
signal.pthread_sigmask(signal.SIG_BLOCK, REOPEN)
Path("logs").mkdir()
Path("web.pid").write_text(f"{os.getpid()}\n")
fields = {"size": 1, "copies": 1, "pid_file": "web.pid", "signal": "RT0"}
Path("policy.json").write_text(json.dumps({"logs": [{"path": path, **fields} for path in PATHS]}))

# The second mode is doubtful, and then only the last log shows that this process is the writer.
for mode in [0o644, 0o666]:
    Path("web.pid").chmod(mode)
    for path in PATHS:
        Path(path).write_text("line\n")
    with open(PATHS[-1], "a"):
        assert signal_lines("preview") == expected_lines("would send", "would share the")
        assert signals_received() == 0
        assert signal_lines("run") == expected_lines("sent", "shared the")
        assert signal_lines("run") == []
        assert signals_received() == 1
