#!/usr/bin/env python3
"""Rotates a real writer's log with the built program, and kills the program at random moments."""
import json
import os
import random
import signal
import subprocess
import sys
import time
from pathlib import Path

RUN = [os.environ["PROGRAM"], "run", "policy.json"]

# Writes numbered lines, and reopens its log at SIGHUP. It never creates the log, so it would crash
# if the name were missing. It prints the number of lines when it stops.
WRITER = """
import os, signal, time
wanted = {signal.SIGHUP, signal.SIGTERM}
signal.pthread_sigmask(signal.SIG_BLOCK, wanted)
log = os.open("logs/app.log", os.O_WRONLY | os.O_APPEND)
with open("app.pid", "w") as pid_file:
    print(os.getpid(), file=pid_file)
print("ready", flush=True)
count, deadline = 0, time.monotonic() + 300
while time.monotonic() < deadline:
    os.write(log, b"%d\\n" % count)
    count += 1
    received = signal.sigtimedwait(wanted, 0.0005)
    if received and received.si_signo == signal.SIGTERM:
        break
    if received:
        os.close(log)
        log = os.open("logs/app.log", os.O_WRONLY | os.O_APPEND)
print(count)
"""


def rotate():
    return subprocess.run(RUN, check=True, stdout=subprocess.PIPE, text=True).stdout


def wait_until_writer_has_reopened():
    deadline = time.monotonic() + 30
    while Path("logs/app.log").stat().st_size == 0:
        assert time.monotonic() < deadline, "the writer never reopened its log"
        time.sleep(0.001)


def rotate_with_kills():
    """Returns once 30 kills have landed in the middle of a rotation, or after 30 seconds."""
    recoveries, deadline = 0, time.monotonic() + 30
    while recoveries < 30 and time.monotonic() < deadline:
        wait_until_writer_has_reopened()
        started = time.monotonic()
        rotate()
        duration = time.monotonic() - started

        wait_until_writer_has_reopened()
        doomed = subprocess.Popen(RUN, stdout=subprocess.DEVNULL)
        time.sleep(random.uniform(0, duration))
        doomed.kill()
        doomed.wait()
        assert Path("logs/app.log").exists()
        recoveries += "interrupted" in rotate()
    assert recoveries > 0, "no kill landed in the middle of a rotation"


os.umask(0o022)
Path("logs").mkdir()
Path("logs/app.log").touch()
policy = {"path": "logs/app.log", "size": 1, "copies": 1_000_000, "pid_file": "app.pid"}
Path("policy.json").write_text(json.dumps({"logs": [policy]}))

writer = subprocess.Popen([sys.executable, "-c", WRITER], stdout=subprocess.PIPE, text=True)
try:
    assert writer.stdout.readline() == "ready\n"
    rotate_with_kills()
    racers = [subprocess.Popen(RUN, stdout=subprocess.DEVNULL) for _ in range(6)]
    assert [racer.wait() for racer in racers] == [0] * 6
    wait_until_writer_has_reopened()
finally:
    writer.send_signal(signal.SIGTERM)
    written = writer.communicate()[0]

# A file that was shifted twice would leave a gap, and one that was overwritten would lose lines.
count = len(list(Path("logs").glob("app.log.*")))
names = [f"logs/app.log.{number}" for number in range(count, 0, -1)] + ["logs/app.log"]
lines = "".join(Path(name).read_text() for name in names).split()
assert lines == [str(number) for number in range(int(written))]
