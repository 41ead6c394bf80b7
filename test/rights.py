#!/usr/bin/env python3
"""Runs the built program on files whose owner or group it may be unable to give to a new one.

Root without its capabilities stands in for an ordinary user, so no other account is needed.
"""
import json
import os
import shutil
import subprocess
import sys
from pathlib import Path

RUN = [os.environ["PROGRAM"], "run", "policy.json"]
UNPRIVILEGED = ["setpriv", "--bounding-set=-all", "--inh-caps=-all"]
ADM = 4
LOG = Path("logs/a")


def start_over(path, owner, group, mode):
    shutil.rmtree("logs", ignore_errors=True)
    Path("logs").mkdir()
    path.write_text("line\n")
    os.chown(path, owner, group)
    path.chmod(mode)


def prints_only_the_refusal():
    start_over(LOG, 0, ADM, 0o640)
    run = subprocess.run(UNPRIVILEGED + RUN, capture_output=True, text=True)
    refusal = "rotate: logs/a: can't give a fresh log the owner, group and mode of a\n"
    assert (run.returncode, run.stderr) == (1, refusal), run.stderr


if os.getuid() != 0 or ADM in os.getgroups() or not shutil.which("setpriv"):
    Path(os.environ["SKIP_FILE"]).write_text("It needs setpriv, and root outside group 4.")
    sys.exit()

policy = {"path": str(LOG), "size": 1, "copies": 2, "compress_from": 2}
Path("policy.json").write_text(json.dumps({"logs": [policy]}))
prints_only_the_refusal()
