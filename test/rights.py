#!/usr/bin/env python3
"""Runs the built program on files whose owner or group it may be unable to give to a new one.

Root without its capabilities stands in for an ordinary user, so no other account is needed.
"""
import errno
import itertools
import json
import os
import shutil
import struct
import subprocess
import sys
from pathlib import Path

RUN = [os.environ["PROGRAM"], "run", "policy.json"]
UNPRIVILEGED = ["setpriv", "--bounding-set=-all", "--inh-caps=-all"]
ADM = 4
LOG, COPY, PACKED = Path("logs/a"), Path("logs/a.2"), Path("logs/a.2.gz")
NOBODY_IN_PARTICULAR = 0xFFFFFFFF

# The owner may write. User 1234, the group and everybody else may read.
ACL = struct.pack("<I", 2) + b"".join(
    struct.pack("<HHI", tag, rights, 1234 if tag == 2 else NOBODY_IN_PARTICULAR)
    for tag, rights in [(1, 6), (2, 4), (4, 4), (16, 4), (32, 4)]
)


def start_over(path, owner, group, mode):
    shutil.rmtree("logs", ignore_errors=True)
    Path("logs").mkdir()
    path.write_text("line\n")
    os.chown(path, owner, group)
    path.chmod(mode)


def prints_only_the_refusal():
    start_over(LOG, 0, ADM, 0o640)
    run = subprocess.run(UNPRIVILEGED + RUN, capture_output=True, text=True)
    refusal = "rotate: logs/a: can't give a fresh log the owner, group and mode of a\n"
    assert (run.returncode, run.stderr) == (1, refusal), run.stderr


def rights_of(path):
    details = path.stat()
    attributes = {name: os.getxattr(path, name) for name in os.listxattr(path)}
    return details.st_uid, details.st_mode, attributes


def inherits_everything_or_says_only_why_not(is_privileged, old, owner, group, mode, attribute):
    start_over(old, owner, group, mode)
    Path("logs/a.1").touch()
    try:
        if attribute:
            os.setxattr(old, *attribute)
    except OSError as error:
        if error.errno != errno.ENOTSUP:
            raise
    before = rights_of(old)
    has_acl = "system.posix_acl_access" in before[2]

    command = RUN if is_privileged else UNPRIVILEGED + RUN
    run = subprocess.run(command, capture_output=True, text=True)
    case = (is_privileged, old, owner, group, oct(mode), attribute, run.stderr)
    keeps_group = is_privileged or group == 0
    group_matters = has_acl or (mode >> 3) & 7 != mode & 7
    if (is_privileged or owner == 0) and (keeps_group or not group_matters):
        new = LOG if old == LOG else PACKED
        assert (run.returncode, run.stderr) == (0, ""), case
        assert rights_of(new) == before and (new.stat().st_gid == group) == keeps_group, case
    else:
        assert run.returncode == 1 and run.stderr.startswith("rotate: logs/a: "), case
        assert len(run.stderr.splitlines()) == 1, case
        assert rights_of(old) == before and old.read_text() == "line\n", case


if os.getuid() != 0 or ADM in os.getgroups() or not shutil.which("setpriv"):
    Path(os.environ["SKIP_FILE"]).write_text("It needs setpriv, and root outside group 4.")
    sys.exit()

policy = {"path": str(LOG), "size": 1, "copies": 2, "compress_from": 2}
Path("policy.json").write_text(json.dumps({"logs": [policy]}))
prints_only_the_refusal()
for choices in itertools.product(
    [True, False],
    [LOG, COPY],
    [0, 33],
    [0, ADM],
    [0o600, 0o604, 0o640, 0o644],
    [None, ("user.note", b"kept"), ("system.posix_acl_access", ACL)],
):
    inherits_everything_or_says_only_why_not(*choices)
