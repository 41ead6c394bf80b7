#!/usr/bin/env python3
"""Compresses copies on a real disk with the built program, and unpacks them with Python's gzip."""
import gzip
import json
import os
import random
import shutil
import subprocess
import time
import zlib
from pathlib import Path

RUN = [os.environ["PROGRAM"], "run", "policy.json"]
LOG, COPY, PACKED = Path("logs/app.log"), Path("logs/app.log.1"), Path("logs/app.log.1.gz")
JOURNAL = Path("logs/.app.log.rotate")
GB = 1 << 30


def start_over():
    shutil.rmtree("logs", ignore_errors=True)
    Path("logs").mkdir()
    LOG.touch()
    COPY.touch()


def rotate():
    return subprocess.run(RUN, check=True, stdout=subprocess.PIPE, text=True).stdout


def unpack(number):
    return gzip.decompress(Path(f"logs/app.log.{number}.gz").read_bytes())


def keeps_bytes_mode_and_time():
    contents = random.Random(1).randbytes(300_000) + b"line\n" * 300_000
    COPY.write_bytes(contents)
    COPY.chmod(0o440)
    os.utime(COPY, ns=(1, 1_000_000_000_123_456_789))
    before = COPY.stat()
    assert rotate() == "logs/app.log: compressed app.log.1\n"
    assert unpack(1) == contents and not COPY.exists()
    after = PACKED.stat()
    assert (after.st_mode, after.st_mtime_ns) == (before.st_mode, before.st_mtime_ns)


def completes_a_shift_from_before_compression():
    LOG.write_text("new")
    COPY.write_text("old")
    files = [id_of(LOG), id_of(COPY)]
    COPY.rename("logs/app.log.2")
    JOURNAL.mkdir(0o700)
    record = {"shift": {"files": files}, "owes_signal": False, "started": None, "reach": 1}
    (JOURNAL / "journal.json").write_text(json.dumps(record))
    assert "interrupted" in rotate()
    assert (LOG.read_bytes(), unpack(1), unpack(2)) == (b"", b"new", b"old")


def id_of(path):
    seconds = subprocess.check_output(["stat", "-c", "%.9W", path], text=True)
    return {"inode": path.stat().st_ino, "born": int("".join(filter(str.isdigit, seconds))) or None}


def leave_both_forms(contents):
    """Leaves what a killed run would have, in a build that also recorded the plain copy."""
    COPY.write_bytes(contents)
    PACKED.write_bytes(gzip.compress(contents))
    compression = {
        "number": 1,
        "plain": id_of(COPY),
        "contents": {"size": len(contents), "crc": zlib.crc32(contents)},
        "gz": id_of(PACKED),
        "gz_size": PACKED.stat().st_size,
    }
    JOURNAL.mkdir(0o700, exist_ok=True)
    record = {"reach": 1, "counts_gz": True, "compression": compression}
    (JOURNAL / "journal.json").write_text(json.dumps(record))


def gives_up_a_gz_only_if_its_copy_has_every_line():
    contents = random.Random(2).randbytes(1_000_000) + b"line\n"
    leave_both_forms(contents)
    COPY.write_bytes(contents + b"late\n")
    assert rotate() == "logs/app.log: compressed app.log.1\n"
    assert unpack(1) == contents + b"late\n"

    for later in (b"", contents[:-1], contents[:-1] + b"!"):
        leave_both_forms(contents)
        COPY.write_bytes(later)
        run = subprocess.run(RUN, capture_output=True, text=True)
        assert run.returncode == 1 and "have the same number" in run.stderr
        assert (COPY.read_bytes(), unpack(1)) == (later, contents)


def undoes_a_compression_whose_copy_never_stops_growing():
    leave_both_forms(b"line\n" * 10_000_000)
    with COPY.open("ab", buffering=0) as copy:
        run = subprocess.Popen(RUN, stdout=subprocess.PIPE, text=True)
        while run.poll() is None:
            copy.write(b"late\n")
    assert run.communicate()[0].endswith("since it's still being written\n") and run.returncode == 0
    assert not PACKED.exists()


def survives_kills():
    lines = []
    duration = 0
    for turn in range(100):
        lines.insert(0, b"%d\n" % turn * 10_000)
        LOG.write_bytes(lines[0])
        doomed = subprocess.Popen(RUN, stdout=subprocess.DEVNULL)
        time.sleep(random.uniform(0, duration))
        doomed.kill()
        doomed.wait()
        if COPY.exists() and PACKED.exists():
            lines[0] += b"late\n"
            with COPY.open("ab") as copy:
                copy.write(b"late\n")

        started = time.monotonic()
        rotate()
        duration = duration or time.monotonic() - started
        assert all(unpack(number) == text for number, text in enumerate(lines[:3], 1))
        assert not COPY.exists() and not (JOURNAL / "compressed").exists()


def leaves_a_copy_that_is_cut_short():
    os.truncate(COPY, 100 * GB)
    run = subprocess.Popen(RUN, stdout=subprocess.PIPE, text=True)
    draft = JOURNAL / "compressed"
    while not (draft.exists() and draft.stat().st_size > 100):
        assert run.poll() is None
        time.sleep(0.001)
    os.truncate(COPY, 5)
    assert run.communicate()[0].endswith("since it's still being written\n") and run.returncode == 0
    assert COPY.stat().st_size == 5 and not PACKED.exists() and not draft.exists()


def takes_little_memory_for_a_gigabyte():
    COPY.write_bytes(os.urandom(1 << 20))
    os.truncate(COPY, GB)
    run = subprocess.Popen(RUN, stdout=subprocess.DEVNULL)
    _, status, usage = os.wait4(run.pid, 0)
    assert status == 0 and usage.ru_maxrss < 100_000, usage.ru_maxrss
    with gzip.open(PACKED) as packed:
        assert packed.seek(0, os.SEEK_END) == GB


policy = {"path": "logs/app.log", "size": 1, "copies": 3, "compress_from": 1}
Path("policy.json").write_text(json.dumps({"logs": [policy]}))
for test in (
    keeps_bytes_mode_and_time,
    completes_a_shift_from_before_compression,
    gives_up_a_gz_only_if_its_copy_has_every_line,
    undoes_a_compression_whose_copy_never_stops_growing,
    survives_kills,
    leaves_a_copy_that_is_cut_short,
    takes_little_memory_for_a_gigabyte,
):
    start_over()
    test()
