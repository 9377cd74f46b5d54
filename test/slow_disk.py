#!/usr/bin/env python3
"""Signals the built program while its syncs are slow, or fails one. strace plays the disk."""
import os
import shutil
import subprocess
import sys
import tempfile
import time
from concurrent.futures import ThreadPoolExecutor
from pathlib import Path

from saves import STOP_SIGNALS, accept_signals, has_begun_draft, start, wait_until, write_usage

SLOW = "fsync,fdatasync:delay_enter=8s"


def old_file():
    out = Path(tempfile.mkdtemp(dir=".")).resolve() / "bills.csv"
    out.write_text("old")
    return out


def strace(fault, only_at=None):
    """With -D the program is this script's own child, so that it can be signaled."""
    return ["strace", "-D", "-f", "-qq", "-o", os.devnull, "-e", "trace=" + fault.split(":")[0],
            "-e", "inject=" + fault, *(["-P", only_at] if only_at else [])]


def is_replaced(out):
    return out.read_text().endswith("c99999,starter,total,90000,,200.00\n")


def expect_end(child, out, code, message):
    """What strace says of a process that ends during a delay is left out."""
    said = "".join(line.decode() for line in child.stderr if not line.startswith(b"strace: "))

    # A traced program can outrun the signal that it sends itself, and then exits with 128 plus its
    # number, which a shell can't tell apart. interrupt.py checks that an untraced one doesn't.
    in_shell = child.wait() if child.wait() >= 0 else 128 - child.wait()
    assert (in_shell, said) == (code, message), (child.args, child.returncode, said)
    assert list(out.parent.iterdir()) == [out], child.args


def signal_during_drafts_sync(number, is_piped):
    out = old_file()
    with start(out, is_piped, strace(SLOW)) as child:
        wait_until(child, lambda: has_begun_draft(out))
        time.sleep(1)
        child.send_signal(number)
        expect_end(child, out, 128 + number, "")
    assert out.read_text() == "old"


def signal_during_folders_sync(number, is_piped):
    out = old_file()
    with start(out, is_piped, strace(SLOW, only_at=out.parent)) as child:
        wait_until(child, lambda: is_replaced(out))
        child.send_signal(number)
        expect_end(child, out, 128 + number, "billing: the output file was replaced\n")


def folders_sync_fails(is_piped):
    out = old_file()
    with start(out, is_piped, strace("fsync:error=EIO", only_at=out.parent)) as child:
        expect_end(child, out, 3, "billing: the output file was replaced, but may not survive a "
                   "power cut: the system reported an error\n")
    assert is_replaced(out)


def main():
    if not shutil.which("strace") or subprocess.run(["strace", "-o", os.devnull, "true"]).returncode:
        Path(os.environ["SKIP_FILE"]).write_text("strace can't run here")
        sys.exit()

    accept_signals()
    write_usage(f"c{number}" for number in range(100_000))
    cases = [(folders_sync_fails, is_piped) for is_piped in [False, True]] + [
        (case, number, is_piped)
        for case in [signal_during_drafts_sync, signal_during_folders_sync]
        for number in STOP_SIGNALS
        for is_piped in [False, True]
    ]

    with ThreadPoolExecutor(len(cases)) as pool:
        failures = [run.exception() for run in [pool.submit(*case) for case in cases]]
    assert not any(failures), [failure for failure in failures if failure]


main()
