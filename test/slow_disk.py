#!/usr/bin/env python3
"""Signals the built program while its syncs are slow, or fails one. strace plays the disk."""
import os
import shutil
import signal
import subprocess
import sys
import tempfile
import time
from concurrent.futures import ThreadPoolExecutor
from pathlib import Path

EXAMPLE = Path(__file__).parent.parent / "example"
STOP_SIGNALS = [signal.SIGINT, signal.SIGTERM, signal.SIGHUP]
SLOW = "fsync,fdatasync:delay_enter=8s"


def old_file():
    out = Path(tempfile.mkdtemp(dir=".")).resolve() / "bills.csv"
    out.write_text("old")
    return out


def start(out, is_piped, fault, only_at=None):
    """With -D the program is this script's own child, so that it can be signaled."""
    strace = ["strace", "-D", "-f", "-qq", "-o", os.devnull, "-e", "trace=" + fault.split(":")[0],
              "-e", "inject=" + fault, *(["-P", only_at] if only_at else [])]
    usage = "/dev/stdin" if is_piped else "usage.csv"
    command = [os.environ["PROGRAM"], "bill", usage, EXAMPLE / "current.json", "-m", "2026-11"]
    child = subprocess.Popen(
        [*strace, *command, "-o", out], stdin=subprocess.PIPE, stderr=subprocess.PIPE, text=True)
    with child.stdin:
        if is_piped:
            child.stdin.write(Path("usage.csv").read_text())
    return child


def wait_until(child, condition):
    while not condition():
        assert child.poll() is None, "it ended before it could be interrupted"
        time.sleep(0.01)


def has_begun_draft(out):
    try:
        return any(path != out and path.stat().st_size > 0 for path in out.parent.iterdir())
    except FileNotFoundError:  # The program makes an empty draft first, and removes it.
        return False


def is_replaced(out):
    return out.read_text().endswith("c99999,starter,total,90000,,200.00\n")


def expect_end(child, out, code, message):
    """What strace says of a process that ends during a delay is left out."""
    said = "".join(line for line in child.stderr if not line.startswith("strace: "))

    # A traced program can outrun the signal that it sends itself, and then exits with 128 plus its
    # number, which a shell can't tell apart. interrupt.py checks that an untraced one doesn't.
    in_shell = child.wait() if child.wait() >= 0 else 128 - child.wait()
    assert (in_shell, said) == (code, message), (child.args, child.returncode, said)
    assert list(out.parent.iterdir()) == [out], child.args


def signal_during_drafts_sync(number, is_piped):
    out = old_file()
    with start(out, is_piped, SLOW) as child:
        wait_until(child, lambda: has_begun_draft(out))
        time.sleep(1)
        child.send_signal(number)
        expect_end(child, out, 128 + number, "")
    assert out.read_text() == "old"


def signal_during_folders_sync(number, is_piped):
    out = old_file()
    with start(out, is_piped, SLOW, only_at=out.parent) as child:
        wait_until(child, lambda: is_replaced(out))
        child.send_signal(number)
        expect_end(child, out, 128 + number, "billing: the output file was replaced\n")


def folders_sync_fails(is_piped):
    out = old_file()
    with start(out, is_piped, "fsync:error=EIO", only_at=out.parent) as child:
        expect_end(child, out, 3, "billing: the output file was replaced, but may not survive a "
                   "power cut: the system reported an error\n")
    assert is_replaced(out)


def main():
    if not shutil.which("strace") or subprocess.run(["strace", "-o", os.devnull, "true"]).returncode:
        Path(os.environ["SKIP_FILE"]).write_text("strace can't run here")
        sys.exit()

    # A signal that whoever runs this script ignores would be ignored by the program too.
    for number in STOP_SIGNALS:
        signal.signal(number, signal.SIG_DFL)

    rows = "".join(f"c{number},starter,90000,30\n" for number in range(100_000))
    Path("usage.csv").write_text("customer,plan,units,days\n" + rows)
    cases = [(folders_sync_fails, is_piped) for is_piped in [False, True]] + [
        (case, number, is_piped)
        for case in [signal_during_drafts_sync, signal_during_folders_sync]
        for number in STOP_SIGNALS
        for is_piped in [False, True]
    ]

    with ThreadPoolExecutor(len(cases)) as pool:
        failures = [run.exception() for run in [pool.submit(*case) for case in cases]]
    assert not any(failures), [failure for failure in failures if failure]


main()
