"""Starts the built program on a save, and watches its drafts. This is for the other scripts."""
import os
import signal
import subprocess
import time
from pathlib import Path

PRICES = Path(__file__).parent.parent / "example" / "current.json"
USAGE = Path("usage.csv")
STOP_SIGNALS = [signal.SIGINT, signal.SIGTERM, signal.SIGHUP]


def accept_signals():
    """A signal that whoever runs the script ignores would be ignored by the program too."""
    for number in STOP_SIGNALS:
        signal.signal(number, signal.SIG_DFL)


def write_usage(names):
    with open(USAGE, "w") as file:
        file.write("customer,plan,units,days\n")
        file.writelines(f"{name},starter,90000,30\n" for name in names)


def start(out, is_piped, wrapper=()):
    """Usage from a file is saved in one pass, and usage from a pipe is held first."""
    usage = "/dev/stdin" if is_piped else USAGE
    command = [*wrapper, os.environ["PROGRAM"], "bill", usage, PRICES, "-m", "2026-11", "-o", out]
    child = subprocess.Popen(command, stdin=subprocess.PIPE, stderr=subprocess.PIPE)
    with child.stdin:
        if is_piped:
            child.stdin.write(USAGE.read_bytes())
    return child


def wait_until(child, condition):
    while not condition():
        assert child.poll() is None, "it ended before it could be signaled"
        time.sleep(0.001)


def drafts(out):
    """`out` must have a folder to itself."""
    return [path for path in out.parent.iterdir() if path != out]


def has_begun_draft(out, count=1):
    try:
        return sum(path.stat().st_size > 0 for path in drafts(out)) >= count
    except FileNotFoundError:  # The program makes an empty draft first, and removes it.
        return False
