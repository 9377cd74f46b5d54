#!/usr/bin/env python3
"""Signals the built program while it's saving --out, and looks at what it leaves."""
import os
import signal
import subprocess
import time
from pathlib import Path

PRICES = Path(__file__).parent.parent / "example" / "current.json"
FOLDER = Path("saved")
OUT = FOLDER / "bills.csv"
STOP_SIGNALS = [signal.SIGINT, signal.SIGTERM, signal.SIGHUP]


def drafts():
    return [path for path in FOLDER.iterdir() if path != OUT]


def has_begun_draft(count=1):
    try:
        return sum(path.stat().st_size > 0 for path in drafts()) >= count
    except FileNotFoundError:  # The program makes an empty draft first, and removes it.
        return False


def accept_signals():
    """A signal that whoever runs this script ignores would be ignored by the program too."""
    for number in STOP_SIGNALS:
        signal.signal(number, signal.SIG_DFL)


def start(is_piped):
    """Usage from a file is saved in one pass, and usage from a pipe by the usual save."""
    usage = "/dev/stdin" if is_piped else "usage.csv"
    command = [os.environ["PROGRAM"], "bill", usage, PRICES, "-m", "2026-11", "-o", OUT]
    child = subprocess.Popen(
        command, stdin=subprocess.PIPE, stderr=subprocess.PIPE, preexec_fn=accept_signals)
    with child.stdin:
        if is_piped:
            child.stdin.write(Path("usage.csv").read_bytes())
    return child


def interrupt(number, is_piped):
    OUT.write_text("old")
    with start(is_piped) as child:
        while not has_begun_draft():
            assert child.poll() is None, "it ended before it could be interrupted"
            time.sleep(0.001)
        child.send_signal(number)
        assert (child.wait(), child.stderr.read()) == (-number, b""), (number, child.returncode)
    assert OUT.read_bytes() == b"old", (number, is_piped)


def interrupt_blocked_write():
    """With no draft to remove, the program mustn't wait for a reader who has stalled."""
    OUT.unlink()
    os.mkfifo(OUT)
    with start(is_piped=False) as child, open(OUT, "rb") as reader:
        reader.read(100)
        child.send_signal(signal.SIGINT)
        assert (child.wait(), child.stderr.read()) == (-signal.SIGINT, b"")
    OUT.unlink()


def start_and_freeze():
    """Returns a save that's stopped halfway, and its draft."""
    others = drafts()
    child = start(is_piped=False)
    while not has_begun_draft(len(others) + 1):
        assert child.poll() is None, "it ended before it could be stopped"
        time.sleep(0.001)
    child.send_signal(signal.SIGSTOP)
    (draft,) = set(drafts()) - set(others)
    return child, draft


def kill_among_others():
    """The dead drafts come on both sides of a live one, and after a number that's free again."""
    saves = []
    try:
        for _ in range(4):
            saves.append(start_and_freeze())
        (first, _), (second, _), (third, live_draft), (fourth, _) = saves
        second.kill()
        fourth.kill()
        first.send_signal(signal.SIGCONT)
        assert [child.wait() for child in [first, second, fourth]] == [0, -9, -9]
        assert start(is_piped=True).wait() == 0
        assert drafts() == [live_draft]
        third.send_signal(signal.SIGCONT)
        assert (third.wait(), third.stderr.read(), drafts()) == (0, b"", [])
    finally:
        for child, _ in saves:
            child.kill()


def main():
    FOLDER.mkdir()
    with open("usage.csv", "w") as file:
        file.write("customer,plan,units,days\n")
        file.writelines(f"customer_{number},starter,90000,30\n" for number in range(4_000_000))

    for is_piped in [False, True]:
        for number in STOP_SIGNALS:
            interrupt(number, is_piped)
            assert drafts() == [], (number, is_piped)

    interrupt_blocked_write()

    # Nothing can clean up after SIGKILL, but the next save of the same file does.
    kill_among_others()
    interrupt(signal.SIGKILL, is_piped=False)
    assert len(drafts()) == 1
    Path("usage.csv").write_text("customer,plan,units,days\n")
    assert start(is_piped=False).wait() == 0
    assert drafts() == []


main()
