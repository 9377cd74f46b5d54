#!/usr/bin/env python3
"""Signals the built program while it's saving --out, and looks at what it leaves."""
import os
import signal
from pathlib import Path

from saves import (
    STOP_SIGNALS, accept_signals, drafts, has_begun_draft, start, wait_until, write_usage)

OUT = Path("saved") / "bills.csv"


def interrupt(number, is_piped):
    OUT.write_text("old")
    with start(OUT, is_piped) as child:
        wait_until(child, lambda: has_begun_draft(OUT))
        child.send_signal(number)
        assert (child.wait(), child.stderr.read()) == (-number, b""), (number, child.returncode)
    assert OUT.read_bytes() == b"old", (number, is_piped)


def interrupt_blocked_write():
    """With no draft to remove, the program mustn't wait for a reader who has stalled."""
    OUT.unlink()
    os.mkfifo(OUT)
    with start(OUT, is_piped=False) as child, open(OUT, "rb") as reader:
        reader.read(100)
        child.send_signal(signal.SIGINT)
        assert (child.wait(), child.stderr.read()) == (-signal.SIGINT, b"")
    OUT.unlink()


def start_and_freeze():
    """Returns a save that's stopped halfway, and its draft."""
    others = drafts(OUT)
    child = start(OUT, is_piped=False)
    wait_until(child, lambda: has_begun_draft(OUT, len(others) + 1))
    child.send_signal(signal.SIGSTOP)
    (draft,) = set(drafts(OUT)) - set(others)
    return child, draft


def kill_among_others():
    """The dead drafts come on both sides of a live one, and after a number that's free again."""
    saves = []
    try:
        for _ in range(4):
            saves.append(start_and_freeze())
        (first, _), (second, _), (third, live_draft), (fourth, _) = saves
        second.kill()
        fourth.kill()
        first.send_signal(signal.SIGCONT)
        assert [child.wait() for child in [first, second, fourth]] == [0, -9, -9]
        assert start(OUT, is_piped=True).wait() == 0
        assert drafts(OUT) == [live_draft]
        third.send_signal(signal.SIGCONT)
        assert (third.wait(), third.stderr.read(), drafts(OUT)) == (0, b"", [])
    finally:
        for child, _ in saves:
            child.kill()


def main():
    accept_signals()
    OUT.parent.mkdir()
    write_usage(f"customer_{number}" for number in range(4_000_000))

    for is_piped in [False, True]:
        for number in STOP_SIGNALS:
            interrupt(number, is_piped)
            assert drafts(OUT) == [], (number, is_piped)

    interrupt_blocked_write()

    # Nothing can clean up after SIGKILL, but the next save of the same file does.
    kill_among_others()
    interrupt(signal.SIGKILL, is_piped=False)
    assert len(drafts(OUT)) == 1
    write_usage([])
    assert start(OUT, is_piped=False).wait() == 0
    assert drafts(OUT) == []


main()
