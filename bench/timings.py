"""Times builds of the program, in turns, on a load from make_load.py.

    python3 bench/timings.py FOLDER null,file,pipe,out PROGRAM...

The output goes to /dev/null, to a file by redirection, through a pipe to cat, or to --out.
"""
import os
import subprocess
import sys
import time

RUNS = int(os.environ.get("RUNS", 5))
COMMANDS = {
    "bill": ["usage.csv", "current.json"],
    "compare": ["usage.csv", "current.json", "proposed.json"],
}


def measure(program, command, destination):
    """Returns the seconds that passed, the seconds of CPU, and the peak memory in MB."""
    arguments = [program, command, *COMMANDS[command], "--month", "2027-01"]
    if destination == "out":
        arguments += ["--out", "output.csv"]
    if destination == "pipe":
        reader = subprocess.Popen(["cat"], stdin=subprocess.PIPE, stdout=subprocess.DEVNULL)
        output = reader.stdin
    else:
        output = open("output.csv" if destination == "file" else os.devnull, "w")

    with output:
        start = time.monotonic()
        child = subprocess.Popen(arguments, stdout=output, stderr=subprocess.DEVNULL)
        _, status, used = os.wait4(child.pid, 0)
        seconds = time.monotonic() - start

    assert status == 0, arguments
    if os.path.exists("output.csv"):
        os.remove("output.csv")
    return seconds, used.ru_utime + used.ru_stime, used.ru_maxrss / 1024


def main(folder, destinations, *names):
    programs = [os.path.abspath(name) for name in names]
    os.chdir(folder)
    for destination in destinations.split(","):
        for command in COMMANDS:
            rounds = [[measure(p, command, destination) for p in programs] for _ in range(RUNS)]
            for name, runs in zip(names, zip(*rounds)):
                seconds, cpu, memory = sorted(runs)[RUNS // 2]
                print(f"{destination:5}{command:8}{name:16} best {min(runs)[0]:.3f} s, "
                      f"median {seconds:.3f} s, CPU {cpu:.2f} s, {memory:.0f} MB")


main(*sys.argv[1:])
