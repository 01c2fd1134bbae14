#!/usr/bin/env python3
"""Runs the built program over real sockets, on the demo's cluster and on large ones."""
import os
import pathlib
import subprocess
import sys

sys.dont_write_bytecode = True
sys.path.insert(0, str(pathlib.Path(__file__).resolve().parent.parent / "demo"))
from cluster import divide, make_cluster, run_against


def forecast(cluster, arguments, exit_code=0):
    command = [os.environ["PROGRAM"], *arguments.split()]
    run = run_against(cluster, command, capture_output=True, text=True, timeout=300)
    assert run.returncode == exit_code and run.stderr == "", run
    return run.stdout.splitlines()


def verdicts(lines):
    return [line.split(maxsplit=4)[4] for line in lines[lines.index("") + 2:]]


# The times move with the real clock, but none of these verdicts is close.
sizes = "1:1G:5m 4:8G:10m 16:32G:30m 128:8G:5m"
expected = [
    "recommended",
    "recommended",
    "ends after the lesson",
    "too large for any machine that's up",
]

lines = forecast(make_cluster(40, 300), f"--lesson 90m {sizes}")
assert lines[0] == "40 machines up, 300 jobs waiting, 300 ahead of the class.", lines
assert verdicts(lines) == expected, lines

lines = forecast(make_cluster(1000, 10_000), f"--lesson 80m {sizes}")
assert lines[0] == "1,000 machines up, 10,000 jobs waiting, 10,000 ahead of the class.", lines
assert verdicts(lines) == expected, lines

divided = divide(make_cluster(1000, 10_000))
lines = forecast(divided, f"--lesson 90m --reservation class {sizes} 32:8G:30m")
assert lines[:2] == [
    "1,000 machines up, 10,000 jobs waiting, 10,000 ahead of the class.",
    "The class may use 4 machines.",
], lines
assert verdicts(lines) == ["recommended"] * 3 + [
    "too large for the machines that it may use",
    "doesn't fit in the reservation",
], lines

# The reservation is over by tomorrow, and the maintenance is under way in five hours.
lines = forecast(divided, f"--lesson 90m --reservation class --starts-in 1d {sizes}", exit_code=1)
assert verdicts(lines) == ["doesn't fit in the reservation"] * 3 + [
    "too large for the machines that it may use",
], lines

lines = forecast(make_cluster(1000, 10_000), f"--lesson 90m --starts-in 5h {sizes}", exit_code=1)
assert lines[:2] == [
    "1,000 machines up, 10,000 jobs waiting, 10,000 ahead of the class.",
    "Jobs submitted between now and the lesson aren't known.",
], lines
assert verdicts(lines) == ["ends after the lesson"] * 3 + expected[3:], lines

# The exercise would be recommended, but the disk is full.
if os.path.exists("/dev/full"):
    command = [os.environ["PROGRAM"], "--lesson", "90m", "1:1G:5m"]
    with open("/dev/full", "w") as full:
        options = {"stdout": full, "stderr": subprocess.PIPE, "text": True, "timeout": 300}
        run = run_against(make_cluster(40, 300), command, **options)
    assert run.returncode == 3 and "the forecast wasn't printed" in run.stderr, run
