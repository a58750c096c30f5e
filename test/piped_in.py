#!/usr/bin/env python3
"""Pipes a score or an arrangement in as /dev/fd/0, which the simulated machine doesn't have."""
import os
import subprocess
from pathlib import Path

SONG = "tempo 60\ntune: p A3 C2\n"
SHELF = "low scanner C2 C3 3500 60\nmid printer D3 G3 960 50\nhigh floppy A3 A4 300 30\n"
Path("song").write_text(SONG)
Path("shelf").write_text(SHELF)


def run(arguments, piped):
    command = [os.environ["PROGRAM"], *arguments.split(), "--shelf", "shelf"]
    done = subprocess.run(command, input=piped, capture_output=True, encoding="utf-8")
    return done.returncode, done.stdout, done.stderr


REPORT = """\
motor  notes  seeks  clicks  head position
low        1      0       0  ▁▁▁▁▁▁▁▁▁▁▁▁▁▁▁▁▁▁▁▁▁▁▁▁▁▁▁▁▁▁▁▁▁▁▁▁▁▁▁▁▁▁▁▁
mid        0      0       0  ▁▁▁▁▁▁▁▁▁▁▁▁▁▁▁▁▁▁▁▁▁▁▁▁▁▁▁▁▁▁▁▁▁▁▁▁▁▁▁▁▁▁▁▁
high       1      0       0  ▁▁▂▂▂▂▃▃▃▃▄▄▄▄▅▅▅▅▅▆▆▆▆▆▆▆▆▆▆▆▆▆▆▆▆▆▆▆▆▆▆▆▆▆

Played 2 of 2 notes in 0:02.00.
"""
assert run("/dev/fd/0 --audio out.wav", SONG) == (0, REPORT, "")

ARRANGED_REPORT = """\
motor  notes  seeks  clicks  head position
low        1      0       0  ▁▁▁▁▁▁▁▁▁▁▁▁▁▁▁▁▁▁▁▁▁▁▁▁▁▁▁▁▁▁▁▁▁▁▁▁▁▁▁▁▁▁▁▁
mid        0      0       0  ▁▁▁▁▁▁▁▁▁▁▁▁▁▁▁▁▁▁▁▁▁▁▁▁▁▁▁▁▁▁▁▁▁▁▁▁▁▁▁▁▁▁▁▁
high       1      0       0  ▁▂▂▂▂▃▃▃▃▄▄▄▄▅▅▅▅▆▆▆▇▇▇▇▇▇▇▇▇▇▇▇▇▇▇▇▇▇▇▇▇▇▇▇

part  notes  dropped  folded  cut  left out
tune      2        0       0    0         0

Played 2 of 2 notes in 0:02.00.
"""
assert run("song --arrange /dev/fd/0 --chart out.svg", "tune +2\n") == (0, ARRANGED_REPORT, "")

exit_code, report, error = run("/dev/fd/0 --audio shelf", SONG)
assert (exit_code, report) == (2, "") and "overwrite" in error
assert Path("shelf").read_text() == SHELF
