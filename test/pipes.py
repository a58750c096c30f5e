#!/usr/bin/env python3
"""Checks that any of the built program's files may be a pipe, and an output may be standard output."""
import itertools
from pathlib import Path

from harness import (
    ROLES, expect_none_wrong, output_of, pipe, run, run_into_stdout, run_with_five_files, stdout_names,
)

REPORT = """\
motor  notes  seeks  clicks  head position
low        1      0       0  ▁▁▁▁▁▁▁▁▁▁▁▁▁▁▁▁▁▁▁▁▁▁▁▁▁▁▁▁▁▁▁▁▁▁▁▁▁▁▁▁▁▁▁▁
mid        0      0       0  ▁▁▁▁▁▁▁▁▁▁▁▁▁▁▁▁▁▁▁▁▁▁▁▁▁▁▁▁▁▁▁▁▁▁▁▁▁▁▁▁▁▁▁▁
high       1      0       0  ▁▁▂▂▂▂▃▃▃▃▄▄▄▄▅▅▅▅▅▆▆▆▆▆▆▆▆▆▆▆▆▆▆▆▆▆▆▆▆▆▆▆▆▆

Played 2 of 2 notes in 0:02.00.
"""

ARRANGED_REPORT = """\
motor  notes  seeks  clicks  head position
low        1      0       0  ▁▁▁▁▁▁▁▁▁▁▁▁▁▁▁▁▁▁▁▁▁▁▁▁▁▁▁▁▁▁▁▁▁▁▁▁▁▁▁▁▁▁▁▁
mid        0      0       0  ▁▁▁▁▁▁▁▁▁▁▁▁▁▁▁▁▁▁▁▁▁▁▁▁▁▁▁▁▁▁▁▁▁▁▁▁▁▁▁▁▁▁▁▁
high       1      0       0  ▁▂▂▂▂▃▃▃▃▄▄▄▄▅▅▅▅▆▆▆▇▇▇▇▇▇▇▇▇▇▇▇▇▇▇▇▇▇▇▇▇▇▇▇

part  notes  dropped  folded  cut  left out
tune      2        0       0    0         0

Played 2 of 2 notes in 0:02.00.
"""


def piped_in():
    """The simulated machine has no /dev/fd/0, so these can't be in src/command/."""
    song = b"tempo 60\ntune: p A3 C2\n"
    Path("song").write_bytes(song)
    Path("trio").write_text("low scanner C2 C3 3500 60\nmid printer D3 G3 960 50\nhigh floppy A3 A4 300 30\n")
    for arguments, stdin, report in [
        ("/dev/fd/0 --audio out.wav", song, REPORT),
        ("song --arrange /dev/fd/0 --chart out.svg", b"tune +2\n", ARRANGED_REPORT),
    ]:
        if run(f"{arguments} --shelf trio", stdin) != (0, report.encode(), b""):
            yield arguments


def every_mix_of_pipes():
    plain = result, files = run_with_five_files({})
    assert result.exit_code == 0 and len(files) == 5
    for count in range(1, 6):
        for roles in itertools.combinations(ROLES, count):
            if run_with_five_files({role: pipe(role) for role in roles}) != plain:
                yield f"{roles} as pipes"

    for role, name in itertools.product(ROLES, ["/dev/fd/0", "/dev/stdin", "/proc/self/fd/0"]):
        if run_with_five_files({role: name}, f"0{pipe(role)[0]} {pipe(role)}") != plain:
            yield f"{role} as {name}"


def standard_output_under_any_name():
    """It gets the output and nothing else, and the report goes to standard error."""
    Path("song").write_text("a: C4")
    report = output_of("song")
    for option, is_file in itertools.product(["--audio", "--chart"], [False, True]):
        whole = output_of(f"song {option} -")
        for name in stdout_names(is_file):
            if run_into_stdout(f"song {option} {name}", is_file) != (0, whole, report):
                yield f"{option} {name}"


expect_none_wrong(piped_in, every_mix_of_pipes, standard_output_under_any_name)
