#!/usr/bin/env python3
"""Checks that the built program's outputs can't spoil each other, under any name."""
import itertools
import os
import subprocess
from pathlib import Path

Path("score").write_text("a: C4")
os.symlink("/dev/stdout", "link-to-stdout")
os.symlink("out", "link-to-out")
os.symlink(".", "here")


def run(*options, redirected=False):
    """Returns the exit code and both streams. Standard output is a pipe, or the file "printed"."""
    command = [os.environ["PROGRAM"], "score", *options]
    with open("printed", "wb") as file:
        stdout = file if redirected else subprocess.PIPE
        done = subprocess.run(command, stdout=stdout, stderr=subprocess.PIPE)
    return done.returncode, done.stdout or Path("printed").read_bytes(), done.stderr


STDOUT_NAMES = ["-", "/dev/stdout", "/dev/fd/1", "/dev//stdout", "link-to-stdout"]
FILE_NAMES = ["out", "./out", "here/out", "link-to-out", os.path.abspath("out")]

report = run()[1]
whole = {option: run(option, "-")[1] for option in ["--audio", "--chart"]}
wrong = []

for redirected in [False, True]:
    names = STDOUT_NAMES + ["printed"] * redirected
    for option, name in itertools.product(whole, names):
        if run(option, name, redirected=redirected) != (0, whole[option], report):
            wrong.append(f"{option} {name}")
    for audio, chart in itertools.product(names, names):
        if run("--audio", audio, "--chart", chart, redirected=redirected)[:2] != (2, b""):
            wrong.append(f"--audio {audio} --chart {chart}")

out = Path("out")
for audio, chart, before in itertools.product(FILE_NAMES, FILE_NAMES, [None, b"old"]):
    out.unlink(missing_ok=True)
    if before:
        out.write_bytes(before)
    exit_code = run("--audio", audio, "--chart", chart)[0]

    # A link to nothing is found out once the audio has been written.
    is_found_late = not before and [audio, chart].count("link-to-out") == 1
    expected = whole["--audio"] if is_found_late else before
    if (exit_code, out.read_bytes() if out.exists() else None) != (2, expected):
        wrong.append(f"--audio {audio} --chart {chart}")

assert not wrong, f"{len(wrong)} commands went wrong: {wrong}"
