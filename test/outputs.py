#!/usr/bin/env python3
"""Checks that the built program's outputs can't spoil each other, under any name."""
import os
import subprocess
from pathlib import Path

Path("score").write_text("a: C4")
os.symlink("/dev/stdout", "link-to-stdout")
os.symlink("out", "link-to-out")


def run(*options, stdout=subprocess.PIPE):
    command = [os.environ["PROGRAM"], "score", *options]
    return subprocess.run(command, stdout=stdout, stderr=subprocess.PIPE)


assert run("--chart", "link-to-stdout").stdout.endswith(b"</svg>\n"), "the report is in the chart"
assert run("--audio", "out", "--chart", "link-to-out").returncode == 2, "the audio was replaced"
