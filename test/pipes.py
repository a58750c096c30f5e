#!/usr/bin/env python3
"""Checks that the built program takes its files as pipes, under the names that shells give them."""
import subprocess
from pathlib import Path

Path("score").write_text("tempo 60\ntune: p A3 C2\n")


def shell(command):
    return subprocess.run(["bash", "-c", command], check=True, stdout=subprocess.PIPE).stdout


shell("$PROGRAM score --arrange <(echo 'tune @flatbed') --audio out.wav")
shell("cat score | $PROGRAM /dev/fd/0 --audio out.wav")
assert b"%d\n" % Path("out.wav").stat().st_size in shell("$PROGRAM score --audio >(wc -c)")
