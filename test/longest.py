#!/usr/bin/env python3
"""Plays the longest score that's allowed, and checks that all of its audio and its chart arrive."""
import struct
import subprocess
from pathlib import Path
from xml.etree import ElementTree

from harness import PROGRAM

FOUR_SECONDS = "tune: ff B3:1 D4 F#4 B4 A4:4\nbass: B1:2 F#2 D2 A2\n"
Path("score").write_text(FOUR_SECONDS * (6 * 3600 // 4))

command = [PROGRAM, "score", "--audio", "-", "--chart", "chart.svg"]
with open("report", "wb") as report:
    process = subprocess.Popen(command, stdout=subprocess.PIPE, stderr=report)
    header = process.stdout.read(44)
    size = 0
    while chunk := process.stdout.read(1 << 20):
        size += len(chunk)
        last_chunk = chunk
    assert process.wait() == 0

assert size == struct.unpack("<I", header[40:])[0] == 4 * (6 * 3600 * 48000 + 1024)
assert any(last_chunk), "the music stopped early"
assert Path("report").read_bytes().endswith(b"Played 48,600 of 48,600 notes in 360:00.00.\n")
lanes = ElementTree.parse("chart.svg").findall("{http://www.w3.org/2000/svg}g")
assert len(lanes) == 10
