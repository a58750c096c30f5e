#!/usr/bin/env python3
"""Arranges the longest score, and a MIDI file with the most tracks, and checks that no note is lost."""
import struct
from pathlib import Path

from harness import output_of


def arrange(arrangement):
    """Returns the rows of the table of parts, and the lines that follow it."""
    Path("arrangement").write_bytes(arrangement)
    report = output_of("song --shelf shelf --arrange arrangement").decode()
    _, table, summary = report.split("\n\n")
    return [row.split() for row in table.splitlines()[1:]], summary.splitlines()


Path("shelf").write_text("one floppy C1 A4 158 30")

# Every four seconds, the tune cuts the bass and keeps out its next note.
FOUR_SECONDS = "pad: C3+E3:8\nbass: ff B1:2 F#2 D2:4\ntune: r:1 B5+D5:2 r:5\n"
Path("song").write_text(FOUR_SECONDS * 5400)
rows, summary = arrange(b"tune mono fold\nbass +12\npad mute")
assert rows == [
    ["tune", "10800", "5400", "5400", "0", "0"],
    ["bass", "16200", "0", "0", "5400", "5400"],
    ["pad", "10800", "10800", "0", "0", "0"],
]
assert len(summary) == 2 * 5400 + 1
assert summary[-2:] == [
    "Cut B2 of bass at 359:56.50, for tune.",
    "Played 16,200 of 21,600 notes in 360:00.00.",
]

# The tune's named motor is the only one that reaches the bass. Its long note wouldn't fit there.
Path("shelf").write_text("one floppy C1 A4 158 30\ntwo scanner C4 C5 4000000 30")
Path("song").write_text("bass: p C2:1/2 r:15/2\ntune: p C4:1/2 E4 G4:7\n" * 5400)
Path("arrangement").write_text("tune @one")
motors, table, _ = output_of("song --shelf shelf --arrange arrangement").decode().split("\n\n")
assert [row.split()[:2] for row in motors.splitlines()[1:]] == [["one", "10800"], ["two", "5400"]]
assert table.splitlines()[2].split() == ["bass", "5400", "0", "0", "0", "5400"]

# Each track has one note, which begins a pulse before that of the track above and is never released.
TRACKS = 65535
song = bytearray(b"MThd" + struct.pack(">IHHH", 6, 1, TRACKS, 96))
for track in range(TRACKS):
    pulse = TRACKS - track
    wait = bytes([0x80 | pulse >> 14, 0x80 | pulse >> 7 & 0x7F, pulse & 0x7F])
    body = b"\0\xff\x03\x03a\nb" + wait + b"\x90\x3c\x50\x01\xff\x2f\0"
    song += b"MTrk" + struct.pack(">I", len(body)) + body
Path("song").write_bytes(song)
Path("shelf").write_text("one floppy C1 A4 158 30")
rows, summary = arrange(output_of("song --parts"))
assert rows == [[f"t{at + 1}c1", "1", "0", "0", str(min(at, 1)), "0"] for at in range(TRACKS)]
assert summary[-1].startswith("Played 65,535 of 65,535 notes")
assert arrange(output_of("song --parts").replace(b" # ", b" @one # ")) == (rows, summary)
