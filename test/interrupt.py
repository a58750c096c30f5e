#!/usr/bin/env python3
"""Interrupts the built program and checks that it leaves no unfinished file."""
import os
import signal
import subprocess
import time
from pathlib import Path

Path("score").write_text("tempo 1\na: C4:360")
Path("audio").mkdir()

for sent in [signal.SIGINT, signal.SIGTERM, signal.SIGHUP]:
    signal.signal(sent, signal.SIG_DFL)  # The program would inherit a signal that's ignored.
    process = subprocess.Popen([os.environ["PROGRAM"], "score", "--audio", "audio/out.wav"])
    while not os.listdir("audio") and process.poll() is None:
        time.sleep(0.005)
    process.send_signal(sent)
    assert process.wait() == -sent, f"{sent.name} ended it with {process.returncode}"
    assert os.listdir("audio") == [], f"{sent.name} left {os.listdir('audio')}"

# The signal comes during the planning, and the machine all but stalls once the chart is begun.
PITCHES = "C2 G2 C3 G3 C4 E4 G4 C5 E5 G5".split()
Path("score").write_text("".join(f"{pitch}: {f'{pitch}:1/4 ' * 172_800}\n" for pitch in PITCHES))
Path("out").mkdir()
process = subprocess.Popen([os.environ["PROGRAM"], "score", "--chart", "out/x.svg"])
time.sleep(0.4)
process.send_signal(signal.SIGINT)
while not os.listdir("out") and process.poll() is None:
    time.sleep(0.001)
for _ in range(10):
    process.send_signal(signal.SIGSTOP)
    time.sleep(0.3)
    process.send_signal(signal.SIGCONT)
    time.sleep(0.0005)
assert process.wait() == -signal.SIGINT
assert os.listdir("out") == [], f"Ctrl-C left {os.listdir('out')}"
