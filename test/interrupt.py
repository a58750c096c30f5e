#!/usr/bin/env python3
"""Interrupts the built program as it records, and checks that it leaves no part of the audio."""
import os
import signal
import subprocess
import time
from pathlib import Path

Path("score").write_text("tempo 1\na: C4:360")
Path("audio").mkdir()

for sent in [signal.SIGINT, signal.SIGTERM, signal.SIGHUP]:
    signal.signal(sent, signal.SIG_DFL)  # The program would inherit a signal that's ignored.
    process = subprocess.Popen([os.environ["PROGRAM"], "score", "--audio", "audio/out.wav"])
    while not os.listdir("audio") and process.poll() is None:
        time.sleep(0.005)
    process.send_signal(sent)
    assert process.wait() == -sent, f"{sent.name} ended it with {process.returncode}"
    assert os.listdir("audio") == [], f"{sent.name} left {os.listdir('audio')}"
