#!/usr/bin/env python3
"""Interrupts the built program all through a run, on a machine that then all but stalls."""
import itertools
import os
import signal
import subprocess
import time
from concurrent.futures import ThreadPoolExecutor
from pathlib import Path

SIGNALS = [signal.SIGINT, signal.SIGTERM, signal.SIGHUP]
PITCHES = "C2 G2 C3 G3 C4 E4 G4 C5 E5 G5".split()
Path("score").write_text("".join(f"{pitch}: {f'{pitch}:1/64 ' * 10_000}\n" for pitch in PITCHES))
for sent in SIGNALS:
    signal.signal(sent, signal.SIG_DFL)  # The program would inherit a signal that's ignored.


def start(folder, outputs):
    """Each output replaces an old file, in a folder of its own."""
    Path(folder).mkdir()
    command = [os.environ["PROGRAM"], "score"]
    for name in outputs:
        Path(folder, name).write_bytes(b"old")
        command += [f"--{name}", f"{folder}/{name}"]
    return subprocess.Popen(command, stdout=subprocess.DEVNULL, stderr=subprocess.DEVNULL)


def files_in(folder):
    return {path.name: path.read_bytes() for path in Path(folder).iterdir()}


def wait_for_draft(process, folder, prefix="."):
    while process.poll() is None and not any(name.startswith(prefix) for name in os.listdir(folder)):
        time.sleep(0.0005)


began = time.monotonic()
assert start("whole", ["audio", "chart"]).wait() == 0
duration = time.monotonic() - began
whole = files_in("whole")


def goes_wrong(number, case):
    """The moment is a share of a whole run's time, or the name of an output that's just been begun."""
    outputs, moment, repeats = case
    folder, sent = f"out{number}", signal.SIGINT if repeats else SIGNALS[number % 3]
    process = start(folder, outputs)
    if moment in outputs:
        wait_for_draft(process, folder, f".{moment}")
    else:
        time.sleep(moment * duration)
    process.send_signal(sent)
    wait_for_draft(process, folder)
    for _ in range(10):
        if process.poll() is not None:
            break
        process.send_signal(signal.SIGSTOP)
        time.sleep(0.3)
        if repeats:
            process.send_signal(sent)
        process.send_signal(signal.SIGCONT)
        time.sleep(0.0005)

    exit_code, files = process.wait(), files_in(folder)
    if exit_code == 0:  # It had finished first.
        return files != {name: whole[name] for name in outputs}
    is_clean = sorted(files) == outputs and all(files[name] in (b"old", whole[name]) for name in files)
    return exit_code != -sent or not is_clean


cases = [
    (outputs, moment, repeats)
    for outputs in [["audio"], ["chart"], ["audio", "chart"]]
    for moment, repeats in itertools.product([0.1, 0.3, 0.5, 0.7, 0.9, *outputs], [False, True])
]
with ThreadPoolExecutor(3) as pool:
    wrong = list(itertools.compress(cases, pool.map(goes_wrong, itertools.count(), cases)))
assert not wrong, f"{len(wrong)} of {len(cases)} runs went wrong: {wrong}"

# A signal that the program was told to ignore, as by nohup or a script's &, doesn't stop a save.
for sent in SIGNALS:
    signal.signal(sent, signal.SIG_IGN)
    process = start(sent.name, ["audio", "chart"])
    signal.signal(sent, signal.SIG_DFL)
    wait_for_draft(process, sent.name)
    process.send_signal(sent)
    assert process.wait() == 0 and files_in(sent.name) == whole, f"{sent.name} wasn't ignored"

# A pipe that nobody is reading doesn't hold the program up. It grows a pipe to 256 KB, so it
# takes a longer score for the chart to stall.
Path("score").write_text("".join(f"{pitch}: {pitch}:800\n" for pitch in PITCHES))
for output, name in itertools.product(["--audio", "--chart"], ["-", "/dev/fd/{}"]):
    reading, writing = os.pipe()
    command = [os.environ["PROGRAM"], "score", output, name.format(writing)]
    stdout = writing if name == "-" else subprocess.DEVNULL
    process = subprocess.Popen(command, stdout=stdout, pass_fds=[writing])
    os.close(writing)
    os.read(reading, 1)
    process.send_signal(signal.SIGINT)
    assert process.wait(timeout=10) == -signal.SIGINT
    os.close(reading)
