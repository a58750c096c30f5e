#!/usr/bin/env python3
"""Checks what signals do to the built program: when they stop it, and what files that leaves."""
import itertools
import os
import signal
import subprocess
import time
from concurrent.futures import ThreadPoolExecutor
from pathlib import Path

from harness import PROGRAM, expect_none_wrong

SIGNALS = [signal.SIGINT, signal.SIGTERM, signal.SIGHUP]
for sent in SIGNALS:
    signal.signal(sent, signal.SIG_DFL)  # The program would inherit a signal that's ignored.


def write_ten_parts(name, beats, count):
    """Writes a score in which each part repeats one note."""
    pitches = "C2 G2 C3 G3 C4 E4 G4 C5 E5 G5".split()
    Path(name).write_text("".join(f"{pitch}: {f'{pitch}:{beats} ' * count}\n" for pitch in pitches))


def start(score, folder, outputs, replaces_files=True):
    """The outputs go in a new folder, where each may replace an old file."""
    Path(folder).mkdir()
    command = [PROGRAM, score]
    for name in outputs:
        if replaces_files:
            Path(folder, name).write_bytes(b"old")
        command += [f"--{name}", f"{folder}/{name}"]
    return subprocess.Popen(command, stdout=subprocess.DEVNULL, stderr=subprocess.DEVNULL)


def files_in(folder):
    return {path.name: path.read_bytes() for path in Path(folder).iterdir()}


def wait_for_draft(process, folder, prefix="."):
    while process.poll() is None and not any(name.startswith(prefix) for name in os.listdir(folder)):
        time.sleep(0.0005)


def stall_its_save(process, folder, repeated_signal=None):
    """Once a file is begun, all but stops the program for three seconds, as a busy machine might."""
    wait_for_draft(process, folder)
    for _ in range(10):
        if process.poll() is not None:
            break
        process.send_signal(signal.SIGSTOP)
        time.sleep(0.3)
        if repeated_signal:
            process.send_signal(repeated_signal)
        process.send_signal(signal.SIGCONT)
        time.sleep(0.0005)


write_ten_parts("quick", "1/64", 10_000)
began = time.monotonic()
assert start("quick", "whole", ["audio", "chart"]).wait() == 0
duration = time.monotonic() - began
whole = files_in("whole")


def goes_wrong(number, case):
    """The moment is a share of a whole run's time, or the name of an output that's just been begun."""
    outputs, moment, repeats = case
    folder, sent = f"out{number}", signal.SIGINT if repeats else SIGNALS[number % 3]
    process = start("quick", folder, outputs)
    if moment in outputs:
        wait_for_draft(process, folder, f".{moment}")
    else:
        time.sleep(moment * duration)
    process.send_signal(sent)
    stall_its_save(process, folder, sent if repeats else None)

    exit_code, files = process.wait(), files_in(folder)
    if exit_code == 0:  # It had finished first.
        return files != {name: whole[name] for name in outputs}
    is_clean = sorted(files) == outputs and all(files[name] in (b"old", whole[name]) for name in files)
    return exit_code != -sent or not is_clean


def any_moment_leaves_each_output_old_or_whole():
    cases = [
        (outputs, moment, repeats)
        for outputs in [["audio"], ["chart"], ["audio", "chart"]]
        for moment, repeats in itertools.product([0.1, 0.3, 0.5, 0.7, 0.9, *outputs], [False, True])
    ]
    with ThreadPoolExecutor(3) as pool:
        for case in itertools.compress(cases, pool.map(goes_wrong, itertools.count(), cases)):
            yield f"outputs, moment and repeats of {case}"


def a_long_recording_stops_and_leaves_nothing():
    Path("held").write_text("tempo 1\na: C4:360")
    for sent in SIGNALS:
        folder = f"recording-{sent.name}"
        process = start("held", folder, ["audio"], replaces_files=False)
        wait_for_draft(process, folder)
        process.send_signal(sent)
        if process.wait() != -sent or os.listdir(folder):
            yield f"{sent.name} gave {process.returncode}, and left {os.listdir(folder)}"


def long_planning_stops_and_leaves_nothing():
    write_ten_parts("six-hours", "1/4", 172_800)
    process = start("six-hours", "planning", ["chart"], replaces_files=False)
    time.sleep(0.4)
    process.send_signal(signal.SIGINT)
    stall_its_save(process, "planning")
    if process.wait() != -signal.SIGINT or os.listdir("planning"):
        yield f"Ctrl-C in the planning gave {process.returncode}, and left {os.listdir('planning')}"


def an_ignored_signal_stops_no_save():
    """The program may be started to ignore one, as by nohup or a script's &."""
    for sent in SIGNALS:
        folder = f"ignoring-{sent.name}"
        signal.signal(sent, signal.SIG_IGN)
        process = start("quick", folder, ["audio", "chart"])
        signal.signal(sent, signal.SIG_DFL)
        wait_for_draft(process, folder)
        process.send_signal(sent)
        if process.wait() != 0 or files_in(folder) != whole:
            yield f"{sent.name} wasn't ignored"


def an_unread_pipe_delays_no_signal():
    # The program grows a pipe to 256 KB, so it takes a long score for the chart to stall.
    write_ten_parts("long", "800", 1)
    for output, name in itertools.product(["--audio", "--chart"], ["-", "/dev/fd/{}"]):
        reading, writing = os.pipe()
        command = [PROGRAM, "long", output, name.format(writing)]
        stdout = writing if name == "-" else subprocess.DEVNULL
        process = subprocess.Popen(command, stdout=stdout, pass_fds=[writing])
        os.close(writing)
        os.read(reading, 1)
        process.send_signal(signal.SIGINT)
        if process.wait(timeout=10) != -signal.SIGINT:
            yield f"Ctrl-C gave {process.returncode}, with {output} {name} unread"
        os.close(reading)


expect_none_wrong(
    any_moment_leaves_each_output_old_or_whole,
    a_long_recording_stops_and_leaves_nothing,
    long_planning_stops_and_leaves_nothing,
    an_ignored_signal_stops_no_save,
    an_unread_pipe_delays_no_signal,
)
