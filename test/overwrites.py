#!/usr/bin/env python3
"""Checks that no output of the built program can overwrite an input or the other, under any name."""
import itertools
import os
from pathlib import Path

from harness import (
    INPUTS, OUTPUTS, ROLES, expect_none_wrong, output_of, pipe, run, run_into_stdout,
    run_with_five_files, stdout_names,
)

Path("song").write_text("a: C4")


def both_outputs_to_standard_output():
    for is_file in [False, True]:
        for audio, chart in itertools.product(stdout_names(is_file), repeat=2):
            arguments = f"song --audio {audio} --chart {chart}"
            result = run_into_stdout(arguments, is_file)
            if (result.exit_code, result.stdout) != (2, b""):
                yield arguments


def both_outputs_to_one_file():
    """The file may not exist yet."""
    os.symlink("out", "link-to-out")
    os.symlink(".", "here")
    names = ["out", "./out", "here/out", "link-to-out", '"$PWD/out"']
    out, whole_audio = Path("out"), output_of("song --audio -")
    for audio, chart, before in itertools.product(names, names, [None, b"old"]):
        out.unlink(missing_ok=True)
        if before:
            out.write_bytes(before)
        arguments = f"song --audio {audio} --chart {chart}"
        exit_code = run(arguments).exit_code

        # A link to nothing is found out once the audio has been written.
        is_found_late = not before and [audio, chart].count("link-to-out") == 1
        expected = whole_audio if is_found_late else before
        if (exit_code, out.read_bytes() if out.exists() else None) != (2, expected):
            yield arguments


def an_output_to_any_other_file():
    """Descriptors 7 and 8 lead to one file or pipe, which an output shares with another of the five."""
    for victim, output in itertools.product(ROLES, OUTPUTS):
        if victim == output:
            continue
        links = f"echo -n >> {victim}; ln -f {victim} hard; ln -sf {victim} soft"
        names = [victim, "hard", "soft", "/dev/fd/7"]
        cases = [
            (first, second, f"7< {victim} 8<> {victim}" + f" 1<> {victim}" * (second == "-"))
            for first, second in itertools.product(names, names + ["/dev/fd/8", "-"])
        ]
        for second in ["/dev/fd/7", "/dev/fd/8", "/proc/self/fd/7"]:
            cases.append(("/dev/fd/7", second, f"7{pipe(victim)[0]} {pipe(victim)} 8>&7"))
        for first, second, redirections in cases:
            result, files = run_with_five_files({victim: first, output: second}, redirections, links)
            says_why = b"would overwrite" in result.stderr or b"can't both" in result.stderr
            if result.exit_code != 2 or not says_why or files != {victim: b""} | INPUTS:
                yield f"{victim} as {first} and {output} as {second}, with {redirections}"


def an_output_to_the_shelf_beside_a_pipe():
    Path("shelf").write_bytes(INPUTS["shelf"])
    arguments = "/dev/fd/0 --audio shelf --shelf shelf"
    result = run(arguments, stdin=b"tempo 60\ntune: p A3 C2\n")
    is_refused = (result.exit_code, result.stdout) == (2, b"") and b"overwrite" in result.stderr
    if not is_refused or Path("shelf").read_bytes() != INPUTS["shelf"]:
        yield arguments


expect_none_wrong(
    both_outputs_to_standard_output,
    both_outputs_to_one_file,
    an_output_to_any_other_file,
    an_output_to_the_shelf_beside_a_pipe,
)
