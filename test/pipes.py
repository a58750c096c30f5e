#!/usr/bin/env python3
"""Checks that any of the built program's files may be a pipe, and that no name lets one be overwritten."""
import itertools
import os
import subprocess
from pathlib import Path

INPUTS = {
    "score": b"tempo 60\ntune: p A3 C2\n" + b"# This won't fit in a pipe at once.\n" * 3000,
    "shelf": b"low scanner C2 C3 3500 60\nhigh floppy A3 A4 300 30\n",
    "arrange": b"tune +2\n",
}
OUTPUTS = ["audio", "chart"]
PLAIN = {role: role for role in [*INPUTS, *OUTPUTS]}


def run(names, setup="", redirections=""):
    """Gives each file under that name, in bash. Returns the exit code, both streams and the files."""
    for role in OUTPUTS:
        Path(role).unlink(missing_ok=True)
    for role, contents in INPUTS.items():
        Path(role).write_bytes(contents)
    words = [name if role == "score" else f"--{role} {name}" for role, name in names.items()]
    command = f"{setup}\n$PROGRAM {' '.join(words)} {redirections}"

    # The readers of pipes share standard error, so this waits for them too.
    done = subprocess.run(["bash", "-c", command], capture_output=True, timeout=60)
    files = {role: Path(role).read_bytes() for role in PLAIN if Path(role).exists()}
    return done.returncode, done.stdout, done.stderr, files


def pipe(role):
    return f"<(cat {role})" if role in INPUTS else f">(cat > {role})"


whole = run(PLAIN)
assert whole[0] == 0 and len(whole[3]) == 5
wrong = []

for count in range(1, 6):
    for roles in itertools.combinations(PLAIN, count):
        if run(PLAIN | {role: pipe(role) for role in roles}) != whole:
            wrong.append(f"{roles} as pipes")

for role, name in itertools.product(PLAIN, ["/dev/fd/0", "/dev/stdin", "/proc/self/fd/0"]):
    if run(PLAIN | {role: name}, redirections=f"0{pipe(role)[0]} {pipe(role)}") != whole:
        wrong.append(f"{role} as {name}")

# Descriptors 7 and 8 lead to one file or pipe, which an output shares with another of the five.
for victim, output in itertools.product(PLAIN, OUTPUTS):
    if victim == output:
        continue
    links = f"echo -n >> {victim}; ln -f {victim} hard; ln -sf {victim} soft"
    names = [victim, "hard", "soft", "/dev/fd/7"]
    cases = [
        (first, second, f"7< {victim} 8<> {victim}" + f" 1<> {victim}" * (second == "-"))
        for first, second in itertools.product(names, names + ["/dev/fd/8", "-"])
    ]
    for second in ["/dev/fd/7", "/dev/fd/8", "/proc/self/fd/7"]:
        cases.append(("/dev/fd/7", second, f"7{pipe(victim)[0]} {pipe(victim)} 8>&7"))
    for first, second, redirections in cases:
        exit_code, _, error, files = run(PLAIN | {victim: first, output: second}, links, redirections)
        is_refused = exit_code == 2 and (b"would overwrite" in error or b"can't both" in error)
        if not is_refused or files != {victim: b""} | INPUTS:
            wrong.append(f"{victim} as {first} and {output} as {second}, with {redirections}")

assert not wrong, f"{len(wrong)} commands went wrong:\n" + "\n".join(wrong)
