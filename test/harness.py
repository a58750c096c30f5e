"""What the scripts share. It has no #!, so it isn't run as one."""
import os
import subprocess
from pathlib import Path
from typing import NamedTuple

PROGRAM = os.environ["PROGRAM"]

# The five files that a command can name. Each is kept under the name of its role.
INPUTS = {
    "score": b"tempo 60\ntune: p A3 C2\n" + b"# This won't fit in a pipe at once.\n" * 3000,
    "shelf": b"low scanner C2 C3 3500 60\nhigh floppy A3 A4 300 30\n",
    "arrange": b"tune +2\n",
}
OUTPUTS = ["audio", "chart"]
ROLES = [*INPUTS, *OUTPUTS]


class Result(NamedTuple):
    exit_code: int
    stdout: bytes
    stderr: bytes


def run(arguments, stdin=b"", setup=""):
    """Runs the built program in bash, so the arguments may have redirections. Its streams are pipes."""
    command = ["bash", "-c", f'{setup}\n"$PROGRAM" {arguments}']

    # The readers of pipes share standard error, so this waits for them too.
    done = subprocess.run(command, input=stdin, capture_output=True, timeout=60)
    return Result(done.returncode, done.stdout, done.stderr)


def output_of(arguments):
    result = run(arguments)
    assert result.exit_code == 0, f"{arguments}: {result.stderr}"
    return result.stdout


def run_with_five_files(names, redirections="", setup=""):
    """Gives some of the files under other names. Returns the result, and what the files then hold."""
    for role in OUTPUTS:
        Path(role).unlink(missing_ok=True)
    for role, contents in INPUTS.items():
        Path(role).write_bytes(contents)
    words = [("" if role == "score" else f"--{role} ") + names.get(role, role) for role in ROLES]
    result = run(" ".join([*words, redirections]), setup=setup)
    return result, {role: Path(role).read_bytes() for role in ROLES if Path(role).exists()}


def pipe(role):
    """What bash calls a pipe from that input, or to that output."""
    return f"<(cat {role})" if role in INPUTS else f">(cat > {role})"


def run_into_stdout(arguments, is_file):
    """Standard output is a pipe, or else the file "printed". Either is the result's stdout."""
    setup = "ln -sfn /dev/stdout link-to-stdout"
    if not is_file:
        return run(arguments, setup=setup)
    result = run(f"{arguments} > printed", setup=setup)
    return result._replace(stdout=Path("printed").read_bytes())


def stdout_names(is_file):
    """The names that standard output has in run_into_stdout."""
    return ["-", "/dev/stdout", "/dev/fd/1", "/dev//stdout", "link-to-stdout"] + ["printed"] * is_file


def expect_none_wrong(*checks):
    """Each check yields a description of each command that went wrong."""
    wrong = [command for check in checks for command in check()]
    assert not wrong, f"{len(wrong)} commands went wrong:\n" + "\n".join(wrong)
