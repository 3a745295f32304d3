#!/usr/bin/env python3
"""Releases programs that have only just added this package, and runs them.

A user's release proves the package's claims again, without proofs/found or this machine's cache, so
the gate can pass when that release would fail. Each program takes a few minutes. To try only
some of them, give their names.
"""

import os
import re
import subprocess
import sys
import tempfile
import time
from pathlib import Path

PACKAGE = Path(__file__).resolve().parent.parent

EXAMPLES = re.findall(r"```stet\n(.*?)```", (PACKAGE / "README.md").read_text(), re.S)
EXAMPLE_LINES = ["1500 bytes became 80000 samples", "80000 samples", "32000 samples"]


def programs():
    """Yields each program's name, its source, and the last line that it should print."""
    assert len(EXAMPLES) == len(EXAMPLE_LINES)
    for number, (source, line) in enumerate(zip(EXAMPLES, EXAMPLE_LINES), 1):
        yield f"example{number}", source, line


def last_line_of_release(source):
    with tempfile.TemporaryDirectory() as folder:
        environment = {**os.environ, "STET_CACHE": f"{folder}/cache"}
        project = Path(folder, "dive")

        def run(*command, cwd=project):
            return subprocess.run(
                command, cwd=cwd, env=environment, check=True, capture_output=True, text=True
            ).stdout

        run("stet", "new", "dive", "tool", "empty", cwd=folder)
        run("stet", "add", PACKAGE, "sea/divetalk")
        (project / "src/main.stet").write_text(source)
        run("stet", "release")
        return run(project / "out/main").splitlines()[-1]


def problem_with(source, expected):
    try:
        line = last_line_of_release(source)
    except subprocess.CalledProcessError as failure:
        return failure.stdout + failure.stderr
    return None if line == expected else f"it printed {line!r}, and not {expected!r}"


def main():
    known = {name: (source, line) for name, source, line in programs()}
    failed = []
    for name in sys.argv[1:] or known:
        start = time.monotonic()
        problem = problem_with(*known[name])
        print(f"{name}, after {time.monotonic() - start:.0f} s: {problem or 'released'}", flush=True)
        if problem:
            failed.append(name)

    if failed:
        sys.exit(f"failed: {', '.join(failed)}")


main()
