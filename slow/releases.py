#!/usr/bin/env python3
"""Releases programs that have only just added this package, and runs them.

A user's release proves the package's claims again, without proofs/found or this machine's cache, so
the gate can pass when that release would fail. Each program takes a few minutes. To try only
some of them, give their names.
"""

import os
import re
import subprocess
import sys
import tempfile
import time
from pathlib import Path

PACKAGE = Path(__file__).resolve().parent.parent

EXAMPLES = re.findall(r"```stet\n(.*?)```", (PACKAGE / "README.md").read_text(), re.S)
EXAMPLE_LINES = ["1500 bytes became 80000 samples", "80000 samples", "32000 samples"]

# A release proves only the code that it builds, and proves it again for each closure that's passed.
# So each part of the package is used alone, and then all together. The examples' closures never
# fail, and these may. Each part is a function that gives a number, which is given beside it.
PARTS = {
    "encoder": (36, """
  var sender = divetalk.Encoder.new(), sent = List<u8>()
  sender.push([0; 1000], packet => keep(packet, edit sent)) catch _ {}
  sender.finish(packet => keep(packet, edit sent)) catch _ {}
  sent.size + divetalk.encode([0; 1]).size
"""),
    "decoder": (2560, """
  var receiver = divetalk.Decoder.new(), heard = List<i16>()
  receiver.push([0; 13], block => keep(block.samples, edit heard)) catch _ {}
  receiver.begin_talker()
  heard.extend(receiver.skip_packet().samples)
  receiver.push([0], block => keep(block.samples, edit heard)) catch _ {}
  receiver.finish(block => keep(block.samples, edit heard)) catch _ {}
  heard.size + divetalk.decode([0]).samples.size
"""),
    "listener": (1920, """
  var receiver = divetalk.Listener.new(), heard = List<i16>()
  receiver.push([0; 13], block => keep(block.samples, edit heard)) catch _ {}
  receiver.begin_talker()
  if receiver.place() is none { return 0 }
  receiver.finish(block => keep(block.samples, edit heard)) catch _ {}
  heard.size + divetalk.listen([0]).samples.size
"""),
    "simulation": (12, """
  talk = speech.talk(:alto, 800, seed: 1)
  said = talk.samples + speech.held_vowel(:had, talk.pitch_hz_at(0) else 200.0, 800)
  if quality.compare(said, speech.held_hiss(1600)) is none { return 0 }
  var channel = water.Channel.new(water.stormy, seed: 1)
  var modem = water.SlippingChannel.new(water.Slips { lost: 0.0, doubled: 0.0 }, seed: 1)
  (modem.carry(channel.carry([0; 12])) + modem.finish()).size
"""),
}

KEEP = """
data Full {}

fn keep<T: Plain>(items: [T], edit kept: List<T>) {
  if kept.size > 8000 { fail Full {} }
  kept.extend(items)
}
"""


def program_using(names):
    functions = "".join(f"\nfn use_{name}() -> Int {{{PARTS[name][1]}}}\n" for name in names)
    modules = {"divetalk": "", "quality": "/quality", "speech": "/speech", "water": "/water"}
    imports = "".join(
        f"import sea/divetalk{path}\n" for name, path in modules.items() if f"{name}." in functions
    )
    total = " + ".join(f"use_{name}()" for name in names)
    main = f'\nfn main() {{ Console.print("{{{total}}}") }}\n'
    source = imports + (KEEP if "keep(" in functions else "") + functions + main
    return source, str(sum(PARTS[name][0] for name in names))


def programs():
    """Yields each program's name, its source, and the last line that it should print."""
    assert len(EXAMPLES) == len(EXAMPLE_LINES)
    for number, (source, line) in enumerate(zip(EXAMPLES, EXAMPLE_LINES), 1):
        yield f"example{number}", source, line
    for name in PARTS:
        yield name, *program_using([name])
    yield "everything", *program_using(PARTS)


def last_line_of_release(source):
    with tempfile.TemporaryDirectory() as folder:
        environment = {**os.environ, "STET_CACHE": f"{folder}/cache"}
        project = Path(folder, "dive")

        def run(*command, cwd=project):
            return subprocess.run(
                command, cwd=cwd, env=environment, check=True, capture_output=True, text=True
            ).stdout

        run("stet", "new", "dive", "tool", "empty", cwd=folder)
        run("stet", "add", PACKAGE, "sea/divetalk")
        (project / "src/main.stet").write_text(source)
        run("stet", "release")
        return run(project / "out/main").splitlines()[-1]


def problem_with(source, expected):
    try:
        line = last_line_of_release(source)
    except subprocess.CalledProcessError as failure:
        return failure.stdout + failure.stderr
    return None if line == expected else f"it printed {line!r}, and not {expected!r}"


def main():
    known = {name: (source, line) for name, source, line in programs()}
    failed = []
    for name in sys.argv[1:] or known:
        start = time.monotonic()
        problem = problem_with(*known[name])
        print(f"{name}, after {time.monotonic() - start:.0f} s: {problem or 'released'}", flush=True)
        if problem:
            failed.append(name)

    if failed:
        sys.exit(f"failed: {', '.join(failed)}")


main()
