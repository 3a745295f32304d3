#!/usr/bin/env python3
"""Builds both ends as a C library, and checks that they're small and use only integers."""

import json
import math
import os
import platform
import re
import shutil
import subprocess
import sys
import tempfile

STATE_LIMITS = {"Encoder": 1200, "Decoder": 1500, "Listener": 1700}
STACK_LIMITS = {
    "new_encoder": 1000,
    "push_samples": 30_000,
    "finish_samples": 30_000,
    "new_decoder": 1000,
    "push_bytes": 17_000,
    "skip_packet": 17_000,
    "tell_decoder": 1000,
    "finish_bytes": 17_000,
    "new_listener": 1000,
    "listen_to_bytes": 17_000,
    "has_link": 1000,
    "tell_listener": 1000,
    "finish_listening": 17_000,
}

# Instructions that compute with floats, or convert to or from them. Moves, shuffles and blends are
# left out, since integer vectors use those too.
FLOAT_INSTRUCTION = re.compile(
    r"v?(cvt|f[a-z]|u?comi"
    r"|(h?add|h?sub|addsub|mul|div|r?sqrt|rcp|min|max|cmp|round|rndscale|scalef|dp)\w*[sp][sdh]$)"
)


def run(*command):
    return subprocess.run(command, check=True, stdout=subprocess.PIPE, text=True).stdout


def functions_in(archive):
    """Returns the name and the instructions of each function, apart from Stet's runtime."""
    listing = run("objdump", "-d", "--no-show-raw-insn", archive)
    own_code = re.search(r"^code\.o:.*?(?=^\w+\.o:|\Z)", listing, re.M | re.S)[0]
    return [
        (name, list(instructions_in(body)))
        for name, body in re.findall(r"^[0-9a-f]+ <(.*)>:\n((?:.+\n)*)", own_code, re.M)
    ]


def instructions_in(body):
    """Stops at the constants that are stored after a function, which objdump lists as code."""
    end = math.inf
    for address, mnemonic, operands in re.findall(r"([0-9a-f]+):\t(\S+)(.*)", body):
        if int(address, 16) >= end:
            return
        yield mnemonic

        # An offset of zero is one that the linker has yet to fill in.
        if constant := re.search(r"(?<![-\w])0x[1-9a-f]\w*\(%rip\).*# (\w+)", operands):
            end = min(end, int(constant[1], 16))


def size_problems(folder):
    with open(f"{folder}/ends.json") as file:
        sizes = {each.get("name"): each.get("size") for each in json.load(file)["types"]}
    for name, limit in STATE_LIMITS.items():
        print(f"{name}: {sizes[name]} bytes of state")
        if sizes[name] > limit:
            yield f"{name} has more than {limit} bytes of state"

    # A call "finishes" if it has no heap use, recursion, endless loop or panic.
    with open(f"{folder}/ends.h") as file:
        stacks = dict(re.findall(r"// (\w+) finishes\. .* about (\d+) bytes of stack", file.read()))
    for name, limit in STACK_LIMITS.items():
        print(f"{name}: {stacks.get(name)} bytes of stack")
        if name not in stacks or int(stacks[name]) > limit:
            yield f"{name} isn't known to finish within {limit} bytes of stack"


def float_problems(folder):
    functions = functions_in(f"{folder}/libends.a")
    for name, instructions in functions:
        if floats := sorted(set(filter(FLOAT_INSTRUCTION.match, instructions))):
            yield f"{name} uses floats: {', '.join(floats)}"

    # These make sure that the listing was understood, and that no function was cut short.
    for name, instructions in functions:
        unpadded = [each for each in instructions if not re.match("nop|xchg|int3|cs|data16", each)]
        if len(unpadded) > 20 and unpadded[-1] not in ("ret", "jmp", "ud2"):
            yield f"{name} wasn't read to its end"
    if not any("vpmaddwd" in instructions for _, instructions in functions):
        yield "the codec's vector code wasn't found"


def main():
    if (sys.platform, platform.machine()) != ("linux", "x86_64") or not shutil.which("objdump"):
        with open(os.environ["SKIP_FILE"], "w") as file:
            file.write("it needs objdump, on x86-64 Linux")
        return

    with tempfile.TemporaryDirectory() as folder:
        run("stet", "build", "--lib", "c", "test/footprint/ends.stet", "-o", folder)
        problems = [*size_problems(folder), *float_problems(folder)]
    if problems:
        sys.exit("\n".join(problems))


main()
