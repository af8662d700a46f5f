#!/usr/bin/env python3
"""Runs $PROGRAM on an image that's too large for a full vote, and whose better base isn't aligned.
The other base is decided, so the report has to say that some went untried."""
import os
import random
import subprocess

PROGRAM = os.environ["PROGRAM"]


def find(*options):
    command = [PROGRAM, "find", "dump", "--top", "0", "--cite", "0", *options]
    return subprocess.run(command, check=True, stdout=subprocess.PIPE, text=True).stdout.splitlines()


rng = random.Random(1)
image = bytearray(16)
strings = []
for _ in range(20_000):
    strings.append(len(image))
    image += bytes(rng.sample(range(ord("a"), ord("z") + 1), rng.randint(5, 12))) + b"\0"
image += bytes(-len(image) % 4) + rng.randbytes(1 << 20)

for base, count in [(0x0800_0000, 100), (0x2000_1234, 400)]:
    for target in rng.sample(strings, count):
        image += (base + target).to_bytes(4, "little")
with open("dump", "wb") as file:
    file.write(image)

report = find()
assert report[0] == "Decided: 32-bit little-endian at 0x08000000.", report
assert len(report) == 2 and report[1].startswith("The image is large, so only multiples of "), report

# A base that's given takes no vote.
report = find("--base", "0x20001234")
assert report == ["Decided: 32-bit little-endian at 0x20001234."], report
