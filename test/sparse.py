#!/usr/bin/env python3
"""Runs $PROGRAM with --columns on a 64 MiB image that's mostly zeros. One column runs through all of
them, which mustn't take long, and it moves to base 0 and back."""
import os
import random
import subprocess
from pathlib import Path

PROGRAM = os.environ["PROGRAM"]
SIZE = 64 << 20
BASE = 0x0800_0000


def run(*arguments):
    command = [PROGRAM, *arguments]
    return subprocess.run(command, check=True, stdout=subprocess.PIPE, text=True, timeout=120).stdout


def image_at(base):
    rng = random.Random(1)
    image = bytearray(16)
    strings = []
    for _ in range(300):
        strings.append(len(image))
        image += bytes(rng.sample(range(ord("a"), ord("z") + 1), rng.randint(6, 20))) + b"\0"
    image += bytes(-len(image) % 4)
    for target in strings:
        image += (base + target).to_bytes(4, "little")

    slots = rng.sample(range(len(image), SIZE, 4), 20_000)
    image += bytes(SIZE - len(image))
    for at in slots:
        image[at : at + 4] = (base + rng.randrange(SIZE)).to_bytes(4, "little")
    return image


Path("dump").write_bytes(image_at(BASE))
report = run("find", "dump", "--width", "32", "--order", "little", "--save", "map", "--columns")
assert report.splitlines()[-2:] == [
    "Saved a map of 20,300 pointers, and left out 0 with too little support.",
    "Added from columns: 20000. Addresses not in the map: 0.",
], report

run("relocate", "dump", "--map", "map", "--to", "0", "-o", "moved")
assert Path("moved").read_bytes() == image_at(0)
run("relocate", "moved", "--map", "map", "--to", hex(BASE), "-o", "back")
assert Path("back").read_bytes() == image_at(BASE)
