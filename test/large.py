#!/usr/bin/env python3
"""Runs $PROGRAM on a 32 MiB image whose base isn't aligned, checks every pointer that it cites
against the image's bytes, and relocates the image there and back, with and without a checksum."""
import os
import random
import struct
import subprocess

PROGRAM = os.environ["PROGRAM"]
SIZE = 32 << 20
BASE = 0x8123_4568


def run(*arguments):
    return subprocess.run([PROGRAM, *arguments], check=True, stdout=subprocess.PIPE, text=True).stdout


def read(name):
    with open(name, "rb") as file:
        return file.read()


def with_checksum(image):
    total = sum(word for (word,) in struct.iter_unpack(">I", image[:-4]))
    return image[:-4] + (-total % 2**32).to_bytes(4, "big")


rng = random.Random(1)
image = bytearray(rng.randbytes(SIZE // 2) + bytes(4))
strings = []
for _ in range(50_000):
    strings.append(len(image))
    image += bytes(rng.sample(range(ord("0"), ord("z") + 1), rng.randint(6, 40))) + b"\0"
image += bytes(-len(image) % 4)

planted = {}
for target in rng.sample(strings, 30_000):
    planted[len(image)] = target
    image += (BASE + target).to_bytes(4, "big")

# The rest is filler, and each word of it is a string's address. Up to a zero, it continues the table.
filler_start = len(image)
filler_word = (BASE + strings[0]).to_bytes(4, "big")
repeated = {filler_start + 4 * i: strings[0] for i in range(500_000)}
image += filler_word * len(repeated) + bytes(4)
image += filler_word * ((SIZE - len(image)) // 4)
with open("dump", "wb") as file:
    file.write(image)

report = run("find", "dump", "--cite", "1000000", "--save", "map")
assert report.startswith(f"Decided: 32-bit big-endian at {BASE:#x}.\n"), report[:1000]

cited = {}
for line in report.splitlines():
    if line.startswith("0x"):
        at, value, target = (int(field, 16) for field in line.split()[:3])
        assert int.from_bytes(image[at : at + 4], "big") == value == BASE + target, line
        assert at < filler_start, line
        cited[at] = target
assert planted.items() <= cited.items()

# Words in the random half hit strings by luck. They're cited as lone pointers, and don't move.
assert len(cited) > len(planted)
expected = bytearray(image)
for at, target in {**planted, **repeated}.items():
    expected[at : at + 4] = (0x1000 + target).to_bytes(4, "big")

run("relocate", "dump", "--map", "map", "--to", "0x1000", "-o", "moved")
assert read("moved") == expected
run("relocate", "moved", "--map", "map", "--to", hex(BASE), "-o", "back")
assert read("back") == image

# The last word becomes a checksum of all the rest, and is kept right there and back.
summed = with_checksum(image)
for source, base, out, contents in [
    ("dump", BASE, "summed", summed),
    ("summed", 0x1000, "summed-moved", with_checksum(expected)),
    ("summed-moved", BASE, "summed-back", summed),
]:
    run("relocate", source, "--map", "map", "--to", hex(base), "-o", out, "--checksum", hex(SIZE - 4))
    assert read(out) == contents, out
