#!/usr/bin/env python3
"""Checks $PROGRAM against a real linker.

A C file is linked at two bases. The program has to find the first base in the raw image, and
relocating that image has to give exactly the bytes that the linker wrote for the second.
"""
import os
import random
import shutil
import subprocess

PROGRAM = os.environ["PROGRAM"]
WORDS = "boot sensor motor ready failed low battery timeout door open valve clock link reset".split()


def run(*command):
    return subprocess.run(command, check=True, stdout=subprocess.PIPE, text=True).stdout


def source():
    rng = random.Random(1)
    texts = [f'"{" ".join(rng.sample(WORDS, rng.randint(1, 4)))} {i:02}"' for i in range(80)]
    commands = [f"{{{text}, {i}, {rng.getrandbits(31)}}}" for i, text in enumerate(texts[50:])]
    ring = rng.sample(range(12), 12)
    tasks = [
        f"[{task}] = {{{rng.getrandbits(31)}, &tasks[{ring[(i + 1) % 12]}], &tasks[{ring[i - 1]}]}}"
        for i, task in enumerate(ring)
    ]
    return f"""
        const char *messages[] = {{{", ".join(texts[:50])}}};
        struct {{ const char *name; int id, key; }} commands[] = {{{", ".join(commands)}}};
        struct task {{ int key; struct task *next, *previous; }} tasks[12] = {{{", ".join(tasks)}}};
    """


def link(bits, base, name):
    with open("script.ld", "w") as script:
        script.write(f"SECTIONS {{ .all {base:#x} : {{ *(.rodata*) *(.data*) }} /DISCARD/ : {{ *(*) }} }}")
    emulation = "elf_i386" if bits == 32 else "elf_x86_64"
    run("ld", "-m", emulation, "-T", "script.ld", "--oformat=binary", "-o", name, "data.o")


def read(name):
    with open(name, "rb") as file:
        return file.read()


def check(bits, first, second):
    run("gcc", f"-m{bits}", "-fno-pic", "-c", "data.c")
    link(bits, first, f"first{bits}")
    link(bits, second, f"second{bits}")

    report = run(PROGRAM, "find", f"first{bits}", "--save", f"map{bits}")
    headline = f"Decided: {bits}-bit little-endian at 0x{first:0{bits // 4}x}.\n"
    assert report.startswith(headline), report

    run(PROGRAM, "relocate", f"first{bits}", "--map", f"map{bits}", "--to", hex(second), "-o", f"moved{bits}")
    assert read(f"moved{bits}") == read(f"second{bits}"), report


if os.uname().machine != "x86_64" or not (shutil.which("gcc") and shutil.which("ld")):
    with open(os.environ["SKIP_FILE"], "w") as reason:
        reason.write("needs gcc and ld for x86-64")
else:
    with open("data.c", "w") as file:
        file.write(source())
    check(32, 0x0800_4000, 0xBFC0_0120)
    check(64, 0x40_0000, 0xFFFF_FFFF_8100_0000)
