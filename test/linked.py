#!/usr/bin/env python3
"""Checks $PROGRAM against a real linker.

A C file is linked at two bases. The program has to find the first base in the raw image, and
relocating that image has to give exactly the bytes that the linker wrote for the second.
"""
import os
import random
import shutil
import subprocess

PROGRAM = os.environ["PROGRAM"]
WORDS = "boot sensor motor ready failed low battery timeout door open valve clock link reset".split()


def run(*command):
    return subprocess.run(command, check=True, stdout=subprocess.PIPE, text=True).stdout


def source():
    rng = random.Random(1)
    texts = [f'"{" ".join(rng.sample(WORDS, rng.randint(1, 4)))} {i:02}"' for i in range(80)]
    commands = [f"{{{text}, {i}, {rng.getrandbits(31)}}}" for i, text in enumerate(texts[50:])]
    ring = rng.sample(range(12), 12)
    tasks = [
        f"[{task}] = {{{rng.getrandbits(31)}, &tasks[{ring[(i + 1) % 12]}], &tasks[{ring[i - 1]}]}}"
        for i, task in enumerate(ring)
    ]
    return f"""
        const char *messages[] = {{{", ".join(texts[:50])}}};
        struct {{ const char *name; int id, key; }} commands[] = {{{", ".join(commands)}}};
        struct task {{ int key; struct task *next, *previous; }} tasks[12] = {{{", ".join(tasks)}}};
    """


def handlers_source():
    """Adds pointers to code, which take --columns. The code itself holds no addresses."""
    functions = [f"int handle{i}(int x) {{ return x * {i * i + 3} + {i}; }}" for i in range(16)]
    entries = [f'{{"{word} handler", handle{i}, {i + 1}}}' for i, word in enumerate(WORDS[:10])]
    vectors = ["handle10", "handle11"] + ["0"] * 7 + ["handle12", "0", "handle13", "handle14"] + ["handle15"] * 8
    return source() + f"""
        {" ".join(functions)}
        struct {{ const char *name; int (*handler)(int); int id; }} entries[] = {{{", ".join(entries)}}};
        int (*vectors[])(int) = {{{", ".join(vectors)}}};
    """


def link(bits, base, name):
    with open("script.ld", "w") as script:
        script.write(f"SECTIONS {{ .all {base:#x} : {{ *(.text*) *(.rodata*) *(.data*) }} /DISCARD/ : {{ *(*) }} }}")
    emulation = "elf_i386" if bits == 32 else "elf_x86_64"
    run("ld", "-m", emulation, "-T", "script.ld", "--oformat=binary", "-o", name, "data.o")


def read(name):
    with open(name, "rb") as file:
        return file.read()


def check(code, bits, first, second, *options):
    with open("data.c", "w") as file:
        file.write(code)
    run("gcc", f"-m{bits}", "-fno-pic", "-c", "data.c")
    link(bits, first, "first")
    link(bits, second, "second")

    report = run(PROGRAM, "find", "first", "--save", "map", *options)
    headline = f"Decided: {bits}-bit little-endian at 0x{first:0{bits // 4}x}.\n"
    assert report.startswith(headline), report

    run(PROGRAM, "relocate", "first", "--map", "map", "--to", hex(second), "-o", "moved")
    assert read("moved") == read("second"), report
    os.remove("map")
    os.remove("moved")


if os.uname().machine != "x86_64" or not (shutil.which("gcc") and shutil.which("ld")):
    with open(os.environ["SKIP_FILE"], "w") as reason:
        reason.write("needs gcc and ld for x86-64")
else:
    for layout in [(32, 0x0800_4000, 0xBFC0_0120), (64, 0x40_0000, 0xFFFF_FFFF_8100_0000)]:
        check(source(), *layout)
        check(handlers_source(), *layout, "--columns")
