# dumpbase

Works out the pointer width, byte order and base address of a raw memory image, and can move the image's pointers to a new base. It handles 16, 32 and 64 bits, in either byte order.

Build it with `stet build -o dumpbase`.

## Trying it
This makes a small image, of some strings and a table of pointers to them:

    python3 -c "
    image, table = bytes(16), b''
    for text in b'boot failed,ready,low battery,sensor is missing,halt,door open,no card'.split(b','):
        table += (0x08000000 + len(image)).to_bytes(4, 'big')
        image += text + bytes(1)
    open('dump.bin', 'wb').write(image.ljust(128, bytes(1)) + table)"

Find its base, move it, and move it back:

    $ ./dumpbase find dump.bin --cite 2 --save dump.map
    Decided: 32-bit big-endian at 0x08000000.

    rank  layout             base        score  strings  records  in tables  in lists
    1     32-bit big-endian  0x08000000  12     7        0        7          0

    Pointers under interpretation 1 (2 of 7):
    offset    value       target    support  found there
    0x000080  0x08000010  0x000010  table    string "boot failed"
    0x000084  0x0800001c  0x00001c  table    string "ready"

    Saved a map of 7 pointers, and left out 0 with too little support.
    $ ./dumpbase relocate dump.bin --map dump.map --to 0x20000000 -o moved.bin
    Moved 7 pointers from base 0x08000000 to 0x20000000.
    $ ./dumpbase relocate moved.bin --map dump.map --to 0x08000000 -o back.bin
    Moved 7 pointers from base 0x20000000 to 0x08000000.
    $ cmp dump.bin back.bin

`strings` and `records` count the targets that are pointed at, and the last two columns count pointers. A pointer's `offset` and `target` are offsets in the file.

If the answer is undecided, add what you know with `--width`, `--order` or `--base`. Try `--unaligned` for a machine that doesn't align its pointers, such as a 6502 or a 68000. `find --help` lists the rest. The exit code is 0 for a decided answer or a finished move, 1 for undecided, and 2 for an error.

**Keep the map, and use the same one for the way back.** It's a text file of offsets, so it serves at any base, and you can delete lines that you doubt. It lists only the pointers in tables and linked lists, unless you add `--lone`. Pointers to code or into the middle of an object, and addresses that instructions build, aren't found. So a moved image is for study, and won't usually run.

## How it decides
1. It sets aside zeros, filler and text, and finds where strings and repeated records start.
2. Each distinct word votes for every base that would make it the address of one of those.
3. The leading bases earn a point or so for each vote that sets them apart from every base within 256 bytes, and more for pointer tables and mutually linked lists.
4. The leader wins if it has 12 points, and twice as many as any other. NOTES.md has the other reasons to be undecided.

On four cores, real programs of 1 to 5 MB take about a second, and one of 110 MB takes about 12. Memory peaks at some 12 times a large image's size, or 40 with `--unaligned` or if it's nearly all pointers.

## What's proved
- Each pointer that's cited or put in a map reaches exactly its target: its bytes spell the base plus the target's offset, inside the image. Printing it, and writing and reading the map, are only tested.
- No cited pointer is all zeros or all ones, or lies wholly in what was found to be filler or text. Finding those is only tested, and so is keeping them out of the vote.
- An answer is decided only if it has 12 points and twice as many as every other that's ranked, and a map is made only from a decided answer. The scores, and which bases get ranked, are only tested.
- Relocating changes no byte outside the map's pointers, and each of those reaches the same target at the new base. It succeeds whenever the map describes the image and there's room at that base.
- Whenever an image can be moved, the same map moves it back, and that restores every byte.

The compiler also checks that the only way it writes a file is to create a new one.

## What's only tested
That the answer is the right one. It's an inference, and can be wrong. The tests plant pointers in every layout, compare the filler search, the vote and its weighing with plain versions, and compare a moved image with a real linker's output. That a map's pointers are in order and don't overlap is checked at run time.
