# Reviews

## 2027-01-08, of dd02bbc
Three bugs, all wrong answers that come with exit code 0 and no warning. None is in `--checksum`, and the round trip held wherever I tried it.

### What I tried
- 4,000 drawn images in every layout, against a separate model of citations, marks, comments, counts, checksums and the round trip. All that were decided agreed with it.
- Some 400 real 64-bit programs and libraries, loaded at known bases, and Go programs for five processors. None was decided wrongly, though most were undecided.
- 1,800 images with headers before their strings, names inside structures, a cut start or end, the same content twice, or one image inside another. And 400 of nothing but words, none of which was decided.
- 20 kinds of regular data at 4 MiB, such as counters, page tables, samples and rings, with and without `--unaligned`. None took 3 s.
- Empty and cut files, links, pipes, outputs that exist, full standard output, maps with CR LF or a byte-order mark, and the edges of `--to` and `--checksum`. Nothing panicked or was overwritten.

### Bug 1: a plain 16-bit map rewrites letters inside strings
An 8 KiB ROM at 0x6000 has 300 short words and one table of pointers to them:

    python3 -c "
    import random, struct
    random.seed(4)
    image, table = b'', b''
    for _ in range(300):
        table += struct.pack('<H', 0x6000 + len(image))
        image += bytes(random.choices(b'etaoinshrdlucmfw', k=random.randint(4, 7))) + bytes(1)
    open('words.bin', 'wb').write((image.ljust(0x800, bytes(1)) + table).ljust(0x2000, b'\xff'))"
    ./dumpbase find words.bin --save words.map
    ./dumpbase relocate words.bin --map words.map --to 0x8000 -o words2.bin

**Right:** the table's 300 pointers move, and the strings stay as they are. Only well-supported pointers are to move, and these bytes are in strings that the report itself cites as targets.

**It did:** find the right base, and save 306 pointers. Six are in the strings, so `dneh` at 0x5e9 becomes `\x84neh`. Their lines in the map look like all the others. One seed in 12 does this, but so did all three lists of real English words that I tried: 200 or 473 words of 4 to 7 letters, in lower case at 0x6000 or capitals at 0x4000, had 1 to 6 places rewritten.

### Bug 2: `--columns` rewrites the ends of strings
A 4 MiB image at 0x400000 has README.md's first table, and four messages:

    python3 -c "
    import struct
    image, table = bytes(16), b''
    for text in b'boot failed,ready,low battery,sensor is missing,halt,door open,no card'.split(b','):
        table += struct.pack('<I', 0x400000 + len(image))
        image += text + bytes(1)
    image = image.ljust(128, bytes(1)) + table + b'sensor fail\0battery low\0motor stall\0card absent\0'
    open('text.bin', 'wb').write(image.ljust(4 << 20, b'\xff'))"
    ./dumpbase find text.bin --save text.map --columns
    ./dumpbase relocate text.bin --map text.map --to 0x08000000 -o text2.bin

**Right:** seven pointers move, and the messages stay. README.md says that a word is an address "unless it's text", and these are ordinary ASCII strings of 11 letters. The owner accepted numbers and padding in a column, but not text.

**It did:** add four lines marked `# column`, each for a message's last three letters and its NUL. The messages become `sensor fai,\x08battery lo7\x08motor stal,\x08card absen4\x08`, with no NULs left. In a like image, the cited string "boot failed" lost its end too.

### Bug 3: pointers to structures that hold a name decide a base that's too low
These are the bytes that gcc and ld make at 0x08000000, of 20 `struct { int id, port, rate; char name[12]; }` and a table of pointers to them:

    python3 -c "
    import struct
    image = b''
    for i, name in enumerate(b'boot sensor motor ready failed battery timeout door open valve clock link reset help status dump erase sleep ping calibrate'.split()):
        image += struct.pack('<3I12s', i + 1, i % 4 + 1, 9600 * (i % 3 + 1), name)
    open('devs.bin', 'wb').write(image + struct.pack('<20I', *range(0x08000000, 0x080001e0, 24)))"
    ./dumpbase find devs.bin --save devs.map
    ./dumpbase relocate devs.bin --map devs.map --to 0x20000000 -o devs2.bin

**Right:** 0x08000000, or undecided. At that round base, all 20 pointers reach the starts of the repeated records, so the answer below is a guess (rule 3). With two fields before the name, such images are undecided at a round base.

**It did:** say "Decided: 32-bit little-endian at 0x07fffff4", without listing 0x08000000. All 20 moved pointers are 12 above the linker's, so the first is 0x2000000c. It isn't a matter of barely having 12 points: 40 strings behind three-word headers scored 48 at a base 12 too low. Of 127 images with headers of 3 to 5 words, 115 were decided wrongly. NOTES.md stops at two words, and README.md's limits don't warn of it.

### For the owner to decide
These follow the rules as written, but could hurt a user.
- **At a base that isn't round, any prefix before the strings shifts the answer.** Messages that start with a color code (ESC `[0;31m`) at 0x3f400020 are decided at 0x3f40001f. A length word gives 0x3f40001c.
- **`--columns` rewrites UTF-16 text.** In an image like bug 2's, "Insert the card and press enter" in UTF-16 is a column, and is garbled by the move.
- **`--columns` leaves printable pointers behind, with no comment.** At 0x40200000, the entry `{0x40204134, 0x40215270, 0}` passes for text. The four entries around it move, and the report says "left out 0" and "Addresses not in the map: 0".
- **Pointers to strings of under four letters stay behind, uncounted.** Of a 16-bit table of BASIC's keywords, 23 entries moved and 42 didn't, with "left out 8". `--columns` is refused at 16 bits, so it can't help.
- **A map that's cut short between lines is accepted,** as a trimmed one is. Only "Moved 4 pointers", in place of 7, shows it.
- **A wrong `--checksum` offset is refused as "already wrong", and the way out that's offered takes any offset.** With `--to` the present base, `--checksum 0x14` overwrote part of a string in the copy. The refusal itself goes beyond the ticket, and is still an open question in NOTES.md.

## 2027-01-08, of b31d86c
Three more bugs. Each is a wrong answer with exit code 0 and no warning, and the map then damages the moved copy. The code is the same as in the review above, so I looked elsewhere.

### What I tried
- 1,320 images with a table at a misaligned offset, in five layouts, and 320 arrays of 16-bit structures. These gave bugs 1 and 2.
- 320 drawn heaps of strings, which gave bug 3, and 120 real 64-bit little-endian heaps from glibc. Of the real ones, 66 were decided, all rightly.
- 3,240 images of intrusive rings, tail queues, one-way lists, empty list heads, trees and tagged links. No map had a false pointer. Two with tagged links were decided one byte high, as their bytes suggest.
- Byte-swapped dumps, tables of offsets, and flash with data that's copied to RAM.
- Eight kinds of 16 MiB image, most of them nearly all pointers. The slowest took 9 s, or 22 s with `--unaligned`.
- 3,000 tiny or cut images, and ones at the ends of the address space, under drawn options. Also a write that fails partway, six runs racing for one output, odd file names, and huge numbers in options and maps. Nothing panicked, was overwritten or was left half written.

### Bug 1: a 16-bit table at an odd offset is decided in the wrong byte order
An 8 KiB little-endian ROM at 0xc000 has 20 messages, and a table of them at 0x201. A 6502 or a Z80 doesn't align its tables, so about half of them lie like this:

    python3 -c "
    import struct
    image, table = b'', b''
    for name in b'boot sensor motor ready failed battery timeout door open valve clock link reset help status dump erase sleep ping calibrate'.split():
        table += struct.pack('<H', 0xc000 + len(image))
        image += name + b' is not responding' + bytes(1)
    open('z80.bin', 'wb').write((image.ljust(0x201, bytes(1)) + table).ljust(0x2000, b'\xff'))"
    ./dumpbase find z80.bin --save z80.map
    ./dumpbase relocate z80.bin --map z80.map --to 0x8000 -o z80b.bin

**Right:** 16-bit little-endian, or undecided (rule 3). With `--unaligned`, the program itself scores little-endian 27 and big-endian 25, and calls that a close contest. README.md suggests `--unaligned` only for an answer that's undecided.

**It did:** say "Decided: 16-bit big-endian at 0xc000", list nothing else, and save 18 pointers with "left out 0". Each is made of halves of two real ones. After the move, two entries still hold 0xc0f3 and 0xc1c8. All 180 drawn 16-bit images with a table at an odd offset were decided in the wrong order, whichever was the true one, and with 12, 40 or 200 strings. So were 55 of 80 32-bit images with 12 strings, whose table was at 3 past a multiple of 4 (little-endian) or 1 past (big-endian).

### Bug 2: 16-bit structures are decided as 32-bit, and the move overwrites their next field
An 8 KiB little-endian ROM at 0xc000 has a table of 16-bit `{name, 1, handler, number}`:

    python3 -c "
    import struct
    image, table = b'', b''
    for i, name in enumerate(b'boot sensor motor ready failed battery timeout door open valve clock link reset help status dump erase sleep ping calibrate'.split()):
        table += struct.pack('<4H', 0xc000 + len(image), 1, 0xd000 + 6 * i * i, i)
        image += name + bytes(1)
    open('msp.bin', 'wb').write((image.ljust(0x100, bytes(1)) + table).ljust(0x2000, b'\xff'))"
    ./dumpbase find msp.bin --save msp.map
    ./dumpbase relocate msp.bin --map msp.map --to 0x8000 -o msp2.bin

**Right:** undecided between the two widths (rule 3). With `--width 16`, 0xc000 has the same 27 points from the same 20 strings. NOTES.md does let the wider reading win, but the owner called this very table a fault when it was 32 bits taken for 64 (124ab1f), and accepted only bare pairs. README.md's limits don't warn of it at 16 bits.

**It did:** say "Decided: 32-bit little-endian at 0x0001c000", and list nothing else. The move turned all 20 of the 1s into 0s. Of 320 drawn arrays with a 0 or a 1 after the name, 80 were decided as 32-bit.

### Bug 3: a big-endian heap of strings is decided one byte above its round base
RAM at 0x80000000 has 20 strings, laid out as a 32-bit dlmalloc does, each after its chunk's size. A table points at them:

    python3 -c "
    import struct
    image, table = bytes(4), b''
    for name in b'boot sensor motor ready failed battery timeout door open valve clock link reset help status dump erase sleep ping calibrate'.split():
        text = name + b' is not responding, so check ' + name
        size = (len(text) + 12) // 8 * 8
        table += struct.pack('>I', 0x80000004 + len(image))
        image += struct.pack('>I', size + 1) + text.ljust(size - 4, bytes(1))
    open('heap.bin', 'wb').write(image + struct.pack('>I', 89) + table)"
    ./dumpbase find heap.bin --save heap.map
    ./dumpbase relocate heap.bin --map heap.map --to 0x20000000 -o heap2.bin

**Right:** 0x80000000, or undecided, as a one-word header gives at a round base when it isn't printable. At the base below, every word of the table and every target has an odd address. This isn't the earlier bug 3 again, since the header is one word and the answer is too high.

**It did:** say "Decided: 32-bit big-endian at 0x80000001", and cite strings such as "1boot is not responding…". All 20 moved pointers are one too low, so the first is 0x20000007. Of 40 drawn heaps with messages of 5 to 10 words, all were decided like this, and so were 11 of 40 with 2 to 6 words.

### For the owner to decide
These follow the rules as written, but could hurt a user.
- **"--base confirms it" leads to the wrong base.** Strings behind a length word at 0x08000000 give "0x07fffffc leads, but may be a few bytes off. --base confirms it." With `--base 0x07fffffc` that's decided and saved, though nothing more was checked. The true `--base 0x08000000` is undecided, so it can't give a map.
- **Flash whose data is copied to RAM can be decided at a base that it never had.** With 10 pointers to strings in flash at 0x08000000, and 40 to strings in the copied data at 0x20000000, the answer is 0x1fffcf60, by 48 points to 17. The map has only the 40.
- **A small 68000 ROM at 0 is decided as 16-bit** if its table is 2 past a multiple of 4, as all 60 that I drew were. Its map then can't move it above 64 KiB.
- **A table of 16-bit file offsets is decided as 16-bit pointers at 0,** in a file with no pointers at all. Byte-swapped dumps of 32-bit ROMs were decided as 16-bit at 0 too, in 18 of 80 draws.
- **Identical structures stay behind, with "left out 0",** as README.md says. Of 15 entries that end with four alike, 11 were saved.

README.md's limits on bare `{pointer, constant}` pairs and on sizes at base 0 also showed up as it says. The owner has accepted both.
