# Reviews

## 2027-01-08, of dd02bbc
Three bugs, all wrong answers that come with exit code 0 and no warning. None is in `--checksum`, and the round trip held wherever I tried it.

### What I tried
- 4,000 drawn images in every layout, against a separate model of citations, marks, comments, counts, checksums and the round trip. All that were decided agreed with it.
- Some 400 real 64-bit programs and libraries, loaded at known bases, and Go programs for five processors. None was decided wrongly, though most were undecided.
- 1,800 images with headers before their strings, names inside structures, a cut start or end, the same content twice, or one image inside another. And 400 of nothing but words, none of which was decided.
- 20 kinds of regular data at 4 MiB, such as counters, page tables, samples and rings, with and without `--unaligned`. None took 3 s.
- Empty and cut files, links, pipes, outputs that exist, full standard output, maps with CR LF or a byte-order mark, and the edges of `--to` and `--checksum`. Nothing panicked or was overwritten.

### Bug 1: a plain 16-bit map rewrites letters inside strings
An 8 KiB ROM at 0x6000 has 300 short words and one table of pointers to them:

    python3 -c "
    import random, struct
    random.seed(4)
    image, table = b'', b''
    for _ in range(300):
        table += struct.pack('<H', 0x6000 + len(image))
        image += bytes(random.choices(b'etaoinshrdlucmfw', k=random.randint(4, 7))) + bytes(1)
    open('words.bin', 'wb').write((image.ljust(0x800, bytes(1)) + table).ljust(0x2000, b'\xff'))"
    ./dumpbase find words.bin --save words.map
    ./dumpbase relocate words.bin --map words.map --to 0x8000 -o words2.bin

**Right:** the table's 300 pointers move, and the strings stay as they are. Only well-supported pointers are to move, and these bytes are in strings that the report itself cites as targets.

**It did:** find the right base, and save 306 pointers. Six are in the strings, so `dneh` at 0x5e9 becomes `\x84neh`. Their lines in the map look like all the others. One seed in 12 does this, but so did all three lists of real English words that I tried: 200 or 473 words of 4 to 7 letters, in lower case at 0x6000 or capitals at 0x4000, had 1 to 6 places rewritten.

### Bug 2: `--columns` rewrites the ends of strings
A 4 MiB image at 0x400000 has README.md's first table, and four messages:

    python3 -c "
    import struct
    image, table = bytes(16), b''
    for text in b'boot failed,ready,low battery,sensor is missing,halt,door open,no card'.split(b','):
        table += struct.pack('<I', 0x400000 + len(image))
        image += text + bytes(1)
    image = image.ljust(128, bytes(1)) + table + b'sensor fail\0battery low\0motor stall\0card absent\0'
    open('text.bin', 'wb').write(image.ljust(4 << 20, b'\xff'))"
    ./dumpbase find text.bin --save text.map --columns
    ./dumpbase relocate text.bin --map text.map --to 0x08000000 -o text2.bin

**Right:** seven pointers move, and the messages stay. README.md says that a word is an address "unless it's text", and these are ordinary ASCII strings of 11 letters. The owner accepted numbers and padding in a column, but not text.

**It did:** add four lines marked `# column`, each for a message's last three letters and its NUL. The messages become `sensor fai,\x08battery lo7\x08motor stal,\x08card absen4\x08`, with no NULs left. In a like image, the cited string "boot failed" lost its end too.

### Bug 3: pointers to structures that hold a name decide a base that's too low
These are the bytes that gcc and ld make at 0x08000000, of 20 `struct { int id, port, rate; char name[12]; }` and a table of pointers to them:

    python3 -c "
    import struct
    image = b''
    for i, name in enumerate(b'boot sensor motor ready failed battery timeout door open valve clock link reset help status dump erase sleep ping calibrate'.split()):
        image += struct.pack('<3I12s', i + 1, i % 4 + 1, 9600 * (i % 3 + 1), name)
    open('devs.bin', 'wb').write(image + struct.pack('<20I', *range(0x08000000, 0x080001e0, 24)))"
    ./dumpbase find devs.bin --save devs.map
    ./dumpbase relocate devs.bin --map devs.map --to 0x20000000 -o devs2.bin

**Right:** 0x08000000, or undecided. At that round base, all 20 pointers reach the starts of the repeated records, so the answer below is a guess (rule 3). With two fields before the name, such images are undecided at a round base.

**It did:** say "Decided: 32-bit little-endian at 0x07fffff4", without listing 0x08000000. All 20 moved pointers are 12 above the linker's, so the first is 0x2000000c. It isn't a matter of barely having 12 points: 40 strings behind three-word headers scored 48 at a base 12 too low. Of 127 images with headers of 3 to 5 words, 115 were decided wrongly. NOTES.md stops at two words, and README.md's limits don't warn of it.

### For the owner to decide
These follow the rules as written, but could hurt a user.
- **At a base that isn't round, any prefix before the strings shifts the answer.** Messages that start with a color code (ESC `[0;31m`) at 0x3f400020 are decided at 0x3f40001f. A length word gives 0x3f40001c.
- **`--columns` rewrites UTF-16 text.** In an image like bug 2's, "Insert the card and press enter" in UTF-16 is a column, and is garbled by the move.
- **`--columns` leaves printable pointers behind, with no comment.** At 0x40200000, the entry `{0x40204134, 0x40215270, 0}` passes for text. The four entries around it move, and the report says "left out 0" and "Addresses not in the map: 0".
- **Pointers to strings of under four letters stay behind, uncounted.** Of a 16-bit table of BASIC's keywords, 23 entries moved and 42 didn't, with "left out 8". `--columns` is refused at 16 bits, so it can't help.
- **A map that's cut short between lines is accepted,** as a trimmed one is. Only "Moved 4 pointers", in place of 7, shows it.
- **A wrong `--checksum` offset is refused as "already wrong", and the way out that's offered takes any offset.** With `--to` the present base, `--checksum 0x14` overwrote part of a string in the copy. The refusal itself goes beyond the ticket, and is still an open question in NOTES.md.
