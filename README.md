# dumpbase

Works out the pointer width, byte order and base address of a raw memory image, and can move the image's pointers to a new base. It handles 16, 32 and 64 bits, in either byte order.

Build it with `stet build -o dumpbase`.

## Trying it
This makes a small image, of some strings and a table of pointers to them:

    python3 -c "
    image, table = bytes(16), b''
    for text in b'boot failed,ready,low battery,sensor is missing,halt,door open,no card'.split(b','):
        table += (0x08000000 + len(image)).to_bytes(4, 'big')
        image += text + bytes(1)
    open('dump.bin', 'wb').write(image.ljust(128, bytes(1)) + table)"

Find its base, move it, and move it back:

    $ ./dumpbase find dump.bin --cite 2 --save dump.map
    Decided: 32-bit big-endian at 0x08000000.

    rank  layout             base        score  strings  records  in tables  in lists
    1     32-bit big-endian  0x08000000  12     7        0        7          0

    Pointers under interpretation 1 (2 of 7):
    offset    value       target    support  found there
    0x000080  0x08000010  0x000010  table    string "boot failed"
    0x000084  0x0800001c  0x00001c  table    string "ready"

    Saved a map of 7 pointers, and left out 0 with too little support.
    $ ./dumpbase relocate dump.bin --map dump.map --to 0x20000000 -o moved.bin
    Moved 7 pointers from base 0x08000000 to 0x20000000.
    $ ./dumpbase relocate moved.bin --map dump.map --to 0x08000000 -o back.bin
    Moved 7 pointers from base 0x20000000 to 0x08000000.
    $ cmp dump.bin back.bin

`strings` and `records` count the targets that are pointed at, and the last two columns count pointers. A pointer's `offset` and `target` are offsets in the file.

If the answer is undecided, add what you know with `--width`, `--order` or `--base`. Try `--unaligned` for a machine that doesn't align its pointers, such as a 6502 or a 68000. A close contest between the byte orders often means a table at an odd offset, which takes both `--order` and `--unaligned`. `find --help` lists the rest. The exit code is 0 for a decided answer or a finished move, 1 for undecided, and 2 for an error.

**Keep the map, and use the same one for the way back.** It's a text file of offsets, so it serves at any base, and you can delete lines that you doubt. It lists only the pointers in tables and linked lists, unless you add `--lone` or `--columns`. Whatever you add, it leaves alone the strings that those tables and lists point at, apart from a list's own links. A run of equal pointers is filler, which is never cited or scored, but it's listed too if it continues a table with no gap, as reserved slots do. Pointers to code or into the middle of an object take `--columns`, and addresses that instructions build aren't found. So a moved image is for study, and won't usually run.

## Moving whole tables
With `--columns`, any word whose value lies inside the image is an *address*, whatever is there, unless it's text, the end of a string and then zeros, or one repeated byte. The map then also gets every address in a *column*: evenly spaced words, 1 to 16 words apart, that are all addresses or zero, with four different addresses that aren't filler. That takes in vector tables, and the handlers in this table of `{name, handler, number}`:

    python3 -c "
    image, words = bytes(16), []
    for i, name in enumerate(b'help reset status dump erase calibrate sleep version ping reboot'.split()):
        words += 0x08000000 + len(image), 0x08000081 + i * i, i + 1
        image += name + bytes(1)
    words += 5, 9, 0x080000f5
    open('commands.bin', 'wb').write(image.ljust(256, bytes(1)) + b''.join(w.to_bytes(4, 'big') for w in words))"

    $ ./dumpbase find commands.bin --top 0 --cite 0 --save commands.map --columns
    Decided: 32-bit big-endian at 0x08000000.

    Saved a map of 20 pointers, and left out 0 with too little support.
    Added from columns: 10. Addresses not in the map: 1.
    $ tail -n 3 commands.map
    0x00016c 0x00004a
    0x000170 0x0000d2 # column
    # 0x000180 0x0000f5

Each added line is marked, and every address that isn't saved is a comment, which you can adopt by deleting its `#`. An address isn't added if it shares bytes with a cited pointer, a repeated entry, another address in a column, or a string that a table or a list points at. Words are read where their offset or their own address is aligned, or everywhere with `--unaligned`.

## Keeping a checksum right
Many boot ROMs want an image's first eight words to add up to zero, and other images end with a word that does that for all the rest. Give `relocate` that word's offset, as in `--checksum 0x1c`. Once the pointers are moved, it sets the word so that the words from the start of the file, up to and including it, add up to zero. Words have the map's width and byte order, and the sum wraps at that width. Other kinds of checksum, such as CRCs, aren't handled.

This ends the first example's image with a checksum, and moves it:

    python3 -c "
    import struct
    image = open('dump.bin', 'rb').read()
    open('rom.bin', 'wb').write(image + struct.pack('>I', -sum(struct.unpack('>39I', image)) % 2**32))"

    $ ./dumpbase find rom.bin --save rom.map > /dev/null
    $ ./dumpbase relocate rom.bin --map rom.map --to 0x20000000 -o rom2.bin --checksum 0x9c
    Moved 7 pointers from base 0x08000000 to 0x20000000.
    Checksum at 0x00009c: was 0x013c54a1, now 0x593c54a1.

Use the same `--checksum` for the way back. It's refused, and nothing is written, if:
- **The checksum isn't an aligned word inside the image.**
- **Setting it would change a pointer in the map.** If that word isn't really a pointer, delete its line.
- **It's already wrong,** since moving back couldn't restore it. If the offset is right, first make a corrected copy, by giving `--checksum` with the image's present base as `--to`. Then move that copy.

## How it decides
1. It sets aside zeros, filler and text, and finds where strings and repeated records start.
2. Each distinct word votes for every base that would make it the address of one of those. Records that point at each other also nominate their base.
3. The leading bases earn a point or so for each vote that sets them apart from every base within 256 bytes, and more for pointer tables and mutually linked lists.
4. The leader wins if it has 12 points, and twice as many as any other. NOTES.md has the other reasons to be undecided.

On four cores, real programs of 1 to 5 MB take about a second, and one of 110 MB takes about 12. Memory peaks at some 12 times a large image's size, or 40 with `--unaligned` or if it's nearly all pointers. At 64 MiB, `--columns` adds 1 to 6 seconds.

## Limits
- **A base can still be some bytes off, either way.** It's too low if pointers lead to something before each string, such as a structure's first fields, and too high if a printable byte lies just before each string. That's refused only where the base comes out up to two words short of a multiple of 256, or up to 255 bytes short of a multiple of 4,096. An image that really starts there needs `--base`.
- **`--base` takes your word for the base.** "--base confirms it" checks nothing more, so give it only a base that you know.
- **The bytes can't always settle the width.** 64 bits, or 32 at a base under 0x01000000, are decided only if two pointers in tables or lists are side by side, or half the width has no room at that base. So such an image with only arrays of structures, or only lone pointers, needs `--width`. And a 64-bit program at a low base may hold so many 32-bit offsets that it's decided as 32-bit.
- **Other constants can pass for upper halves.** Bare `{pointer, constant}` pairs pass for a table that's twice as wide. So do 16-bit structures with a constant of 256 or more beside each pointer. The move then overwrites the constants, so give `--width` if you know it.
- **Nor can the bytes always settle the order.** A table that isn't aligned is caught only if it reaches more strings than its misreading does. They can tie, as when the image starts with the table's first string and zeros follow the table, or when all the addresses are under 256. Entries that are filler can hide the difference too. Then the aligned reading is decided, so give `--order` if you know it.
- **UTF-16 or very short text can still be moved.** Neither is found as a string. A string of under 8 letters is safe only if a table or a list points at it, and with `--columns`, a word that has one string's NUL and the start of the next can pass for an address.
- **Numbers can pass for a table,** above all at a low base. A value under 256 is moved only if it's a list's link, or with `--lone`, so a real table's pointers to the first 256 addresses are left out too. Larger numbers that happen to form a table are still moved, so look over the map.
- **Repeated entries are known only by the table beside them.** Identical structures in a row stay at the old base, and aren't counted as left out, since other fields part their pointers. `--columns` moves them if they're in a column, and otherwise shows them as comments. Padding that spells a target's address and touches a table is all moved.
- **`--columns` is refused near either end of the address space,** where ordinary numbers look like addresses. If any of the image is in the lowest or highest 1 MiB, as every 16-bit image is, it prints the report, saves nothing and exits with 2. A saved map can still move an image to such a base, and back.
- **Elsewhere, numbers or padding may still pass for part of a column,** and are then moved. No stretch of zeros is too long for a column to cross. So look over the lines marked `# column`.
- **A large image may be decided though a better base was never tried.** Its vote covers only aligned bases, which can happen with as little as 1 MB. The report's second line then says "The image is large, so only multiples of…", decided or not. If you suspect another base, give it with `--base` and compare the scores.

## What's proved
These hold for every run that doesn't panic. They share three gaps:
- **Nothing proves that a word is really a pointer.** Numbers, or letters in a string that no table or list points at, can meet the rules for a table or a column, and are then moved.
- **Telling text from other bytes is only tested.** A word that's taken for text isn't cited, moved or shown as a comment, even if it's a pointer.
- **Passing the command line's options to the proved code is only tested.**

**Cited pointers**
- Each pointer that's cited or put in a map reaches exactly its target: its bytes spell the base plus the target's offset, inside the image. Printing it is only tested.
- One that's said to be in a table or a list is in one, as NOTES.md defines them. That every table and list is noticed is only tested.
- Each word that's read is cited if it reaches a string or a record that was found, unless it's zeros, filler, text or one repeated byte. Finding the records is only tested.
- Every string of four or more printable ASCII bytes and a NUL is found. Shorter ones, such as "ok", aren't. Nor is filler part of a string, so one that starts with eight spaces or dashes is found only from where they end. Finding strings with no NUL is only tested.

**Zeros and filler**
- The search for filler finds all of it, and nothing else, where filler is a pattern of up to 256 bytes, repeated three times or more over at least 8 bytes.
- No word that's cited, given to the vote or checked for tables and lists is all ones, or only zeros and filler.
- No word in a map is zero or all ones. One that's filler is an address that `--columns` added, or else a repeated entry: it reaches a string or a record that was found, and an unbroken row of such words joins it to a pointer that's cited as `table`.
- No target is just zeros and filler, except that of an address that `--columns` adds. A string starts with four printable bytes that aren't filler. A record or a node may start with filler, but a record has a field in its first 256 bytes that isn't, and a node has such a word among its first 8.
- A base's votes from strings are no more than the values that are exactly their addresses, and likewise for records. The counting that picks the nominees, and turning votes and checks into a score, are only tested.

**Close contests**
- Every base that's nominated is examined. Which ones are nominated, and what they score, are only tested, so the true base may not be among them.
- An answer is decided only if it has 12 points, and nothing else that was examined, listed or not, is a close rival by its points, strings or linked records, as NOTES.md defines that.
- The one exception is the leader's own base, to within a word, at another width. A wider leader may ignore it if the leader explains over three fifths as many pointers. A narrower leader may if the wider reading explains no more than three fifths as many.
- A rival that's found to have enough pointers of its own always stops a decision. Finding such rivals is only tested.
- A table that's found to read better in the other byte order always stops a decision. Finding that out is only tested.
- A 64-bit answer, or a 32-bit one at a base under 0x01000000, is decided only if two pointers are side by side, each in a table or a list, or else `--width`, `--base` or crossing a multiple of 4 GiB (64 KiB for 32 bits) rules out the reading that's half as wide. That such an image does get decided, and the rest of the choice of width, are only tested.
- Without `--base`, no base that's 1 to 255 bytes short of a multiple of 4,096 is decided. The other checks for a base that's a few bytes off are only tested.
- `find` exits with 0, or saves a map, only for a decided answer.

**Maps and relocating**
- Without `--lone`, each pointer in a map is in a table or a list, is a repeated entry or was added by `--columns`, and one whose value is under 256 is in a list.
- A map has each pointer that's cited as `list`, and each repeated entry or pointer cited as `table` whose value is 256 or more. With `--lone`, it has every cited pointer and repeated entry. One exception is a word that shares bytes with another cited pointer or repeated entry, where a lone pointer counts only with `--lone`, and the other is the next rule. The count of those left out is only tested.
- No word in a map shares a byte with a found string, or its NUL, that a pointer cited as `table` or `list` points at, unless the word is itself cited as `list`. That holds with `--lone` and `--columns` too. A string ends where filler begins.
- The file that `--save` writes reads back as the map that was chosen. Any map's file, even an edited one, is refused or is read as just the pointers that it lists.
- Without `--checksum`, the file that `relocate` writes differs from the one that it read only in the map's pointers, and each of those reaches the same target at the new base. The move succeeds whenever the map describes the image and there's room at both bases. That there's room at the base that `find` decides on is checked on every run.
- Whenever an image can be moved without `--checksum`, the same map moves it back, and that restores every byte.

**Checksums**
- In a file that's written with `--checksum`, the checksum is an aligned word, and the words up to and including it add up to zero. Nothing but the checksum and the map's pointers differs from the file that was read. That each pointer still reaches its target is checked on every run. The "Checksum at" line is only tested.
- A move that would work without `--checksum` is refused only for the three reasons under "Keeping a checksum right". Which error is given is only tested.
- Whenever an image can be moved to another base with `--checksum`, the same map and offset move it back, and that restores every byte.

**Columns**
- Unless `--columns` is refused, its map has every pointer that would be saved without it. Each word that it adds is an address in a column. That it leaves the rest of the report alone, and that `--unaligned` reaches it, are only tested.
- A word that holds only the end of a found string, which starts before it, and then zeros, is never added, picked as a comment or counted as one of a column's addresses.
- Every address in a column is saved, unless it shares bytes with another one, a cited pointer, a repeated entry, or a string that a cited table or list points at.
- The addresses that are picked to be comments are just those that aren't saved. Writing the comments and the marks, and counting them, are only tested, though it's proved that they don't change how the map reads back.
- No word in a map that's saved with `--columns` has a value in the lowest or highest 1 MiB.

The compiler also checks that the only way it writes a file is to create a new one. That a map's pointers are in order and don't overlap is checked at run time, and so is the order of the targets.

## What's only tested
That the answer is the right one. It's an inference, and can be wrong. The tests plant tables with and without repeated entries, arrays of structures, lone pointers, lists and rings in every layout, at low, round, odd and high bases, with and without a second base, and tables at every offset. They compare the vote, its weighing and the searches for tables and columns with plain versions, and a moved image with a real linker's output, with and without `--columns`.

In one run of 300,000 images like those in src/planted.tests, one was decided despite a second base, and none at a base that wasn't planted. That one had no planted pointers to strings, so doubt an answer that rests on records and lists. A long `stet test --for` may draw such an image. Doubt a score that's barely 12, too: of 4,000 images whose tables pointed only at code, one was decided by luck, with 14.
