# dumpbase

Suppose that you have a raw memory dump from an old device, and no note of where it sat in memory. dumpbase works out the address of its first byte, which is called the base. It also works out whether the device's pointers have 16, 32 or 64 bits, and their byte order. It can then write a copy whose pointers are moved to another base. It never overwrites a file.

It looks for places that a program would point at, such as the starts of strings and of repeated records, and scores each base by how many of the dump's words would land exactly on them. Pointers count for more if they're in a table, where they're evenly spaced, or in a list whose nodes link to each other both ways. Zeros and filler, which is a short pattern repeated over and over, count for nothing. If no base clearly wins, it says that the answer is undecided.

## Finding a base and moving an image
Build the program, and make a small image that has some strings and a table of pointers to them:

    stet build -o dumpbase
    python3 -c "
    image, table = bytes(16), b''
    for text in b'boot failed,ready,low battery,sensor is missing,halt,door open,no card'.split(b','):
        table += (0x08000000 + len(image)).to_bytes(4, 'big')
        image += text + bytes(1)
    open('dump.bin', 'wb').write(image.ljust(128, bytes(1)) + table)"

`find` reports the base, and with `--save` it writes a map, which lists the pointers to move. `relocate` uses the map to move the image, and to move it back:

    $ ./dumpbase find dump.bin --cite 2 --save dump.map
    Decided: 32-bit big-endian at 0x08000000.

    rank  layout             base        score  strings  records  in tables  in lists
    1     32-bit big-endian  0x08000000  12     7        0        7          0

    Pointers under interpretation 1 (2 of 7):
    offset    value       target    support  found there
    0x000080  0x08000010  0x000010  table    string "boot failed"
    0x000084  0x0800001c  0x00001c  table    string "ready"

    Saved a map of 7 pointers, and left out 0 with too little support.
    $ ./dumpbase relocate dump.bin --map dump.map --to 0x20000000 -o moved.bin
    Moved 7 pointers from base 0x08000000 to 0x20000000.
    $ ./dumpbase relocate moved.bin --map dump.map --to 0x08000000 -o back.bin
    Moved 7 pointers from base 0x20000000 to 0x08000000.
    $ cmp dump.bin back.bin

The first table ranks the possible answers. It counts the strings and records that each one points at, and its pointers in tables and lists. To win, an answer needs at least 12 points, and twice as many as any rival. The second table shows the leader's pointers, with the offsets in the file of each pointer and of its target.

**Keep the map, because the way back needs the same one.** It's a text file that serves at any base, and you can delete the lines that you doubt.

If the answer is undecided, add what you know with `--width`, `--order` or `--base`. Try `--unaligned` for a machine that doesn't align its pointers, such as a 6502 or a 68000, or for a dump that starts at an odd address. A close contest between the byte orders often means a table at an odd offset, which takes both `--order` and `--unaligned`. The exit code is 0 for a decided answer or a finished move, 1 for an undecided answer, and 2 for an error.

A program of 1 to 5 MB takes about a second on four cores, and one of 110 MB takes about 12 seconds. A large image needs some 12 times its size in memory, or 40 times with `--unaligned` or if it's nearly all pointers.

## Moving more, and keeping a checksum right
A map normally has only the pointers in tables and lists. `find --help` lists all the options, and [NOTES.md](NOTES.md) has their exact rules.
- **`find --lone`** also saves the pointers that are in no table or list, though such a word may hit its target by luck.
- **`find --columns`** also saves evenly spaced words that hold addresses inside the image, whatever they point at, such as a table of interrupt handlers. It marks the lines that it adds with `# column`. It writes every other address as a comment, which you can adopt by deleting its `#`.
- **`relocate --checksum 0x1c`** sets the word at that offset so that the words from the start of the file, up to and including it, add up to zero, as many boot ROMs require. Use it for the way back too. It's refused if that word isn't an aligned one inside the image, if setting it would change a pointer in the map, or if the checksum is already wrong. To correct a wrong one, first make a copy with the image's present base as `--to`. CRCs and other kinds of checksum aren't handled.

## Limits
You're likeliest to meet the ones at the top.
- **A moved image is for study, and won't usually run.** Addresses that instructions build aren't found, and pointers to code or into the middle of an object are moved only with `--columns`.
- **Pointers to strings of under four letters stay behind,** and aren't counted as left out. The same goes for pointers to UTF-16 text. Only `--columns` can move them.
- **The bytes can't always settle the width.** A 64-bit image, or a 32-bit one at a base under 0x01000000, usually needs `--width` unless a table or a list has two pointers side by side. A 64-bit program at a low base may hold so many 32-bit values that it's undecided, or is decided as 32-bit.
- **`--columns` is refused if any of the image is in the lowest or highest 1 MiB of addresses,** as every 16-bit image is, because ordinary numbers look like addresses there. A saved map can still move an image to such a base, and back.
- **Numbers can pass for pointers, so look over the map,** above all at a low base and on the lines marked `# column`. A column can cross any stretch of zeros, and padding that spells an address is moved if it touches a table. As a precaution, a value under 256 is moved only if it's a list's link or you give `--lone`, so real pointers to the first 256 addresses are left out too.
- **A large image may be decided though a better base was never tried.** From as little as 1 MB, only aligned bases may be tried, and the report's second line then says so, whatever the answer. A base that has only a scattered list, or lone pointers among small numbers, can be missed at any size. If you suspect another base, give it with `--base` and compare the scores.
- **A base can be some bytes off, either way.** It's too low if pointers lead to something before each string, such as a structure's first fields, and too high if a printable byte lies just before each string. That's only caught where the base comes out up to two words short of a multiple of 256, or up to 255 bytes short of a multiple of 4,096. An image that really starts there needs `--base`.
- **`--base` takes your word for the base.** When the report says "--base confirms it", nothing more will be checked, so give only a base that you know.
- **Data that's copied to RAM can outvote the flash that holds it,** and give a base that the image never had.
- **Identical structures in a row stay behind,** and aren't counted as left out, because they look like filler. `--columns` moves their pointers if they're in a column, and otherwise shows them as comments.
- **A table that isn't aligned can be decided in the wrong byte order.** That happens if the misreading reaches as many strings, as when the image starts with the table's first string and zeros follow the table, when all the addresses are under 256, or when entries repeat. Give `--order` if you know it.
- **Something else can be decided as 16-bit pointers at 0,** such as a table of 16-bit offsets, or a small 68000 ROM at 0 whose table isn't aligned.
- **A constant beside each pointer can pass for its upper half.** That happens with bare pairs of a pointer and a constant, and with 16-bit structures whose constant is 256 or more. The move then overwrites the constants, so give `--width` if you know it.
- **Text can be mistaken for pointers, and moved.** UTF-16 text isn't recognized, and a string of under 8 letters is safe only if a table or a list points at it. With `--columns`, a word that holds the end of one string and the start of the next can pass for an address.
- **Correcting a checksum takes your word for its offset.** If the offset is wrong, some other word is overwritten in the copy.
- **A map that's cut short between lines is accepted,** just as one that you trimmed is. Only the count of moved pointers shows it.

## What's proved
Stet's prover has checked these for every input, on any run that doesn't crash.

**The evidence**
- Every pointer that's picked for the report or for a map reaches exactly its target, which is inside the image. One that's said to be in a table or a list is in one.
- No word that's only zeros and filler is shown as a pointer, given a vote, or checked for tables and lists. No target is only zeros and filler, except that of an address that `--columns` adds.
- All filler is found, and so is every run of four or more printable ASCII characters that aren't filler and that end in a zero byte.

**The verdict**
- An answer is decided only if it has 12 points, and twice as many as every other that was examined, apart from the same pointers read at another width. Every base that's proposed is examined.
- Nothing is decided if a check finds that the byte order or the width is in doubt, or that a rival has too many pointers of its own.
- A 64-bit answer, or a 32-bit one at a base under 0x01000000, needs two pointers side by side, unless your options or the image's size rule out half the width. Without `--base`, no base that's 1 to 255 bytes short of a multiple of 4,096 is decided.
- `find` exits with 0, or saves a map, only for a decided answer.

**Maps**
- Unless you give `--lone` or `--columns`, a map has only pointers in tables and lists, along with a table's repeated entries, and has a value under 256 only if it's a list's link.
- It has all of those that were found, except for words that share bytes with each other or with a string as in the next line.
- Whatever the options, no saved word shares a byte with a string that one of the report's tables or lists points at, unless the word is itself a list's link.
- Unless it's refused, `--columns` only adds to a map. It adds just the addresses in columns, apart from those that share bytes with each other, with a pointer that was found or with such a string. It picks every other address for a comment.
- A saved map reads back as it was written. An edited one is either refused or read as just the pointers that it lists.

**Moving**
- A move changes only the map's pointers, and any checksum that you name, which then adds up. Without a checksum, each pointer reaches the same target at the new base. With one, that's checked on every run.
- A move succeeds whenever the map fits the image and the image fits at both bases, unless a checksum is refused for one of the three reasons above.
- After a move to another base, moving back with the same map and checksum offset restores every byte.

The compiler also checks that the only way that the program writes a file is to create a new one.

## What's only tested
- **That the answer is right is only tested.** It's an inference, and nothing proves that a word is really a pointer.
- Finding records, tables, lists and strings with no zero byte is only tested, and so is telling text from other bytes. A pointer that's taken for text isn't shown or moved.
- Proposing bases, scoring them, and noticing a doubt about the width, the byte order or a rival are only tested.
- Passing on the command line's options, wording the report and the errors, writing a map's comments and counting what's left out are only tested.

The tests plant tables, structures, lone pointers and lists in generated images of every width and byte order, and check the answers. They also compare the searches with slow, plain versions, and a moved image with a real linker's output.

In one run of 300,000 generated images, none was decided at a base that wasn't planted, but one was decided although it had a second base, and a long `stet test --for` may draw another like it. That one had no pointers to strings, so doubt an answer that rests only on records and lists. Doubt a score that's barely 12, too: of 4,000 images whose tables pointed only at code, one was decided by luck, with 14.
