# Notes

## Open questions about the spec
None.

## Rules that must always hold
1. Every pointer that I'm shown, and every word in a saved map, reaches exactly its stated target: read with that width and byte order, the word is the base plus the target's offset.
2. Zeros and repeated filler never count as evidence, as pointers or as targets, even where a repeated entry or an address in a column is moved.
3. A close contest is reported as undecided, and I'm never handed pointers to relocate on a guess.
4. Relocating to another base and back gives me the original bytes, with the same map and any `--checksum` both ways.
5. Relocating changes only the listed pointers and the word that `--checksum` names, and each pointer still reaches the same target.
6. My dump is never overwritten, and nor is any other file.
7. Without `--lone`, a value under 256 is never saved in a map unless it's a list's link.
8. `--columns` only adds: it changes no verdict, score or citation, and a map saved with it has every pointer that I'd get without it.
9. Each word that `--columns` adds is an address in a column, and every address is either saved or shown as a comment.
10. In an image that's written with `--checksum`, the words up to and including the checksum add up to zero.
11. The checksum is the only thing that `--checksum` changes.
12. Apart from a list's links, no saved word shares a byte with a string that a cited table or list points at.

## Other rules
- An image is one unbroken range of addresses, and has to fit in the address space. So 16 bits are tried only up to 64 KiB.
- Filler is a pattern of up to 256 bytes that's repeated three times or more, over at least 8 bytes. A word of one repeated byte isn't a pointer either, though at 16 bits that only rules out 0 and 0xffff.
- A string is printable ASCII: 4 bytes and a NUL, or 12 without. UTF-16, and strings with nothing between them, aren't found. One whose first 4 bytes are all in a word that points into the image draws no votes.
- Records are six or more in a row, of up to 256 bytes each, with a field that stays the same in part. One is taken to start at that field, or at the small numbers just before it.
- A table is evenly spaced pointers, at most 16 words apart, to four or more targets. A list has four or more nodes, with both links in a node's first 8 words.
- A list whose nodes aren't strings or records casts no votes, so finding its base from it alone takes `--base`.
- A rival's own pointers are those that the leader doesn't cite, and that are in tables or lists or earn 4 points from strings. A leader with four strings also keeps any other word that it takes to point into the image, unless the rival finds a string there. A leader without them gives up all its words to a rival that reaches more targets in the other byte order.
- A value votes once, however often it's stored.
- If the same pointers read well at two widths, the wider wins if it explains nine tenths of them, and the narrower if that's three fifths or less. In between, it's undecided, as it is if the wider only adds zeros to aligned words and isn't aligned itself. Nor does the narrower win if over three fifths of its pointers have the same upper half, whatever the wider scores, unless that half is zero and four strings show that it isn't aligned. So 64-bit code at a low base, which holds many 32-bit addresses, may need `--width`.
- A 64-bit leader is decided only if two of the pointers that it cites as `table` or `list` are side by side, 8 bytes apart. If that's all it lacks, the report says that it and its 32-bit reading differ only in width. `--width 64` lifts this, and so does a `--base` that's too high for 32 bits, or an image that crosses a multiple of 4 GiB.
- The same goes for a 32-bit leader whose base is under 0x01000000, with two pointers 4 bytes apart, and its 16-bit reading. `--width 32` lifts this, and so does a `--base` that's too high for 16 bits, or an image that crosses a multiple of 64 KiB.
- A reading that lost on width isn't listed. It can still make a close contest. If the leader is the same pointers at another width, and a wider leader explains over three fifths of them by itself, that takes pointers of its own.
- A base that isn't a multiple of 256 is undecided if fewer than four strings bear it out, or if it's up to two words short of one, as happens when strings start with their length. So is a base that's 1 to 255 bytes short of a multiple of 4,096, as when structures hold their names. So is any base that rests on its lists: its strings earn under 4 points, and it has fewer votes beyond chance than half of its nodes. And so is one whose points all come from tables. `--base` lifts all of these.
- In a large image the vote covers only aligned bases, and always the multiples of 4,096, if need be by a sample of the values. Others are found only where neighboring strings are all pointed at. Whenever this applied, the report's second line says so, decided or not.
- A 64-bit base that isn't a multiple of 4,096 isn't proposed if the image would cross a multiple of 4 GiB.
- Words are read at multiples of their width from the file's start, and also where the leading base would align them. If the leader has fewer than four strings, they're also read wherever its pointers could be parts of others, and at every offset if it has 16 bits, or 12 to 23 points. A dump that starts at an odd address may need `--unaligned`.
- If the leader has 12 points, its table is also read one byte off in the other byte order, so that each word keeps its low byte. If that reaches more different strings at some base, where it scores 4 points or more, the report is a close contest between those two readings, the higher score first, whatever else is in doubt. Both are ranked. A tie in strings is no contest. `--order` lifts this, and with `--base` only that base is tried.
- For that rule, the leader's table is its pointers to strings that are cited as `table`, if there are four, and the 8 entries on each side of those, at the spacing that's usual among them. Entries that it cites for a record or a node count for neither reading.
- The well-supported pointers are those in a table or a mutually linked list. A lone word that hits a target may be luck, so it's cited, but moved only with `--lone`, or with `--columns` if it's in a column.
- A word whose value is under 256 goes in a map only if it's cited as `list`, or with `--lone`. Otherwise it counts as left out, though it's cited and scored like any other.
- A word that's passed over as filler is a table's repeated entry if it reaches a string or a record that was found, and an unbroken row of such words, side by side, joins it to a pointer that's cited as `table`, before or after it. It needn't be all filler, but one of its bytes has to be filler that isn't zero. So zero never qualifies, and nor do all ones. Repeated entries go in a map, under the rules for small values, strings and shared bytes, and count as saved or left out. They aren't cited, and change no score or verdict. Other filler stays out, even with `--lone`, unless `--columns` adds it.
- Under rule 12, a string runs up to the first byte that's filler or isn't printable, and includes that byte if it's a NUL. A word that shares a byte with it counts as left out, even with `--lone` or `--columns`, and is cited and scored like any other.
- Pointers that share bytes are left out of a map, even if one of them would be left out anyway for its small value or under rule 12.
- An address is hexadecimal after 0x, or else decimal with no leading 0.

### With `--columns`
- It needs `--save`. It reads the words whose offset, or base plus offset, is a multiple of the decided width, or every word with `--unaligned`. Such a word is an *address* if its value lies inside the image, unless it's passed over as text, is one repeated byte, or holds only the end of a found string that starts before it, and then one or more zeros.
- A *column* is evenly spaced words, a whole number of words apart from 1 to 16, each an address or zero. It needs four different values among its addresses that aren't passed over as filler.
- Each address in a column is added to the map, unless it shares bytes with another word that's cited (even as `lone`), is a repeated entry or is an address in a column, or rule 12 keeps it out. Added addresses alone are enough for a map.
- An added line ends with ` # column`. One that the map would have had anyway, as with `--lone`, isn't marked or counted as added.
- Each address that isn't saved is a comment, in order among the saved lines. A cited pointer or a repeated entry that isn't an address gets no comment. `relocate` refuses an adopted line that shares bytes with another.
- "Left out" counts the cited pointers, repeated entries and addresses in columns that aren't saved, each once. The next line counts the marked lines and the commented ones, even if there are none. Like "left out", its numbers have no commas.
- If the answer is decided, and any of the image is in the lowest or highest 1 MiB of that width's addresses, the report is printed, nothing is saved and the exit code is 2. That error comes before the one for having nothing to save.

### With `--checksum`
- The offset is written as an address is. Words have the map's width and byte order, and lie at multiples of that width from the file's start, whatever the base. Their sum wraps at that width.
- The checksum's line follows the "Moved" line, even if the word stays the same. "Was" is the word in the file that was read.
- Errors about the map and the new base come first. Then it's refused if the checksum isn't an aligned word inside the image, then if setting it would change a pointer, and then if it was wrong before a move to another base. Each exits with 2 and writes nothing.
- The checksum may share bytes with a pointer, so long as setting it leaves those bytes as the move wrote them.

### Settled by the owner
- The way back needn't work from the moved image alone. Relocating takes a map that `find --save` wrote, and the round trip holds when the same map is used both ways.
- A contest is close if a rival has more than half of the leader's points. Or it has 4 points, and more than two thirds as many strings, or strings and linked records together. Or, whatever it scores, its own pointers reach more than two thirds as many targets, with a string counted twice.
- An answer may be decided though a rival could have been missed. A base that's never nominated isn't in the contest, however many pointers it has: one that isn't aligned, in a large image, or one with only a scattered list. Lone pointers can also be lost among small numbers, as at base 0.
- 256 bytes is enough for filler's pattern. A longer one counts as data.
- A string can't start with zeros or filler, but a record or a list's node can. It counts because of its steady field or its link, which can't be those.
- A word that's partly text and partly nonzero filler counts as filler, so it can be an address for `--columns`. A string's end, followed by zeros that are filler, is text.
- `--checksum` doesn't move an image whose checksum is already wrong, since no move back could restore it. With the image's present base as `--to`, it just corrects the checksum.
- The checksum may not overwrite a pointer that's in the map. If the word isn't really a pointer, its line can be deleted.
- These limits are accepted: a base that isn't just short of a multiple of 4,096 can still be some bytes off, either way; `--base` takes my word for the base; other constants can pass for upper halves; and UTF-16 or very short text can still be moved.
