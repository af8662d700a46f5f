# Notes

## Open questions about the spec
None.

## Rules that must always hold
1. Every pointer that I'm shown, and every word in a saved map, reaches exactly its stated target: read with that width and byte order, the word is the base plus the target's offset.
2. Zeros and repeated filler never count as evidence, as pointers or as targets, even where a repeated entry or an address in a column is moved.
3. A close contest is reported as undecided, and I'm never handed pointers to relocate on a guess.
4. Relocating to another base and back gives me the original bytes, with the same map and any `--checksum` both ways.
5. Relocating changes only the listed pointers, and each still reaches the same target. `--checksum` changes the word that it names, and nothing more.
6. My dump is never overwritten, and nor is any other file.
7. Without `--lone`, a value under 256 is never saved in a map unless it's a list's link.
8. `--columns` only adds: it changes no verdict, score or citation, and a map saved with it has every pointer that I'd get without it.
9. Each word that `--columns` adds is an address in a column, and every address is either saved or shown as a comment.
10. In an image that's written with `--checksum`, the words up to and including the checksum add up to zero.
11. A string that a cited table or list points at is *protected*: apart from a list's links, no saved word shares a byte with it.

## Other rules

### What's found in an image
- An image is one unbroken range of addresses, and has to fit in the address space. So 16 bits are tried only up to 64 KiB.
- *Filler* is a pattern of up to 256 bytes that's repeated three times or more, over at least 8 bytes. A word of one repeated byte isn't a pointer either, though at 16 bits that only rules out 0 and 0xffff.
- A *string* is printable ASCII: 4 bytes and a NUL, or 12 without. Filler is no part of one, so it starts after any filler, and runs up to the first byte that's filler or isn't printable. It includes that byte if it's a NUL. Strings with nothing between them aren't told apart.
- *Records* are six or more in a row, of up to 256 bytes each, with a field that stays the same in part. One is taken to start at that field, or at the small numbers just before it.
- A *table* is evenly spaced pointers, at most 16 words apart, to four or more targets. A *list* has four or more nodes, with both links in a node's first 8 words.
- A record or a node may start with zeros or filler, but its steady field or its link can't be those.
- Words are read at multiples of their width from the file's start, and also where the leading base would align them. If the leader has fewer than four strings, they're also read wherever its pointers could be parts of others, and at every offset if it has 16 bits, or 12 to 23 points.

### The vote
- A value votes once, however often it's stored. A string whose first 4 bytes are all in a word that points into the image draws no votes.
- Records that point at each other nominate their base. A list whose nodes aren't strings or records casts no votes, so finding its base from it alone takes `--base`.
- A base earns a point or so for each vote that sets it apart from every base within 256 bytes, and more for tables and lists.
- In a large image the vote always covers the multiples of 4,096, if need be by a sample of the values. A base that it doesn't cover is found only where neighboring strings are all pointed at.
- A 64-bit base that isn't a multiple of 4,096 isn't proposed if the image would cross a multiple of 4 GiB.

### Reasons to be undecided
- **Byte order.** If the leader has 12 points, its table is also read one byte off in the other byte order, so that each word keeps its low byte. If that reaches more different strings at some base, where it scores 4 points or more, the report is a close contest between those two readings, the higher score first, whatever else is in doubt. Both are ranked. A tie in strings is no contest. `--order` lifts this, and with `--base` only that base is tried.
  - The leader's table is its pointers to strings that are cited as `table`, if there are four, and the 8 entries on each side of those, at the spacing that's usual among them. Entries that it cites for a record or a node count for neither reading.
- **Width.** If the same pointers read well at two widths, the wider wins if it explains nine tenths of them, and the narrower if that's three fifths or less. In between, it's undecided, as it is if the wider only adds zeros to aligned words and isn't aligned itself. Nor does the narrower win if over three fifths of its pointers have the same upper half, whatever the wider scores, unless that half is zero and four strings show that it isn't aligned.
  - A 64-bit leader, or a 32-bit one whose base is under 0x01000000, is decided only if two pointers that it cites as `table` or `list` are side by side. If that's all it lacks, the report says that it and the reading that's half as wide differ only in width. `--width` lifts this, and so does a `--base` that's too high for half the width, or an image that crosses a multiple of 4 GiB (64 KiB for a 32-bit leader).
  - A reading that lost on width isn't listed, but can still make a close contest. If the leader is the same pointers at another width, and a wider leader explains over three fifths of them by itself, that takes pointers of its own.
- **A close rival.** A rival is close if it has more than half of the leader's points. Or it has 4 points, and more than two thirds as many strings, or strings and linked records together. Or, whatever it scores, its own pointers reach more than two thirds as many targets, with a string counted twice.
  - A rival's own pointers are those that the leader doesn't cite, and that are in tables or lists or earn 4 points from strings. A leader with four strings also keeps any other word that it takes to point into the image, unless the rival finds a string there. A leader without them gives up all its words to a rival that reaches more targets in the other byte order.
- **A base that may be a few bytes off.** That's one that isn't a multiple of 256, if fewer than four strings bear it out or it's up to two words short of one. So is a base that's 1 to 255 bytes short of a multiple of 4,096. So is any base that rests on its lists: its strings earn under 4 points, and it has fewer votes beyond chance than half of its nodes. And so is one whose points all come from tables. `--base` lifts all of these.

### Maps
- A word that's passed over as filler is a table's *repeated entry* if it reaches a string or a record that was found, and an unbroken row of such words, side by side, joins it to a pointer that's cited as `table`, before or after it. It needn't be all filler, but one of its bytes has to be filler that isn't zero. So zero never qualifies, and nor do all ones. Repeated entries go in a map as the table's pointers do, but aren't cited or scored. Other filler stays out, even with `--lone`, unless `--columns` adds it.
- Pointers that share bytes are left out of a map, even if one of them would be left out anyway under rule 7 or 11. A lone pointer keeps another out only with `--lone`.
- "Left out" counts the cited pointers and repeated entries that aren't saved, whatever the reason, and with `--columns` the addresses in columns too, each once.
- An address or an offset on the command line is hexadecimal after 0x, or else decimal with no leading 0.

### With `--columns`
- It needs `--save`. It reads the words whose offset, or base plus offset, is a multiple of the decided width, or every word with `--unaligned`. Such a word is an *address* if its value lies inside the image, unless it's passed over as text, is one repeated byte, or holds only the end of a found string that starts before it, and then one or more zeros. A word that's partly text and partly nonzero filler counts as filler, so it can be an address.
- A *column* is evenly spaced words, a whole number of words apart from 1 to 16, each an address or zero. It needs four different values among its addresses that aren't passed over as filler.
- Each address in a column is added to the map, unless it shares bytes with another word that's cited (even as `lone`), is a repeated entry or is an address in a column, or rule 11 keeps it out. Added addresses alone are enough for a map.
- A line that the map would have had anyway, as with `--lone`, isn't marked `# column` or counted as added.
- The comments are in order among the saved lines. A cited pointer or a repeated entry that isn't an address gets none. `relocate` refuses an adopted line that shares bytes with another.
- The line after "left out" counts the marked lines and the commented ones, even if there are none. Like "left out", its numbers have no commas.
- It's refused near an end of the address space only if the answer is decided. The report is then printed, nothing is saved and the exit code is 2. That error comes before the one for having nothing to save.

### With `--checksum`
- Words have the map's width and byte order, and lie at multiples of that width from the file's start, whatever the base. Their sum wraps at that width.
- The checksum's line follows the "Moved" line, even if the word stays the same. "Was" is the word in the file that was read.
- Errors about the map and the new base come first. Then it's refused if the checksum isn't an aligned word inside the image, then if setting it would change a pointer, and then if it was wrong before a move to another base. Each exits with 2 and writes nothing.
- The checksum may share bytes with a pointer, so long as setting it leaves those bytes as the move wrote them.
