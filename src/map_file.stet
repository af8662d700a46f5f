// A pointer map as text, which a person can read and trim:
//
//   dumpbase map 1
//   layout be32
//   size 0x170
//   0x000110 0x000010  # a pointer's offset, and its target's
//
// Blank lines, and whatever follows a #, are ignored.
part proofs/map_file

import bitset { BitSet }
import ./address { hex, number }
import ./layout { Layout }
import ./pointers { Word }
import ./relocation { PointerMap }

pub table Problem | message: Str {
  not_a_map       | "expected \"dumpbase map 1\""
  bad_layout      | "expected a layout, as in \"layout le32\""
  bad_size        | "expected the image's size, as in \"size 0x8000\""
  bad_pointer     | "expected a pointer's offset and its target's"
  outside_image   | "the pointer or its target is outside the image"
  out_of_order    | "the pointer isn't after the one above"
}

pub data BadLine { number: Size, problem: Problem }

// What a map's comments tell the person who reviews it.
pub data Remarks {
  from_columns: BitSet = BitSet(),  // the offsets of the pointers that --columns added
  unsaved: List<Word> = [],         // the addresses that aren't in the map, in order
}

// The fields of each line that has any.
spec fn rows(text: [u8]) -> List<List<List<u8>>> {
  decreases text.size

  (line, after) = text.cut('\n')
  row(line) + if after is some(rest) { rows(rest) } else { [] }
}

spec fn row(line: [u8]) -> List<List<List<u8>>> {
  fields = line.cut('#').0.word_list()
  if fields.size == 0 { [] } else { [fields] }
}

// Whether a text has this map's heading and its pointers, and nothing else but comments.
pub spec fn spells(text: [u8], map: PointerMap) -> Bool {
  opaque
  lists(rows(text), map.layout, map.image_size, map.words) and rows(text).size == 3 + map.words.size
}

// Whether these rows begin with a heading and then `words`.
spec fn lists(all: List<List<List<u8>>>, layout: Layout, image_size: Int, words: [Word]) -> Bool {
  all.size >= 3 + words.size
    and all[0] == ["dumpbase".bytes, "map".bytes, "1".bytes]
    and all[1] == ["layout".bytes, layout.name.bytes]
    and (all[2].size == 2 and all[2][0] == "size" and number(all[2][1]) == some(image_size))
    and every i, word in words { is_row_of(all[3 + i], word) }
}

spec fn is_row_of(fields: List<List<u8>>, word: Word) -> Bool {
  fields.size == 2 and number(fields[0]) == some(word.at) and number(fields[1]) == some(word.target)
}

// Nothing calls this. It's here for its claim: every map that's written is read back the same.
pub fn reads_back(map: PointerMap, base: u64, remarks: Remarks) -> Bool {
  claim result

  again = parse(write(map, base, remarks)) catch _ { return false }
  again == map
}

pub fn write(map: PointerMap, base: u64, remarks: Remarks = Remarks {}) -> Text {
  claim spells(result, map)

  var text = "dumpbase map 1\n"
  proof rows_of_first_line()
  add_row(edit text, "layout", map.layout.name)
  add_row(edit text, "size", hex(u64(map.image_size), 1))
  add_comment(edit text, "The image was found at {hex(base, 2 * map.layout.bytes)}.")
  add_comment(edit text, "Each line has a pointer's offset, and its target's.")
  var unsaved = remarks.unsaved[..]
  for i, word in map.words {
    invariant text.bytes.last() == '\n' and rows(text).size == 3 + i
    invariant lists(rows(text), map.layout, map.image_size, map.words[..i])

    earlier = unsaved.find_where(other => other.at > word.at) else unsaved.size
    add_unsaved(edit text, unsaved[..earlier])
    unsaved = unsaved[earlier..]

    is_marked = remarks.from_columns.has(word.at)
    add_row(edit text, hex(u64(word.at), 6), hex(u64(word.target), 6), is_marked)
  }

  add_unsaved(edit text, unsaved)
  text
}

fn add_row(edit text: Text, first: Str, second: Str, is_marked: Bool = false) {
  proved require text.bytes.last() == '\n', is_field(first), is_field(second)
  claim text.bytes.last() == '\n' and rows(text) == rows(old text) + [[first.bytes, second.bytes]]

  if is_marked {
    proof rows_with_line(text, first.bytes + [' '] + second.bytes + " # column".bytes)
    text.add("{first} {second} # column\n")
  } else {
    proof rows_with_line(text, first.bytes + [' '] + second.bytes)
    text.add("{first} {second}\n")
  }
}

// Each of these becomes a pointer's line if its # is deleted.
fn add_unsaved(edit text: Text, words: [Word]) {
  proved require text.bytes.last() == '\n'
  claim text.bytes.last() == '\n' and rows(text) == rows(old text)

  for word in words {
    add_comment(edit text, "{hex(u64(word.at), 6)} {hex(u64(word.target), 6)}")
  }
}

fn add_comment(edit text: Text, comment: Str) {
  proved require text.bytes.last() == '\n', not comment.bytes.has('\n')
  claim text.bytes.last() == '\n' and rows(text) == rows(old text)

  proof rows_with_line(text, "# ".bytes + comment.bytes)
  text.add("# {comment}\n")
}

pub fn parse(text: Str) -> PointerMap fails BadLine {
  claim if succeeds { spells(text, result) }
  claim every map: PointerMap {
    if spells(text, map) { succeeds and result == map }
  }

  var lines = Lines { rest: text }
  ["dumpbase", "map", "1"] = lines.next() else fail lines.bad(:not_a_map)

  ["layout", name] = lines.next() else fail lines.bad(:bad_layout)
  layout = Layout.from_name(name) else fail lines.bad(:bad_layout)

  ["size", digits] = lines.next() else fail lines.bad(:bad_size)
  image_size = parse_size(digits) else fail lines.bad(:bad_size)

  var words = List<Word>()
  loop {
    invariant lists(rows(text), layout, image_size, words)
    invariant lines.remaining() == rows(text)[3 + words.size..]

    fields = lines.next()
    if fields.is_empty() and not words.is_empty() { break }

    [at_text, target_text] = fields else fail lines.bad(:bad_pointer)
    at = parse_size(at_text) else fail lines.bad(:bad_pointer)
    target = parse_size(target_text) else fail lines.bad(:bad_pointer)
    if at + layout.bytes > image_size or target >= image_size { fail lines.bad(:outside_image) }
    if words.last() is some(above) and at < above.at + layout.bytes {
      fail lines.bad(:out_of_order)
    }

    words.push(Word { at, target })
  }

  PointerMap { layout, image_size, words }
}

fn parse_size(text: Str) -> Size? {
  claim if result is some(size) { number(text) == some(size) }
  claim every size: Size {
    if number(text) == some(size) { result == size }
  }

  Size.of(try address.parse(text))
}

type Lines { rest: Str?, number: Size = 0 }

spec fn Lines.remaining(self) -> List<List<List<u8>>> {
  if @rest is some(text) { rows(text) } else { [] }
}

// The fields of the next line that has any, or none of them at the end of the text.
fn Lines.next(edit self) -> List<Text> {
  spec before = (old self).remaining()
  claim result.is_empty() == (before.size == 0)
  claim if before.size > 0 {
    @remaining() == before[1..]
      and result.size == before[0].size
      and every i, field in result { field == before[0][i] }
  }

  while @rest is some(text) {
    invariant @remaining() == before

    (line, after) = text.cut('\n')
    @rest = after
    @number += 1
    fields = line.cut('#').0.words().map(field => "{field}")
    if not fields.is_empty() { return fields }
  }

  []
}

fn Lines.bad(self, problem: Problem) -> BadLine { BadLine { number: @number, problem } }
