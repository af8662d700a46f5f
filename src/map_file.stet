// A pointer map as text, which a person can read and trim:
//
//   dumpbase map 1
//   layout be32
//   size 0x170
//   0x000110 0x000010  # a pointer's offset, and its target's
//
// Blank lines, and whatever follows a #, are ignored.
import ./address
import ./layout { Layout }
import ./pointers { Word }
import ./relocation { PointerMap }

pub table Problem | message: Str {
  not_a_map       | "expected \"dumpbase map 1\""
  bad_layout      | "expected a layout, as in \"layout le32\""
  bad_size        | "expected the image's size, as in \"size 0x8000\""
  bad_pointer     | "expected a pointer's offset and its target's"
  outside_image   | "the pointer or its target is outside the image"
  out_of_order    | "the pointer isn't after the one above"
}

pub data BadLine { number: Size, problem: Problem }

pub fn write(map: PointerMap, base: u64) -> Text {
  var text = "dumpbase map 1\nlayout {map.layout.name}\nsize 0x{map.image_size.hex(1)}\n"
  text.add("# The image was found at {map.layout.address_text(base)}.\n")
  text.add("# Each line has a pointer's offset, and its target's.\n")
  for word in map.words { text.add("0x{word.at.hex(6)} 0x{word.target.hex(6)}\n") }
  text
}

pub fn parse(text: Str) -> PointerMap fails BadLine {
  var lines = Lines { rest: text }
  ["dumpbase", "map", "1"] = lines.next() else fail lines.bad(:not_a_map)

  ["layout", name] = lines.next() else fail lines.bad(:bad_layout)
  layout = Layout.from_name(name) else fail lines.bad(:bad_layout)

  ["size", digits] = lines.next() else fail lines.bad(:bad_size)
  image_size = parse_size(digits) else fail lines.bad(:bad_size)

  var words = List<Word>()
  loop {
    fields = lines.next()
    if fields.is_empty() and not words.is_empty() { break }

    [at_text, target_text] = fields else fail lines.bad(:bad_pointer)
    at = parse_size(at_text) else fail lines.bad(:bad_pointer)
    target = parse_size(target_text) else fail lines.bad(:bad_pointer)
    if at + layout.bytes > image_size or target >= image_size { fail lines.bad(:outside_image) }
    if words.last() is some(above) and at < above.at + layout.bytes {
      fail lines.bad(:out_of_order)
    }

    words.push(Word { at, target })
  }

  PointerMap { layout, image_size, words }
}

fn parse_size(text: Str) -> Size? { Size.of(try address.parse(text)) }

type Lines { rest: Str?, number: Size = 0 }

// The fields of the next line that has any, or none of them at the end of the text.
fn Lines.next(edit self) -> List<Text> {
  while @rest is some(text) {
    (line, after) = text.cut('\n')
    @rest = after
    @number += 1
    fields = line.cut('#').0.words().map(field => "{field}")
    if not fields.is_empty() { return fields }
  }

  []
}

fn Lines.bad(self, problem: Problem) -> BadLine { BadLine { number: @number, problem } }
