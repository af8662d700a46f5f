const head = "dumpbase map 1\nlayout le32\nsize 0x20\n"

test "a map reads back as it was written" (layout: Layout, steps: List<(u16, u32)>, base: u64) {
  var words: List<Word> = [Word { at: 0, target: 0 }]
  for (gap, target) in steps {
    words.push(Word { at: words[words.size - 1].at + layout.bytes + gap, target })
  }

  map = PointerMap { layout, image_size: 1 << 40, words }
  expect parse(write(map, base)) == map
}

test "comments, blank lines and CR LF are ignored" {
  expect parse("# mine\r\n{head}\r\n0x1c 31  # the last word\r\n#0x0 0x0")
    == PointerMap { layout: :le32, image_size: 32, words: [Word { at: 28, target: 31 }] }
}

fn mistake_in(text: Str) -> (Size, Problem)? {
  _ = parse(text) catch bad { return (bad.number, bad.problem) }
  none
}

test mistake_in {
  ""                              => (1, :not_a_map)
  "dumpbase map 2\n"              => (1, :not_a_map)
  "dumpbase map 1\nlayout le24\n" => (2, :bad_layout)
  "dumpbase map 1\nlayout le32\nsize 0xffffffffffffffff" => (3, :bad_size)
  head                            => (4, :bad_pointer)
  "{head}0 4\n8"                  => (5, :bad_pointer)
  "{head}29 0"                    => (4, :outside_image)
  "{head}0 32"                    => (4, :outside_image)
  "{head}0 8\n3 8"                => (5, :out_of_order)
  "{head}0 8\n4 8"                => none
}

test "a line with the wrong words is refused" {
  expect mistake_in("dumpbase map 1\nsize 32") == (2, :bad_layout)
  expect mistake_in("dumpbase map 1\nlayout le32\n0 4") == (3, :bad_size)
  expect mistake_in(head + each("x 4", "4 -1", "0 4 8")) == (4, :bad_pointer)
}

test "a map is written in the form that saved ones have" {
  map = PointerMap { layout: :be32, image_size: 0x170, words: [Word { at: 0x110, target: 0x10 }] }
  expect write(map, 0x800_0000) == """
    dumpbase map 1
    layout be32
    size 0x170
    # The image was found at 0x08000000.
    # Each line has a pointer's offset, and its target's.
    0x000110 0x000010

    """
}

test "added lines are marked, and unsaved addresses are comments that can be adopted" {
  all = [0, 4, 8, 12, 16, 20].map(at => Word { at, target: at + 1 })
  map = PointerMap { layout: :le32, image_size: 32, words: [all[1], all[4]] }
  unsaved = all.filter(word => not map.words.has(word))
  text = write(map, 0x800_0000, Remarks { from_columns: BitSet.of([16]), unsaved })
  expect text == """
    dumpbase map 1
    layout le32
    size 0x20
    # The image was found at 0x08000000.
    # Each line has a pointer's offset, and its target's.
    # 0x000000 0x000001
    0x000004 0x000005
    # 0x000008 0x000009
    # 0x00000c 0x00000d
    0x000010 0x000011 # column
    # 0x000014 0x000015

    """

  expect parse(text) == map
  expect parse(text.replace("# 0x", " 0x")).words == all
}
