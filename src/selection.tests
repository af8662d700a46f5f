import ./layout { Layout }
import ./samples { Sample, odd_base }
import ./search { Search }

fn selected(sample: Sample, with_lone: Bool, search: Search = Search {}) -> List<Size> {
  survey = Survey(sample.image)
  select(survey, ranking.rank(survey, search), with_lone).map.words.map(word => word.at)
}

test "the pointers in tables and lists are chosen, and lone ones on request" {
  layout = each(Layout.all)
  var sample = Sample(layout, odd_base(layout))
  strings = sample.add_strings(40)
  sample.add_table(strings)
  sample.link(sample.add_records(10))
  supported = sample.pointers.sorted()

  sample.add_noise(200)  // Any closer, and the pointer could be in step with the records' links.
  sample.add_table(strings[..1])
  expect selected(sample, false) == supported
  expect selected(sample, true) == sample.pointers.sorted()
}

test "nothing is chosen from a close contest" {
  var sample = Sample(:le32, 0x0800_0000)
  strings = sample.add_strings(40)
  sample.add_table(strings)
  sample.base = 0x0900_0000
  sample.add_table(strings[..38])
  expect selected(sample, each(false, true)) fails :undecided
}

test "lone pointers can decide the base, and still not be chosen" {
  var sample = Sample(:be32, 0x0800_0000)
  for target in sample.add_strings(40) {
    sample.add_pointer(target)
    sample.add_noise(100)
  }

  expect selected(sample, false) fails :none_supported
  expect selected(sample, true) == sample.pointers
}

test "words that share bytes are left out" {
  cited = [0, 4, 7, 11, 15].map(at => Pointer { at, target: 0, kind: :string, support: :table })
  expect List.filled_by(5, i => overlaps_another(cited, i, 4)) == [false, true, true, false, false]
}

test "a value under 256 is chosen only as a link, or on request" {
  (base, value) = (each(0, 200), each(255, 256))
  (support, with_lone) = (each(pointers.Support.table, :list), each(false, true))
  pointer = Pointer { at: 0, target: value - base, kind: :record, support }
  chosen = choose([pointer], BitSet(), with_lone, Interpretation { layout: :le32, base: u64(base) })
  expect chosen.is_empty() == ((value, support, with_lone) == (255, :table, false))
}

test "a table's small value may be the real pointer, so a word that shares its bytes stays too" {
  small = Pointer { at: 0, target: 16, kind: :string, support: :table }
  large = Pointer { ..small, at: 3, target: 0x1000 }
  expect choose([small, large], BitSet(), false, Interpretation { layout: :le32, base: 0 }) == []
}

test "a word with any byte of a string that's pointed at is left out, unless it's a link" {
  (support, with_lone, byte) = (each(pointers.Support.all), each(false, true), each(7..=12))
  pointer = Pointer { at: 8, target: 0, kind: :string, support }
  reading = Interpretation { layout: :le32, base: 0x1000 }
  chosen = choose([pointer], BitSet.of([byte]), with_lone, reading)
  is_wanted = with_lone or support is not :lone
  expect chosen.size == Int(is_wanted and (support is :list or byte is 7 | 12))
}

test "a column's address is only a comment if it has the NUL of a string that a table points at" {
  // Each of these strings is followed by the last three bytes of an address.
  var sample = Sample(:be32, 0x0012_3400), tails = List<Size>()
  var strings = sample.add_strings(20)
  for target in 1..=5 {
    tails.push(sample.image.size + 4)
    if target < 5 { strings.push(sample.image.size) }
    sample.image.extend(["boot", "halt", "idle", "ping", "wait"][target - 1])
    sample.add_pointer(target)
  }

  sample.add_noise(200)
  sample.add_table(strings)
  survey = Survey(sample.image)
  chosen = select(survey, ranking.rank(survey, Search {}), each(false, true), with_columns: true)
  expect chosen.map.words.map(word => word.at) == sample.pointers[4..]
  expect chosen.remarks.unsaved.map(word => word.at) == tails[..4] and chosen.left_out == 4
}

test "repeated entries with a small value are left out, but still join those beyond them" {
  var sample = Sample(:be32, 0)
  strings = sample.add_strings(60)
  sample.add_table(strings[30..] + [strings[0]; 3] + [strings[29]; 3])

  survey = Survey(sample.image)
  expect select(survey, ranking.rank(survey, Search {}), false).left_out == 3
  expect selected(sample, false) == sample.pointers[..30] + sample.pointers[33..]
  expect selected(sample, true) == sample.pointers
}

test "a repeated entry and a pointer that share bytes are both left out" {
  entry = Pointer { at: 0, target: 16, kind: :string, support: :repeat }
  other = Pointer { ..entry, at: 3, support: each(pointers.Support.table, :list, :repeat) }
  expect choose([entry, other], BitSet(), false, Interpretation { layout: :le32, base: 0x1000 })
    == []
}

test "an address isn't added if it shares bytes with a candidate, even a lone one" {
  var sample = Sample(:le32, 0x0800_0000)
  sample.add_table([1, 2, 3, 4])
  survey = Survey(sample.image)
  support = each(pointers.Support.all)
  at = each(12, 13)
  other = Pointer { at, target: 0, kind: :string, support }

  choice = add_columns([], [other], BitSet(), survey, Clues(survey, :le32), sample.base)
  blocked = Int(at == 13)
  expect choice.words.map(word => word.at) == sample.pointers[blocked..]
  expect choice.remarks.unsaved.map(word => word.at) == sample.pointers[..blocked]
  expect choice.left_out == 1 + blocked
}

test "addresses that share bytes keep each other out only if both are in columns" {
  // Each pointer's last byte is the first of another address, which runs on into the next word.
  var sample = Sample(:le32, 0x0800_0000)
  others = each(3, 4)
  for i in 0..4 {
    sample.add_pointer(i + 1)
    sample.add_word(if i < others { 0x7708_0000 + u64(i) } else { 7 })
  }

  sample.image.grow_to(0x400, 0xff)
  survey = Survey(sample.image)
  choice = add_columns([], [], BitSet(), survey, Clues(survey, :le32, :every_byte), sample.base)
  expect choice.words.map(word => word.at) == if others == 3 { sample.pointers } else { [] }
  expect (choice.left_out, choice.remarks.unsaved.size) == if others == 3 { (0, 3) } else { (8, 8) }
}

test "columns only add to a map, account for every address, and move there and back" (
  seed: u32,
  with_lone: Bool,
  is_unaligned: Bool,
) {
  layout = each(Layout.le32, :be64)
  var sample = Sample(layout, 0x0800_0000 + u64(seed % 4), seed)
  strings = sample.add_strings(20)
  sample.add_table(strings + [strings[0]; 3])
  for target in strings[..4] {
    sample.add_jumble(sample.rng.below(30))
    sample.add_pointer(target)
  }

  (survey, base) = (Survey(sample.image), sample.base)
  ranked =
    ranking.rank(survey, Search { bits: layout.bits(), order: layout.order, base, is_unaligned })
  usual = select(survey, ranked, with_lone).map.words
  chosen = select(survey, ranked, with_lone, with_columns: true)

  clues = ranked.clues_of(ranked.findings[0])
  addresses = columns.find_addresses(survey, clues, base)
  in_columns = columns.find(addresses, survey, clues, base)
  counted = Set.of(
    candidates_in(survey, ranked).map(pointer => pointer.at) + in_columns.map(word => word.at)
  )
  text = named.find(ranked.cite(survey, ranked.findings[0]), survey)
  added = in_columns.filter(word => {
    not usual.has(word)
      and text.count_in(word.at, word.at + layout.bytes) == 0
      and counted.count(at => (at - word.at).abs() < layout.bytes) == 1
  })

  expect chosen.map.words == (usual + added).sorted_by(word => word.at)
  expect chosen.remarks.from_columns.list() == added.map(word => word.at)
  expect chosen.remarks.unsaved == addresses.filter(word => not chosen.map.words.has(word))
  expect chosen.left_out == counted.count(at => chosen.map.words.all(word => word.at != at))

  moved = relocation.relocate(sample.image, chosen.map, 0)
  expect relocation.relocate(moved, chosen.map, base) == sample.image
}
