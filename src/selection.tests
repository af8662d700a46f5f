import ./layout { Layout }
import ./samples { Sample, odd_base }
import ./search { Search }

fn selected(sample: Sample, with_lone: Bool, search: Search = Search {}) -> List<Size> {
  survey = Survey(sample.image)
  select(survey, ranking.rank(survey, search), with_lone).map.words.map(word => word.at)
}

test "the pointers in tables and lists are chosen, and lone ones on request" {
  layout = each(Layout.all)
  var sample = Sample(layout, odd_base(layout))
  strings = sample.add_strings(40)
  sample.add_table(strings)
  sample.link(sample.add_records(10))
  supported = sample.pointers.sorted()

  sample.add_noise(200)  // Any closer, and the pointer could be in step with the records' links.
  sample.add_table(strings[..1])
  expect selected(sample, false) == supported
  expect selected(sample, true) == sample.pointers.sorted()
}

test "nothing is chosen from a close contest" {
  var sample = Sample(:le32, 0x0800_0000)
  strings = sample.add_strings(40)
  sample.add_table(strings)
  sample.base = 0x0900_0000
  sample.add_table(strings[..38])
  expect selected(sample, each(false, true)) fails :undecided
}

test "lone pointers can decide the base, and still not be chosen" {
  var sample = Sample(:be32, 0x0800_0000)
  for target in sample.add_strings(40) {
    sample.add_pointer(target)
    sample.add_noise(100)
  }

  expect selected(sample, false) fails :none_supported
  expect selected(sample, true) == sample.pointers
}

test "a column's address is only a comment if it has the NUL of a string that a table points at" {
  // Each of these strings is followed by the last three bytes of an address.
  var sample = Sample(:be32, 0x0012_3400), tails = List<Size>()
  var strings = sample.add_strings(20)
  for target in 1..=5 {
    tails.push(sample.image.size + 4)
    if target < 5 { strings.push(sample.image.size) }
    sample.image.extend(["boot", "halt", "idle", "ping", "wait"][target - 1])
    sample.add_pointer(target)
  }

  sample.add_noise(200)
  sample.add_table(strings)
  survey = Survey(sample.image)
  chosen = select(survey, ranking.rank(survey, Search {}), each(false, true), with_columns: true)
  expect chosen.map.words.map(word => word.at) == sample.pointers[4..]
  expect chosen.remarks.unsaved.map(word => word.at) == tails[..4] and chosen.left_out == 4
}

test "repeated entries with a small value are left out, but still join those beyond them" {
  var sample = Sample(:be32, 0)
  strings = sample.add_strings(60)
  sample.add_table(strings[30..] + [strings[0]; 3] + [strings[29]; 3])

  survey = Survey(sample.image)
  expect select(survey, ranking.rank(survey, Search {}), false).left_out == 3
  expect selected(sample, false) == sample.pointers[..30] + sample.pointers[33..]
  expect selected(sample, true) == sample.pointers
}

test "columns only add to a map, account for every address, and move there and back" (
  seed: u32,
  with_lone: Bool,
  is_unaligned: Bool,
) {
  layout = each(Layout.le32, :be64)
  var sample = Sample(layout, 0x0800_0000 + u64(seed % 4), seed)
  strings = sample.add_strings(20)
  sample.add_table(strings + [strings[0]; 3])
  for target in strings[..4] {
    sample.add_jumble(sample.rng.below(30))
    sample.add_pointer(target)
  }

  (survey, base) = (Survey(sample.image), sample.base)
  ranked =
    ranking.rank(survey, Search { bits: layout.bits(), order: layout.order, base, is_unaligned })
  plain = select(survey, ranked, with_lone).map.words
  chosen = select(survey, ranked, with_lone, with_columns: true)

  leader = ranked.findings[0]
  clues = ranked.clues_of(leader)
  addresses = columns.find_addresses(survey, clues, base)
  in_columns = columns.find(addresses, survey, clues, base)
  counted = Set.of(
    candidates_in(survey, ranked, leader).pointers.map(pointer => pointer.at)
      + in_columns.map(word => word.at)
  )
  pointed_at = ranked.cite(survey, leader)
    .filter(pointer => pointer.support is :table | :list and pointer.kind is :string)
    .map(pointer => pointer.target)
  added = in_columns.filter(word => {
    not plain.has(word)
      and not pointed_at.any(start => start - layout.bytes < word.at < survey.string_end(start))
      and counted.count(at => (at - word.at).abs() < layout.bytes) == 1
  })

  expect chosen.map.words == (plain + added).sorted_by(word => word.at)
  expect chosen.remarks.from_columns.list() == added.map(word => word.at)
  expect chosen.remarks.unsaved == addresses.filter(word => not chosen.map.words.has(word))
  expect chosen.left_out == counted.count(at => chosen.map.words.all(word => word.at != at))

  moved = relocation.relocate(sample.image, chosen.map, 0)
  expect relocation.relocate(moved, chosen.map, base) == sample.image
}
