import random
import ./layout { Layout }
import ./pointers
import ./samples { Sample, odd_base }
import ./survey { Survey }

// How many pointers are in tables, and how many targets those pin down.
fn checked(sample: Sample) -> (Int, Size) {
  survey = Survey(sample.image)
  evidence = pointers.follow(survey, Clues(survey, sample.layout), sample.base)
  (evidence.pointers.count(pointer => pointer.support is :table), evidence.pinned_by_tables)
}

test "a table takes four different targets" {
  layout = each(Layout.all)
  var sample = Sample(layout, odd_base(layout))
  strings = sample.add_strings(10)
  sample.add_table(strings[..3] + strings[..2])
  sample.add_noise(200)
  expect checked(sample) == (0, 0)

  sample.add_table(strings[6..])
  expect checked(sample) == (4, 4)
}

test "a field of an array of structures is a table" {
  var sample = Sample(:le32, 0x2000_0000)
  for i, target in sample.add_strings(5) {
    sample.add_pointer(target)
    sample.add_word(u64(i))
    sample.add_word(0)
  }

  expect checked(sample) == (5, 5)
}

test "a table pins down evenly spaced targets only if it covers them exactly" {
  var strings_alone = Sample(:be32, 0x2000_0000)
  strings = strings_alone.add_strings(10, 15, 15)

  var exact = copy strings_alone
  exact.add_table(strings)
  expect checked(exact) == (10, 10)

  var shorter = copy strings_alone
  shorter.add_table(strings[..9])
  expect checked(shorter) == (9, 0)

  var longer = copy strings_alone
  longer.add_table(strings + [strings[9] + 16])
  expect checked(longer) == (10, 0)
}

// Tries every spacing from every hit.
fn entries_plainly(hits: [Word], word_bytes: Size) -> List<Size> {
  var entries = Set<Size>()
  for first in hits {
    for words in 1..=16 {
      var table = List<Word>()
      while hits.first_where(hit => hit.at == first.at + table.size * words * word_bytes)
          is some(next) {
        table.push(next)
      }

      if Set.of(table.map(hit => hit.target)).size >= 4 { entries.extend(table.map(hit => hit.at)) }
    }
  }

  entries.keys().sorted()
}

test "it finds the entries that a plain search does" (layout: Layout, seed: u16) {
  var rng = random.new(seed), offsets = Set<Size>()
  for _ in 0..rng.between(1, 6) {
    (first, spacing) = (rng.below(40) * layout.bytes / 2, rng.between(1, 18) * layout.bytes)
    for k in 0..rng.between(1, 8) { offsets.add(first + k * spacing) }
  }

  hits = offsets.keys().sorted().map(at => Word { at, target: rng.below(8) })
  expect find(hits, Clues(Survey([]), layout), 0).entries.list()
    == entries_plainly(hits, layout.bytes)
}
