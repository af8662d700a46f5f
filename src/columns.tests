import ./clues { Grid }
import ./samples { Sample }

test is_among_numbers {
  :le32, 0, 1                          => true
  :le32, 0xf_ffff, 0x1000              => true
  :le32, 0x10_0000, 0x1000             => false
  :be32, 0xffef_f000, 0x1000           => false
  :be32, 0xffef_f000, 0x1001           => true
  :le64, 0xffef_f000, 0x1001           => false
  :le64, 0xffff_ffff_ffef_f000, 0x1000 => false
  :le64, 0xffff_ffff_ffef_f000, 0x1001 => true
  :be16, 0x8000, 16                    => true
}

fn addresses_in(sample: Sample, grid: Grid = :aligned(0)) -> List<Size> {
  survey = Survey(sample.image)
  find_addresses(survey, Clues(survey, sample.layout, grid), sample.base).map(word => word.at)
}

test "an address is of any byte in the image, even a zero" {
  var sample = Sample(each(Layout.le32, :be32, :le64, :be64), 0x0800_0000)
  sample.add_word(sample.base - 1)
  sample.add_word(sample.base + 200)
  sample.add_table([0, 199])
  sample.image.grow_to(200, 0)
  expect addresses_in(sample) == sample.pointers
}

test "a word is read if its offset or its address is aligned, whatever the leader's skew" {
  var sample = Sample(:be32, 0x0812_3401)
  for at in [16, 33, 50, 67] {
    sample.image.grow_to(at, 0)
    sample.add_pointer(at)
  }

  expect addresses_in(sample, :aligned(each(0..4))) == [16, 67]
  expect addresses_in(sample, :every_byte) == [16, 33, 50, 67]
}

test "filler can be an address, unless it's one repeated byte" {
  var sample = Sample(:le32, 0x0808_0800)
  times = each(1, 4)
  sample.add_table(List.filled(times, Size(7)))
  sample.add_table(List.filled(times, Size(8)))
  expect addresses_in(sample) == sample.pointers[..times]
}

test "text is no address, even where it runs into zeros" {
  var sample = Sample(:le32, 0)
  sample.image.extend("low battery")
  sample.pad()
  value = sample.layout.load(sample.image, each(20, 24))
  sample.base = value.round_down(4)
  sample.add_pointer(Size(value - sample.base))
  expect addresses_in(sample) == sample.pointers
}

type Letters = Size where 4 <= it <= 20

test "the end of a string is no address, whatever follows its NUL" (
  layout: Layout,
  length: Letters,
  seed: u32,
) {
  var sample = Sample(layout, 0, seed)
  start = sample.add_strings(1, length, length)[0]
  nul = start + length
  in_word = each(1..min(layout.bytes, length))
  at = nul - in_word
  sample.image.truncate(at + layout.bytes)
  sample.add_noise(each(0, 8))

  sample.base = layout.load(sample.image, at)
  expect not addresses_in(sample, :every_byte).has(at)
}

fn columns_in(sample: Sample, grid: Grid = :aligned(0)) -> List<Size> {
  survey = Survey(sample.image)
  clues = Clues(survey, sample.layout, grid)
  find(find_addresses(survey, clues, sample.base), survey, clues, sample.base).map(word => word.at)
}

test "a column has four values, up to 16 words apart" {
  var sample = Sample(each(Layout.le32, :be64), 0x0800_0000)
  (spacing, last) = (each(1, 3, 16, 17), each(1, 4))
  for target in [1, 2, 3, last] {
    sample.add_pointer(target)
    for _ in 1..spacing { sample.add_word(7) }
  }

  expect columns_in(sample) == if spacing <= 16 and last == 4 { sample.pointers } else { [] }
}

test "zeros don't break a column, but any other word does" {
  var sample = Sample(:le32, 0x0800_0000)
  between = u64(each(0, 1, 0xffff_ffff))
  sample.add_table([1, 2])
  for _ in 0..100 { sample.add_word(0) }
  sample.add_word(between)
  sample.add_table([3, 4])
  expect columns_in(sample) == if between == 0 { sample.pointers } else { [] }
}

test "a repeated handler neither breaks a column nor helps to make one" {
  var sample = Sample(:le32, 0x0800_0000)
  last = each(1, 4)
  sample.add_table([1, 2, 9, 9, 9, 3, last])
  expect columns_in(sample) == if last == 4 { sample.pointers } else { [] }
}

fn is_plainly_an_end(survey: Survey, at: Size, bytes: Size) -> Bool {
  survey.strings.any(start => {
    nul = start + survey.image[start..].find_or_end(0)
    start < at < nul < at + bytes
      and survey.image[nul..at + bytes].all(byte => byte == 0)
      and survey.image[start..nul].all(byte => byte is ' '..='~' | '\t' | '\n' | '\r')
      and not survey.contents[start..nul].has(:filler)
  })
}

// The rules for --columns in NOTES.md, as plainly as they can be put. Returns the addresses, and
// those that are in a column.
fn plain_columns(sample: Sample, is_unaligned: Bool) -> (List<Size>, List<Size>) {
  Sample { image, layout, base, .. } = sample
  survey = Survey(image)
  bytes = layout.bytes
  var slots = Map<Int, u64>(), addresses = List<Size>()
  for at in 0..=image.size - bytes {
    if not is_unaligned and at % bytes != 0 and (base + u64(at)) % u64(bytes) != 0 { continue }
    value = layout.load(image, at)
    is_address = base <= value < base + u64(image.size)
      and Set.of(image[at..at + bytes]).size > 1
      and (survey.has_evidence_at(at, bytes) or survey.has_filler_word_at(at, bytes))
      and not is_plainly_an_end(survey, at, bytes)
    if is_address { addresses.push(at) }
    if is_address or value == 0 { slots[at] = value }
  }

  var in_columns = List<Size>()
  for start in addresses {
    for words in 1..=16 {
      var values = Set<u64>()
      for step in [-words * bytes, words * bytes] {
        var at: Int = start
        while slots.get(at) is some(value) {
          if survey.has_evidence_at(at, bytes) { values.add(value) }
          at += step
        }
      }

      if values.size >= 4 { in_columns.push_unique(start) }
    }
  }

  (addresses, in_columns)
}

test "the addresses and the columns are those that a plain search finds" (
  seed: u32,
  is_unaligned: Bool,
) {
  var sample = Sample(each(Layout.le32, :be32, :le64, :be64), 0x0800_0000 + u64(seed % 8), seed)
  sample.add_jumble(sample.rng.below(120))
  grid: Grid = if is_unaligned { :every_byte } else { :aligned(0) }
  expect (addresses_in(sample, grid), columns_in(sample, grid))
    == plain_columns(sample, is_unaligned)
}

test "the plain search agrees where addresses are printable, and follow letters" (
  seed: u32,
  is_unaligned: Bool,
) {
  var sample = Sample(each(Layout.le32, :le64), 0x006c_6941, seed)
  for _ in 0..8 {
    sample.add_jumble(sample.rng.below(12))
    sample.image.extend("sensor f".bytes[..sample.rng.below(9)])
    sample.add_pointer(sample.rng.below(7))
  }

  grid: Grid = if is_unaligned { :every_byte } else { :aligned(0) }
  expect (addresses_in(sample, grid), columns_in(sample, grid))
    == plain_columns(sample, is_unaligned)
}
