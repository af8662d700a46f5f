// Finds the words that hold an address inside the image, whatever is there, and the columns that
// they form. This takes a decided interpretation, and is never evidence for one.
part proofs/columns

import bitset { BitSet }
import parallel
import ./clues { Clues }
import ./layout { Layout }
import ./pointers { Word, are_words_in_order, reaches }
import ./survey { Survey }
import ./tables { Run, longest_run }

const min_values = 4
const max_spacing_words = 16

// Ordinary numbers, positive or negative, are mostly this close to an end of the address space.
const number_range = 1 << 20

// Whether ordinary numbers would pass for addresses in an image at this base.
pub fn is_among_numbers(layout: Layout, base: u64, image_size: Size) -> Bool {
  claim result == (base < 0x10_0000 or base + image_size > (1 << (8 * layout.bytes)) - 0x10_0000)

  base < number_range or i128(base) + image_size - 1 > i128(layout.max_address) - number_range
}

// Whether the word at `at` is one of those that are read. A step of 1 comes from --unaligned.
spec fn reads(clues: Clues, base: Int, at: Int) -> Bool {
  clues.step == 1 or at % clues.layout.bytes == 0 or (base + at) % clues.layout.bytes == 0
}

// Whether the word at `at` is read, reaches `target`, and isn't text, a string's end or one
// repeated byte.
pub spec fn is_address(survey: Survey, clues: Clues, base: Int, at: Int, target: Int) -> Bool {
  bytes = clues.layout.bytes
  reaches(survey.image, clues.layout, base, at, target)
    and reads(clues, base, at)
    and (survey.is_evidence(at, bytes) or survey.is_filler_word(at, bytes))
    and not survey.is_string_tail(at, bytes)
    and any i in at..at + bytes { survey.image[i] != survey.image[at] }
}

// Whether `words` are just the addresses that are stored before `end`.
pub spec fn are_addresses(
  words: [Word],
  survey: Survey,
  clues: Clues,
  base: Int,
  end: Int,
) -> Bool {
  (every word in words {
    word.at < end and is_address(survey, clues, base, word.at, word.target)
  })
    and every at in 0..end {
      every target: Size {
        if is_address(survey, clues, base, at, target) {
          any word in words { word.at == at and word.target == target }
        }
      }
    }
}

pub fn find_addresses(survey: Survey, clues: Clues, base: u64) -> List<Word> {
  claim are_words_in_order(result)
  claim are_addresses(result, survey, clues, base, survey.image.size)

  var addresses = List<Word>()
  for at in 0..survey.image.size {
    invariant are_words_in_order(addresses) and are_addresses(addresses, survey, clues, base, at)

    if target_of(survey, clues, base, at) is some(target) { addresses.push(Word { at, target }) }
  }

  addresses
}

// The offset that the word at `at` is the address of, if it's an address.
inline fn target_of(survey: Survey, clues: Clues, base: u64, at: Size) -> Size? {
  claim every target: Size {
    (result == target) == is_address(survey, clues, base, at, target)
  }

  target = i128(try read_word(survey.image, clues, base, at)) - base
  if target < 0 or target >= survey.image.size { return none }

  bytes = clues.layout.bytes
  if survey.image[at..at + bytes].all(byte => byte == survey.image[at]) { return none }
  if survey.has_string_tail_at(at, bytes) { return none }
  if survey.has_evidence_at(at, bytes) or survey.has_filler_word_at(at, bytes) {
    Size(target)
  } else {
    none
  }
}

// The value of the word at `at`, if it's one of those that are read.
inline fn read_word(image: [u8], clues: Clues, base: u64, at: Size) -> u64? {
  claim (result is not none) == (at + clues.layout.bytes <= image.size and reads(clues, base, at))
  claim if result is some(value) { value == clues.layout.spelled(image, at) }

  layout = clues.layout
  skew = at % layout.bytes
  is_read = clues.step == 1 or skew == 0 or skew == layout.aligned_skew(base)
  if is_read and at + layout.bytes <= image.size { layout.load(image, at) } else { none }
}

// Whether the word at `at` is an address, or is read and is zero.
spec fn is_slot(survey: Survey, clues: Clues, base: Int, at: Int) -> Bool {
  opaque
  is_zero(survey, clues, base, at)
    or any target: Size { is_address(survey, clues, base, at, target) }
}

spec fn is_zero(survey: Survey, clues: Clues, base: Int, at: Int) -> Bool {
  0 <= at <= survey.image.size - clues.layout.bytes
    and reads(clues, base, at)
    and clues.layout.spelled(survey.image, at) == 0
}

// Whether the word at `at` is an address that isn't passed over as filler.
spec fn counts(survey: Survey, clues: Clues, base: Int, at: Int) -> Bool {
  opaque
  survey.is_evidence(at, clues.layout.bytes)
    and any target: Size { is_address(survey, clues, base, at, target) }
}

spec fn has_value(survey: Survey, clues: Clues, base: Int, run: Run, value: Int) -> Bool {
  opaque
  any k in 0..run.length {
    counts(survey, clues, base, run.first + k * run.spacing)
      and clues.layout.spelled(survey.image, run.first + k * run.spacing) == value
  }
}

spec fn are_values(values: [u64], survey: Survey, clues: Clues, base: Int, run: Run) -> Bool {
  every j, value in values {
    has_value(survey, clues, base, run, value) and every i in 0..j { values[i] != value }
  }
}

spec fn has_four_values(survey: Survey, clues: Clues, base: Int, run: Run) -> Bool {
  opaque
  any values: List<u64> {
    values.size == 4 and are_values(values, survey, clues, base, run)
  }
}

spec fn is_column(survey: Survey, clues: Clues, base: Int, run: Run) -> Bool {
  opaque
  (every k in 0..run.length { is_slot(survey, clues, base, run.first + k * run.spacing) })
    and has_four_values(survey, clues, base, run)
}

spec fn is_in_run(run: Run, at: Int) -> Bool {
  any k in 0..run.length { at == run.first + k * run.spacing }
}

// Whether the word at `at` is in a column whose words are `spacing` bytes apart.
spec fn is_in_spaced(survey: Survey, clues: Clues, base: Int, spacing: Int, at: Int) -> Bool {
  opaque
  any run: Run {
    run.spacing == spacing and is_column(survey, clues, base, run) and is_in_run(run, at)
  }
}

spec fn is_in_column(survey: Survey, clues: Clues, base: Int, at: Int) -> Bool {
  opaque
  any words in 1..17 {
    is_in_spaced(survey, clues, base, words * clues.layout.bytes, at)
  }
}

// Whether a word is an address, and is in a column.
pub spec fn is_entry(survey: Survey, clues: Clues, base: Int, word: Word) -> Bool {
  opaque
  is_address(survey, clues, base, word.at, word.target)
    and is_in_column(survey, clues, base, word.at)
}

// The offsets of the words that a column may hold.
type Slots {
  all: BitSet,      // each address, and each zero that's read
  counted: BitSet,  // the addresses that aren't passed over as filler
}

spec fn Slots.are_from(self, survey: Survey, clues: Clues, base: Int) -> Bool {
  (every at: Int { @all.has(at) == is_slot(survey, clues, base, at) })
    and every at: Int { @counted.has(at) == counts(survey, clues, base, at) }
}

// Those of the image's addresses that are in a column.
pub fn find(addresses: [Word], survey: Survey, clues: Clues, base: u64) -> List<Word> {
  proved require are_addresses(addresses, survey, clues, base, survey.image.size)
  claim every word: Word { result.has(word) == is_entry(survey, clues, base, word) }

  slots = find_slots(addresses, survey, clues, base)
  by_spacing = parallel.filled_by(max_spacing_words, i => {
    slots.in_columns((i + 1) * clues.layout.bytes, survey, clues, base)
  })

  prove every words in 1..17 {
    every at: Size {
      by_spacing[words - 1].has(at)
        == is_in_spaced(survey, clues, base, words * clues.layout.bytes, at)
    }
  }

  prove every at: Size {
    is_in_column(survey, clues, base, at) == by_spacing.any(found => found.has(at))
  }

  addresses.filter(word => by_spacing.any(found => found.has(word.at)))
}

fn find_slots(addresses: [Word], survey: Survey, clues: Clues, base: u64) -> Slots {
  proved require are_addresses(addresses, survey, clues, base, survey.image.size)
  claim result.are_from(survey, clues, base)

  var all = BitSet(), counted = BitSet()
  for at in 0..survey.image.size {
    invariant every other: Int {
      all.has(other) == (other < at and is_zero(survey, clues, base, other))
    }

    if read_word(survey.image, clues, base, at) == 0 { all.add(at) }
  }

  for i, word in addresses {
    invariant every at: Int {
      all.has(at)
        == (is_zero(survey, clues, base, at) or any done in addresses[..i] { done.at == at })
    }

    invariant every at: Int {
      counted.has(at)
        == (survey.is_evidence(at, clues.layout.bytes)
          and any done in addresses[..i] { done.at == at })
    }

    all.add(word.at)
    if survey.has_evidence_at(word.at, clues.layout.bytes) { counted.add(word.at) }
  }

  Slots { all, counted }
}

// The slots that are in a column with this spacing. Each run is walked only from its start, or a
// long stretch of zeros would take quadratic time.
fn Slots.in_columns(self, spacing: Size, survey: Survey, clues: Clues, base: u64) -> BitSet {
  proved require spacing > 0, @are_from(survey, clues, base)
  claim every at: Size {
    result.has(at) == is_in_spaced(survey, clues, base, spacing, at)
  }

  var found = BitSet()
  for first in 0..survey.image.size {
    invariant every at: Size {
      if found.has(at) { is_in_spaced(survey, clues, base, spacing, at) }
    }

    invariant has_columns_before(found, survey, clues, base, spacing, first)

    if not @all.has(first) or @all.has(first - spacing) {
      proof nothing_new_starts(found, survey, clues, base, spacing, first)
      continue
    }

    run = Run { first, spacing, length: @column_length(first, spacing, survey, clues, base) }
    add_run(edit found, run)
  }

  prove every run: Run {
    if is_column(survey, clues, base, run) { run.first < survey.image.size }
  } by {
    column_starts_at_a_slot(survey, clues, base, run)
  }

  found
}

fn add_run(edit offsets: BitSet, run: Run) {
  claim every at: Size {
    offsets.has(at) == ((old offsets).has(at) or is_in_run(run, at))
  }

  for k in 0..run.length { offsets.add(run.first + k * run.spacing) }
}

// The length of the longest column that starts at `first`, or 0 if none does.
fn Slots.column_length(
  self,
  first: Size,
  spacing: Size,
  survey: Survey,
  clues: Clues,
  base: u64,
) -> Size {
  proved require spacing > 0, @are_from(survey, clues, base)
  claim every k in 0..result {
    is_in_spaced(survey, clues, base, spacing, first + k * spacing)
  }

  claim every other: Run {
    if other.spacing == spacing and other.first == first and is_column(survey, clues, base, other) {
      other.length <= result
    }
  }

  run = longest_run(@all, first, spacing)
  prove every other: Run {
    if other.spacing == spacing and other.first == first and is_column(survey, clues, base, other) {
      other.length <= run.length and has_four_values(survey, clues, base, run)
    }
  } by {
    prove not is_slot(survey, clues, base, other.first + run.length * other.spacing)
    longer_run_has_values(survey, clues, base, other, run, 0)
  }

  if not @has_enough_values(run, survey, clues, base) { return 0 }
  prove is_column(survey, clues, base, run)
  run.length
}

fn Slots.has_enough_values(self, run: Run, survey: Survey, clues: Clues, base: u64) -> Bool {
  proved require @are_from(survey, clues, base)
  claim result == has_four_values(survey, clues, base, run)

  var values = List<u64>()
  for k in 0..run.length {
    at = run.first + k * run.spacing
    if @counted.has(at) { values.push_unique(clues.layout.load(survey.image, at)) }
    prove are_values(values, survey, clues, base, run)
    if values.size == min_values { return true }
  }

  prove every value: u64 {
    if has_value(survey, clues, base, run, value) { values.has(value) }
  }

  prove every four: List<u64> {
    if four.size == 4 and are_values(four, survey, clues, base, run) { values.size >= 4 }
  } by {
    prove values.has(four[0])
      and values.has(four[1])
      and values.has(four[2])
      and values.has(four[3])
  }

  false
}
