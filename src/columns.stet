// Finds the words that hold an address inside the image, whatever is there, and the columns that
// they form. This takes a decided interpretation, and is never evidence for one.
import bitset { BitSet }
import parallel
import ./clues { Clues }
import ./layout { Layout }
import ./pointers { Word, is_in_order, reaches }
import ./survey { Survey }
import ./tables { Run, longest_run }

const min_values = 4
const max_spacing_words = 16

// Ordinary numbers, positive or negative, are mostly this close to an end of the address space.
const number_range = 1 << 20

// Whether ordinary numbers would pass for addresses in an image at this base.
pub fn is_among_numbers(layout: Layout, base: u64, image_size: Size) -> Bool {
  claim result == (base < 0x10_0000 or base + image_size > (1 << (8 * layout.bytes)) - 0x10_0000)

  base < number_range or i128(base) + image_size - 1 > i128(layout.max_address) - number_range
}

// Whether the word at `at` is one of those that are read. A step of 1 comes from --unaligned.
spec fn reads(clues: Clues, base: Int, at: Int) -> Bool {
  clues.step == 1 or at % clues.layout.bytes == 0 or (base + at) % clues.layout.bytes == 0
}

// Whether the word at `at` is read, reaches `target`, and is neither text nor one repeated byte.
pub spec fn is_address(survey: Survey, clues: Clues, base: Int, at: Int, target: Int) -> Bool {
  bytes = clues.layout.bytes
  reaches(survey.image, clues.layout, base, at, target)
    and reads(clues, base, at)
    and (survey.is_evidence(at, bytes) or survey.is_filler_word(at, bytes))
    and any i in at..at + bytes { survey.image[i] != survey.image[at] }
}

// Whether `words` are just the addresses that are stored before `end`.
pub spec fn are_addresses(
  words: [Word],
  survey: Survey,
  clues: Clues,
  base: Int,
  end: Int,
) -> Bool {
  (every word in words {
    word.at < end and is_address(survey, clues, base, word.at, word.target)
  })
    and every at in 0..end {
      every target: Size {
        if is_address(survey, clues, base, at, target) {
          any word in words { word.at == at and word.target == target }
        }
      }
    }
}

pub fn find_addresses(survey: Survey, clues: Clues, base: u64) -> List<Word> {
  claim is_in_order(result)
  claim are_addresses(result, survey, clues, base, survey.image.size)

  var addresses = List<Word>()
  for at in 0..survey.image.size {
    invariant is_in_order(addresses) and are_addresses(addresses, survey, clues, base, at)

    if target_of(survey, clues, base, at) is some(target) { addresses.push(Word { at, target }) }
  }

  addresses
}

// The offset that the word at `at` is the address of, if it's an address.
inline fn target_of(survey: Survey, clues: Clues, base: u64, at: Size) -> Size? {
  claim every target: Size {
    (result == target) == is_address(survey, clues, base, at, target)
  }

  target = i128(try read_word(survey.image, clues, base, at)) - base
  if target < 0 or target >= survey.image.size { return none }

  bytes = clues.layout.bytes
  if survey.image[at..at + bytes].all(byte => byte == survey.image[at]) { return none }
  if survey.could_point(at, bytes) or survey.is_hidden_by_filler(at, bytes) {
    Size(target)
  } else {
    none
  }
}

// The value of the word at `at`, if it's one of those that are read.
inline fn read_word(image: [u8], clues: Clues, base: u64, at: Size) -> u64? {
  claim (result is not none) == (at + clues.layout.bytes <= image.size and reads(clues, base, at))
  claim if result is some(value) { value == clues.layout.spelled(image, at) }

  layout = clues.layout
  skew = at % layout.bytes
  is_read = clues.step == 1 or skew == 0 or skew == layout.aligned_skew(base)
  if is_read and at + layout.bytes <= image.size { layout.load(image, at) } else { none }
}

// The offsets of the words that a column may hold.
type Slots {
  all: BitSet,      // each address, and each zero that's read
  counted: BitSet,  // the addresses that aren't passed over as filler
}

// Those of the image's addresses that are in a column.
pub fn find(addresses: [Word], survey: Survey, clues: Clues, base: u64) -> List<Word> {
  slots = find_slots(addresses, survey, clues, base)
  by_spacing = parallel.filled_by(max_spacing_words, i => {
    slots.in_columns((i + 1) * clues.layout.bytes, survey.image, clues.layout)
  })

  addresses.filter(word => by_spacing.any(found => found.has(word.at)))
}

fn find_slots(addresses: [Word], survey: Survey, clues: Clues, base: u64) -> Slots {
  var all = BitSet(), counted = BitSet()
  for at in 0..survey.image.size {
    if read_word(survey.image, clues, base, at) == 0 { all.add(at) }
  }

  for word in addresses {
    all.add(word.at)
    if survey.could_point(word.at, clues.layout.bytes) { counted.add(word.at) }
  }

  Slots { all, counted }
}

// The slots that are in a column with this spacing. Each run is walked only from its start, or a
// long stretch of zeros would take quadratic time.
fn Slots.in_columns(self, spacing: Size, image: [u8], layout: Layout) -> BitSet {
  var found = BitSet()
  for first in 0..image.size {
    if not @all.has(first) or @all.has(first - spacing) { continue }
    run = longest_run(@all, first, spacing)
    if run.length < min_values or not @has_enough_values(run, image, layout) { continue }

    for k in 0..run.length { found.add(first + k * spacing) }
  }

  found
}

fn Slots.has_enough_values(self, run: Run, image: [u8], layout: Layout) -> Bool {
  var values = List<u64>()
  for k in 0..run.length {
    at = run.first + k * run.spacing
    if @counted.has(at) { values.push_unique(layout.load(image, at)) }
    if values.size == min_values { return true }
  }

  false
}
