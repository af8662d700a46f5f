// A checksum is a word that makes the words from an image's start, up to and including it, add up
// to zero. The sum wraps at the words' width.
import ./layout { Layout }

// Whether `at` is the offset of a whole, aligned word, and the words through it add up to zero.
pub spec fn is_right(image: [u8], layout: Layout, at: Int) -> Bool {
  is_aligned_word(image.size, layout, at)
    and wraps_to_zero(sum_before(image, layout, at) + layout.spelled(image, at), layout)
}

pub spec fn is_aligned_word(image_size: Int, layout: Layout, at: Int) -> Bool {
  0 <= at and at % layout.bytes == 0 and at + layout.bytes <= image_size
}

spec fn sum_before(image: [u8], layout: Layout, end: Int) -> Int {
  decreases end

  last = end - layout.bytes
  if last < 0 or end > image.size { return 0 }
  sum_before(image, layout, last) + layout.spelled(image, last)
}

spec fn wraps_to_zero(sum: Int, layout: Layout) -> Bool { sum % (1 << (8 * layout.bytes)) == 0 }

proof fn same_bytes_same_sum(a: [u8], b: [u8], layout: Layout, end: Int) {
  require 0 <= end <= a.size, end <= b.size, every i in 0..end { a[i] == b[i] }
  claim sum_before(a, layout, end) == sum_before(b, layout, end)
  decreases end

  if end >= layout.bytes { same_bytes_same_sum(a, b, layout, end - layout.bytes) }
}

// The bytes before a checksum leave only one way for it to be right.
pub proof fn only_one_is_right(a: [u8], b: [u8], layout: Layout, at: Int) {
  require is_right(a, layout, at), is_right(b, layout, at), every i in 0..at { a[i] == b[i] }
  claim every i in at..at + layout.bytes { a[i] == b[i] }

  same_bytes_same_sum(a, b, layout, at)
  prove layout.spelled(a, at) == layout.spelled(b, at)
  layout.same_number_same_bytes(a, b, at)
}

pub fn verify(image: [u8], layout: Layout, at: Size) -> Bool {
  require at % layout.bytes == 0, at + layout.bytes <= image.size
  claim result == is_right(image, layout, at)

  layout.load(image, at) == needed(image, layout, at)
}

pub fn set(edit image: [u8], layout: Layout, at: Size) {
  require at % layout.bytes == 0, at + layout.bytes <= image.size
  claim is_right(image, layout, at)
  claim every i in 0..image.size { at <= i < at + layout.bytes or image[i] == (old image)[i] }

  layout.store(edit image, at, needed(image, layout, at))
  proof same_bytes_same_sum(image, old image, layout, at)
}

// The checksum that belongs at `at`, going by the words before it.
fn needed(image: [u8], layout: Layout, at: Size) -> u64 {
  require at % layout.bytes == 0, at <= image.size
  claim result <= layout.max_address
    and wraps_to_zero(sum_before(image, layout, at) + result, layout)

  var checksum = u64(0)
  for i in 0..at / layout.bytes {
    invariant checksum <= layout.max_address
    invariant wraps_to_zero(sum_before(image, layout, i * layout.bytes) + checksum, layout)

    checksum = (checksum -% layout.load(image, i * layout.bytes)) & layout.max_address
  }

  checksum
}
