// What can be told about an image's bytes without knowing anything about its machine.
// A method `has_x_at` is the code for the spec function `is_x`, which the claims use.
import ./filler

// A string is a run of printable ASCII. Short runs are common in any data, so they need a NUL.
pub const min_terminated_string = 4
const min_unterminated_string = 12

const min_text = 8

const printable = ascii_set_where(c => c is ' '..='~' | '\t' | '\n' | '\r')

pub type Content = filler | text | other

pub type Survey {
  pub readonly image: List<u8>,
  pub readonly contents: List<Content>,  // what each byte is part of
  pub readonly strings: List<Size>,      // where each string starts, in order
}
  claim @contents.size == @image.size
  claim every at in 0..@image.size { (@contents[at] is :filler) == filler.is_filler(@image, at) }
  claim every start in @strings { starts_string(@image, start) }
  claim has_strings_before(@strings, @image, @image.size)

// Whether four printable bytes start here, none of which is filler.
pub spec fn starts_string(image: [u8], start: Int) -> Bool {
  every at in start..start + 4 { is_character(image, at) }
}

spec fn is_character(image: [u8], at: Int) -> Bool {
  0 <= at < image.size
    and image[at] is ' '..='~' | '\t' | '\n' | '\r'
    and not filler.is_filler(image, at)
}

// Whether the byte at `at` is a character of the string that starts at `start`, or is its NUL.
pub spec fn is_part_of_string(image: [u8], start: Int, at: Int) -> Bool {
  0 <= start <= at < image.size
    and (every i in start..at { is_character(image, i) })
    and (is_character(image, at) or image[at] == 0)
}

// Whether `starts` has each run of four or more characters whose NUL comes before `limit`.
spec fn has_strings_before(starts: [Size], image: [u8], limit: Int) -> Bool {
  opaque
  every end in 0..limit {
    every start in 0..end - 3 {
      if is_terminated_run(image, start, end) {
        any found in starts { found == start }
      }
    }
  }
}

spec fn is_terminated_run(image: [u8], start: Int, end: Int) -> Bool {
  0 <= end < image.size
    and image[end] == 0
    and not is_character(image, start - 1)
    and every at in start..end { is_character(image, at) }
}

proof fn run_starts_once(image: [u8], start: Int, end: Int) {
  require start <= end,
    not is_character(image, start - 1),
    every at in start..end { is_character(image, at) }
  claim every other in 0..end {
    if is_terminated_run(image, other, end) { other == start }
  }
}

// Whether the bytes at `at` are more than zeros, all ones, filler or text.
pub spec fn Survey.is_evidence(self, at: Int, bytes: Int) -> Bool {
  0 <= at
    and at + bytes <= @image.size
    and (any i in at..at + bytes { @image[i] != 0 and not filler.is_filler(@image, i) })
    and (any i in at..at + bytes { @image[i] != 0xff })
    and (bytes <= 2 or any i in at..at + bytes { @image[i] != @image[at] })
    and (any i in at..at + bytes { not filler.is_filler(@image, i) and @contents[i] is :other })
}

// Whether the word at `at` is passed over as filler, and is neither zero nor all ones. Filler may
// start or end partway through it.
pub spec fn Survey.is_filler_word(self, at: Int, bytes: Int) -> Bool {
  0 <= at
    and at + bytes <= @image.size
    and not @is_evidence(at, bytes)
    and (any i in at..at + bytes { @image[i] != 0 and filler.is_filler(@image, i) })
    and (any i in at..at + bytes { @image[i] != 0xff })
}

// Whether the word at `at` holds only the end of a found string that starts before it, and then
// zeros.
pub spec fn Survey.is_string_tail(self, at: Int, bytes: Int) -> Bool {
  opaque
  0 <= at and at + bytes <= @image.size and any end in at + 1..at + bytes {
    (every i in end..at + bytes { @image[i] == 0 }) and any start in @strings {
      start < at and every i in start..end { is_character(@image, i) }
    }
  }
}

pub fn Survey.new(take image: List<u8>) -> Survey {
  claim result.image == old image

  is_filler = filler.find(image)
  var contents = is_filler.map(it_is => if it_is { Content.filler } else { Content.other })
  var strings = List<Size>(), start: Size = 0
  for end in 0..image.size + 1 {
    invariant not is_character(image, start - 1) and has_strings_before(strings, image, end)

    if end < image.size and printable.has(image[end]) & (not is_filler[end]) { continue }

    proof run_starts_once(image, start, end)
    length = end - start
    shortest = if image.get(end) == 0 { min_terminated_string } else { min_unterminated_string }
    if length >= shortest {
      strings.push(start)
      if is_text(image[start..end]) { contents[start..end].fill(:text) }
    }

    start = end + 1
  }

  Survey { image, contents, strings }
}

// Whether a string rules out the words in it. A pointer's own bytes may be printable, so it has to
// be longer than one, and not repeat its bytes as the upper parts of a table's pointers do.
fn is_text(string: [u8]) -> Bool {
  string.size >= min_text and [2, 4].all(distance => {
    var repeats = 0
    for i in distance..string.size { repeats += Int(string[i] == string[i - distance]) }
    3 * repeats < string.size
  })
}

// Whether the word at `at` could be a pointer, which takes more than zeros and filler, text, or one
// repeated byte. But a pair of equal bytes is only ruled out if it's 0 or -1, since one 16-bit
// pointer in 256 is such a pair.
pub inline fn Survey.has_evidence_at(self, at: Size, bytes: Size) -> Bool {
  require bytes > 0, at + bytes <= @image.size
  claim result == @is_evidence(at, bytes)

  first = @image[at]
  is_blank = @image[at..at + bytes].all(byte => byte == first) and (bytes > 2 or first is 0 | 0xff)
  @contents[at..at + bytes].has(:other)
    and not is_blank
    and any i in at..at + bytes { @image[i] != 0 and @contents[i] is not :filler }
}

// Whether the word at `at` may be a pointer that filler keeps from being evidence.
pub fn Survey.has_filler_word_at(self, at: Size, bytes: Size) -> Bool {
  require bytes > 0, at + bytes <= @image.size
  claim result == @is_filler_word(at, bytes)

  not @has_evidence_at(at, bytes)
    and @image[at..at + bytes].any(byte => byte != 0xff)
    and any i in at..at + bytes { @image[i] != 0 and @contents[i] is :filler }
}

// Where the string that starts at `start` ends, past its NUL if it has one.
pub fn Survey.string_end(self, start: Size) -> Size {
  claim every at: Int {
    is_part_of_string(@image, start, at) == (start <= at < result)
  }

  var end = start
  while @has_character_at(end) { end += 1 }
  if @image.get(end) == 0 { end + 1 } else { end }
}

// Whether the word at `at` is the last characters of a string that starts before it, and then
// zeros. Its NUL isn't text, so `has_evidence_at` may let it pass.
pub fn Survey.has_string_tail_at(self, at: Size, bytes: Size) -> Bool {
  require at + bytes <= @image.size
  claim result == @is_string_tail(at, bytes)

  var end = at
  while end < at + bytes and @has_character_at(end) { end += 1 }
  if end == at or end == at + bytes or @image[end..at + bytes].any(byte => byte != 0) {
    return false
  }

  var start = at
  while @has_character_at(start - 1) { start -= 1 }
  start < at and end - start >= min_terminated_string
}

fn Survey.has_character_at(self, at: Int) -> Bool {
  claim result == is_character(@image, at)

  0 <= at < @image.size and printable.has(@image[at]) and @contents[at] is not :filler
}
