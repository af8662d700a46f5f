// What can be told about an image's bytes without knowing anything about its machine.
import ./filler

// A string is a run of printable ASCII. Short runs are common in any data, so they need a NUL.
const min_terminated_string = 4
const min_unterminated_string = 12

// A pointer's own bytes may be printable, so only a longer string rules out the words in it.
const min_text = 8

const printable = ascii_set_where(c => c is ' '..='~' | '\t' | '\n' | '\r')

pub type Content = filler | text | other

pub type Survey {
  pub readonly image: List<u8>,
  pub readonly contents: List<Content>,  // what each byte is part of
  pub readonly strings: List<Size>,      // where each string starts, in order
}
  claim @contents.size == @image.size

pub fn Survey.new(take image: List<u8>) -> Survey {
  claim result.image == old image

  is_filler = filler.find(image)
  var contents = is_filler.map(it_is => if it_is { Content.filler } else { Content.other })
  var strings = List<Size>(), start: Size = 0
  for end in 0..=image.size {
    if end < image.size and printable.has(image[end]) & (not is_filler[end]) { continue }

    length = end - start
    shortest = if image.get(end) == 0 { min_terminated_string } else { min_unterminated_string }
    if length >= shortest {
      strings.push(start)
      if length >= min_text { contents[start..end].fill(:text) }
    }

    start = end + 1
  }

  Survey { image, contents, strings }
}

// Whether the word at `at` could be a pointer, which takes more than filler, text or a single
// byte that's repeated, as in 0 and -1.
pub inline fn Survey.could_point(self, at: Size, bytes: Size) -> Bool {
  require bytes > 0, at + bytes <= @image.size
  claim if result {
    any i in at..at + bytes { @image[i] != @image[at] }
  }

  claim if result {
    any i in at..at + bytes { @contents[i] is :other }
  }

  @contents[at..at + bytes].has(:other) and @image[at..at + bytes].any(byte => byte != @image[at])
}
