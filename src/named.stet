// Finds the strings that a table or a list points at. Those are surely text, however short they
// are, so a word that spells an address with their bytes does so by luck.
import bitset { BitSet }
import ./pointers { Pointer }
import ./survey { Survey, is_part_of_string }

// Whether the byte at `at` is in a string that one of these tables or lists points at.
pub spec fn is_named(cited: [Pointer], survey: Survey, at: Int) -> Bool {
  opaque
  any pointer in cited {
    pointer.support is :table | :list
      and survey.strings.has(pointer.target)
      and is_part_of_string(survey.image, pointer.target, at)
  }
}

// Whether the word at `at` has such a byte.
pub spec fn has_named_byte(cited: [Pointer], survey: Survey, at: Int, bytes: Int) -> Bool {
  opaque
  any i in at..at + bytes { is_named(cited, survey, i) }
}

// The offsets of those strings' bytes, with their NULs.
pub fn find(cited: [Pointer], survey: Survey) -> BitSet {
  claim every at: Size { result.has(at) == is_named(cited, survey, at) }

  targets = BitSet.of(
    cited.filter(pointer => pointer.support is :table | :list).map(pointer => pointer.target)
  )

  var bytes = BitSet()
  for i, start in survey.strings {
    invariant every at: Size {
      bytes.has(at) == any done in survey.strings[..i] {
        targets.has(done) and is_part_of_string(survey.image, done, at)
      }
    }

    if not targets.has(start) { continue }
    for at in start..survey.string_end(start) { bytes.add(at) }
  }

  bytes
}
