// Finds the words that no map may have, since they're part of a string that a table or a list
// points at. Such a string is surely text, however short, so it only spells an address by luck.
import bitset { BitSet }
import ./pointers { Pointer }
import ./survey { Survey, is_part_of_string }

// Whether the word at `at` has a byte of such a string, or its NUL. A list's link is let off, since
// the one that answers it shows that it's a pointer, even if its bytes are printable.
pub spec fn is_protected(cited: [Pointer], survey: Survey, at: Int, bytes: Int) -> Bool {
  opaque
  (not any link in cited { link.at == at and link.support is :list }) and any pointer in cited {
    pointer.support is :table | :list
      and survey.strings.has(pointer.target)
      and has_part_of_string(survey.image, pointer.target, at, bytes)
  }
}

spec fn has_part_of_string(image: [u8], start: Int, at: Int, bytes: Int) -> Bool {
  opaque
  any i in at..at + bytes { is_part_of_string(image, start, i) }
}

// The offsets of the protected words that are `bytes` wide.
pub fn find(cited: [Pointer], survey: Survey, bytes: Size) -> BitSet {
  require bytes > 0
  claim every at: Size { result.has(at) == is_protected(cited, survey, at, bytes) }

  targets = BitSet.of(
    cited.filter(pointer => pointer.support is :table | :list).map(pointer => pointer.target)
  )

  var words = BitSet()
  for i, start in survey.strings {
    invariant every at: Size {
      words.has(at) == any done in survey.strings[..i] {
        targets.has(done) and has_part_of_string(survey.image, done, at, bytes)
      }
    }

    if targets.has(start) { add_string(edit words, survey, start, bytes) }
  }

  words.remove_all(
    BitSet.of(cited.filter(pointer => pointer.support is :list).map(pointer => pointer.at))
  )

  words
}

fn add_string(edit words: BitSet, survey: Survey, start: Size, bytes: Size) {
  proved require bytes > 0, survey.strings.has(start)
  claim every at: Size {
    words.has(at) == ((old words).has(at) or has_part_of_string(survey.image, start, at, bytes))
  }

  end = survey.string_end(start)
  prove is_part_of_string(survey.image, start, start)

  for at in max(start - bytes + 1, 0)..end { words.add(at) }
}
