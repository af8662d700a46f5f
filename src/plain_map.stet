// Chooses the pointers that are saved without --columns.
import bitset { BitSet }
import ./candidates { Candidates, overlap }
import ./pointers { Pointer, Word }

// Smaller values are common as sizes and counts, which can pass for a table under a low base.
const min_table_value = 256

// Whether a candidate is well enough supported, isn't protected, and shares no byte with another
// that could be saved.
pub spec fn is_due(candidates: Candidates, pointer: Pointer, with_lone: Bool) -> Bool {
  is_trusted(pointer, with_lone, candidates.base)
    and not candidates.protected.has(pointer.at)
    and every other in candidates.pointers {
      not overlap(pointer.at, other.at, candidates.layout.bytes)
        or (other.support is :lone and not with_lone)
    }
}

spec fn is_trusted(pointer: Pointer, with_lone: Bool, base: Int) -> Bool {
  with_lone
    or pointer.support is :list
    or (pointer.support is not :lone and base + pointer.target >= 256)
}

// A pointer is well supported if it's in a table or a list. A lone one may be a number that hits a
// target by luck, and rewriting that would damage code or data.
pub fn choose(candidates: Candidates, with_lone: Bool) -> List<Word> {
  claim every word in result {
    any pointer in candidates.pointers {
      word.at == pointer.at
        and word.target == pointer.target
        and is_due(candidates, pointer, with_lone)
    }
  }

  claim every pointer in candidates.pointers {
    if is_due(candidates, pointer, with_lone) {
      any word in result { word.at == pointer.at and word.target == pointer.target }
    }
  }

  wanted = candidates.pointers.filter(pointer => with_lone or pointer.support is not :lone)
  offsets = BitSet.of(wanted.map(pointer => pointer.at))
  var words = List<Word>()
  for i, pointer in wanted {
    invariant every done in wanted[..i] {
      if is_due(candidates, done, with_lone) {
        any word in words { word.at == done.at and word.target == done.target }
      }
    }

    is_small = candidates.base + u64(pointer.target) < min_table_value
    if is_small and not with_lone and pointer.support is not :list { continue }
    if candidates.can_rewrite(pointer.at, offsets) {
      words.push(Word { at: pointer.at, target: pointer.target })
    }
  }

  words
}
