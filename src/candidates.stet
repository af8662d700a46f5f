// What both kinds of map start from, and what keeps a word out of either however well it's
// supported.
import bitset { BitSet }
import ./clues { Clues }
import ./layout { Layout }
import ./pointers { Pointer, are_pointers_in_order }
import ./protected { is_protected }
import ./repeats
import ./survey { Survey }

pub data Candidates {
  layout: Layout,
  base: u64,
  pointers: List<Pointer>,       // those that are cited, and their tables' repeated entries
  protected: BitSet = BitSet(),  // the offsets of the protected words, whether pointers or not
}

pub spec fn Candidates.are_from(
  self,
  cited: [Pointer],
  survey: Survey,
  clues: Clues,
  base: Int,
) -> Bool {
  @layout == clues.layout
    and @base == base
    and repeats.are_added(@pointers, cited, survey, clues, base)
    and every at: Size {
      @protected.has(at) == is_protected(cited, survey, at, @layout.bytes)
    }
}

pub fn Candidates.new(cited: [Pointer], survey: Survey, clues: Clues, base: u64) -> Candidates {
  proved require are_pointers_in_order(cited),
    every pointer in cited { pointer.is_true(survey, clues.layout, base) }
  claim result.are_from(cited, survey, clues, base)

  Candidates {
    layout: clues.layout,
    base,
    pointers: repeats.add_to(cited, survey, clues, base),
    protected: protected.find(cited, survey, clues.layout.bytes),
  }
}

// Whether two different words share a byte.
pub spec fn overlap(at: Int, other: Int, bytes: Int) -> Bool {
  other != at and at - bytes < other < at + bytes
}

// Whether the word at `at` isn't protected, and shares no byte with one at another of the offsets
// in `others`. At most one of two such words is a pointer, and there's no telling which.
pub fn Candidates.can_rewrite(self, at: Size, others: BitSet) -> Bool {
  claim result
    == (not @protected.has(at)
      and not any other: Size { others.has(other) and overlap(at, other, @layout.bytes) })

  not @protected.has(at) and not any other in at - @layout.bytes + 1..at + @layout.bytes {
    other != at and others.has(other)
  }
}
