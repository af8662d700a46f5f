import ./pointers { Support }
import ./protected
import ./survey { Survey }

// The offsets of the words that are chosen from these 32-bit pointers.
fn chosen(pointers: [Pointer], base: u64, with_lone: Bool = false) -> List<Size> {
  choose(Candidates { layout: :le32, base, pointers }, with_lone).map(word => word.at)
}

test "words that share bytes are left out" {
  cited = [0, 4, 7, 11, 15].map(at => Pointer { at, target: 0, kind: :string, support: :table })
  expect chosen(cited, 0x1000) == [0, 11, 15]
}

test "a value under 256 is chosen only as a link, or on request" {
  (base, value) = (each(0, 200), each(255, 256))
  (support, with_lone) = (each(Support.table, :list), each(false, true))
  pointer = Pointer { at: 0, target: value - base, kind: :record, support }
  expect chosen([pointer], u64(base), with_lone).is_empty()
    == ((value, support, with_lone) == (255, :table, false))
}

test "a table's small value may be the real pointer, so a word that shares its bytes stays too" {
  small = Pointer { at: 0, target: 16, kind: :string, support: :table }
  large = Pointer { ..small, at: 3, target: 0x1000 }
  expect chosen([small, large], 0) == []
}

test "a repeated entry and a pointer that share bytes are both left out" {
  entry = Pointer { at: 0, target: 16, kind: :string, support: :repeat }
  other = Pointer { ..entry, at: 3, support: each(Support.table, :list, :repeat) }
  expect chosen([entry, other], 0x1000) == []
}

test "a word with any byte of a string that's pointed at is left out, unless it's a link" {
  (support, with_lone, at) = (each(Support.all), each(false, true), each(4..=13))
  survey = Survey("\0\0\0\0\0\0\0\0boot\0".bytes)
  pointer = Pointer { at, target: 0, kind: :record, support }
  pointers: List<Pointer> = [pointer, Pointer { at: 32, target: 8, kind: :string, support: :table }]
  candidates = Candidates {
    layout: :le32,
    base: 0x1000,
    pointers,
    protected: protected.find(pointers, survey, 4),
  }

  is_wanted = with_lone or support is not :lone
  expect choose(candidates, with_lone).any(word => word.at == at)
    == (is_wanted and (support is :list or at is 4 | 13))
}
