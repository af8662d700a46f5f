// Chooses the pointers that are sure enough to be rewritten.
import bitset { BitSet }
import ./clues { Clues, Kind }
import ./columns
import ./finding { Interpretation }
import ./map_file { Remarks }
import ./named
import ./pointers { Pointer, Word }
import ./ranking { Ranking }
import ./relocation { PointerMap }
import ./repeats
import ./survey { Survey }

// Smaller values are common as sizes and counts, which can pass for a table under a low base.
const min_table_value = 256

pub type NoMap = undecided | among_numbers | none_supported

pub data Selection { map: PointerMap, base: u64, left_out: Size, remarks: Remarks }

// The makings of a Selection, which may have no words.
data Choice { words: List<Word>, left_out: Size, remarks: Remarks = Remarks {} }

// A pointer is well supported if it's in a table or a list. A lone one may be a number that hits a
// target by luck, and rewriting that would damage code or data.
pub fn select(
  survey: Survey,
  ranking: Ranking,
  with_lone: Bool,
  with_columns: Bool = false,
) -> Selection fails NoMap {
  proved require ranking.is_of(survey)
  claim if succeeds { ranking.verdict is :decided(..) }
  claim if succeeds {
    result.base == ranking.findings[0].base and result.map.layout == ranking.findings[0].layout
  }

  claim if succeeds {
    result.map.image_size == survey.image.size and every word in result.map.words {
      pointers.reaches(survey.image, result.map.layout, result.base, word.at, word.target)
        and (result.remarks.from_columns.has(word.at) or any kind: Kind {
          pointers.is_target(survey, result.map.layout, word.target, kind)
        })
    }
  }

  // The harm: rewriting zeros, a number that only hits a target by luck, or filler that's no part
  // of a table or a column.
  claim if succeeds and ranking.cite(survey, ranking.findings[0]) returns shown {
    every word in result.map.words {
      if result.remarks.from_columns.has(word.at) {
        with_columns
          and columns.is_entry(survey, ranking.clues_of(ranking.findings[0]), result.base, word)
      } else if survey.is_evidence(word.at, result.map.layout.bytes) {
        with_lone
          or pointers.is_in_table(survey, result.map.layout, result.base, word.at)
          or pointers.is_in_list(survey, result.map.layout, result.base, word.at)
      } else {
        repeats.is_repeat(
          shown,
          survey,
          ranking.clues_of(ranking.findings[0]),
          result.base,
          word.at,
          word.target,
        )
      }
    }
  }

  // Nor is text rewritten, if a table or a list points at it. A node may start with its own link.
  claim if succeeds and ranking.cite(survey, ranking.findings[0]) returns shown {
    every word in result.map.words {
      (any link in shown { link.at == word.at and link.support is :list })
        or not named.has_named_byte(shown, survey, word.at, result.map.layout.bytes)
    }
  }

  // Nor is a small number rewritten, unless it's a list's link.
  claim if succeeds and not with_lone {
    every word in result.map.words {
      result.map.layout.spelled(survey.image, word.at) >= 256
        or pointers.is_in_list(survey, result.map.layout, result.base, word.at)
    }
  }

  // Nor does --columns rewrite a number that's within 1 MiB of zero, above or below.
  claim if succeeds and with_columns {
    every word in result.map.words {
      0x10_0000
        <= result.map.layout.spelled(survey.image, word.at)
        <= result.map.layout.max_address - 0x10_0000
    }
  }

  // The other harm: leaving a well-supported pointer behind, at the old base.
  claim if ranking.verdict is :decided(..)
      and not (with_columns and is_refused(survey, ranking))
      and candidates_in(survey, ranking) returns all {
    every pointer in all {
      if is_due(all, pointer, with_lone, ranking.findings[0].interpretation())
          and (pointer.support is :list
            or not named.has_named_byte(
              all,
              survey,
              pointer.at,
              ranking.findings[0].layout.bytes,
            )) {
        succeeds and any word in result.map.words {
          word.at == pointer.at and word.target == pointer.target
        }
      }
    }
  }

  // Or an address in a column, when those were asked for.
  claim if ranking.verdict is :decided(..)
      and with_columns
      and not is_refused(survey, ranking)
      and candidates_in(survey, ranking) returns all {
    every word: Word {
      if is_due_in_column(
        all,
        survey,
        ranking.clues_of(ranking.findings[0]),
        ranking.findings[0].base,
        word,
      ) {
        succeeds and result.map.words.has(word)
      }
    }
  }

  // Or leaving any address behind without saying so.
  claim if succeeds and with_columns {
    are_the_rest(
      result.remarks.unsaved,
      result.map.words,
      survey,
      ranking.clues_of(ranking.findings[0]),
      result.base,
    )
  }

  if ranking.verdict is not :decided(..) { fail :undecided }
  leader = ranking.findings[0]
  if with_columns and columns.is_among_numbers(leader.layout, leader.base, survey.image.size) {
    fail :among_numbers
  }

  candidates = candidates_in(survey, ranking)
  text = named.find(candidates, survey)
  prove every at: Size {
    has_byte_in(text, at, leader.layout.bytes)
      == named.has_named_byte(candidates, survey, at, leader.layout.bytes)
  }

  usual = choose(candidates, text, with_lone, leader.interpretation())
  Choice { words, left_out, remarks } = if with_columns {
    add_columns(usual, candidates, text, survey, ranking.clues_of(leader), leader.base)
  } else {
    Choice { left_out: candidates.size - usual.size, words: usual }
  }

  prove every word in words {
    (any link in candidates { link.at == word.at and link.support is :list })
      or not named.has_named_byte(candidates, survey, word.at, leader.layout.bytes)
  }

  if words.is_empty() { fail :none_supported }
  map = PointerMap { layout: leader.layout, image_size: survey.image.size, words }
  Selection { map, base: leader.base, left_out, remarks }
}

// Nothing calls this. It's here for its claim: unless --columns is refused, its map has every word
// that's saved without it, and the others are just the ones that are marked.
pub fn columns_only_add(survey: Survey, ranking: Ranking, with_lone: Bool) -> Bool {
  proved require ranking.is_of(survey)
  claim result

  usual = select(survey, ranking, with_lone) catch _ { return true }
  more = select(survey, ranking, with_lone, with_columns: true) catch reason {
    return reason is :among_numbers
  }

  usual.map.words.all(word => more.map.words.has(word))
    and more.map.words.all(
      word => usual.map.words.has(word) != more.remarks.from_columns.has(word.at)
    )
}

spec fn is_refused(survey: Survey, ranking: Ranking) -> Bool {
  columns.is_among_numbers(ranking.findings[0].layout, ranking.findings[0].base, survey.image.size)
}

// Whether a word is an address in a column, and shares no byte with another, with a candidate, or
// with a string that a table or a list points at.
spec fn is_due_in_column(
  candidates: [Pointer],
  survey: Survey,
  clues: Clues,
  base: Int,
  word: Word,
) -> Bool {
  opaque
  columns.is_entry(survey, clues, base, word)
    and not named.has_named_byte(candidates, survey, word.at, clues.layout.bytes)
    and (every other in candidates { not overlap(word.at, other.at, clues.layout.bytes) })
    and every other: Word {
      if columns.is_entry(survey, clues, base, other) {
        not overlap(word.at, other.at, clues.layout.bytes)
      }
    }
}

spec fn overlap(at: Int, other: Int, bytes: Int) -> Bool {
  other != at and at - bytes < other < at + bytes
}

// Whether `unsaved` has just the addresses that `saved` doesn't.
spec fn are_the_rest(
  unsaved: [Word],
  saved: [Word],
  survey: Survey,
  clues: Clues,
  base: Int,
) -> Bool {
  opaque
  every word: Word {
    unsaved.has(word)
      == (columns.is_address(survey, clues, base, word.at, word.target) and not saved.has(word))
  }
}

// `usual` are the candidates that are saved without --columns.
fn add_columns(
  usual: [Word],
  candidates: [Pointer],
  text: BitSet,
  survey: Survey,
  clues: Clues,
  base: u64,
) -> Choice {
  proved require every at: Size { text.has(at) == named.is_named(candidates, survey, at) }
  proved require every word in usual {
    pointers.reaches(survey.image, clues.layout, base, word.at, word.target)
  }

  claim every word: Word {
    result.words.has(word)
      == (usual.has(word) or is_due_in_column(candidates, survey, clues, base, word))
  }

  claim every word in result.words { result.remarks.from_columns.has(word.at) != usual.has(word) }
  claim every word in result.words {
    pointers.reaches(survey.image, clues.layout, base, word.at, word.target)
  }

  claim are_the_rest(result.remarks.unsaved, result.words, survey, clues, base)

  addresses = columns.find_addresses(survey, clues, base)
  in_columns = columns.find(addresses, survey, clues, base)
  prove every word in in_columns {
    pointers.reaches(survey.image, clues.layout, base, word.at, word.target)
  }

  // These words keep out an address that shares their bytes, and count as either saved or left out.
  var contenders = offsets_of(in_columns)
  contenders.add_all(BitSet.of(candidates.map(pointer => pointer.at)))
  prove every at: Size {
    contenders.has(at)
      == ((any word in in_columns { word.at == at })
        or any pointer in candidates { pointer.at == at })
  }

  prove every word: Word {
    every other: Size {
      if is_due_in_column(candidates, survey, clues, base, word) and contenders.has(other) {
        not overlap(word.at, other, clues.layout.bytes)
      }
    }
  }

  prove every word: Word {
    is_due_in_column(candidates, survey, clues, base, word)
      == (in_columns.has(word)
        and not shares_bytes(contenders, word.at, clues.layout.bytes)
        and not has_byte_in(text, word.at, clues.layout.bytes))
  }

  kept = offsets_of(usual)
  var words = in_columns.filter(word => {
    not kept.has(word.at)
      and not shares_bytes(contenders, word.at, clues.layout.bytes)
      and not has_byte_in(text, word.at, clues.layout.bytes)
  })

  from_columns = offsets_of(words)
  prove every word: Word {
    if pointers.reaches(survey.image, clues.layout, base, word.at, word.target) {
      kept.has(word.at) == usual.has(word) and from_columns.has(word.at) == words.has(word)
    }
  }

  spec added = words
  words.extend(usual)
  words.sort_by_int(word => word.at)
  prove every word: Word { words.has(word) == (usual.has(word) or added.has(word)) }

  unsaved = addresses.filter(word => not kept.has(word.at) and not from_columns.has(word.at))
  Choice {
    left_out: contenders.count() - words.size,
    words,
    remarks: Remarks { from_columns, unsaved },
  }
}

fn offsets_of(words: [Word]) -> BitSet {
  claim every at: Int {
    result.has(at) == any word in words { word.at == at }
  }

  BitSet.of(words.map(word => word.at))
}

// Whether the word at `at` shares bytes with one at another of these offsets.
fn shares_bytes(offsets: BitSet, at: Size, bytes: Size) -> Bool {
  claim result == any other: Size { offsets.has(other) and overlap(at, other, bytes) }

  any other in at - bytes + 1..at + bytes { other != at and offsets.has(other) }
}

fn has_byte_in(text: BitSet, at: Size, bytes: Size) -> Bool {
  any i in at..at + bytes { text.has(i) }
}

// The leader's words that count as either saved or left out.
fn candidates_in(survey: Survey, ranking: Ranking) -> List<Pointer> {
  proved require ranking.is_of(survey)
  claim if ranking.cite(survey, ranking.findings[0]) returns cited {
    repeats.are_added(
      result,
      cited,
      survey,
      ranking.clues_of(ranking.findings[0]),
      ranking.findings[0].base,
    )
  }

  // Repeated entries name no more strings.
  claim if ranking.cite(survey, ranking.findings[0]) returns cited {
    every at: Int {
      named.is_named(result, survey, at) == named.is_named(cited, survey, at)
    }
  }

  leader = ranking.findings[0]
  repeats.add_to(ranking.cite(survey, leader), survey, ranking.clues_of(leader), leader.base)
}

// `text` has the bytes of the strings that tables and lists point at.
fn choose(
  candidates: [Pointer],
  text: BitSet,
  with_lone: Bool,
  reading: Interpretation,
) -> List<Word> {
  proved require pointers.are_in_order(candidates)
  claim every word in result {
    any pointer in candidates {
      word.at == pointer.at
        and word.target == pointer.target
        and is_trusted(pointer, with_lone, reading.base)
        and not is_text(pointer, text, reading.layout.bytes)
    }
  }

  claim every pointer in candidates {
    if is_due(candidates, pointer, with_lone, reading)
        and not is_text(pointer, text, reading.layout.bytes) {
      any word in result { word.at == pointer.at and word.target == pointer.target }
    }
  }

  wanted = candidates.filter(pointer => with_lone or pointer.support is not :lone)
  var words = List<Word>()
  for i, pointer in wanted {
    invariant every done in wanted[..i] {
      if is_due(candidates, done, with_lone, reading)
          and not is_text(done, text, reading.layout.bytes) {
        any word in words { word.at == done.at and word.target == done.target }
      }
    }

    is_small = reading.base + u64(pointer.target) < min_table_value
    if is_small and not with_lone and pointer.support is not :list { continue }
    if is_text(pointer, text, reading.layout.bytes) { continue }
    if not overlaps_another(wanted, i, reading.layout.bytes) {
      words.push(Word { at: pointer.at, target: pointer.target })
    }
  }

  words
}

// A link is borne out by the one that answers it, so it's a pointer even if its bytes are
// printable.
fn is_text(pointer: Pointer, text: BitSet, bytes: Size) -> Bool {
  pointer.support is not :list and has_byte_in(text, pointer.at, bytes)
}

spec fn is_trusted(pointer: Pointer, with_lone: Bool, base: Int) -> Bool {
  with_lone
    or pointer.support is :list
    or (pointer.support is not :lone and base + pointer.target >= 256)
}

// Whether a pointer is well enough supported, and shares no byte with another that could be.
spec fn is_due(
  candidates: [Pointer],
  pointer: Pointer,
  with_lone: Bool,
  reading: Interpretation,
) -> Bool {
  is_trusted(pointer, with_lone, reading.base) and every other in candidates {
    other.at == pointer.at
      or other.at + reading.layout.bytes <= pointer.at
      or pointer.at + reading.layout.bytes <= other.at
      or (other.support is :lone and not with_lone)
  }
}

// Unaligned words can share bytes. At most one of them is a pointer, and there's no telling which.
fn overlaps_another(in_order: [Pointer], i: Size, bytes: Size) -> Bool {
  (in_order.get(i - 1) is some(before) and before.at + bytes > in_order[i].at)
    or (in_order.get(i + 1) is some(after) and in_order[i].at + bytes > after.at)
}
