// Chooses the pointers that are sure enough to be rewritten.
import bitset { BitSet }
import ./clues { Clues, Kind }
import ./columns
import ./finding { Interpretation }
import ./map_file { Remarks }
import ./pointers { Pointer, Word }
import ./ranking { Ranking }
import ./relocation { PointerMap }
import ./repeats
import ./survey { Survey }

// Smaller values are common as sizes and counts, which can pass for a table under a low base.
const min_table_value = 256

pub type NoMap = undecided | among_numbers | none_supported

pub data Selection { map: PointerMap, base: u64, left_out: Size, remarks: Remarks }

// The makings of a Selection, which may have no words.
data Choice { words: List<Word>, left_out: Size, remarks: Remarks = Remarks {} }

// A pointer is well supported if it's in a table or a list. A lone one may be a number that hits a
// target by luck, and rewriting that would damage code or data.
pub fn select(
  survey: Survey,
  ranking: Ranking,
  with_lone: Bool,
  with_columns: Bool = false,
) -> Selection fails NoMap {
  proved require ranking.is_of(survey)
  claim if succeeds { ranking.verdict() is :decided }
  claim if succeeds {
    result.base == ranking.findings[0].base and result.map.layout == ranking.findings[0].layout
  }

  claim if succeeds {
    result.map.image_size == survey.image.size and every word in result.map.words {
      pointers.reaches(survey.image, result.map.layout, result.base, word.at, word.target)
        and any kind: Kind {
          pointers.is_target(survey, result.map.layout, word.target, kind)
        }
    }
  }

  // The harm: rewriting zeros, a number that only hits a target by luck, or filler that's no part
  // of a table.
  claim if succeeds and ranking.cite(survey, ranking.findings[0]) returns shown {
    every word in result.map.words {
      if survey.is_evidence(word.at, result.map.layout.bytes) {
        with_lone
          or pointers.is_in_table(survey, result.map.layout, result.base, word.at)
          or pointers.is_in_list(survey, result.map.layout, result.base, word.at)
      } else {
        repeats.is_repeat(
          shown,
          survey,
          ranking.clues_of(ranking.findings[0]),
          result.base,
          word.at,
          word.target,
        )
      }
    }
  }

  // Nor is a small number rewritten, unless it's a list's link.
  claim if succeeds and not with_lone {
    every word in result.map.words {
      result.map.layout.spelled(survey.image, word.at) >= 256
        or pointers.is_in_list(survey, result.map.layout, result.base, word.at)
    }
  }

  // The other harm: leaving a well-supported pointer behind, at the old base.
  claim if ranking.verdict() is :decided and candidates_in(survey, ranking) returns all {
    every pointer in all {
      if is_due(all, pointer, with_lone, ranking.findings[0].interpretation()) {
        succeeds and any word in result.map.words {
          word.at == pointer.at and word.target == pointer.target
        }
      }
    }
  }

  if ranking.verdict() is not :decided { fail :undecided }
  leader = ranking.findings[0]
  if with_columns and columns.is_among_numbers(leader.layout, leader.base, survey.image.size) {
    fail :among_numbers
  }

  candidates = candidates_in(survey, ranking)
  usual = choose(candidates, with_lone, leader.interpretation())
  Choice { words, left_out, remarks } = if with_columns {
    add_columns(usual, candidates, survey, ranking.clues_of(leader), leader.base)
  } else {
    Choice { left_out: candidates.size - usual.size, words: usual }
  }

  if words.is_empty() { fail :none_supported }
  map = PointerMap { layout: leader.layout, image_size: survey.image.size, words }
  Selection { map, base: leader.base, left_out, remarks }
}

// `usual` are the candidates that are saved without --columns.
fn add_columns(
  usual: [Word],
  candidates: [Pointer],
  survey: Survey,
  clues: Clues,
  base: u64,
) -> Choice {
  addresses = columns.find_addresses(survey, clues, base)
  in_columns = columns.find(addresses, survey, clues, base)
  var contenders = offsets_of(in_columns)
  for pointer in candidates { contenders.add(pointer.at) }

  kept = offsets_of(usual)
  var words = in_columns.filter(word => {
    not kept.has(word.at) and not shares_bytes(contenders, word.at, clues.layout.bytes)
  })

  from_columns = offsets_of(words)
  words.extend(usual)
  words.sort_by_int(word => word.at)
  unsaved = addresses.filter(word => not kept.has(word.at) and not from_columns.has(word.at))
  Choice {
    left_out: contenders.count() - words.size,
    words,
    remarks: Remarks { from_columns, unsaved },
  }
}

fn offsets_of(words: [Word]) -> BitSet { BitSet.of(words.map(word => word.at)) }

// Whether the word at `at` shares bytes with one at another of these offsets.
fn shares_bytes(offsets: BitSet, at: Size, bytes: Size) -> Bool {
  any other in at - bytes + 1..at + bytes { other != at and offsets.has(other) }
}

// The leader's words that count as either saved or left out.
fn candidates_in(survey: Survey, ranking: Ranking) -> List<Pointer> {
  proved require ranking.is_of(survey)
  claim if ranking.cite(survey, ranking.findings[0]) returns cited {
    repeats.are_added(
      result,
      cited,
      survey,
      ranking.clues_of(ranking.findings[0]),
      ranking.findings[0].base,
    )
  }

  leader = ranking.findings[0]
  repeats.add_to(ranking.cite(survey, leader), survey, ranking.clues_of(leader), leader.base)
}

fn choose(candidates: [Pointer], with_lone: Bool, reading: Interpretation) -> List<Word> {
  proved require pointers.are_in_order(candidates)
  claim every word in result {
    any pointer in candidates {
      word.at == pointer.at
        and word.target == pointer.target
        and is_trusted(pointer, with_lone, reading.base)
    }
  }

  claim every pointer in candidates {
    if is_due(candidates, pointer, with_lone, reading) {
      any word in result { word.at == pointer.at and word.target == pointer.target }
    }
  }

  wanted = candidates.filter(pointer => with_lone or pointer.support is not :lone)
  var words = List<Word>()
  for i, pointer in wanted {
    invariant every done in wanted[..i] {
      if is_due(candidates, done, with_lone, reading) {
        any word in words { word.at == done.at and word.target == done.target }
      }
    }

    is_small = reading.base + u64(pointer.target) < min_table_value
    if is_small and not with_lone and pointer.support is not :list { continue }
    if not overlaps_another(wanted, i, reading.layout.bytes) {
      words.push(Word { at: pointer.at, target: pointer.target })
    }
  }

  words
}

spec fn is_trusted(pointer: Pointer, with_lone: Bool, base: Int) -> Bool {
  with_lone
    or pointer.support is :list
    or (pointer.support is not :lone and base + pointer.target >= 256)
}

// Whether a pointer is well enough supported, and shares no byte with another that could be.
spec fn is_due(
  candidates: [Pointer],
  pointer: Pointer,
  with_lone: Bool,
  reading: Interpretation,
) -> Bool {
  is_trusted(pointer, with_lone, reading.base) and every other in candidates {
    other.at == pointer.at
      or other.at + reading.layout.bytes <= pointer.at
      or pointer.at + reading.layout.bytes <= other.at
      or (other.support is :lone and not with_lone)
  }
}

// Unaligned words can share bytes. At most one of them is a pointer, and there's no telling which.
fn overlaps_another(in_order: [Pointer], i: Size, bytes: Size) -> Bool {
  (in_order.get(i - 1) is some(before) and before.at + bytes > in_order[i].at)
    or (in_order.get(i + 1) is some(after) and in_order[i].at + bytes > after.at)
}
