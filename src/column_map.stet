// Adds the addresses in columns to a plain map, as --columns asks.
import bitset { BitSet }
import ./candidates { Candidates, overlap }
import ./clues { Clues }
import ./columns
import ./map_file { Remarks }
import ./pointers { Word, reaches }
import ./survey { Survey }

// The makings of a map, which may have no words.
pub data Choice { words: List<Word>, left_out: Size, remarks: Remarks = Remarks {} }

// Whether a word is an address in a column, isn't protected, and shares no byte with another or
// with a candidate.
pub spec fn is_due(candidates: Candidates, survey: Survey, clues: Clues, word: Word) -> Bool {
  opaque
  bytes = candidates.layout.bytes
  columns.is_entry(survey, clues, candidates.base, word)
    and not candidates.protected.has(word.at)
    and (every other in candidates.pointers { not overlap(word.at, other.at, bytes) })
    and every other: Word {
      if columns.is_entry(survey, clues, candidates.base, other) {
        not overlap(word.at, other.at, bytes)
      }
    }
}

// Whether `unsaved` has just the addresses that `saved` doesn't.
pub spec fn are_the_rest(
  unsaved: [Word],
  saved: [Word],
  survey: Survey,
  clues: Clues,
  base: Int,
) -> Bool {
  opaque
  every word: Word {
    unsaved.has(word)
      == (columns.is_address(survey, clues, base, word.at, word.target) and not saved.has(word))
  }
}

// `plain` are the words that are saved without --columns.
pub fn add_to(plain: [Word], candidates: Candidates, survey: Survey, clues: Clues) -> Choice {
  proved require every word in plain {
    reaches(survey.image, clues.layout, candidates.base, word.at, word.target)
  }

  claim every word: Word {
    result.words.has(word) == (plain.has(word) or is_due(candidates, survey, clues, word))
  }

  claim every word in result.words { result.remarks.from_columns.has(word.at) != plain.has(word) }
  claim every word in result.words {
    reaches(survey.image, clues.layout, candidates.base, word.at, word.target)
  }

  claim are_the_rest(result.remarks.unsaved, result.words, survey, clues, candidates.base)

  base = candidates.base
  addresses = columns.find_addresses(survey, clues, base)
  in_columns = columns.find(addresses, survey, clues, base)
  prove every word in in_columns {
    reaches(survey.image, clues.layout, base, word.at, word.target)
  }

  // These words count as either saved or left out, and keep out an address that shares their bytes.
  var counted = offsets_of(in_columns)
  counted.add_all(BitSet.of(candidates.pointers.map(pointer => pointer.at)))
  prove every at: Size {
    counted.has(at)
      == ((any word in in_columns { word.at == at })
        or any pointer in candidates.pointers { pointer.at == at })
  }

  prove every word: Word {
    every other: Size {
      if is_due(candidates, survey, clues, word) and counted.has(other) {
        not overlap(word.at, other, candidates.layout.bytes)
      }
    }
  }

  prove every word: Word {
    is_due(candidates, survey, clues, word)
      == (in_columns.has(word) and candidates.can_rewrite(word.at, counted))
  }

  kept = offsets_of(plain)
  var words =
    in_columns.filter(word => not kept.has(word.at) and candidates.can_rewrite(word.at, counted))
  from_columns = offsets_of(words)
  prove every word: Word {
    if reaches(survey.image, clues.layout, base, word.at, word.target) {
      kept.has(word.at) == plain.has(word) and from_columns.has(word.at) == words.has(word)
    }
  }

  words.extend(plain)
  words.sort_by_int(word => word.at)

  unsaved = addresses.filter(word => not kept.has(word.at) and not from_columns.has(word.at))
  Choice {
    left_out: counted.count() - words.size,
    words,
    remarks: Remarks { from_columns, unsaved },
  }
}

fn offsets_of(words: [Word]) -> BitSet {
  claim every at: Int {
    result.has(at) == any word in words { word.at == at }
  }

  BitSet.of(words.map(word => word.at))
}
