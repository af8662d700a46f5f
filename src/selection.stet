// Makes the map for a decided answer. plain_map and column_map choose its words, and the claims
// here say what the user can rely on.
import ./candidates { Candidates }
import ./clues { Clues, Kind }
import ./column_map { Choice }
import ./columns
import ./finding { Finding }
import ./map_file { Remarks }
import ./plain_map
import ./pointers { Pointer, Word }
import ./protected { is_protected }
import ./ranking { Ranking }
import ./relocation { PointerMap }
import ./repeats
import ./survey { Survey }

pub type NoMap = undecided | among_numbers | none_supported

pub data Selection { map: PointerMap, base: u64, left_out: Size, remarks: Remarks }

pub fn select(
  survey: Survey,
  ranking: Ranking,
  with_lone: Bool,
  with_columns: Bool = false,
) -> Selection fails NoMap {
  proved require ranking.is_of(survey)
  claim if succeeds {
    ranking.verdict is :decided(leader) and result.is_true(survey, leader)
  }

  claim if succeeds { result.has_no_numbers(survey, with_lone, with_columns) }

  // The harm: rewriting a word that's no pointer, or is part of a string.
  claim if succeeds
      and ranking.verdict is :decided(leader)
      and ranking.cite(survey, leader) returns cited {
    every word in result.map.words {
      result.is_supported(word, cited, survey, ranking.clues_of(leader), with_lone, with_columns)
        and not is_protected(cited, survey, word.at, leader.layout.bytes)
    }
  }

  // The other harm: leaving a well-supported pointer behind, at the old base. Or an address in a
  // column, when those were asked for.
  claim if ranking.verdict is :decided(leader)
      and not (with_columns
        and columns.is_among_numbers(leader.layout, leader.base, survey.image.size))
      and candidates_in(survey, ranking, leader) returns all {
    (every pointer in all.pointers {
      if plain_map.is_due(all, pointer, with_lone) {
        succeeds and result.map.words.has(Word { at: pointer.at, target: pointer.target })
      }
    })
      and every word: Word {
        if with_columns and column_map.is_due(all, survey, ranking.clues_of(leader), word) {
          succeeds and result.map.words.has(word)
        }
      }
  }

  // Or leaving any address behind without saying so.
  claim if succeeds and with_columns and ranking.verdict is :decided(leader) {
    clues = ranking.clues_of(leader)
    column_map.are_the_rest(result.remarks.unsaved, result.map.words, survey, clues, leader.base)
  }

  :decided(leader) = ranking.verdict else fail :undecided
  if with_columns and columns.is_among_numbers(leader.layout, leader.base, survey.image.size) {
    fail :among_numbers
  }

  candidates = candidates_in(survey, ranking, leader)
  plain = plain_map.choose(candidates, with_lone)
  Choice { words, left_out, remarks } = if with_columns {
    column_map.add_to(plain, candidates, survey, ranking.clues_of(leader))
  } else {
    Choice { left_out: candidates.pointers.size - plain.size, words: plain }
  }

  if words.is_empty() { fail :none_supported }
  map = PointerMap { layout: leader.layout, image_size: survey.image.size, words }
  Selection { map, base: leader.base, left_out, remarks }
}

fn candidates_in(survey: Survey, ranking: Ranking, leader: Finding) -> Candidates {
  proved require ranking.is_of(survey)
  claim if ranking.cite(survey, leader) returns cited {
    result.are_from(cited, survey, ranking.clues_of(leader), leader.base)
  }

  Candidates(ranking.cite(survey, leader), survey, ranking.clues_of(leader), leader.base)
}

// Whether the map is for this image and this leader, and each of its words reaches its target. Only
// an address that --columns added may point at zeros or filler.
spec fn Selection.is_true(self, survey: Survey, leader: Finding) -> Bool {
  @base == leader.base
    and @map.layout == leader.layout
    and @map.image_size == survey.image.size
    and every word in @map.words {
      pointers.reaches(survey.image, @map.layout, @base, word.at, word.target)
        and (@remarks.from_columns.has(word.at)
          or any kind: Kind { pointers.is_target(survey, @map.layout, word.target, kind) })
    }
}

// Whether a saved word is more than zeros, a number that only hits a target by luck, or filler
// that's no part of a table or a column.
spec fn Selection.is_supported(
  self,
  word: Word,
  cited: [Pointer],
  survey: Survey,
  clues: Clues,
  with_lone: Bool,
  with_columns: Bool,
) -> Bool {
  if @remarks.from_columns.has(word.at) {
    with_columns and columns.is_entry(survey, clues, @base, word)
  } else if survey.is_evidence(word.at, @map.layout.bytes) {
    with_lone
      or pointers.is_in_table(survey, @map.layout, @base, word.at)
      or pointers.is_in_list(survey, @map.layout, @base, word.at)
  } else {
    repeats.is_repeat(cited, survey, clues, @base, word.at, word.target)
  }
}

// Whether the map is free of likely numbers: a value under 256, unless it's a list's link or --lone
// was given, and with --columns any that's within 1 MiB of zero, above or below.
spec fn Selection.has_no_numbers(
  self,
  survey: Survey,
  with_lone: Bool,
  with_columns: Bool,
) -> Bool {
  every word in @map.words {
    value = @map.layout.spelled(survey.image, word.at)
    (value >= 256 or with_lone or pointers.is_in_list(survey, @map.layout, @base, word.at))
      and (not with_columns or 0x10_0000 <= value <= @map.layout.max_address - 0x10_0000)
  }
}

// Nothing calls this. It's here for its claim: unless --columns is refused, its map has every word
// that's saved without it, and the others are just the ones that are marked.
pub fn columns_only_add(survey: Survey, ranking: Ranking, with_lone: Bool) -> Bool {
  proved require ranking.is_of(survey)
  claim result

  plain = select(survey, ranking, with_lone) catch _ { return true }
  more = select(survey, ranking, with_lone, with_columns: true) catch reason {
    return reason is :among_numbers
  }

  plain.map.words.all(word => more.map.words.has(word))
    and more.map.words.all(
      word => plain.map.words.has(word) != more.remarks.from_columns.has(word.at)
    )
}
