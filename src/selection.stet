// Chooses the pointers that are sure enough to be rewritten.
import ./clues { Kind }
import ./pointers { Pointer, Word }
import ./ranking { Ranking }
import ./relocation { PointerMap }
import ./survey { Survey }

pub type NoMap = undecided | none_supported

pub data Selection { map: PointerMap, base: u64, left_out: Size }

// A pointer is well supported if it's in a table or a list. A lone one may be a number that hits a
// target by luck, and rewriting that would damage code or data.
pub fn select(survey: Survey, ranking: Ranking, with_lone: Bool) -> Selection fails NoMap {
  proved require ranking.is_of(survey)
  claim if succeeds { ranking.verdict() is :decided }
  claim if succeeds {
    result.base == ranking.findings[0].base and result.map.layout == ranking.findings[0].layout
  }

  // The harm: rewriting zeros, filler, or a number that only hits a target by luck.
  claim if succeeds {
    result.map.image_size == survey.image.size and every word in result.map.words {
      pointers.points_at(survey, result.map.layout, result.base, word.at, word.target)
        and (any kind: Kind {
          pointers.is_target(survey, result.map.layout, word.target, kind)
        })
        and (with_lone
          or pointers.is_in_table(survey, result.map.layout, result.base, word.at)
          or pointers.is_in_list(survey, result.map.layout, result.base, word.at))
    }
  }

  // Nor is a small number rewritten, unless it's a list's link.
  claim if succeeds and not with_lone {
    every word in result.map.words {
      result.map.layout.spelled(survey.image, word.at) >= 256
        or pointers.is_in_list(survey, result.map.layout, result.base, word.at)
    }
  }

  // The other harm: leaving a well-supported pointer behind, at the old base.
  claim if ranking.verdict() is :decided and ranking.cite(survey, ranking.findings[0]) returns all {
    every pointer in all {
      if is_due(all, pointer, with_lone, ranking.findings[0].layout.bytes) {
        succeeds and any word in result.map.words {
          word.at == pointer.at and word.target == pointer.target
        }
      }
    }
  }

  if ranking.verdict() is not :decided { fail :undecided }
  leader = ranking.findings[0]
  cited = ranking.cite(survey, leader)
  wanted = cited.filter(pointer => with_lone or pointer.support is not :lone)

  var words = List<Word>()
  for i, pointer in wanted {
    invariant every done in wanted[..i] {
      if is_due(cited, done, with_lone, leader.layout.bytes) {
        any word in words { word.at == done.at and word.target == done.target }
      }
    }

    if not overlaps_another(wanted, i, leader.layout.bytes) {
      words.push(Word { at: pointer.at, target: pointer.target })
    }
  }

  if words.is_empty() { fail :none_supported }
  left_out = cited.size - words.size
  map = PointerMap { layout: leader.layout, image_size: survey.image.size, words }
  Selection { map, base: leader.base, left_out }
}

// Whether a pointer is well enough supported, and shares no byte with another that is.
spec fn is_due(cited: [Pointer], pointer: Pointer, with_lone: Bool, bytes: Int) -> Bool {
  (with_lone or pointer.support is not :lone) and every other in cited {
    other.at == pointer.at
      or other.at + bytes <= pointer.at
      or pointer.at + bytes <= other.at
      or (other.support is :lone and not with_lone)
  }
}

// Unaligned words can share bytes. At most one of them is a pointer, and there's no telling which.
fn overlaps_another(in_order: [Pointer], i: Size, bytes: Size) -> Bool {
  (in_order.get(i - 1) is some(before) and before.at + bytes > in_order[i].at)
    or (in_order.get(i + 1) is some(after) and in_order[i].at + bytes > after.at)
}
