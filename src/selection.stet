// Chooses the pointers that are sure enough to be rewritten.
import ./pointers { Pointer, Word, reaches }
import ./ranking { Ranking }
import ./relocation { PointerMap }
import ./survey { Survey }

pub type NoMap = undecided | none_supported

pub data Selection { map: PointerMap, base: u64, left_out: Size }

// A pointer is well supported if it's in a table or a list. A lone one may be a number that hits a
// target by luck, and rewriting that would damage code or data.
pub fn select(survey: Survey, ranking: Ranking, with_lone: Bool) -> Selection fails NoMap {
  proved require ranking.is_of(survey)
  claim if succeeds { ranking.verdict() is :decided }
  claim if succeeds {
    result.base == ranking.findings[0].base and result.map.layout == ranking.findings[0].layout
  }

  claim if succeeds {
    every word in result.map.words {
      reaches(survey.image, result.map.layout, result.base, word.at, word.target)
    }
  }

  if ranking.verdict() is not :decided { fail :undecided }
  leader = ranking.findings[0]
  cited = ranking.cite(survey, leader)
  wanted = cited.filter(pointer => with_lone or pointer.support is not :lone)

  var words = List<Word>()
  for i, pointer in wanted {
    if not overlaps_another(wanted, i, leader.layout.bytes) {
      words.push(Word { at: pointer.at, target: pointer.target })
    }
  }

  if words.is_empty() { fail :none_supported }
  left_out = cited.size - words.size
  map = PointerMap { layout: leader.layout, image_size: survey.image.size, words }
  Selection { map, base: leader.base, left_out }
}

// Unaligned words can share bytes. At most one of them is a pointer, and there's no telling which.
fn overlaps_another(in_order: [Pointer], i: Size, bytes: Size) -> Bool {
  (in_order.get(i - 1) is some(before) and before.at + bytes > in_order[i].at)
    or (in_order.get(i + 1) is some(after) and in_order[i].at + bytes > after.at)
}
