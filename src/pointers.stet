// Follows an image's words under one interpretation, and cites those that reach a target.
import ./clues { Clues, Kind }
import ./layout { Layout }
import ./lists
import ./survey { Survey }
import ./tables

// What a pointer is part of.
pub type Support = lone | table | list

// A word, by its offset, and the offset that it's the address of.
pub data Word { at: Size, target: Size }

pub data Pointer { at: Size, target: Size, kind: Kind, support: Support }

pub data Evidence {
  pointers: List<Pointer>,  // in the order that they're stored
  pinned_by_tables: Size,
  list_nodes: Size,
}

// Whether the word at `at` is exactly the address of `target`, with both inside the image.
pub spec fn reaches(image: [u8], layout: Layout, base: Int, at: Int, target: Int) -> Bool {
  0 <= at
    and at + layout.bytes <= image.size
    and 0 <= target < image.size
    and layout.spelled(image, at) == base + target
}

pub spec fn is_in_order(words: [Word]) -> Bool {
  every j in 0..words.size {
    every i in 0..j { words[i].at < words[j].at }
  }
}

pub fn follow(survey: Survey, clues: Clues, base: u64) -> Evidence {
  proved require clues.are_from(survey)
  claim every pointer in result.pointers {
    reaches(survey.image, clues.layout, base, pointer.at, pointer.target)
      and survey.is_evidence(pointer.at, clues.layout.bytes)
  }

  words = words_inside(survey, clues, base)
  in_tables = tables.find(words.filter(word => clues.kind_at(word.target) is not none), clues, base)
  in_lists = lists.find(words, clues)

  var pointers = List<Pointer>()
  for word in words {
    is_link = in_lists.links.has(word.at)
    kind = clues.kind_at(word.target) else if is_link { Kind.node } else { continue }
    support: Support = if is_link {
      :list
    } else if in_tables.entries.has(word.at) {
      :table
    } else {
      :lone
    }

    pointers.push(Pointer { at: word.at, target: word.target, kind, support })
  }

  Evidence { pointers, pinned_by_tables: in_tables.pinned, list_nodes: in_lists.nodes }
}

// Every word that could be a pointer and is an address inside the image, in order.
fn words_inside(survey: Survey, clues: Clues, base: u64) -> List<Word> {
  claim is_in_order(result)
  claim every word in result {
    reaches(survey.image, clues.layout, base, word.at, word.target)
      and survey.is_evidence(word.at, clues.layout.bytes)
  }

  layout = clues.layout
  image = survey.image[..]
  var words = List<Word>()
  for at in clues.skew..=image.size - layout.bytes by clues.step {
    invariant is_in_order(words) and every word in words { word.at < at }

    value = layout.load(image, at)
    if (value >= base) & (value -% base < u64(image.size))
        and survey.could_point(at, layout.bytes) {
      words.push(Word { at, target: Size(value - base) })
    }
  }

  words
}
