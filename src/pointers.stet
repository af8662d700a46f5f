// Follows an image's words under one interpretation, and cites those that reach a target.
import ./clues { Clues, Kind }
import ./layout { Layout }
import ./lists
import ./records { starts_record }
import ./survey { Survey, starts_string }
import ./tables

// What a pointer is part of.
pub type Support =
  | lone
  | table
  | list
  | repeat  // filler that continues a table, which is moved but never cited

// A word, by its offset, and the offset that it's the address of.
pub data Word { at: Size, target: Size }

pub data Pointer { at: Size, target: Size, kind: Kind, support: Support }

pub data Evidence {
  pointers: List<Pointer>,  // in the order that they're stored
  pinned_by_tables: Size,
  list_nodes: Size,
}

// Whether the word at `at` is exactly the address of `target`, with both inside the image.
pub spec fn reaches(image: [u8], layout: Layout, base: Int, at: Int, target: Int) -> Bool {
  0 <= at
    and at + layout.bytes <= image.size
    and 0 <= target < image.size
    and layout.spelled(image, at) == base + target
}

pub spec fn are_words_in_order(words: [Word]) -> Bool {
  every j in 0..words.size {
    every i in 0..j { words[i].at < words[j].at }
  }
}

pub spec fn are_pointers_in_order(pointers: [Pointer]) -> Bool {
  every j in 0..pointers.size {
    every i in 0..j { pointers[i].at < pointers[j].at }
  }
}

// Whether the word at `at` reaches `target`, and is more than zeros, filler or text.
pub spec fn points_at(survey: Survey, layout: Layout, base: Int, at: Int, target: Int) -> Bool {
  reaches(survey.image, layout, base, at, target) and survey.is_evidence(at, layout.bytes)
}

// Whether there's more at `target` than zeros and filler. A node's first fields may be those, but
// its link isn't.
pub spec fn is_target(survey: Survey, layout: Layout, target: Int, kind: Kind) -> Bool {
  match kind {
    :string => starts_string(survey.image, target)
    :record => starts_record(survey, target)
    :node => any at in target..target + 8 * layout.bytes { survey.is_evidence(at, layout.bytes) }
  }
}

// Whether the word at `at` is in a table of pointers to strings and records.
pub spec fn is_in_table(survey: Survey, layout: Layout, base: Int, at: Int) -> Bool {
  opaque
  any hits: List<Word> {
    tables.is_entry(hits, layout.bytes, at) and every hit in hits {
      points_at(survey, layout, base, hit.at, hit.target)
        and (starts_string(survey.image, hit.target) or starts_record(survey, hit.target))
    }
  }
}

// Whether the word at `at` is a link in a mutually linked list.
pub spec fn is_in_list(survey: Survey, layout: Layout, base: Int, at: Int) -> Bool {
  opaque
  any words: List<Word> {
    lists.is_link(words, layout.bytes, at)
      and every word in words { points_at(survey, layout, base, word.at, word.target) }
  }
}

// Whether two pointers are side by side, and each is in a table or a list.
pub spec fn has_adjacent(survey: Survey, layout: Layout, base: Int) -> Bool {
  any at in 0..survey.image.size {
    is_supported(survey, layout, base, at) and is_supported(survey, layout, base, at + layout.bytes)
  }
}

spec fn is_supported(survey: Survey, layout: Layout, base: Int, at: Int) -> Bool {
  is_in_table(survey, layout, base, at) or is_in_list(survey, layout, base, at)
}

// Whether all that's said of a cited pointer is true of the image.
pub spec fn Pointer.is_true(self, survey: Survey, layout: Layout, base: Int) -> Bool {
  points_at(survey, layout, base, @at, @target)
    and is_target(survey, layout, @target, @kind)
    and match @support {
      :lone => true
      :table => is_in_table(survey, layout, base, @at)
      :list => is_in_list(survey, layout, base, @at)
      :repeat => false
    }
}

// Whether `cited` has each word that's read, counts as evidence and reaches a known target.
pub spec fn leaves_none_out(cited: [Pointer], survey: Survey, clues: Clues, base: Int) -> Bool {
  every at in 0..survey.image.size {
    every target: Size {
      if clues.reads(at)
          and points_at(survey, clues.layout, base, at, target)
          and clues.kind_at(target) is not none {
        any pointer in cited { pointer.at == at and pointer.target == target }
      }
    }
  }
}

pub fn follow(survey: Survey, clues: Clues, base: u64) -> Evidence {
  proved require clues.are_from(survey)
  claim every pointer in result.pointers { pointer.is_true(survey, clues.layout, base) }
  claim are_pointers_in_order(result.pointers)
  claim leaves_none_out(result.pointers, survey, clues, base)

  // Zeros and filler earn no points from the checks either.
  claim before tables.find(given, _, _) {
    every word in given { points_at(survey, clues.layout, base, word.at, word.target) }
  }

  claim before lists.find(given, _) {
    every word in given { points_at(survey, clues.layout, base, word.at, word.target) }
  }

  words = words_inside(survey, clues, base)
  hits = words.filter(word => clues.kind_at(word.target) is not none)
  in_tables = tables.find(hits, clues, base)
  in_lists = lists.find(words, clues)
  prove every hit in hits {
    points_at(survey, clues.layout, base, hit.at, hit.target)
      and (starts_string(survey.image, hit.target) or starts_record(survey, hit.target))
  }

  var pointers = List<Pointer>()
  for i, word in words {
    invariant every pointer in pointers { i > 0 and pointer.at <= words[i - 1].at }
    invariant every done in words[..i] {
      clues.kind_at(done.target) is none
        or any pointer in pointers { pointer.at == done.at and pointer.target == done.target }
    }

    is_link = in_lists.links.has(word.at)
    kind = clues.kind_at(word.target) else if is_link { Kind.node } else { continue }
    support: Support = if is_link {
      proof lists.link_is_answered(words, clues.layout.bytes, word)
      prove is_in_list(survey, clues.layout, base, word.at)
      :list
    } else if in_tables.entries.has(word.at) {
      :table
    } else {
      :lone
    }

    prove is_target(survey, clues.layout, word.target, kind)
    pointers.push(Pointer { at: word.at, target: word.target, kind, support })
  }

  Evidence { pointers, pinned_by_tables: in_tables.pinned, list_nodes: in_lists.nodes }
}

// Every word that could be a pointer and is an address inside the image, in order.
pub fn words_inside(survey: Survey, clues: Clues, base: u64) -> List<Word> {
  claim are_words_in_order(result)
  claim every word in result { points_at(survey, clues.layout, base, word.at, word.target) }
  claim has_all_before(result, survey, clues, base, survey.image.size)

  layout = clues.layout
  image = survey.image[..]
  var words = List<Word>()
  for at in clues.skew..=image.size - layout.bytes by clues.step {
    invariant are_words_in_order(words) and every word in words { word.at < at }
    invariant has_all_before(words, survey, clues, base, at)

    proof clues.next_read_is_a_step_on(at)
    value = layout.load(image, at)
    if (value >= base) & (value -% base < u64(image.size))
        and survey.has_evidence_at(at, layout.bytes) {
      words.push(Word { at, target: Size(value - base) })
    }
  }

  words
}

spec fn has_all_before(words: [Word], survey: Survey, clues: Clues, base: Int, end: Int) -> Bool {
  every at in 0..end {
    every target: Size {
      if clues.reads(at) and points_at(survey, clues.layout, base, at, target) {
        any word in words { word.at == at and word.target == target }
      }
    }
  }
}
