// Finds a table's repeated entries, such as its reserved slots. They're filler, so they're no
// evidence, but they have to move with the rest of the table.
import ./clues { Clues }
import ./pointers { Pointer, are_pointers_in_order, reaches }
import ./survey { Survey }

// Whether the word at `at` is passed over as filler, and reaches a string or a record.
spec fn is_hit(survey: Survey, clues: Clues, base: Int, at: Int, target: Int) -> Bool {
  reaches(survey.image, clues.layout, base, at, target)
    and survey.is_filler_word(at, clues.layout.bytes)
    and clues.kind_at(target) is not none
}

// Whether there's such a word at each of the first `length` steps from `start`.
spec fn is_row(
  survey: Survey,
  clues: Clues,
  base: Int,
  start: Int,
  step: Int,
  length: Int,
) -> Bool {
  every k in 1..length + 1 {
    any target: Size { is_hit(survey, clues, base, start + k * step, target) }
  }
}

// Whether an unbroken row of such words leads from `start` to the one at `at`.
spec fn leads_to(survey: Survey, clues: Clues, base: Int, start: Int, step: Int, at: Int) -> Bool {
  opaque
  any length: Size {
    length > 0 and at == start + length * step and is_row(survey, clues, base, start, step, length)
  }
}

spec fn is_joined(survey: Survey, clues: Clues, base: Int, entry: Pointer, at: Int) -> Bool {
  leads_to(survey, clues, base, entry.at, -clues.layout.bytes, at)
    or leads_to(survey, clues, base, entry.at, clues.layout.bytes, at)
}

// Whether the word at `at` is a repeated entry for `target`, in a table that's cited.
pub spec fn is_repeat(
  cited: [Pointer],
  survey: Survey,
  clues: Clues,
  base: Int,
  at: Int,
  target: Int,
) -> Bool {
  is_hit(survey, clues, base, at, target) and any entry in cited {
    entry.support is :table and is_joined(survey, clues, base, entry, at)
  }
}

// Whether `all` has the cited pointers and their tables' repeated entries, and nothing else.
pub spec fn are_added(
  all: [Pointer],
  cited: [Pointer],
  survey: Survey,
  clues: Clues,
  base: Int,
) -> Bool {
  (every pointer in cited { all.has(pointer) })
    and (every pointer in all {
      cited.has(pointer)
        or (pointer.support is :repeat
          and is_repeat(cited, survey, clues, base, pointer.at, pointer.target))
    })
    and every at: Size {
      every target: Size {
        if is_repeat(cited, survey, clues, base, at, target) {
          any pointer in all { pointer.at == at and pointer.target == target }
        }
      }
    }
}

// The cited pointers together with their tables' repeated entries.
pub fn add_to(cited: [Pointer], survey: Survey, clues: Clues, base: u64) -> List<Pointer> {
  proved require are_pointers_in_order(cited),
    every pointer in cited { pointer.is_true(survey, clues.layout, base) }
  claim are_pointers_in_order(result)
  claim are_added(result, cited, survey, clues, base)

  var all = cited.list()
  for i, entry in cited {
    invariant every pointer in all {
      cited.has(pointer)
        or (pointer.support is :repeat
          and is_repeat(cited, survey, clues, base, pointer.at, pointer.target))
    }

    invariant every done in cited[..i] {
      if done.support is :table { has_joined(all, survey, clues, base, done) }
    }

    if entry.support is :table { all.append(joined_to(entry, survey, clues, base)) }
  }

  // A row in the middle of a table is found from both of its ends.
  all.sort_by_int(pointer => pointer.at)
  all.dedup_by(pointer => pointer.at)
  prove every pointer in all {
    reaches(survey.image, clues.layout, base, pointer.at, pointer.target)
  }

  prove every entry in cited {
    if entry.support is :table { has_joined(all, survey, clues, base, entry) }
  }

  all
}

fn joined_to(entry: Pointer, survey: Survey, clues: Clues, base: u64) -> List<Pointer> {
  claim has_joined(result, survey, clues, base, entry)
  claim every pointer in result {
    pointer.support is :repeat
      and is_hit(survey, clues, base, pointer.at, pointer.target)
      and is_joined(survey, clues, base, entry, pointer.at)
  }

  bytes = clues.layout.bytes
  row(survey, clues, base, entry.at, -bytes) + row(survey, clues, base, entry.at, bytes)
}

spec fn has_joined(
  all: [Pointer],
  survey: Survey,
  clues: Clues,
  base: Int,
  entry: Pointer,
) -> Bool {
  every at: Size {
    if is_joined(survey, clues, base, entry, at) {
      any pointer in all { pointer.at == at }
    }
  }
}

// The unbroken row of repeated entries that begins one step from `start`.
fn row(survey: Survey, clues: Clues, base: u64, start: Size, step: Int) -> List<Pointer> {
  claim every pointer in result {
    pointer.support is :repeat
      and is_hit(survey, clues, base, pointer.at, pointer.target)
      and leads_to(survey, clues, base, start, step, pointer.at)
  }

  claim every at: Size {
    if leads_to(survey, clues, base, start, step, at) {
      any pointer in result { pointer.at == at }
    }
  }

  var found = List<Pointer>()
  while hit_at(survey, clues, base, start + (found.size + 1) * step) is some(next) {
    invariant every i, pointer in found {
      pointer.at == start + (i + 1) * step
        and pointer.support is :repeat
        and is_hit(survey, clues, base, pointer.at, pointer.target)
    }

    found.push(next)
  }

  prove every length: Size {
    is_row(survey, clues, base, start, step, length) == (length <= found.size)
  }

  prove every i in 0..found.size { is_row(survey, clues, base, start, step, i + 1) }
  prove every length in 1..found.size + 1 { found[length - 1].at == start + length * step }
  found
}

fn hit_at(survey: Survey, clues: Clues, base: u64, at: Int) -> Pointer? {
  claim if result is some(pointer) {
    pointer.at == at
      and pointer.support is :repeat
      and is_hit(survey, clues, base, at, pointer.target)
  } else {
    every target: Size { not is_hit(survey, clues, base, at, target) }
  }

  bytes = clues.layout.bytes
  if at < 0 or at > survey.image.size - bytes or not survey.has_filler_word_at(at, bytes) {
    return none
  }

  target = i128(clues.layout.load(survey.image, at)) - base
  if target < 0 or target >= survey.image.size { return none }
  Pointer { at, target: Size(target), kind: try clues.kind_at(Size(target)), support: :repeat }
}
