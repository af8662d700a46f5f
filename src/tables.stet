// Checks an interpretation against pointer tables: evenly spaced words that each reach a target.
// The words may be side by side, or one field of an array of structures.
import bitset { BitSet }
import ./clues { Clues }
import ./pointers { Word, are_words_in_order }
import ./votes { nearby }

pub const min_targets = 4
pub const max_spacing_words = 16

pub data Tables {
  entries: BitSet,  // the offset of each word that's in a table
  pinned: Size,     // how many targets are reached from a table that fits no base close by
}

// `length` offsets, which start at `first` and are `spacing` apart.
pub data Run { first: Size, spacing: Size, length: Size } where spacing > 0

spec fn Run.has(self, at: Int) -> Bool {
  @first <= at < @first + @length * @spacing and (at - @first) % @spacing == 0
}

// Whether one of `hits` is at each of the run's offsets, and four of those have different targets.
spec fn is_table(hits: [Word], run: Run) -> Bool {
  (every k in 0..run.length {
    any hit in hits { hit.at == run.first + k * run.spacing }
  })
    and any targets: List<Size> {
      targets.size >= 4
        and (every i in 1..targets.size { targets[i - 1] < targets[i] })
        and every target in targets {
          any hit in hits { run.has(hit.at) and hit.target == target }
        }
    }
}

pub spec fn is_entry(hits: [Word], word_bytes: Int, at: Int) -> Bool {
  opaque
  any run: Run {
    run.spacing <= 16 * word_bytes and run.has(at) and is_table(hits, run)
  }
}

// `hits` are the words that reach a target.
pub fn find(hits: [Word], clues: Clues, base: u64) -> Tables {
  proved require are_words_in_order(hits)
  claim every at: Size {
    if result.entries.has(at) { is_entry(hits, clues.layout.bytes, at) }
  }

  stored_at = BitSet.of(hits.map(hit => hit.at))
  var entries = BitSet(), pinned = BitSet()
  for words in 1..max_spacing_words + 1 {
    spacing = words * clues.layout.bytes
    for i, first in hits {
      if stored_at.has(first.at - spacing) { continue }
      run = longest_run(stored_at, first.at, spacing)
      if run.length < min_targets or longest_run(entries, first.at, spacing) == run { continue }

      table = words_in(hits[i..], run)
      targets = distinct_targets(table)
      if targets.size < min_targets { continue }

      prove every target in targets {
        any hit in hits { run.has(hit.at) and hit.target == target }
      }

      prove is_table(hits, run)
      for hit in table { entries.add(hit.at) }

      if not targets_slide(targets, clues) and not values_slide(targets, clues, base) {
        for target in targets { pinned.add(target) }
      }
    }
  }

  Tables { entries, pinned: pinned.count() }
}

pub inline fn longest_run(offsets: BitSet, first: Size, spacing: Size) -> Run {
  claim result.first == first and result.spacing == spacing
  claim every k in 0..result.length { offsets.has(first + k * spacing) }
  claim not offsets.has(first + result.length * spacing)

  var length: Size = 0
  while offsets.has(first + length * spacing) { length += 1 }
  Run { first, spacing, length }
}

fn words_in(hits: [Word], run: Run) -> List<Word> {
  proved require are_words_in_order(hits), every hit in hits { hit.at >= run.first }
  claim every hit in result { hits.has(hit) and run.has(hit.at) }

  end = hits.partition_point(hit => hit.at < run.first + run.length * run.spacing)
  hits[..end].filter(hit => (hit.at - run.first) % run.spacing == 0)
}

fn distinct_targets(table: [Word]) -> List<Size> {
  claim every i in 1..result.size { result[i - 1] < result[i] }
  claim every target in result {
    any hit in table { hit.target == target }
  }

  var targets = table.map(hit => hit.target)
  targets.sort()
  targets.dedup()
  targets
}

// Whether the same words would all reach other targets under a base close by, as they do when
// they point into the middle of an array.
fn targets_slide(targets: [Size], clues: Clues) -> Bool {
  first = targets[0]
  (clues.strings.near(first, nearby) + clues.records.near(first, nearby)).any(other => {
    other != first and targets.all(target => clues.kind_at(target + other - first) is not none)
  })
}

// Whether other words would reach all the same targets under a base close by, as they do when the
// table is part of a longer series of numbers.
fn values_slide(targets: [Size], clues: Clues, base: u64) -> Bool {
  first = base + u64(targets[0])
  clues.values_inside(first.saturating_sub(nearby), 2 * nearby + 1).any(other => {
    other != first and targets.all(target => {
      other.checked_add(u64(target - targets[0])) is some(value) and clues.has_value(value)
    })
  })
}
