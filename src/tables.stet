// Checks an interpretation against pointer tables: evenly spaced words that each reach a target.
// The words may be side by side, or one field of an array of structures.
import bitset { BitSet }
import ./clues { Clues }
import ./pointers { Word }
import ./votes { nearby }

const min_targets = 4
const max_spacing_words = 16

pub data Tables {
  entries: BitSet,  // the offset of each word that's in a table
  pinned: Size,     // how many targets are reached from a table that fits no base close by
}

// `hits` are the words that reach a target, in order.
pub fn find(hits: [Word], clues: Clues, base: u64) -> Tables {
  stored_at = BitSet.of(hits.map(hit => hit.at))
  var entries = BitSet(), pinned = BitSet()
  for words in 1..=max_spacing_words {
    spacing = words * clues.layout.bytes
    for i, first in hits {
      if stored_at.has(first.at - spacing) { continue }
      var length = 1
      while stored_at.has(first.at + length * spacing) { length += 1 }
      if length < min_targets { continue }

      table = hits[i..][
        ..hits[i..].partition_point(hit => hit.at < first.at + length * spacing)
      ].filter(hit => (hit.at - first.at) % spacing == 0)
      if table.all(hit => entries.has(hit.at)) { continue }

      var targets = table.map(hit => hit.target)
      targets.sort()
      targets.dedup()
      if targets.size < min_targets { continue }

      for hit in table { entries.add(hit.at) }
      if not targets_slide(targets, clues) and not values_slide(targets, clues, base) {
        for target in targets { pinned.add(target) }
      }
    }
  }

  Tables { entries, pinned: pinned.count() }
}

// Whether the same words would all reach other targets under a base close by, as they do when
// they point into the middle of an array.
fn targets_slide(targets: [Size], clues: Clues) -> Bool {
  first = targets[0]
  (clues.strings.near(first, nearby) + clues.records.near(first, nearby)).any(other => {
    other != first and targets.all(target => clues.kind_at(target + other - first) is not none)
  })
}

// Whether other words would reach all the same targets under a base close by, as they do when the
// table is part of a longer series of numbers.
fn values_slide(targets: [Size], clues: Clues, base: u64) -> Bool {
  first = base + u64(targets[0])
  clues.values_inside(first.saturating_sub(nearby), 2 * nearby + 1).any(other => {
    other != first and targets.all(target => {
      other.checked_add(u64(target - targets[0])) is some(value) and clues.has_value(value)
    })
  })
}
