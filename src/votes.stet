// Weighs the votes for one base.
//
// A count of votes says little. Small numbers hit targets under any low base, and if pointers lead
// to evenly spaced targets, they nearly all still do when the base is one space off. So a base only
// earns points for the votes that set it apart from every base close by.
import ./clues { Targets }

// How far off a base can be, and still be close by. No record is longer.
pub const nearby = 256

pub data Votes {
  count: Size = 0,
  beyond_chance: Size = 0,  // how many more that is than the bases close by have on average
  points: Size = 0,
}

pub spec fn is_address(value: u64, base: u64, targets: Targets) -> Bool {
  any offset in targets.offsets { value == base + offset }
}

// `values` are in order, with no repeats.
pub fn weigh(values: [u64], base: u64, targets: Targets) -> Votes {
  // Each vote takes a value that's exactly a target's address, and earns a point at most.
  claim result.count <= values.count(value => is_address(value, base, targets))
  claim result.points <= result.count

  offsets = targets.offsets[..]
  last = offsets.last() else return Votes {}

  // For each base close by, its votes, and those of them that `base` has too.
  var votes = [0; 2 * nearby + 1], shared = [0; 2 * nearby + 1]
  var first_near = 0
  lowest = values.partition_point(value => i128(value) - base < -nearby)
  for i, value in values[lowest..] {
    invariant votes[nearby] <= values[..lowest + i].count(other => is_address(other, base, targets))

    if i128(value) - base > last + nearby { break }
    offset = Int(i128(value) - base)
    is_hit = targets.has(offset)
    while offsets[first_near] < offset - nearby { first_near += 1 }
    spec before = votes[nearby]
    for k, target in offsets[first_near..] {
      invariant votes[nearby] == before
        or (votes[nearby] == before + 1
          and is_address(value, base, targets)
          and k > 0
          and offset <= offsets[first_near + k - 1])

      if target > offset + nearby { break }
      votes[offset - target + nearby] += 1
      shared[offset - target + nearby] += Int(is_hit)
    }
  }

  count = votes[nearby]
  var points = count
  for rival in 0..votes.size {
    if rival != nearby {
      points = min(points, lead(count - shared[rival], votes[rival] - shared[rival]))
    }
  }

  by_chance = (votes.sum() - count) / (2 * nearby)
  Votes { count, beyond_chance: max(count - by_chance, 0), points }
}

// How surely one base beats another, from the votes that only one of them has. This is McNemar's
// statistic: `ours` if the other has none, and small if the gap could be luck.
fn lead(ours: Size, theirs: Size) -> Size {
  claim result <= max(ours - theirs, 0)
  claim if theirs == 0 { result == ours }

  if ours <= theirs {
    0
  } else {
    Size(i128(ours - theirs) * (ours - theirs) / (ours + theirs))
  }
}
