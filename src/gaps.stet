// Finds bases of any alignment in an image that's too large for a full vote.
//
// Strings that lie side by side are often all pointed at. Then the gaps between neighboring values
// are the strings' lengths, whatever the base is. So a value need only vote for the few targets
// that are followed by the same gaps as it is.
import ./tally

const gaps_compared = 3

// A series of gaps that's more common than this says too little to be worth its votes.
const max_matches = 16

// `values` and `targets` are in order, with no repeats.
pub fn nominate(values: [u64], targets: [Size], is_possible: fn(u64) -> Bool) -> List<u64> {
  offsets = targets.map(target => u64(target))
  var by_gaps = Map<u32, List<u64>>()
  for i, offset in offsets {
    if gaps_after(offsets[i..]) is some(gaps) { by_gaps.get_or_insert(gaps, []).push(offset) }
  }

  var votes = List<u64>()
  for i, value in values {
    gaps = gaps_after(values[i..]) else continue
    matches = by_gaps.get(gaps) else continue
    if matches.size > max_matches { continue }
    for offset in matches {
      if value.checked_sub(offset) is some(base) and is_possible(base) { votes.push(base) }
    }
  }

  tally.most_common(votes)
}

// The first few gaps between these numbers, a byte each, if they're that small.
fn gaps_after(numbers: [u64]) -> u32? {
  if numbers.size <= gaps_compared { return none }

  var gaps: u32 = 0
  for i in 0..gaps_compared { gaps = (gaps << 8) | try u8.of(numbers[i + 1] - numbers[i]) }
  gaps
}

const offsets_in_test: List<Size> = [3, 20, 31, 70, 102, 160, 181, 255]

test "neighboring targets give away a base that isn't aligned" {
  values = [u64(5), 0x100] + offsets_in_test[1..7].map(offset => 0x7001 + u64(offset))
  expect nominate(values, offsets_in_test, _ => true) == [0x7001]
  expect nominate(values, offsets_in_test, base => base < 0x7001) == []
  expect nominate(values[..7], offsets_in_test, _ => true) == []
}
