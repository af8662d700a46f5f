import random

const any_base = u64.max_value()
const plenty = 1_000_000_000

// Lists the bases that have enough votes, with their votes, by trying every pair.
fn count_plainly(values: [u64], targets: [Size], shift: Shift, max_base: u64) -> List<(u64, Int)> {
  var votes = Map<u64, Int>()
  for value in values {
    for target in targets {
      base = value.checked_sub(u64(target)) else continue
      if base <= max_base and base % (u64(1) << shift) == 0 { votes.increment(base) }
    }
  }

  votes.map((base, count) => (base, count)).filter(((_, count)) => count >= 3).sorted()
}

fn in_order<T: Ordered + Copy + Equal>(take items: List<T>) -> List<T> {
  items.sort()
  items.dedup()
  items
}

// A few multiples of one unit, so that many pairs agree, and some lie on a window's edge.
type Unit = Int where it is 1 | 3 | 4096 | 32_767 | 65_536 | 1_000_000

test "windows count what a plain vote does" (seed: u16, unit: Unit, shift: Shift, is_high: Bool) {
  var rng = random.new(seed)
  lowest = if is_high { u64.max_value() - u64(199 * unit) } else { u64(0) }
  values = in_order(List.filled_by(40, _ => lowest + u64(rng.below(200) * unit)))
  targets = in_order(List.filled_by(20, _ => Size(rng.below(40) * unit)))
  max_base = lowest + u64(rng.below(200) * unit)

  var counted = List<(u64, Int)>()
  voters = with_company(values, targets[targets.size - 1])
  count_votes(voters, targets, shift, max_base, (first_slot, counts) => {
    for start in 0..counts.size by 4096 {
      for i, votes in counts[start..].first_items(4096) {
        if votes >= 3 {
          counted.push(((first_slot + u64(start + i)) << shift, Int(votes)))
        }
      }
    }
  })

  expect counted == count_plainly(values, targets, shift, max_base)
}

const scattered: List<Size> = [3, 20, 31, 70, 102, 160, 181, 255]

fn addresses(base: u64, targets: [Size]) -> List<u64> { targets.map(target => base + u64(target)) }

test "two bases in one block are both nominated" {
  values = in_order(addresses(0x1000, scattered) + addresses(0x1009, scattered))
  expect run(values, scattered, any_base, plenty, _ => true).standing_out[..2] == [0x1000, 0x1009]
}

test "a base that stands out is nominated, though a crowd of small numbers has more votes" {
  targets = scattered + List.filled_by(30, i => Size(1000 + 7 * i))
  values = List.filled_by(3000, i => u64(i + 1)) + addresses(0x800_0001, scattered)
  expect run(values, targets, any_base, plenty, _ => true).standing_out[0] == 0x800_0001
}

test "a small budget limits the vote to aligned bases" {
  values = addresses(0x1001, scattered) + addresses(0x5000, scattered)
  expect run(values, scattered, any_base, plenty, _ => true).shift == 0
  expect run(values, scattered, any_base, 0, _ => true)
    == Tally { standing_out: [0x5000], most_voted: [0x5000], peaks: [0x5000], shift: 12 }
}

expect run([1, 2, 3], [], any_base, plenty, _ => true).nominees() == []

test "only a sample votes if even the aligned bases would take too long" {
  targets = List.filled_by(100_000, i => Size(4096 * i))
  values = addresses(0x1000, targets)
  expect plan(values, targets, plenty) == Plan { shift: 12, one_in: 3 }
  expect 33_000 < values.count(value => is_drawn(value, 3)) < 33_700
}
