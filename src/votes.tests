import random

fn weigh_offsets(pointed_at: [Int], base: u64, targets: [Size]) -> Votes {
  weigh(pointed_at.map(offset => u64(0x1000 + offset)), base, Targets(targets))
}

// No two pairs of these are the same distance apart.
const scattered: List<Size> = [0, 10, 40, 100, 120, 170]
const spaced = List.filled_by(50, i => Size(16 * i))

test "pointers to scattered targets earn nearly a point each" {
  expect weigh_offsets(scattered, 0x1000, scattered)
    == Votes { count: 6, beyond_chance: 6, points: 5 }
  expect weigh_offsets(scattered, 0x100a, scattered)
    == Votes { count: 1, beyond_chance: 1, points: 0 }
}

test "pointers to evenly spaced targets earn one point in all" {
  expect weigh_offsets(spaced, 0x1000, spaced) == Votes { count: 50, beyond_chance: 48, points: 1 }
  expect weigh_offsets(spaced, 0x1010, spaced) == Votes { count: 49, beyond_chance: 47, points: 0 }
}

test "a run of numbers that hits everything earns nothing" {
  expect weigh_offsets(List.filled_by(200, i => i), 0x1000, scattered)
    == Votes { count: 6, beyond_chance: 4, points: 0 }
}

test "it agrees with trying each base close by in turn" (seed: u16, is_high: Bool) {
  var rng = random.new(seed)
  base = if is_high { u64.max_value() - 1500 } else { u64(rng.below(400)) }
  targets = rng.sample(List.filled_by(1000, i => Size(i)), rng.below(30)).sorted()
  var values = targets.filter(_ => rng.chance(0.7)).map(target => base + u64(target))
  for _ in 0..rng.below(20) { values.push(base.saturating_sub(300) + u64(rng.below(1700))) }
  values.sort()
  values.dedup()

  ours = values.filter(value => targets.any(target => i128(value) == i128(base) + target))
  var points = ours.size, others = 0
  for error in -256..=256 {
    if error == 0 { continue }
    theirs =
      values.filter(value => targets.any(target => i128(value) == i128(base) + error + target))
    others += theirs.size
    only_ours = ours.count(value => not theirs.has(value))
    only_theirs = theirs.count(value => not ours.has(value))
    points = min(points, max(only_ours - only_theirs, 0).pow(2) / max(only_ours + only_theirs, 1))
  }

  beyond_chance = max(ours.size - others / 512, 0)
  expect weigh(values, base, Targets(targets)) == Votes { count: ours.size, beyond_chance, points }
}
