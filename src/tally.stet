// The vote. Each value votes once for every base that would make it the address of a target, and
// the bases that do best are nominated for a closer look.
//
// There's a vote for each pair of a value and a target, which is too many in a large image. So the
// vote is limited to aligned bases, and a value then only meets the targets whose low bits match.

// A base with fewer votes is never nominated.
const min_votes = 3

// Bases that are aligned to a page of 4 KiB are always tried. If that takes more votes than this,
// a sample of the values casts them.
const page_shift = 12
const max_page_votes = 4_000_000_000

// Bases are counted a window at a time, so that the counters stay in the processor's cache.
const window_size = 1 << 16

// A base stands out by how far it leads the fifth best of the block of bases around it.
const block_size = 256
const crowd_rank = 5

const nominees_by_votes = 4
const nominees_by_lead = 8
const nominees_by_peak = 8

// Only bases that are multiples of `1 << shift` are tried.
pub type Shift = Int where 0 <= it <= page_shift

pub data Tally {
  standing_out: List<u64> = [],
  most_voted: List<u64> = [],
  peaks: List<u64> = [],  // the most voted of those that lead their own block and the two beside it
  shift: Shift = 0,
}

pub fn Tally.nominees(self) -> List<u64> { @standing_out + @most_voted }

// `values` and `targets` are in order, with no repeats. `budget` is roughly a number of votes.
pub fn run(
  values: [u64],
  targets: [Size],
  max_base: u64,
  budget: Int,
  is_plausible: fn(u64) -> Bool,
) -> Tally {
  if targets.size < min_votes { return Tally {} }

  reach = targets[targets.size - 1]
  var voters = with_company(values, reach)
  Plan { shift, one_in } = plan(voters, targets, budget)
  if one_in > 1 { voters.retain(value => is_drawn(value, one_in)) }

  var by_votes = Leaders { room: nominees_by_votes }, by_lead = Leaders { room: nominees_by_lead }
  var by_peak = Leaders { room: nominees_by_peak }
  count_votes(voters, targets, shift, max_base, (first_slot, counts) => {
    for start in 0..counts.size by block_size {
      block = counts[start..].first_items(block_size)
      floor = min(by_votes.floor(), by_lead.floor())
      if highest(block) <= max(floor, min_votes - 1) { continue }

      crowd = crowd_level(block)
      peak = highest(counts[max(start - block_size, 0)..min(start + 2 * block_size, counts.size)])
      for i, votes in block {
        if votes < max(crowd, min_votes) { continue }
        base = (first_slot + u64(start + i)) << shift
        if not is_plausible(base) { continue }
        by_votes.offer(base, votes)
        if votes == peak { by_peak.offer(base, votes) }
        by_lead.offer(base, (votes - crowd).pow(2) / (votes + crowd))
      }
    }
  })

  Tally {
    standing_out: by_lead.bases(),
    most_voted: by_votes.bases(),
    peaks: by_peak.bases(),
    shift,
  }
}

// The nominees among votes that are few enough to list, each as the base that it's for.
pub fn most_common(take votes: List<u64>) -> List<u64> {
  votes.sort()
  var leaders = Leaders { room: nominees_by_votes }, start = 0
  for end in 1..=votes.size {
    if votes.get(end) == votes[start] { continue }
    if end - start >= min_votes { leaders.offer(votes[start], end - start) }
    start = end
  }

  leaders.bases()
}

// Drops the values that are too far from any others to share a base with enough of them.
fn with_company(values: [u64], reach: Size) -> List<u64> {
  var kept = List<u64>(), next = 0
  for end in min_votes..=values.size {
    start = end - min_votes
    if values[end - 1] - values[start] <= u64(reach) {
      kept.extend(values[max(start, next)..end])
      next = end
    }
  }

  kept
}

// Only one value in `one_in` votes, and only for multiples of `1 << shift`.
data Plan { shift: Shift, one_in: u64 }

fn plan(values: [u64], targets: [Size], budget: Int) -> Plan {
  reach = targets[targets.size - 1]
  var bases_voted_for: i128 = 0
  for i in 1..values.size {
    bases_voted_for += min(values[i] - values[i - 1], u64(reach))
  }

  // These count by the low bits, of which one more is dropped in each round.
  var value_counts = [0; 1 << page_shift], target_counts = [0; 1 << page_shift]
  for value in values { value_counts[Int(value % (1 << page_shift))] += 1 }
  for target in targets { target_counts[target % (1 << page_shift)] += 1 }

  var page_votes: i128 = 0
  for low in 0..1 << page_shift { page_votes += i128(value_counts[low]) * target_counts[low] }
  if page_votes > max_page_votes {
    return Plan { shift: page_shift, one_in: u64(page_votes / max_page_votes) + 1 }
  }

  for shift in reverse 0..page_shift {
    // Besides the votes, there are the counters to scan and a search by each value in each window.
    searches = i128(values.size) * ((reach >> shift) / window_size)
    var cost = (bases_voted_for >> shift) / 2 + 16 * searches
    for low in 0..1 << shift {
      value_counts[low] += value_counts[low + (1 << shift)]
      target_counts[low] += target_counts[low + (1 << shift)]
      cost += i128(value_counts[low]) * target_counts[low]
    }

    if cost > budget { return Plan { shift: shift + 1, one_in: 1 } }
  }

  Plan { shift: 0, one_in: 1 }
}

// Draws by a hash, since taking every nth value could fall in step with an array.
pub fn is_drawn(value: u64, one_in: u64) -> Bool {
  ((value *% 0x9e37_79b9_7f4a_7c15) >> 32) % one_in == 0
}

// Passes `visit` the votes for runs of bases, in order, and skips only bases that have none. A
// base's slot is `base >> shift`.
fn count_votes(values: [u64], targets: [Size], shift: Shift, max_base: u64, visit: fn(u64, [u32])) {
  var slots_by_low_bits = List.filled(1 << shift, List<Size>())
  for target in targets {
    slots_by_low_bits[target % (1 << shift)].push(target >> shift)
  }

  reach = targets[targets.size - 1] >> shift
  low_bits = (u64(1) << shift) - 1
  last_slot = max_base >> shift
  var counts = List.filled(window_size, u32(0))
  var origin: u64 = 0  // the window's first slot
  var waiting = values
  while waiting.first() is some(lowest) {
    origin = max(origin, (lowest >> shift).saturating_sub(u64(reach)))
    if origin > last_slot { return }

    var used = 0
    for value in waiting {
      ahead = (value >> shift) - origin
      if ahead >= u64(window_size + reach) { break }
      used = max(used, vote(Int(ahead), slots_by_low_bits[Int(value & low_bits)], edit counts))
    }

    allowed = Int(min(last_slot - origin, window_size)) + 1
    visit(origin, counts[..min(used, allowed)])
    counts[..used].fill(0)

    origin = origin.checked_add(window_size) else return
    waiting = waiting[waiting.partition_point(value => value >> shift < origin)..]
  }
}

// Casts the votes of one value that fall in the window, and returns the end of those it changed.
inline fn vote(ahead: Int, target_slots: [Size], edit counts: [u32]) -> Int {
  in_window = target_slots[target_slots.partition_point(slot => slot <= ahead - window_size)..]
  for slot in in_window {
    if slot > ahead { break }
    counts[ahead - slot] += 1
  }

  if in_window.first() is some(slot) and slot <= ahead { ahead - slot + 1 } else { 0 }
}

simd fn highest(block: [u32]) -> u32 {
  var most: u32 = 0
  for votes in block { most = max(most, votes) }
  most
}

fn crowd_level(block: [u32]) -> Int {
  var best = [u32(0); crowd_rank]  // lowest first
  for votes in block {
    if votes <= best[0] { continue }
    best[0] = votes
    for i in 1..crowd_rank {
      if best[i - 1] > best[i] { best.swap(i - 1, i) }
    }
  }

  best[0]
}

data Entry { base: u64, merit: Int }

// The best few bases so far, best first. The earlier of two equals is kept.
type Leaders { room: Size, entries: List<Entry> = [] }

fn Leaders.bases(self) -> List<u64> { @entries.map(entry => entry.base) }

// What a base has to beat to get in.
fn Leaders.floor(self) -> Int { @entries.get(@room - 1)?.merit else 0 }

fn Leaders.offer(edit self, base: u64, merit: Int) {
  if merit <= @floor() { return }
  @entries.insert(@entries.partition_point(entry => entry.merit >= merit), Entry { base, merit })
  @entries.truncate(@room)
}
