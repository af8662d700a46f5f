// Finds the rivals that have too many pointers of their own to be ignored, whatever they score.
//
// Points only say how well a base stands out from those close by, so a base can have hundreds of
// pointers and no points. Most such bases are the leader's own words, slid along an array. So those
// words are set aside here, and a rival is judged by what it has left.
import bitset { BitSet }
import parallel
import ./clues { Clues }
import ./finding { Finding, is_promising }
import ./pointers { Pointer }
import ./survey { Survey }
import ./votes

// As in a score, a string counts for two records.
const string_weight = 2

// The first of `others` that has too many pointers of its own. `finding` is the leader, and `cited`
// are its pointers.
pub fn first_among(
  others: [Finding],
  finding: Finding,
  cited: [Pointer],
  all_clues: [Clues],
  survey: Survey,
) -> Finding? {
  proved require every clues in all_clues { clues.are_from(survey) }
  claim if result is some(rival) { others.has(rival) }
  claim if result is none
      and Leader(survey, finding.clues_among(all_clues), finding, cited) returns leader {
    every other in others {
      not leader.is_rivaled_by(other, survey, other.clues_among(all_clues))
    }
  }

  leader = Leader(survey, finding.clues_among(all_clues), finding, cited)
  are_rivals =
    parallel.map(others, other => leader.is_rivaled_by(other, survey, other.clues_among(all_clues)))
  others[try are_rivals.find(true)]
}

// The leader, and the bytes that it has a use for.
type Leader {
  finding: Finding,
  cited: BitSet,      // the bytes of its pointers
  addresses: BitSet,  // those of all the words that it takes to point into the image
}

fn Leader.new(survey: Survey, clues: Clues, finding: Finding, cited: [Pointer]) -> Leader {
  offsets = cited.map(pointer => pointer.at)
  addresses = pointers.words_inside(survey, clues, finding.base).map(word => word.at)
  width = finding.layout.bytes
  Leader { finding, cited: bytes_of(offsets, width), addresses: bytes_of(addresses, width) }
}

fn bytes_of(words: [Size], width: Size) -> BitSet {
  var bytes = BitSet()
  for word in words {
    for at in word..word + width { bytes.add(at) }
  }

  bytes
}

// `clues` are the rival's.
fn Leader.is_rivaled_by(self, rival: Finding, survey: Survey, clues: Clues) -> Bool {
  proved require clues.are_from(survey)

  if rival.interpretation() == @finding.interpretation() or not @is_close(weight(rival)) {
    return false
  }

  width = rival.layout.bytes
  var values = pointers.words_inside(survey, clues, rival.base)
    .filter(word => not overlaps(@cited, word.at, width))
    .map(word => rival.base + u64(word.target))
  values.sort()
  values.dedup()
  strings = votes.weigh(values, rival.base, clues.strings)
  if is_promising(strings.points) and @is_close(string_weight * strings.beyond_chance) {
    return true
  }

  supported = pointers.follow(survey, clues, rival.base).pointers.filter(pointer => {
    pointer.support is not :lone and not @explains(rival, pointer)
  })

  targets = BitSet.of(supported.map(pointer => pointer.target)).list()
  @is_close(targets.sum(target => if clues.strings.has(target) { string_weight } else { 1 }))
}

fn Leader.is_close(self, rivals_weight: Int) -> Bool { 3 * rivals_weight > 2 * weight(@finding) }

// What a finding's targets add up to, beyond those that chance would give it.
fn weight(finding: Finding) -> Int {
  string_weight * finding.strings.beyond_chance
    + max(finding.records.beyond_chance, finding.list_nodes)
}

// Where a record starts is a guess. So a leader that has strings may take a rival's pointer to one
// for a pointer into it. A leader that has none is such a guess itself, and has no better right to
// its words than a rival that does more with them in the other byte order.
fn Leader.explains(self, rival: Finding, pointer: Pointer) -> Bool {
  width = rival.layout.bytes
  if @finding.has_strings() {
    return overlaps(if pointer.kind is :string { @cited } else { @addresses }, pointer.at, width)
  }

  overlaps(@cited, pointer.at, width)
    and (rival.layout.order == @finding.layout.order or weight(rival) <= weight(@finding))
}

fn overlaps(bytes: BitSet, at: Size, width: Size) -> Bool { bytes.count_in(at, at + width) > 0 }
