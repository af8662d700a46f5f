// One pointer can be read at two widths. The low half of a 64-bit pointer is a good 32-bit
// pointer, and a 32-bit pointer with zeros beside it is a good 64-bit one. Two interpretations
// that are related in this way are twins, and they aren't rivals in the usual sense.
import bitset { BitSet }
import ./finding { Finding, Interpretation, is_promising }
import ./layout { Layout }
import ./pointers { Pointer }
import ./search { Search }
import ./survey { Survey }

// A 16-bit structure's other fields are mostly small numbers, which only make a 32-bit base this
// low.
const max_doubted_32_bit_base: u64 = 0x00ff_ffff

type Winner = wide | narrow | in_doubt

// Whether `narrow` reads the low part of `wide`'s addresses, to within a word.
pub spec fn is_low_part(wide: Finding, narrow: Finding) -> Bool {
  low_part = wide.base % if narrow.layout.bytes == 2 { 0x1_0000 } else { 0x1_0000_0000 }
  wide.layout.bytes > narrow.layout.bytes
    and wide.layout.order == narrow.layout.order
    and narrow.base <= low_part < narrow.base + wide.layout.bytes
}

// Whether `other` is no more than `leader`, read at the wrong width.
pub spec fn is_misreading(leader: Finding, other: Finding) -> Bool {
  ours = leader.strings.beyond_chance + leader.records.beyond_chance + leader.list_links
  theirs = other.strings.beyond_chance + other.records.beyond_chance + other.list_links
  (is_low_part(leader, other) and 5 * ours > 3 * theirs)
    or (is_low_part(other, leader) and 5 * theirs <= 3 * ours)
}

// Whether a finding has 64 bits, or 32 with an upper half under 256, and neither the user nor the
// image's size rules out its low half.
pub spec fn could_be_half_as_wide(finding: Finding, survey: Survey, search: Search) -> Bool {
  addresses = if finding.layout.bytes == 8 { 0x1_0000_0000 } else { 0x1_0000 }
  low_half = finding.base % addresses
  (finding.layout.bytes == 8 or (finding.layout.bytes == 4 and finding.base < 0x100_0000))
    and search.bits is none
    and (search.base is none or search.base == low_half)
    and low_half + survey.image.size <= addresses
}

// Their bases may differ by part of a word, since a record is taken to start at a whole one.
pub fn are_twins(wide: Finding, narrow: Finding) -> Bool {
  claim result == is_low_part(wide, narrow)

  gap = i128(wide.base & narrow.layout.max_address) - narrow.base
  is_wider(wide.layout, narrow.layout) and 0 <= gap < wide.layout.bytes
}

pub fn is_wider(wide: Layout, narrow: Layout) -> Bool {
  wide.bytes > narrow.bytes and wide.order == narrow.order
}

// The base of a finding's twin in a narrower layout, if that's worth examining.
pub fn base_to_try(wide: Finding, narrow: Layout, image_size: Size) -> u64? {
  base = wide.base & narrow.max_address
  is_possible = is_wider(wide.layout, narrow) and narrow.fits(base, image_size)
  if is_possible and is_promising(wide.score()) { base } else { none }
}

// A twin that the leader didn't displace.
pub fn listed(findings: [Finding], leader: Finding) -> Interpretation? {
  findings
    .first_where(other => are_twins(leader, other) or are_twins(other, leader))
    ?.interpretation()
}

// A twin that neither the user nor the leader's pointers, `cited`, rule out.
pub fn from_pointers(
  survey: Survey,
  search: Search,
  leader: Finding,
  cited: [Pointer],
) -> Interpretation? {
  proved require every pointer in cited { pointer.is_true(survey, leader.layout, leader.base) }
  claim if result is none and could_be_half_as_wide(leader, survey, search) {
    pointers.has_adjacent(survey, leader.layout, leader.base)
  }

  if search.bits is not none { return none }

  narrow = narrowed(survey.image.size, leader, cited)
  prove if could_be_half_as_wide(leader, survey, search) and narrow is some(twin) {
    search.base is none or search.base == twin.base
  }

  prove if could_be_half_as_wide(leader, survey, search) and narrow is none {
    pointers.has_adjacent(survey, leader.layout, leader.base)
  }

  search.if_allowed(narrow) else search.if_allowed(widened(survey.image, leader, cited))
}

// The twin that's twice as wide, if too many of these pointers are the low halves of its words for
// the narrow reading to win. Comparing two findings can miss that, since each width finds its own
// records, and the narrower finds more.
fn widened(image: [u8], narrow: Finding, cited: [Pointer]) -> Interpretation? {
  half = narrow.layout.bytes
  wide = try Layout.all.first_where(
    layout => is_wider(layout, narrow.layout) and layout.bytes == 2 * half
  )

  offsets = BitSet.of(cited.map(pointer => pointer.at))
  var counts = Map<(Size, u64), Int>()  // by skew and base
  for pointer in cited {
    at = if wide.order is :big { pointer.at - half } else { pointer.at }
    if 0 <= at <= image.size - wide.bytes {
      // The upper half may be cited too, and then the wide word explains both.
      base = wide.load(image, at) - u64(pointer.target)
      counts.get_or_insert((at % wide.bytes, base), 0) += Int(offsets.has(at))
        + Int(offsets.has(at + half))
    }
  }

  for (skew, base), count in counts {
    // Zeros are no evidence for a wide word that isn't aligned, but only strings can show that.
    is_misaligned = narrow.has_strings() and skew != wide.aligned_skew(base)
    if base == narrow.base and is_misaligned { continue }
    if not is_narrow(count, cited.size) { return Interpretation { layout: wide, base } }
  }

  none
}

// The twin that's half as wide, unless the finding's pointers rule that out. A constant field
// beside each narrow pointer passes for an upper half, so that takes two pointers with nothing
// between.
fn narrowed(image_size: Size, wide: Finding, cited: [Pointer]) -> Interpretation? {
  narrow: Layout = match wide.layout {
    :le64 => :le32
    :be64 => :be32
    :le32 if wide.base <= max_doubted_32_bit_base => :le16
    :be32 if wide.base <= max_doubted_32_bit_base => :be16
    else => return none
  }

  base = wide.base & narrow.max_address
  if not narrow.fits(base, image_size) { return none }

  supported =
    BitSet.of(cited.filter(pointer => pointer.support is not :lone).map(pointer => pointer.at))
  if cited.any(
    pointer => supported.has(pointer.at) and supported.has(pointer.at + wide.layout.bytes)
  ) {
    return none
  }

  Interpretation { layout: narrow, base }
}

// Drops each finding that's only another one, read at the wrong width.
pub fn without_losers(findings: [Finding]) -> List<Finding> {
  claim every finding in result { findings.has(finding) }
  claim every finding in findings {
    result.has(finding)
      or any other in findings { is_low_part(other, finding) or is_low_part(finding, other) }
  }

  findings.filter(finding => not findings.any(other => {
    (are_twins(other, finding) and contest(findings, other.layout, finding) is :wide)
      or (are_twins(finding, other) and contest(findings, finding.layout, other) is :narrow)
  }))
}

// Whether a finding that was dropped can be ignored, given who leads. It may have lost to some
// other twin, or to several of which the leader is only a small part.
pub fn accounts_for(leader: Finding, dropped: Finding) -> Bool {
  claim result == is_misreading(leader, dropped)

  (are_twins(leader, dropped) and not is_narrow(explained(leader), explained(dropped)))
    or (are_twins(dropped, leader) and is_narrow(explained(dropped), explained(leader)))
}

// A narrow finding faces all its twins of one layout together. If two wide bases have the same low
// half, it collects the pointers of both, and would beat each alone.
fn contest(findings: [Finding], wide: Layout, narrow: Finding) -> Winner {
  wide_twins = findings.filter(other => other.layout == wide and are_twins(other, narrow))
  solid = wide_twins.filter(other => not adds_only_zeros(other, narrow))
  by_all = winner(wide_twins.sum(explained), explained(narrow))
  if by_all == winner(solid.sum(explained), explained(narrow)) { by_all } else { :in_doubt }
}

// Zeros beside the pointers are no evidence for a wide word that isn't even aligned.
fn adds_only_zeros(wide: Finding, narrow: Finding) -> Bool {
  wide.base == narrow.base and wide.is_misaligned and not narrow.is_misaligned
}

// Links are counted as well as votes, since a node's two links cast only one vote, and a tag beside
// one of them would pass for its upper half.
fn explained(finding: Finding) -> Size {
  finding.strings.beyond_chance + finding.records.beyond_chance + finding.list_links
}

// Takes how many pointers each side explains. Each of the wide side's is one for the narrow side
// too. On a wide machine there are few others, but on a narrow one, only about half of the
// pointers are even aligned for a wide twin.
fn winner(by_wide: Size, by_narrow: Size) -> Winner {
  if 10 * by_wide >= 9 * by_narrow {
    :wide
  } else if is_narrow(by_wide, by_narrow) {
    :narrow
  } else {
    :in_doubt
  }
}

fn is_narrow(by_wide: Size, by_narrow: Size) -> Bool { 5 * by_wide <= 3 * by_narrow }
