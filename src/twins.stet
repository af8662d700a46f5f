// One pointer can be read at two widths. The low half of a 64-bit pointer is a good 32-bit
// pointer, and a 32-bit pointer with zeros beside it is a good 64-bit one. Two interpretations
// that are related in this way are twins, and they aren't rivals in the usual sense.
import ./finding { Finding }
import ./layout { Layout }
import ./verdict

type Winner = wide | narrow | in_doubt

// Their bases may differ by part of a word, since a record is taken to start at a whole one.
pub fn are_twins(wide: Finding, narrow: Finding) -> Bool {
  gap = i128(wide.base & narrow.layout.max_address) - narrow.base
  is_wider(wide.layout, narrow.layout) and 0 <= gap < wide.layout.bytes
}

fn is_wider(wide: Layout, narrow: Layout) -> Bool {
  wide.bytes > narrow.bytes and wide.order == narrow.order
}

// The base of a finding's twin in a narrower layout, if that's worth examining.
pub fn base_to_try(wide: Finding, narrow: Layout, image_size: Size) -> u64? {
  base = wide.base & narrow.max_address
  is_possible = is_wider(wide.layout, narrow) and narrow.fits(base, image_size)
  if is_possible and verdict.is_promising(wide.score()) { base } else { none }
}

// Drops each finding that's only another one, read at the wrong width.
pub fn without_losers(findings: [Finding]) -> List<Finding> {
  findings.filter(finding => not findings.any(other => {
    (are_twins(other, finding) and contest(findings, other.layout, finding) is :wide)
      or (are_twins(finding, other) and contest(findings, finding.layout, other) is :narrow)
  }))
}

// A narrow finding faces all its twins of one layout together. If two wide bases have the same low
// half, it collects the pointers of both, and would beat each alone.
fn contest(findings: [Finding], wide: Layout, narrow: Finding) -> Winner {
  wide_twins = findings.filter(other => other.layout == wide and are_twins(other, narrow))
  winner(wide_twins.sum(explained), explained(narrow))
}

// Links are counted as well as votes, since a node's two links cast only one vote, and a tag beside
// one of them would pass for its upper half.
fn explained(finding: Finding) -> Size {
  finding.strings.beyond_chance + finding.records.beyond_chance + finding.list_links
}

// Takes how many pointers each side explains. Each of the wide side's is one for the narrow side
// too. On a wide machine there are few others, but on a narrow one, only about half of the
// pointers are even aligned for a wide twin.
fn winner(by_wide: Size, by_narrow: Size) -> Winner {
  if 10 * by_wide >= 9 * by_narrow {
    :wide
  } else if 5 * by_wide <= 3 * by_narrow {
    :narrow
  } else {
    :in_doubt
  }
}
