// Ranks the interpretations of an image: nominates bases under each layout, and scores each one.
import parallel
import ./clues { Clues }
import ./layout { Bits, Layout, Order }
import ./pointers { Pointer }
import ./survey { Survey }
import ./tally
import ./twins
import ./verdict { Verdict }
import ./votes { Votes }

// About a second's work, for each layout and kind of target.
const vote_budget = 500_000_000

// A base that's a multiple of this is taken to be no accident.
const round_base: u64 = 256

// Pointers to this many strings, beyond those that chance would give, fix a base to the byte.
const anchoring_strings = 4

// What the user already knows.
pub data Search {
  bits: Bits? = none,
  order: Order? = none,
  base: u64? = none,
  is_unaligned: Bool = false,
}

// An interpretation, and what speaks for it.
pub data Finding {
  layout: Layout,
  base: u64,
  strings: Votes,
  records: Votes,
  table_entries: Size,
  pinned_by_tables: Size,
  list_links: Size,
  list_nodes: Size,
}

pub fn Finding.score(self) -> Size {
  // Where a record starts is less certain than where a string does.
  for_votes = @strings.points + @records.points.ceil_div(2)
  for_votes + check_points(@pinned_by_tables) + check_points(@list_nodes)
}

// What a check is worth, when it has passed for this many targets. A structure is one piece of
// evidence however long it is, so each doubling adds only three points.
fn check_points(targets: Size) -> Size {
  if targets == 0 { 0 } else { 3 * u64(targets).bit_width() - 1 }
}

// Records and lists alone leave a base uncertain by part of a record, since where a record starts
// is a guess. A wrong guess would hardly give a round base.
fn Finding.is_anchored(self) -> Bool {
  @strings.beyond_chance >= anchoring_strings or @base % round_base == 0
}

// Links are counted as well as votes, since a node's two links cast only one vote, and a tag beside
// one of them would pass for its upper half.
fn Finding.explained(self) -> Size {
  @strings.beyond_chance + @records.beyond_chance + @list_links
}

fn Finding.is_wide_twin(self, narrow: Finding) -> Bool {
  twins.are_twins(@layout, @base, narrow.layout, narrow.base)
}

// The base of this finding's twin in a narrower layout, if that's worth examining.
fn Finding.twin_base(self, narrow: Layout, image_size: Size) -> u64? {
  base = @base & narrow.max_address
  is_possible = twins.are_twins(@layout, @base, narrow, base) and narrow.fits(base, image_size)
  if is_possible and 2 * @score() >= verdict.min_score { base } else { none }
}

// Whether `other` is only this finding, read at the wrong width.
fn Finding.displaces(self, other: Finding) -> Bool {
  (@is_wide_twin(other) and twins.winner(@explained(), other.explained()) is :wide)
    or (other.is_wide_twin(self) and twins.winner(other.explained(), @explained()) is :narrow)
}

pub type Ranking {
  pub readonly findings: List<Finding>,  // best first, and none that scores 0
  pub readonly alignment: Size,          // every base that's a multiple of this was in the vote
  clues: List<Clues>,
  is_base_given: Bool,
}

pub fn rank(survey: Survey, search: Search) -> Ranking {
  layouts = Layout.all.filter(layout => search.allows(layout, survey.image.size))
  all_clues = parallel.map(layouts, layout => Clues(survey, layout, search.is_unaligned))
  nominations = parallel.map(all_clues, clues => nominate(clues, search, survey.image.size))

  // The widest layouts go first, so that a promising finding's narrow twins always get a hearing.
  var examined = List<Finding>()
  for i, clues in reverse all_clues {
    twin_bases = examined.filter_map(wide => wide.twin_base(clues.layout, survey.image.size))
    bases = Set.of(nominations[i].bases + twin_bases).keys()
    examined.append(parallel.map(bases, base => examine(survey, clues, base)))
  }

  var findings = examined.filter(finding => {
    finding.score() > 0 and not examined.any(other => other.displaces(finding))
  })

  findings.sort_by(finding => -finding.score())
  alignment = nominations.map(nomination => nomination.alignment).max() else 1
  Ranking { findings, alignment, clues: all_clues, is_base_given: search.base is not none }
}

pub fn Ranking.verdict(self) -> Verdict {
  is_anchored = @is_base_given or @findings.first() is some(leader) and leader.is_anchored()
  verdict.decide(
    @findings.map(finding => finding.score()),
    @leaders_twin() is not none,
    is_anchored,
  )
}

// A twin that the leader didn't displace.
pub fn Ranking.leaders_twin(self) -> Finding? {
  leader = try @findings.first()
  try @findings.first_where(other => leader.is_wide_twin(other) or other.is_wide_twin(leader))
}

pub fn Ranking.cite(self, survey: Survey, finding: Finding) -> List<Pointer> {
  claim every pointer in result {
    pointers.reaches(survey.image, finding.layout, finding.base, pointer.at, pointer.target)
  }

  clues = @clues.first_where(clues => clues.layout == finding.layout)
    else panic("a finding comes from one of the ranking's layouts")
  pointers.follow(survey, clues, finding.base).pointers
}

fn Search.allows(self, layout: Layout, image_size: Size) -> Bool {
  (@bits is none or @bits == layout.bits())
    and (@order is none or @order == layout.order)
    and image_size > 0
    and layout.fits(@base else 0, image_size)
}

data Nomination { bases: List<u64>, alignment: Size }

fn nominate(clues: Clues, search: Search, image_size: Size) -> Nomination {
  if search.base is some(base) { return Nomination { bases: [base], alignment: 1 } }

  // The two kinds vote apart, so that a mass of records can't drown out a few strings.
  max_base = clues.layout.max_address - u64(image_size - 1)
  (by_strings, by_records) = parallel.both_complete(
    () => tally.run(clues.values, clues.strings.offsets, max_base, vote_budget),
    () => tally.run(clues.values, clues.records.offsets, max_base, vote_budget),
  )

  // Pointers into the middle of an array tie for more bases than can be nominated. Real bases tend
  // to be round, so the round ones among them get a hearing too.
  var bases = by_strings.nominees() + by_records.nominees()
  for base in by_records.most_voted {
    for step in [round_base, 4096] {
      if base.checked_add(step / 2) is some(above) and above.round_down(step) <= max_base {
        bases.push(above.round_down(step))
      }
    }
  }

  Nomination { bases, alignment: 1 << max(by_strings.shift, by_records.shift) }
}

fn examine(survey: Survey, clues: Clues, base: u64) -> Finding {
  evidence = pointers.follow(survey, clues, base)
  Finding {
    layout: clues.layout,
    base,
    strings: votes.weigh(clues.values, base, clues.strings),
    records: votes.weigh(clues.values, base, clues.records),
    table_entries: evidence.pointers.count(pointer => pointer.support is :table),
    pinned_by_tables: evidence.pinned_by_tables,
    list_links: evidence.pointers.count(pointer => pointer.support is :list),
    list_nodes: evidence.list_nodes,
  }
}
