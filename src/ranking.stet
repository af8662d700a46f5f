// Ranks the interpretations of an image: nominates bases under each layout, and scores each one.
import parallel
import ./clues { Clues, Grid }
import ./finding { Finding, examine }
import ./layout { Bits, Layout, Order }
import ./nominees { Nominees }
import ./pointers { Pointer }
import ./survey { Survey }
import ./twins
import ./verdict { Standing, Verdict }

// About a second's work, for each layout and kind of target.
const vote_budget = 500_000_000

// What the user already knows.
pub data Search {
  bits: Bits? = none,
  order: Order? = none,
  base: u64? = none,
  is_unaligned: Bool = false,
}

pub type Ranking {
  pub readonly findings: List<Finding>,  // best first, and none that scores 0
  pub readonly alignment: Size,          // every base that's a multiple of this was in the vote
  pub readonly examined: List<Finding>,  // all of them, even those that aren't worth listing
  clues: List<Clues>,
  is_base_given: Bool,
}

pub fn rank(survey: Survey, search: Search) -> Ranking {
  layouts = search.layouts(survey.image.size)
  grid: Grid = if search.is_unaligned { :every_byte } else { :aligned(0) }
  usual = parallel.map(layouts, layout => Clues(survey, layout, grid))
  var ranking = rank_by(usual, survey, search)
  if search.is_unaligned { return ranking }

  // If the dump began partway through a word, what leads now may be only pieces of the pointers.
  // But its base has the right low bits, which say where whole words start. Each round tries a new
  // skew, so there can't be many.
  loop {
    base = search.base else ranking.promising_base() else return ranking
    skewed = layouts.filter_map(layout => {
      skew = Size((u64(0) -% base) % u64(layout.bytes))
      if ranking.clues_for(layout, skew) is none {
        Clues(survey, layout, :aligned(skew))
      } else {
        none
      }
    })

    if skewed.is_empty() { return ranking }
    ranking = rank_by(take ranking.clues + skewed, survey, search)
  }
}

fn Ranking.promising_base(self) -> u64? {
  leader = try @findings.first()
  if verdict.is_promising(leader.score()) { leader.base } else { none }
}

fn Ranking.clues_for(self, layout: Layout, skew: Size) -> read Clues? {
  @clues.first_where(clues => clues.layout == layout and clues.skew == skew)
}

fn rank_by(take all_clues: List<Clues>, survey: Survey, search: Search) -> Ranking {
  all_clues.sort_by(clues => -clues.layout.bytes)
  nominations = parallel.map(all_clues, clues => nominate(clues, search, survey.image.size))

  // The widest layouts go first, so that a promising finding's narrow twins always get a hearing.
  var examined = List<Finding>()
  for i, clues in all_clues {
    twin_bases =
      examined.filter_map(wide => twins.base_to_try(wide, clues.layout, survey.image.size))
    bases = Set.of(nominations[i].bases + twin_bases).keys()
    examined.append(parallel.map(bases, base => examine(survey, clues, base)))
  }

  // An interpretation that was examined at two skews keeps its better showing.
  examined.sort_by(finding => -finding.score())
  var seen = Set<(Layout, u64)>()
  distinct = examined.filter(finding => seen.add((finding.layout, finding.base)))

  findings = twins.without_losers(distinct).filter(finding => finding.score() > 0)
  alignment = nominations.map(nomination => nomination.alignment).max() else 1
  Ranking {
    findings,
    alignment,
    examined,
    clues: all_clues,
    is_base_given: search.base is not none,
  }
}

spec fn is_no_threat(leader: Finding, other: Finding) -> Bool {
  (other.layout == leader.layout and other.base == leader.base)
    or twins.is_misreading(leader, other)
    or (leader.score() >= 2 * other.score()
      and (other.score() < 4 or 2 * leader.strings.count >= 3 * other.strings.count))
}

// The findings, and then the others that the leader has to beat although they aren't listed.
pub fn Ranking.contenders(self) -> List<Finding> {
  leader = @findings.first() else return []
  @findings + @examined.filter(other => {
    (other.layout != leader.layout or other.base != leader.base)
      and not @findings.has(other)
      and not twins.accounts_for(leader, other)
  })
}

// A rival's index is among the contenders.
pub fn Ranking.verdict(self) -> Verdict {
  claim if result is :decided {
    @findings.size > 0
      and @findings[0].score() >= 12
      and every i in 1..@findings.size { @findings[0].score() >= 2 * @findings[i].score() }
  }

  // The harm: winning because a close rival was dropped from the list.
  claim if result is :decided {
    every other in @examined { is_no_threat(@findings[0], other) }
  }

  is_anchored = @is_base_given or @findings.first() is some(leader) and leader.is_anchored()
  verdict.decide(
    @contenders()
      .map(finding => Standing { score: finding.score(), strings: finding.strings.count }),
    @leaders_twin() is not none,
    is_anchored,
  )
}

// A twin that the leader didn't displace.
pub fn Ranking.leaders_twin(self) -> Finding? {
  leader = try @findings.first()
  try @findings.first_where(
    other => twins.are_twins(leader, other) or twins.are_twins(other, leader)
  )
}

pub fn Ranking.cite(self, survey: Survey, finding: Finding) -> List<Pointer> {
  claim every pointer in result {
    pointers.reaches(survey.image, finding.layout, finding.base, pointer.at, pointer.target)
      and pointers.is_evidence(survey, finding.layout, pointer.at)
  }

  clues = @clues_for(finding.layout, finding.skew)
    else panic("a finding comes from one of the ranking's sets of clues")
  pointers.follow(survey, clues, finding.base).pointers
}

// The layouts that the user allows, and that have room for the image.
pub fn Search.layouts(self, image_size: Size) -> List<Layout> {
  Layout.all.filter(layout => {
    (@bits is none or @bits == layout.bits())
      and (@order is none or @order == layout.order)
      and layout.fits(@base else 0, image_size)
  })
}

fn nominate(clues: Clues, search: Search, image_size: Size) -> Nominees {
  if search.base is some(base) { return Nominees { bases: [base], alignment: 1 } }
  if image_size == 0 { return Nominees { bases: [], alignment: 1 } }
  nominees.pick(clues, image_size, vote_budget)
}
