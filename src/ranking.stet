// Ranks the interpretations of an image: nominates bases under each layout, and scores each one.
import parallel
import ./clues { Clues }
import ./finding { Finding, Interpretation, examine, is_promising, min_score }
import ./layout { Layout }
import ./nominees { Nominees, vote_budget }
import ./orders
import ./pointers { Pointer }
import ./rivals
import ./search { Search }
import ./survey { Survey }
import ./twins
import ./verdict { Standing, Verdict }

pub type Ranking {
  pub readonly findings: List<Finding> = [],  // best first, and none that scores 0
  pub readonly examined: List<Finding> = [],  // all of them, even those that aren't worth listing
  pub readonly alignment: Size = 1,           // each multiple of this was in the vote as a base
  clues: List<Clues> = [],
  nominations: List<Nominees> = [],  // one for each set of clues
  is_base_given: Bool,
  other_width: Interpretation? = none,  // a twin that the leader's pointers don't rule out
  rivals: List<Finding> = [],           // those with too many pointers of their own to be ignored

  // A table's readings in both byte orders, the higher score first, if the order is in doubt.
  pub readonly both_orders: (Finding, Finding)? = none,
}
  // No rival is lost between the vote and the verdict.
  claim @nominations.size == @clues.size
  claim every i, clues in @clues { are_examined(@examined, clues, @nominations[i].bases) }
  claim every finding in @findings { @examined.has(finding) }

pub spec fn Ranking.is_of(self, survey: Survey) -> Bool {
  every clues in @clues { clues.are_from(survey) }
}

spec fn are_examined(examined: [Finding], clues: Clues, bases: [u64]) -> Bool {
  every base in bases {
    any done in examined { done.layout == clues.layout and done.base == base }
  }
}

// Whether a finding has 64 bits, or 32 with an upper half under 256, and neither the user nor the
// image's size rules out its low half.
spec fn could_be_half_as_wide(finding: Finding, survey: Survey, search: Search) -> Bool {
  addresses = if finding.layout.bytes == 8 { 0x1_0000_0000 } else { 0x1_0000 }
  low_half = finding.base % addresses
  (finding.layout.bytes == 8 or (finding.layout.bytes == 4 and finding.base < 0x100_0000))
    and search.bits is none
    and (search.base is none or search.base == low_half)
    and low_half + survey.image.size <= addresses
}

pub fn rank(survey: Survey, search: Search) -> Ranking {
  claim result.is_of(survey)

  // The harm: taking the field beside each pointer for its upper half.
  claim if result.verdict() returns outcome
      and outcome is :decided
      and could_be_half_as_wide(result.findings[0], survey, search) {
    pointers.has_adjacent(survey, result.findings[0].layout, result.findings[0].base)
  }

  // Or taking a name inside each structure for the structure's start, in an image that starts on a
  // page.
  claim if result.verdict() returns outcome and outcome is :decided and search.base is none {
    every short in 1..256 { (result.findings[0].base + short) % 4096 != 0 }
  }

  layouts = search.layouts(survey.image.size)
  usual = parallel.map(layouts, layout => Clues(survey, layout, search.grid(0)))
  var ranking = Ranking { is_base_given: search.base is not none }
  ranking.add_clues(usual, survey, search)
  if not search.is_unaligned { ranking.add_skews(survey, search) }
  if ranking.verdict() is not :too_weak { ranking.cross_examine(survey, search) }
  ranking
}

// If the dump began partway through a word, what leads now may be only pieces of the pointers.
// Each round tries a new skew, so there can't be many.
fn Ranking.add_skews(edit self, survey: Survey, search: Search) {
  proved require @is_of(survey)
  claim @is_of(survey)

  loop {
    var skewed = List<Clues>()
    for layout in search.layouts(survey.image.size) {
      for skew in @skews_to_try(layout, search) {
        if @clues_for(layout, skew) is none { skewed.push(Clues(survey, layout, :aligned(skew))) }
      }
    }

    if skewed.is_empty() { return }
    @add_clues(skewed, survey, search)
  }
}

// Looks for what speaks against the leader in its very pointers, which a finding only counts.
fn Ranking.cross_examine(edit self, survey: Survey, search: Search) {
  proved require @is_of(survey)
  claim @is_of(survey)
  claim if @verdict() returns outcome
      and outcome is :decided
      and could_be_half_as_wide(@findings[0], survey, search) {
    pointers.has_adjacent(survey, @findings[0].layout, @findings[0].base)
  }

  leader = @findings[0]
  cited = @cite(survey, leader)
  if orders.other_reading(survey, search, leader, cited) is some(rival) {
    @both_orders = if rival.score() > leader.score() { (rival, leader) } else { (leader, rival) }
    clues = Clues(survey, rival.layout, search.grid(rival.skew))
    @add_clues([clues], survey, Search { ..search, base: rival.base })
    return
  }

  if @verdict() is not :decided { return }
  @rivals = @rivals_of(leader, survey)
  if search.bits is not none { return }

  narrow = twins.narrowed(survey.image.size, leader, cited)
  prove if could_be_half_as_wide(leader, survey, search) and narrow is some(twin) {
    search.base is none or search.base == twin.base
  }

  prove if could_be_half_as_wide(leader, survey, search) and narrow is none {
    pointers.has_adjacent(survey, leader.layout, leader.base)
  }

  @other_width =
    search.if_allowed(narrow) else search.if_allowed(twins.widened(survey.image, leader, cited))
}

fn Ranking.rivals_of(self, finding: Finding, survey: Survey) -> List<Finding> {
  proved require @is_of(survey)

  leader = rivals.Leader(survey, @clues_of(finding), finding)
  var found = List<Finding>()
  for clues in @clues {
    others = @examined.filter(other => other.layout == clues.layout and other.skew == clues.skew)
    for i, is_rival in parallel.map(others, other => leader.is_rivaled_by(other, survey, clues)) {
      if is_rival { found.push(others[i]) }
    }
  }

  found
}

// The low bits of the leader's base say where whole words start, if its strings bear them out.
// Records don't, since a narrow reading takes a record to start partway through a wider word.
fn Ranking.skews_to_try(self, layout: Layout, search: Search) -> List<Size> {
  if search.base is some(base) { return [layout.aligned_skew(base)] }
  leader = @findings.first() else return []
  if not is_promising(leader.score()) { return [] }

  may_be_a_part = twins.is_wider(layout, leader.layout) and not leader.has_strings()

  // Pieces of pointers can reach records in the other byte order too, though at more than 16 bits
  // they don't reach enough for a high score.
  may_be_pieces = not leader.has_strings()
    and (leader.layout.bytes == 2 or min_score <= leader.score() < 2 * min_score)
  List.filled_by(layout.bytes, skew => Size(skew)).filter(skew => {
    skew == layout.aligned_skew(leader.base)
      or (may_be_a_part and skew % leader.layout.bytes == leader.skew)
      or may_be_pieces
  })
}

fn Ranking.clues_for(self, layout: Layout, skew: Size) -> read Clues? {
  @clues.first_where(clues => clues.layout == layout and clues.skew == skew)
}

pub fn Ranking.clues_of(self, finding: Finding) -> read Clues {
  @clues_for(finding.layout, finding.skew)
    else panic("a finding comes from one of the ranking's sets of clues")
}

// Holds a vote under each new set of clues, and ranks its nominees along with the earlier ones.
fn Ranking.add_clues(edit self, take new_clues: List<Clues>, survey: Survey, search: Search) {
  proved require @is_of(survey), every clues in new_clues { clues.are_from(survey) }
  claim @is_of(survey)

  @nominations.append(parallel.map(new_clues, clues => nominate(survey, clues, search)))
  @clues.append(new_clues)
  @alignment = @nominations.map(nomination => nomination.alignment).max() else 1

  // The widest layouts go first, so that a promising finding's narrow twins always get a hearing.
  for bytes in reverse 2..9 {
    invariant every k, other in @clues {
      if other.layout.bytes >= bytes { are_examined(@examined, other, @nominations[k].bases) }
    }

    for i, clues in @clues {
      invariant every k, other in @clues {
        if other.layout.bytes > bytes or (other.layout.bytes == bytes and k < i) {
          are_examined(@examined, other, @nominations[k].bases)
        }
      }

      if clues.layout.bytes == bytes { hear(edit @examined, survey, clues, @nominations[i].bases) }
    }
  }

  @findings = worth_listing(@examined)
}

// Examines these bases and the twins of wider findings, unless that's been done.
fn hear(edit examined: List<Finding>, survey: Survey, clues: Clues, nominated: [u64]) {
  proved require clues.are_from(survey)
  claim (old examined).is_prefix_of(examined) and are_examined(examined, clues, nominated)

  twin_bases = examined.filter_map(wide => twins.base_to_try(wide, clues.layout, survey.image.size))
  bases =
    Set.of(nominated + twin_bases).keys().filter(base => not was_examined(examined, clues, base))
  found = parallel.map(bases, base => examine(survey, clues, base))
  prove every i, base in bases { found[i].layout == clues.layout and found[i].base == base }
  prove every base in nominated { was_examined(examined, clues, base) or bases.has(base) }
  examined.append(found)
}

fn was_examined(examined: [Finding], clues: Clues, base: u64) -> Bool {
  examined.any(done => (done.layout, done.skew, done.base) == (clues.layout, clues.skew, base))
}

fn worth_listing(examined: [Finding]) -> List<Finding> {
  claim every finding in result { examined.has(finding) }

  // An interpretation that was examined at two skews keeps its better showing.
  var best_first = examined.sorted_by(finding => -finding.score())
  var seen = Set<(Layout, u64)>()
  best_first.retain(finding => seen.add((finding.layout, finding.base)))
  twins.without_losers(best_first).filter(finding => finding.score() > 0)
}

spec fn is_no_threat(leader: Finding, other: Finding) -> Bool {
  (other.layout == leader.layout and other.base == leader.base)
    or twins.is_misreading(leader, other)
    or (leader.score() >= 2 * other.score() and (other.score() < 4 or reaches_more(leader, other)))
}

spec fn reaches_more(leader: Finding, other: Finding) -> Bool {
  ours = leader.strings.count + min(leader.list_nodes, leader.records.count)
  theirs = other.strings.count + min(other.list_nodes, other.records.count)
  2 * leader.strings.count >= 3 * other.strings.count and 2 * ours >= 3 * theirs
}

// The findings, and then the others that the leader has to beat although they aren't listed.
pub fn Ranking.contenders(self) -> List<Finding> {
  leader = @findings.first() else return []
  @findings + @examined.filter(other => {
    (other.layout != leader.layout or other.base != leader.base)
      and not @findings.has(other)
      and (@rivals.has(other) or not twins.accounts_for(leader, other))
  })
}

// A rival's index is among the contenders.
pub fn Ranking.verdict(self) -> Verdict {
  claim if result is :decided {
    @findings.size > 0
      and @findings[0].score() >= 12
      and every i in 1..@findings.size { @findings[0].score() >= 2 * @findings[i].score() }
  }

  // The harm: winning because a close rival was dropped from the list.
  claim if result is :decided {
    every other in @examined { is_no_threat(@findings[0], other) }
  }

  // Nor does it win because a rival with pointers of its own scored little, or passed for its twin.
  claim if result is :decided {
    every other in @examined {
      if @rivals.has(other) { other.interpretation() == @findings[0].interpretation() }
    }
  }

  claim if result is :decided { @other_width is none and @both_orders is none }

  if @both_orders is not none { return :order_in_doubt }

  is_anchored = @is_base_given or @findings.first() is some(leader) and leader.is_anchored()
  verdict.decide(
    @contenders().map(finding => Standing {
      score: finding.score(),
      strings: finding.strings.count,
      linked: min(finding.list_nodes, finding.records.count),
      has_own_pointers: @rivals.has(finding),
    }),
    @leaders_twin() is not none,
    is_anchored,
  )
}

// A twin that the leader didn't displace.
pub fn Ranking.leaders_twin(self) -> Interpretation? {
  leader = try @findings.first()
  listed =
    @findings.first_where(other => twins.are_twins(leader, other) or twins.are_twins(other, leader))
  listed?.interpretation() else @other_width
}

pub fn Ranking.cite(self, survey: Survey, finding: Finding) -> List<Pointer> {
  proved require @is_of(survey)
  claim every pointer in result { pointer.is_true(survey, finding.layout, finding.base) }
  claim pointers.are_in_order(result)
  claim any used in @clues {
    used.layout == finding.layout
      and used.skew == finding.skew
      and pointers.leaves_none_out(result, survey, used, finding.base)
  }

  // No aligned pointer to a string is left out.
  claim every at in finding.skew..survey.image.size by finding.layout.bytes {
    every target in survey.strings {
      if pointers.points_at(survey, finding.layout, finding.base, at, target) {
        any pointer in result { pointer.at == at and pointer.target == target }
      }
    }
  }

  pointers.follow(survey, @clues_of(finding), finding.base).pointers
}

fn nominate(survey: Survey, clues: Clues, search: Search) -> Nominees {
  proved require clues.are_from(survey)

  if search.base is some(base) { return Nominees { bases: [base], alignment: 1 } }
  if survey.image.is_empty() { return Nominees { bases: [], alignment: 1 } }
  nominees.pick(survey, clues, vote_budget)
}
