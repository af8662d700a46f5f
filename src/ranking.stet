// Ranks the interpretations of an image: nominates bases under each layout, and scores each one.
import parallel
import ./clues { Clues }
import ./finding { Finding, examine, is_promising, min_score }
import ./layout { Layout }
import ./nominees { Nominees, vote_budget }
import ./pointers { Pointer }
import ./search { Search }
import ./survey { Survey }
import ./twins
import ./verdict { Verdict }

pub type Ranking {
  pub readonly findings: List<Finding> = [],  // best first, and none that scores 0
  pub readonly examined: List<Finding> = [],  // all of them, even those that aren't worth listing
  pub readonly alignment: Size = 1,           // each multiple of this was in the vote as a base
  pub readonly verdict: Verdict = :too_weak,
  clues: List<Clues> = [],
  nominations: List<Nominees> = [],  // one for each set of clues
}
  // No rival is lost between the vote and the verdict.
  claim @nominations.size == @clues.size
  claim every i, clues in @clues { are_examined(@examined, clues, @nominations[i].bases) }
  claim every finding in @findings { @examined.has(finding) }

pub spec fn Ranking.is_of(self, survey: Survey) -> Bool {
  every clues in @clues { clues.are_from(survey) }
}

spec fn are_examined(examined: [Finding], clues: Clues, bases: [u64]) -> Bool {
  every base in bases {
    any done in examined { done.layout == clues.layout and done.base == base }
  }
}

pub fn rank(survey: Survey, search: Search) -> Ranking {
  claim result.is_of(survey)

  claim verdict.decide returned result.verdict
  claim if result.verdict is :decided(leader) {
    verdict.has_won(leader, result.findings, result.examined)
  }

  // The harm: taking the field beside each pointer for its upper half.
  claim if result.verdict is :decided(leader)
      and twins.could_be_half_as_wide(leader, survey, search) {
    pointers.has_adjacent(survey, leader.layout, leader.base)
  }

  // Or taking a name inside each structure for the structure's start, in an image that starts on a
  // page.
  claim if result.verdict is :decided(leader) and search.base is none {
    every short in 1..256 { (leader.base + short) % 4096 != 0 }
  }

  layouts = search.layouts(survey.image.size)
  usual = parallel.map(layouts, layout => Clues(survey, layout, search.grid(0)))
  var ranking = Ranking {}
  ranking.hold_votes(usual, survey, search)
  if not search.is_unaligned { ranking.add_skews(survey, search) }

  outcome = verdict.decide(ranking.findings, ranking.examined, ranking.clues, survey, search)

  // The report names a table's reading in the other byte order, so it has to be ranked too. That
  // takes no vote, since its base is known.
  if outcome is :order_in_doubt(_, rival) {
    clues = Clues(survey, rival.layout, search.grid(rival.skew))
    ranking.add_nominees([clues], [nominees.only(rival.base)], survey)
  }

  ranking.verdict = outcome
  ranking
}

// If the dump began partway through a word, what leads now may be only pieces of the pointers.
// Each round tries a new skew, so there can't be many.
fn Ranking.add_skews(edit self, survey: Survey, search: Search) {
  proved require @is_of(survey)
  claim @is_of(survey)

  loop {
    var skewed = List<Clues>()
    for layout in search.layouts(survey.image.size) {
      for skew in @skews_to_try(layout, search) {
        if not @clues.any(clues => clues.layout == layout and clues.skew == skew) {
          skewed.push(Clues(survey, layout, :aligned(skew)))
        }
      }
    }

    if skewed.is_empty() { return }
    @hold_votes(skewed, survey, search)
  }
}

// The low bits of the leader's base say where whole words start, if its strings bear them out.
// Records don't, since a narrow reading takes a record to start partway through a wider word.
fn Ranking.skews_to_try(self, layout: Layout, search: Search) -> List<Size> {
  if search.base is some(base) { return [layout.aligned_skew(base)] }
  leader = @findings.first() else return []
  if not is_promising(leader.score()) { return [] }

  may_be_a_part = twins.is_wider(layout, leader.layout) and not leader.has_strings()

  // Pieces of pointers can reach records in the other byte order too, though at more than 16 bits
  // they don't reach enough for a high score.
  may_be_pieces = not leader.has_strings()
    and (leader.layout.bytes == 2 or min_score <= leader.score() < 2 * min_score)
  List.filled_by(layout.bytes, skew => Size(skew)).filter(skew => {
    skew == layout.aligned_skew(leader.base)
      or (may_be_a_part and skew % leader.layout.bytes == leader.skew)
      or may_be_pieces
  })
}

pub fn Ranking.clues_of(self, finding: Finding) -> read Clues { finding.clues_among(@clues) }

// Holds a vote under each new set of clues.
fn Ranking.hold_votes(edit self, take new_clues: List<Clues>, survey: Survey, search: Search) {
  proved require @is_of(survey), every clues in new_clues { clues.are_from(survey) }
  claim @is_of(survey)

  nominations = parallel.map(new_clues, clues => nominate(survey, clues, search))
  @add_nominees(new_clues, nominations, survey)
}

// Ranks the nominees for each new set of clues along with the earlier ones.
fn Ranking.add_nominees(
  edit self,
  take new_clues: List<Clues>,
  take nominations: List<Nominees>,
  survey: Survey,
) {
  proved require @is_of(survey), every clues in new_clues { clues.are_from(survey) }
  proved require nominations.size == new_clues.size
  claim @is_of(survey)

  @nominations.append(nominations)
  @clues.append(new_clues)
  @alignment = @nominations.map(nomination => nomination.alignment).max() else 1

  // The widest layouts go first, so that a promising finding's narrow twins always get a hearing.
  for bytes in reverse 2..9 {
    invariant every k, other in @clues {
      if other.layout.bytes >= bytes { are_examined(@examined, other, @nominations[k].bases) }
    }

    for i, clues in @clues {
      invariant every k, other in @clues {
        if other.layout.bytes > bytes or (other.layout.bytes == bytes and k < i) {
          are_examined(@examined, other, @nominations[k].bases)
        }
      }

      if clues.layout.bytes == bytes { hear(edit @examined, survey, clues, @nominations[i].bases) }
    }
  }

  @findings = worth_listing(@examined)
}

// Examines these bases and the twins of wider findings, unless that's been done.
fn hear(edit examined: List<Finding>, survey: Survey, clues: Clues, nominated: [u64]) {
  proved require clues.are_from(survey)
  claim (old examined).is_prefix_of(examined) and are_examined(examined, clues, nominated)

  twin_bases = examined.filter_map(wide => twins.base_to_try(wide, clues.layout, survey.image.size))
  bases =
    Set.of(nominated + twin_bases).keys().filter(base => not was_examined(examined, clues, base))
  found = parallel.map(bases, base => examine(survey, clues, base))
  prove every i, base in bases { found[i].layout == clues.layout and found[i].base == base }
  prove every base in nominated { was_examined(examined, clues, base) or bases.has(base) }
  examined.append(found)
}

fn was_examined(examined: [Finding], clues: Clues, base: u64) -> Bool {
  examined.any(done => (done.layout, done.skew, done.base) == (clues.layout, clues.skew, base))
}

fn worth_listing(examined: [Finding]) -> List<Finding> {
  claim every finding in result { examined.has(finding) }

  // An interpretation that was examined at two skews keeps its better showing.
  var best_first = examined.sorted_by(finding => -finding.score())
  var seen = Set<(Layout, u64)>()
  best_first.retain(finding => seen.add((finding.layout, finding.base)))
  twins.without_losers(best_first).filter(finding => finding.score() > 0)
}

pub fn Ranking.cite(self, survey: Survey, finding: Finding) -> List<Pointer> {
  proved require @is_of(survey)
  claim every pointer in result { pointer.is_true(survey, finding.layout, finding.base) }
  claim pointers.are_pointers_in_order(result)
  claim any used in @clues {
    used.layout == finding.layout
      and used.skew == finding.skew
      and pointers.leaves_none_out(result, survey, used, finding.base)
  }

  // No aligned pointer to a string is left out.
  claim every at in finding.skew..survey.image.size by finding.layout.bytes {
    every target in survey.strings {
      if pointers.points_at(survey, finding.layout, finding.base, at, target) {
        any pointer in result { pointer.at == at and pointer.target == target }
      }
    }
  }

  pointers.follow(survey, @clues_of(finding), finding.base).pointers
}

fn nominate(survey: Survey, clues: Clues, search: Search) -> Nominees {
  proved require clues.are_from(survey)

  if search.base is some(base) { return nominees.only(base) }
  if survey.image.is_empty() { return Nominees { bases: [], alignment: 1 } }
  nominees.pick(survey, clues, vote_budget)
}
