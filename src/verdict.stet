// Decides whether the leading interpretation has won. Every reason to be undecided is asked here.
import ./clues { Clues }
import ./finding { Finding, Interpretation, is_promising, min_score }
import ./orders
import ./pointers
import ./rivals
import ./search { Search }
import ./survey { Survey }
import ./twins

// Each case holds the readings that the report names.
pub type Verdict =
  | decided(leader: Finding)
  | too_weak                                               // nothing scores enough
  | order_in_doubt(leader: Finding, rival: Finding)        // a table reads better one byte off
  | width_in_doubt(leader: Finding, twin: Interpretation)  // the pointers fit another width too
  | close_contest(leader: Finding, rival: Finding)         // the rival has nearly as much for it
  | unanchored(leader: Finding)                            // it may be a few bytes off

// `findings` are those of `examined` that are listed, best first. If there are several reasons to
// be undecided, the first below is the one that's given.
pub fn decide(
  findings: [Finding],
  examined: [Finding],
  all_clues: [Clues],
  survey: Survey,
  search: Search,
) -> Verdict {
  proved require every clues in all_clues { clues.are_from(survey) }
  claim if result is :decided(leader) {
    has_won(leader, findings, examined) and (search.base is not none or leader.is_anchored())
  }

  // The harm: naming a winner when another has nearly as much going for it, or more.
  claim if result is :decided(leader) {
    (every other in findings[1..] { other.score() + 6 <= leader.score() })
      and every other in examined {
        is_same(leader, other) or other.score() + 6 <= leader.score()
      }
  }

  // Or when a check has found something against it, whatever that scores.
  claim if result is :decided(leader) {
    orders.other_reading(leader: leader) returned none
      and twins.listed(leader: leader) returned none
      and twins.from_pointers(leader: leader) returned none
      and any rivals.first_among(others, _, _, _, _) returned none {
        every other in examined {
          others.has(other) or other.interpretation() == leader.interpretation()
        }
      }
  }

  // Or taking the field beside each pointer for its upper half.
  claim if result is :decided(leader) and twins.could_be_half_as_wide(leader, survey, search) {
    pointers.has_adjacent(survey, leader.layout, leader.base)
  }

  // The other harm: leaving the answer undecided for no reason.
  claim match result {
    :decided(_) => true
    :too_weak => findings.size == 0 or findings[0].score() < 12
    :order_in_doubt(_, rival) => orders.other_reading returned some(rival)
    :width_in_doubt(_, twin) =>
      twins.listed returned some(twin) or twins.from_pointers returned some(twin)
    :close_contest(leader, rival) => leader == findings[0]
      and (findings[1..].has(rival) or (examined.has(rival) and rival != leader))
      and (not beats(leader, rival) or rivals.first_among returned some(rival))
    :unanchored(_) => search.base is none and not findings[0].is_anchored()
  }

  [leader, ..] = findings else return :too_weak
  if leader.score() < min_score { return :too_weak }

  cited = pointers.follow(survey, leader.clues_among(all_clues), leader.base).pointers
  if orders.other_reading(survey, search, leader, cited) is some(rival) {
    return :order_in_doubt(leader, rival)
  }

  if twins.listed(findings, leader) is some(twin) { return :width_in_doubt(leader, twin) }

  others = contenders(findings, examined)
  if others.first_where(other => is_close(leader, other)) is some(rival) {
    return :close_contest(leader, rival)
  }

  if search.base is none and not leader.is_anchored() { return :unanchored(leader) }

  // The last two are slower, since they look at the pointers themselves, which a finding only
  // counts.
  if twins.from_pointers(survey, search, leader, cited) is some(twin) {
    return :width_in_doubt(leader, twin)
  }

  if rivals.first_among(others, leader, cited, all_clues, survey) is some(rival) {
    return :close_contest(leader, rival)
  }

  :decided(leader)
}

// The findings that are listed after the leader, and then those that aren't listed.
fn contenders(findings: [Finding], examined: [Finding]) -> List<Finding> {
  findings[1..] + examined.filter(other => {
    other.interpretation() != findings[0].interpretation() and not findings.has(other)
  })
}

// Noise around a rival's pointers can cost it most of its points. So a promising one is also
// compared by its strings, and by those together with its linked records.
fn is_close(leader: Finding, rival: Finding) -> Bool {
  if twins.accounts_for(leader, rival) { return false }

  2 * rival.score() > leader.score()
    or (is_promising(rival.score()) and 3 * rival.strings.count > 2 * leader.strings.count)
    or (is_promising(rival.score())
      and 3 * strings_and_linked(rival) > 2 * strings_and_linked(leader))
}

fn strings_and_linked(finding: Finding) -> Int {
  finding.strings.count + min(finding.list_nodes, finding.records.count)
}

// Whether the leader has enough points, and beats every rival. A close one mustn't be lost by being
// dropped from the list.
pub spec fn has_won(leader: Finding, findings: [Finding], examined: [Finding]) -> Bool {
  opaque
  findings.size > 0
    and findings[0] == leader
    and leader.score() >= 12
    and (every other in findings[1..] { beats(leader, other) })
    and every other in examined { is_same(leader, other) or beats(leader, other) }
}

// Whether `other` is the leader's own reading, perhaps at the wrong width.
spec fn is_same(leader: Finding, other: Finding) -> Bool {
  (other.layout == leader.layout and other.base == leader.base)
    or twins.is_misreading(leader, other)
}

spec fn beats(leader: Finding, other: Finding) -> Bool {
  leader.score() >= 2 * other.score() and (other.score() < 4 or reaches_more(leader, other))
}

spec fn reaches_more(leader: Finding, other: Finding) -> Bool {
  ours = leader.strings.count + min(leader.list_nodes, leader.records.count)
  theirs = other.strings.count + min(other.list_nodes, other.records.count)
  2 * leader.strings.count >= 3 * other.strings.count and 2 * ours >= 3 * theirs
}
