// Decides whether the leading interpretation has won.

// Bases that are wrong by luck seldom score this much.
pub const min_score = 12

pub type Verdict =
  | decided
  | too_weak        // nothing scores enough
  | close_contest   // another interpretation scores more than half as much as the leader
  | width_in_doubt  // the leader's pointers read nearly as well at another width
  | unanchored      // the leader may be a few bytes off

// `scores` has every interpretation's, with the leader's first.
pub fn decide(scores: [Size], has_twin: Bool, is_anchored: Bool) -> Verdict {
  claim (result is :decided)
    == (scores.size > 0
      and scores[0] >= 12
      and not has_twin
      and is_anchored
      and every other in scores[1..] { scores[0] >= 2 * other })

  // The harm: naming a winner when another has nearly as much going for it, or more.
  claim if result is :decided {
    every other in scores[1..] { other + 6 <= scores[0] }
  }

  [leader, ..] = scores else return :too_weak
  if leader < min_score { return :too_weak }
  if has_twin { return :width_in_doubt }
  if scores[1..].any(other => 2 * other > leader) { return :close_contest }
  if is_anchored { :decided } else { :unanchored }
}
