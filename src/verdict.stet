// Decides whether the leading interpretation has won.
import ./finding { is_promising, min_score }

pub type Verdict =
  | decided
  | too_weak                    // nothing scores enough
  | close_contest(rival: Size)  // the interpretation at this index is too close to the leader
  | width_in_doubt              // the leader's pointers read nearly as well at another width
  | order_in_doubt              // a table reads better one byte off, in the other byte order
  | unanchored                  // the leader may be a few bytes off

// `strings` is how many strings it finds pointers to, and `linked` how many records it finds in
// lists. `has_own_pointers` is whether it comes close even without the leader's words.
pub data Standing { score: Size, strings: Size, linked: Size = 0, has_own_pointers: Bool = false }

// Noise around a rival's pointers can cost it most of its points. So a promising one is also
// compared by its strings, and by those together with its linked records.
fn is_close(leader: Standing, rival: Standing) -> Bool {
  2 * rival.score > leader.score
    or rival.has_own_pointers
    or (is_promising(rival.score) and 3 * rival.strings > 2 * leader.strings)
    or (is_promising(rival.score)
      and 3 * (rival.strings + rival.linked) > 2 * (leader.strings + leader.linked))
}

// `standings` has every interpretation's, with the leader's first.
pub fn decide(standings: [Standing], has_twin: Bool, is_anchored: Bool) -> Verdict {
  claim (result is :decided)
    == (standings.size > 0
      and standings[0].score >= 12
      and not has_twin
      and is_anchored
      and every rival in standings[1..] {
        standings[0].score >= 2 * rival.score
          and not rival.has_own_pointers
          and (rival.score < 4 or 2 * standings[0].strings >= 3 * rival.strings)
          and (rival.score < 4
            or 2 * (standings[0].strings + standings[0].linked)
              >= 3 * (rival.strings + rival.linked))
      })

  // The harm: naming a winner when another has nearly as much going for it, or more.
  claim if result is :decided {
    every rival in standings[1..] { rival.score + 6 <= standings[0].score }
  }

  [leader, ..] = standings else return :too_weak
  if leader.score < min_score { return :too_weak }
  if has_twin { return :width_in_doubt }
  if standings[1..].find_where(rival => is_close(leader, rival)) is some(i) {
    return :close_contest(i + 1)
  }

  if is_anchored { :decided } else { :unanchored }
}
