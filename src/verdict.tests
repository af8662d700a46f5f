import ./layout { Layout }
import ./samples { Sample }
import ./votes { Votes }

// A finding at the nth round base. Its strings give it all its points, apart from a list's.
pub fn nth_finding(n: Size, score: Size, strings: Size, linked: Size = 0) -> Finding {
  unscored = Finding {
    layout: :le32,
    skew: 0,
    base: u64(n + 1) << 24,
    strings: Votes {},
    records: Votes { count: linked, beyond_chance: linked },
    table_entries: 0,
    pinned_by_tables: 0,
    list_links: 0,
    list_nodes: linked,
  }

  Finding { ..unscored, strings: Votes { count: strings, points: score - unscored.score() } }
}

// With no image, only the findings' numbers can speak against the leader.
fn on_numbers(findings: [Finding], search: Search = Search {}) -> Verdict {
  survey = Survey([])
  decide(findings, findings, Layout.all.map(layout => Clues(survey, layout)), survey, search)
}

type Outcome = decided | too_weak | close_contest(rank: Size) | other

// Each pair is a score and a number of strings.
fn on_points(pairs: [(Size, Size)]) -> Outcome {
  findings = List.filled_by(pairs.size, i => nth_finding(i, pairs[i].0, pairs[i].1))
  match on_numbers(findings) {
    :decided(..) => :decided
    :too_weak => :too_weak
    :close_contest(_, rival) => :close_contest(findings.find(rival) else return :other)
    else => :other
  }
}

test on_points {
  []                            => :too_weak
  [(11, 50)]                    => :too_weak
  [(12, 0)]                     => :decided
  [(40, 30), (20, 20), (3, 99)] => :decided
  [(40, 30), (21, 0)]           => :close_contest(1)
  [(40, 30), (40, 30)]          => :close_contest(1)
  [(40, 30), (3, 0), (90, 0)]   => :close_contest(2)
  [(40, 30), (9, 9), (4, 21)]   => :close_contest(2)
}

test "a clear lead isn't enough if the width or the last few bytes are in doubt" {
  leader = nth_finding(0, 40, 30)
  twin = Finding { ..nth_finding(0, 1, 1), layout: :le64 }
  expect on_numbers([leader, twin]) == :width_in_doubt(leader, twin.interpretation())

  short = Finding { ..leader, base: leader.base - 1 }
  expect on_numbers([short]) == :unanchored(short)
}

test "of several reasons, a listed twin is given first, and then a close rival" {
  leader = Finding { ..nth_finding(0, 40, 30), base: 0x0fff_ffff }
  (rival, twin) = (nth_finding(1, 39, 30), Finding { ..leader, layout: :le64 })
  expect on_numbers([leader, rival, twin]) == :width_in_doubt(leader, twin.interpretation())
  expect on_numbers([leader, rival]) == :close_contest(leader, rival)
}

test "a promising rival is also compared by its linked records" {
  leader = nth_finding(0, 40, 10, linked: 20)
  rival = nth_finding(1, 14, 0, linked: 21)
  expect on_numbers([leader, rival]) == :close_contest(leader, rival)
  expect on_numbers([leader, nth_finding(1, 14, 0, linked: 20)]) == :decided(leader)

  // Even one linked record earns points, so a rival with 3 or 4 makes up the rest with strings.
  (promising, weak) = (nth_finding(1, 4, 6, linked: 1), nth_finding(1, 3, 6, linked: 1))
  modest = nth_finding(0, 40, 10)
  expect on_numbers([modest, promising]) == :close_contest(modest, promising)
  expect on_numbers([modest, nth_finding(1, 4, 6)]) == :decided(modest)
  expect on_numbers([modest, weak]) == :decided(modest)
}

test "a rival with pointers of its own is close, whatever it scores" {
  var sample = Sample(:le32, 0)
  bases: List<u64> = [0x0800_0000, 0x2000_0000]
  for base in bases {
    sample.base = base
    sample.add_table(sample.add_strings(30))
  }

  survey = Survey(sample.image)
  clues = Clues(survey, :le32)
  [leader, other] =
    bases.map(base => finding.examine(survey, clues, base)) else panic("there are two bases")
  rival = Finding {
    ..other,
    strings: Votes { beyond_chance: other.strings.beyond_chance },
    records: Votes {},
    pinned_by_tables: 0,
  }

  expect rival.score() == 0
  expect decide([leader], [leader, rival], [clues], survey, Search {})
    == :close_contest(leader, rival)
}
