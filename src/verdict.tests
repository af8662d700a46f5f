// Each pair is a score and a number of strings.
fn on_points(pairs: [(Size, Size)]) -> Verdict {
  decide(pairs.map(((score, strings)) => Standing { score, strings }), false, true)
}

test on_points {
  []                            => :too_weak
  [(11, 50)]                    => :too_weak
  [(12, 0)]                     => :decided
  [(40, 30), (20, 20), (3, 99)] => :decided
  [(40, 30), (21, 0)]           => :close_contest(1)
  [(40, 30), (40, 30)]          => :close_contest(1)
  [(40, 30), (3, 0), (90, 0)]   => :close_contest(2)
  [(40, 30), (9, 9), (4, 21)]   => :close_contest(2)
}

test "a clear lead isn't enough if the width or the last few bytes are in doubt" {
  standings = [Standing { score: 40, strings: 30 }]
  expect decide(standings, true, true) == :width_in_doubt
  expect decide(standings, false, false) == :unanchored
}

test "a promising rival is also compared by its linked records" {
  leader = Standing { score: 40, strings: 10, linked: 20 }
  expect decide([leader, Standing { score: 4, strings: 0, linked: 21 }], false, true)
    == :close_contest(1)
  expect decide([leader, Standing { score: 4, strings: 0, linked: 20 }], false, true) == :decided
  expect decide([leader, Standing { score: 3, strings: 0, linked: 21 }], false, true) == :decided
}

test "a rival with pointers of its own is close, whatever it scores" {
  rival = Standing { score: 0, strings: 0, has_own_pointers: true }
  expect decide([Standing { score: 40, strings: 30 }, rival], false, true) == :close_contest(1)
}
