test decide {
  []          => :too_weak
  [11]        => :too_weak
  [12]        => :decided
  [40, 20, 3] => :decided
  [40, 21]    => :close_contest
  [40, 40]    => :close_contest
  [40, 3, 90] => :close_contest
}
