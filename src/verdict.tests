test decide {
  [], false          => :too_weak
  [11], false        => :too_weak
  [12], false        => :decided
  [40, 20, 3], false => :decided
  [40, 21], false    => :close_contest
  [40, 40], false    => :close_contest
  [40, 3, 90], false => :close_contest
  [40, 3], true      => :width_in_doubt
}
