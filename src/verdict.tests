test decide {
  [], false, true          => :too_weak
  [11], false, true        => :too_weak
  [12], false, true        => :decided
  [40, 20, 3], false, true => :decided
  [40, 21], false, true    => :close_contest
  [40, 40], false, true    => :close_contest
  [40, 3, 90], false, true => :close_contest
  [40, 3], true, true      => :width_in_doubt
  [40, 3], false, false    => :unanchored
}
