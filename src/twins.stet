// One pointer can be read at two widths. The low half of a 64-bit pointer is a good 32-bit
// pointer, and a 32-bit pointer with zeros beside it is a good 64-bit one. Two interpretations
// that are related in this way are twins, and they aren't rivals in the usual sense.
import ./layout { Layout }

pub type Winner = wide | narrow | in_doubt

pub fn are_twins(wide: Layout, wide_base: u64, narrow: Layout, narrow_base: u64) -> Bool {
  wide.bytes > narrow.bytes
    and wide.order == narrow.order
    and wide_base & narrow.max_address == narrow_base
}

// Takes each twin's votes beyond those of chance. Any vote for the wide twin is one for the narrow
// twin too, so the question is how many of them the wide twin explains. On a wide machine that's
// nearly all, but on a narrow one, only about half of the pointers are even aligned for it.
pub fn winner(wide_votes: Size, narrow_votes: Size) -> Winner {
  if 10 * wide_votes >= 9 * narrow_votes {
    :wide
  } else if 2 * wide_votes <= narrow_votes {
    :narrow
  } else {
    :in_doubt
  }
}

test winner {
  100, 100 => :wide
  90, 100  => :wide
  89, 100  => :in_doubt
  51, 100  => :in_doubt
  50, 100  => :narrow
}

expect are_twins(:le64, 0xffff_ffff_8000_0000, :le32, 0x8000_0000)
expect not are_twins(:le64, 0x1000, :be32, 0x1000)
expect not are_twins(:le64, 0x1000, :le32, 0x2000)
expect not are_twins(:le32, 0x1000, :le64, 0x1000)
