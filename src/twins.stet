// One pointer can be read at two widths. The low half of a 64-bit pointer is a good 32-bit
// pointer, and a 32-bit pointer with zeros beside it is a good 64-bit one. Two interpretations
// that are related in this way are twins, and they aren't rivals in the usual sense.
import ./layout { Layout }

pub type Winner = wide | narrow | in_doubt

// Their bases may differ by part of a word, since a record is taken to start at a whole one.
pub fn are_twins(wide: Layout, wide_base: u64, narrow: Layout, narrow_base: u64) -> Bool {
  gap = i128(wide_base & narrow.max_address) - narrow_base
  wide.bytes > narrow.bytes and wide.order == narrow.order and 0 <= gap < wide.bytes
}

// Takes how many pointers each twin explains. Each of the wide twin's is one for the narrow twin
// too. On a wide machine there are few others, but on a narrow one, only about half of the
// pointers are even aligned for the wide twin.
pub fn winner(by_wide: Size, by_narrow: Size) -> Winner {
  if 10 * by_wide >= 9 * by_narrow {
    :wide
  } else if 2 * by_wide <= by_narrow {
    :narrow
  } else {
    :in_doubt
  }
}

test winner {
  100, 100 => :wide
  90, 100  => :wide
  89, 100  => :in_doubt
  51, 100  => :in_doubt
  50, 100  => :narrow
}

expect are_twins(:le64, 0xffff_ffff_8000_0000, :le32, 0x8000_0000)
expect are_twins(:be64, 0x1000, :be32, 0xffc)
expect not are_twins(:le64, 0x1000, :be32, 0x1000)
expect not are_twins(:le64, 0x1000, :le32, 0x2000)
expect not are_twins(:le32, 0x1000, :le64, 0x1000)
