import ./votes { Votes }

fn at(layout: Layout, base: u64) -> Finding {
  Finding {
    layout,
    skew: 0,
    base,
    strings: Votes {},
    records: Votes {},
    table_entries: 0,
    pinned_by_tables: 0,
    list_links: 0,
    list_nodes: 0,
  }
}

test winner {
  100, 100 => :wide
  90, 100  => :wide
  89, 100  => :in_doubt
  61, 100  => :in_doubt
  60, 100  => :narrow
}

expect are_twins(at(:le64, 0xffff_ffff_8000_0000), at(:le32, 0x8000_0000))
expect are_twins(at(:be64, 0x1000), at(:be32, 0xffc))
expect not are_twins(at(:le64, 0x1000), at(:be32, 0x1000))
expect not are_twins(at(:le64, 0x1000), at(:le32, 0x2000))
expect not are_twins(at(:le32, 0x1000), at(:le64, 0x1000))

fn with_links(layout: Layout, base: u64, list_links: Size) -> Finding {
  Finding { ..at(layout, base), list_links }
}

test accounts_for {
  with_links(:le64, 0x1000, 61), with_links(:le32, 0x1000, 100) => true
  with_links(:le64, 0x1000, 60), with_links(:le32, 0x1000, 100) => false
  with_links(:le32, 0x1000, 100), with_links(:le64, 0x1000, 60) => true
  with_links(:le32, 0x1000, 100), with_links(:le64, 0x1000, 61) => false
  with_links(:le64, 0x1000, 100), with_links(:le32, 0x2000, 1)  => false
}
