import ./finding { Interpretation }
import ./layout { Order }
import ./samples { Background, Cut, Sample, odd_base }

fn ranked(sample: Sample, search: Search = Search {}) -> Ranking {
  rank(Survey(sample.image), search)
}

// For the report's tests, which can't set a ranking's fields, and would need a huge image.
pub fn with_limited_vote(ranking: Ranking, alignment: Size) -> Ranking {
  Ranking { ..ranking, alignment }
}

fn expect_found(sample: Sample, search: Search = Search {}) {
  ranking = ranked(sample, search)
  expect ranking.verdict == :decided(ranking.findings[0])
  expect (ranking.findings[0].layout, ranking.findings[0].base) == (sample.layout, sample.base)
}

fn top_two_contest(ranking: Ranking) -> Verdict {
  :close_contest(ranking.findings[0], ranking.findings[1])
}

// Strings, with a pointer to each somewhere among random bytes.
fn with_lone_pointers(layout: Layout, base: u64, seed: Int = 1) -> Sample {
  var sample = Sample(layout, base, seed)
  for target in sample.add_strings(60) {
    sample.add_pointer(target)
    sample.add_noise(sample.rng.between(60, 120))
  }

  sample
}

test "pointers to strings give away the width, the byte order and the base" {
  layout = each(Layout.all)
  sample = with_lone_pointers(layout, odd_base(layout))
  if layout.bytes < 8 { return expect_found(sample) }

  // Each could be a 32-bit pointer with a constant beside it.
  ranking = ranked(sample)
  expect ranking.verdict is :width_in_doubt(..)
  expect (ranking.findings[0].layout, ranking.findings[0].base) == (layout, sample.base)
  expect_found(sample, Search { bits: 64 })
}

test "a low base doesn't hide the width" {
  var sample = Sample(each(Layout.all), each(0, 0x1000))
  sample.add_table(sample.add_strings(40))
  expect_found(sample)
}

test "the width is in doubt if most pointers could be of either, and some can't" {
  var sample = Sample(:le64, 0x40_0000)
  strings = sample.add_strings(60)
  sample.add_table(strings[..40])
  sample.layout = :le32
  sample.add_table(strings[40..])
  expect ranked(sample).verdict is :width_in_doubt(..)
  expect_found(sample, Search { bits: 32 })
}

test "strings among random bytes decide nothing" (seed: u16) {
  var sample = Sample(:le32, 0, seed)
  _ = sample.add_strings(60)
  sample.add_noise(4000)
  expect ranked(sample).verdict == :too_weak
}

test "two bases with about as many pointers are a close contest" {
  var sample = Sample(:be32, 0x0800_0000)
  strings = sample.add_strings(50)
  sample.add_table(strings)
  sample.base = 0x2000_0000
  sample.add_table(strings[..46])

  ranking = ranked(sample)
  expect ranking.verdict == top_two_contest(ranking)
  expect ranking.findings[..2].map(finding => finding.base) == [0x0800_0000, 0x2000_0000]

  // Naming the base settles it.
  expect_found(sample, Search { base: 0x2000_0000 })
}

test "pointers at odd offsets are found on request" {
  var sample = Sample(:be32, 0x00f8_0000)
  strings = sample.add_strings(40)
  sample.image.push(1)
  sample.add_table(strings)

  // At aligned offsets, the table's bytes make several smaller tables in the other byte order.
  ranking = ranked(sample)
  expect ranking.verdict is :order_in_doubt(..) and ranking.findings[0].base == sample.base
  expect_found(sample, Search { is_unaligned: true })
}

test "an image with nothing in it has no interpretation" {
  image = List.filled(each(0, 1, 7, 4096), u8(each(0, 0xff)))
  expect rank(Survey(image), Search {}).findings == []
}

test "a table decides between bases that are one string apart" {
  layout = each(Layout.all)
  var sample = Sample(layout, odd_base(layout))
  sample.add_table(sample.add_strings(20, 15, 15))
  expect_found(sample)
}

test "a table that fits anywhere in a longer array of strings decides nothing" {
  var sample = Sample(:le32, 0x0800_0000)
  sample.add_table(sample.add_strings(60, 15, 15)[10..50])
  expect ranked(sample).verdict is not :decided(..)
}

test "a linked list decides between bases that are one record apart" {
  var sample = Sample(each(Layout.all), 0x4000)
  var nodes = sample.add_records(40)[5..35].list()
  sample.rng.shuffle(edit nodes)
  sample.link(nodes)
  expect_found(sample)
}

// Each record here has a random field before its tag, so its start is guessed a word too late.
fn with_hidden_starts(string_count: Size) -> Sample {
  var sample = Sample(:le32, 0x2000_0000)
  sample.add_noise(64)
  sample.add_table(sample.add_records(100).map(tag => tag - 4))
  sample.add_table(sample.add_strings(string_count))
  sample
}

test "records alone don't decide on a base that isn't round" {
  expect ranked(with_hidden_starts(0)).verdict is :unanchored(..)
}

test "strings outweigh a wrong guess at where records start" {
  expect_found(with_hidden_starts(40))
}

test "records alone decide on a round base" {
  var sample = Sample(each(Layout.all), 0x4000)
  sample.add_table(sample.add_records(40))
  if sample.layout is not :le16 { return expect_found(sample) }

  // One byte off, this table reads about as well in the other byte order.
  ranking = ranked(sample)
  expect ranking.verdict == top_two_contest(ranking)
  expect_found(sample, Search { order: :little })
}

test "strings that start with their length don't decide on a base that's just short of round" {
  var sample = Sample(:be32, 0x0040_0000)
  sample.add_table(sample.add_strings(40).map(text => text - 1))
  ranking = ranked(sample)
  expect ranking.findings[0].base == 0x003f_ffff and ranking.verdict is :unanchored(..)
  expect ranked(sample, Search { base: 0x003f_ffff }).verdict is :decided(..)
}

test "two bases that share their low half, but not their targets, are a close contest" {
  var sample = Sample(each(Layout.le32, :be32, :le64, :be64), 0x1000)
  strings = sample.add_strings(60)
  sample.add_table(strings[..31])
  sample.base += u64(1) << (sample.layout.bits() - 4)
  sample.add_table(strings[31..])

  ranking = ranked(sample)
  expect ranking.verdict == top_two_contest(ranking)
  expect ranking.findings[..2].map(finding => finding.base).sorted() == [0x1000, sample.base]
}

test "a dump that begins halfway through a word is read in whole words" {
  var sample = Sample(each(Layout.le32, :be32, :le64, :be64), 0x1000)
  sample.add_table(sample.add_strings(60))
  half = sample.layout.bytes / 2
  sample.image.remove_range(0, half)
  sample.base += u64(half)
  expect_found(sample)
}

test "a rival with as many pointers is a close contest, though small numbers cost it points" {
  var sample = Sample(:be32, 0x0800_0000)
  strings = sample.add_strings(80)
  sample.add_table(strings[..40])
  sample.base = 0
  sample.add_table(strings[40..])
  for _ in 0..500 { sample.add_word(u64(sample.rng.below(2000))) }

  ranking = ranked(sample)
  expect ranking.findings[0].score() >= 2 * ranking.findings[1].score()
  expect ranking.verdict == top_two_contest(ranking)
}

test "wherever a dump begins, and whatever surrounds its pointers, no wrong answer is decided" (
  layout: Layout,
  cut: Cut,
  background: Background,
  seed: u16,
) {
  var sample = Sample(layout, odd_base(layout), seed)
  var strings = sample.add_strings(sample.rng.between(30, 60))
  sample.rng.shuffle(edit strings)
  sample.add_table(strings)
  sample.finish(background, cut)
  if cut == 0 or ranked(sample).verdict is :decided(..) { expect_found(sample) }
}

test "pointers with zeros beside them aren't wide, if only about half are aligned for that" {
  var sample = Sample(:le32, 0x0800_0000)
  for target in sample.add_strings(41) {
    sample.add_pointer(target)
    for _ in 0..2 { sample.add_word(0) }
  }

  expect_found(sample)
}

test "filler is no evidence, even if each run of it spells a different string's address" {
  layout = each(Layout.all)
  var sample = Sample(layout, odd_base(layout))
  for target in sample.add_strings(60) { sample.add_table([target; 4]) }
  expect ranked(sample, Search { base: sample.base }).findings == []
  expect ranked(sample).verdict == :too_weak
}

test "zeros and filler after an image change nothing that's found" (layout: Layout, word: u64) {
  var sample = Sample(layout, odd_base(layout))
  sample.add_table(sample.add_strings(30))
  before = ranked(sample).findings[0]

  for _ in 0..100 { sample.add_word(word & layout.max_address) }
  for _ in 0..100 { sample.add_word(0) }
  expect ranked(sample).findings[0] == before
}

test "a rival doesn't vanish by losing to several weak twins of its own" {
  var sample = Sample(:be16, 0x9000)
  sample.add_table(sample.add_strings(48))
  sample.base = 0x4000
  for target in sample.add_strings(48) {
    sample.add_word(u64(sample.rng.between(1, 4)))
    sample.add_pointer(target)
  }

  ranking = ranked(sample)
  expect not ranking.findings.any(finding => finding.base == 0x4000)
  expect ranking.verdict is :close_contest(_, rival) and rival.base == 0x4000
}

test "pointers to records aren't taken for their low halves, in a dump that begins mid-word" {
  var sample = Sample(each(Layout.be32, :be64), 0x7dd1_2d00)
  records = sample.add_records(40)
  is_list = each(false, true)
  if is_list { sample.link(records) } else { sample.add_table(records) }
  half = sample.layout.bytes / 2
  sample.image.remove_range(0, half)

  // A list also holds together at a round base that's less than a field away.
  ranking = ranked(sample)
  expect ranking.verdict
    == if is_list { top_two_contest(ranking) } else { :unanchored(ranking.findings[0]) }
  expect (ranking.findings[0].layout, ranking.findings[0].base)
    == (sample.layout, sample.base + u64(half))
}

test "16-bit pointers aren't taken for the other byte order, in a dump that begins mid-word" {
  var sample = Sample(:be16, 0xc000, 1_006_315)  // Few seeds give the other order 12 points.
  var records = sample.add_records(39)
  sample.rng.shuffle(edit records)
  sample.add_table(records)
  sample.image.remove_range(0, 7)

  ranking = ranked(sample)
  expect ranking.verdict == top_two_contest(ranking)
  expect (ranking.findings[0].layout, ranking.findings[0].base) == (:be16, 0xc007)
}

test "zeros beside aligned pointers don't decide on wider ones that aren't aligned" {
  var sample = with_lone_pointers(each(Layout.be16, :be32), 0x9800)
  sample.image.remove_range(0, sample.layout.bytes)
  sample.base += u64(sample.layout.bytes)
  expect ranked(sample).verdict is :width_in_doubt(..)
  expect_found(sample, Search { bits: sample.layout.bits() })
}

test "a list doesn't decide on a round base by starting its nodes in the zeros before them" {
  var sample = Sample(:le64, 0x2000_0ff8)
  var nodes = sample.add_records(8)[..3].list()
  for _ in 0..40 {
    sample.add_noise(sample.rng.below(60))
    nodes.append(sample.add_records(1))
  }

  sample.link(nodes)
  ranking = ranked(sample)
  expect ranking.findings.first_where(finding => finding.base == 0x2000_1000) is some(round)
    and round.score() >= 12
    and not round.is_anchored()
  expect ranking.verdict == top_two_contest(ranking)
  expect_found(sample, Search { base: sample.base })
}

test "two bases with a list each are a close contest, though small numbers crowd the vote" {
  var sample = Sample(:be32, each(0x350, 0x4caf_af00))
  for base in [sample.base, 0] {
    sample.base = base
    var nodes = sample.add_records(40)
    sample.rng.shuffle(edit nodes)
    sample.link(nodes)
  }

  for _ in 0..200 { sample.add_word(u64(sample.rng.below(2000))) }
  ranking = ranked(sample)
  expect ranking.verdict == top_two_contest(ranking)
  expect ranking.findings.count(finding => finding.list_nodes == 40) == 2
}

test "pointers into filler are no evidence, even if it's made of strings or of records" {
  layout = each(Layout.all)
  var sample = Sample(layout, odd_base(layout)), targets = List<Size>()
  pattern = each("\0\0\0\0", "padding\0", "\u{1}\u{2}\0\0\0\0\0\0\u{3}\0\0\0\0\0\0\0")
  for run in 0..40 {
    targets.push(sample.image.size)
    sample.image.extend(pattern.repeat(2 * sample.rng.between(2, 6)))
    sample.image.extend([u8(0x80 + run); 8])
  }

  sample.add_table(targets)
  expect ranked(sample, Search { base: sample.base }).findings == []
  expect ranked(sample).verdict == :too_weak
}

test "a word that's half filler and half zeros is no evidence" {
  var sample = Sample(:le32, 0x8a12_3400)
  for target in sample.add_strings(40) {
    for _ in 0..3 { sample.add_pointer(target) }
    sample.add_word(0)
  }

  expect ranked(sample).verdict == :too_weak
}

test "strings that start with a 64-bit length don't decide on a base that's 8 bytes too low" {
  var sample = Sample(:le64, 0x40_0000)
  sample.add_table(sample.add_strings(40).map(text => text - 8))
  expect ranked(sample).verdict is :unanchored(..)
}

test "no header of up to two words, such as a count and a length, decides on a base that's off" {
  layout = each(Layout.all)
  header = each(1..=2 * layout.bytes)
  var sample = Sample(layout, 0x9000)
  sample.add_table(sample.add_strings(40).map(text => text - header))
  expect ranked(sample).verdict is not :decided(..)
}

type Header = Size where 1 <= it <= 255

test "a name that's up to 255 bytes into its structure never decides on a base below the page" (
  layout: Layout,
  header: Header,
  seed: u32,
) {
  var sample = Sample(layout, odd_base(layout).round_down(4096), seed)
  sample.add_noise(header)
  sample.add_table(sample.add_strings(40).map(name => name - header))
  expect ranked(sample).verdict is not :decided(..)
}

test "a base that's 256 bytes or more short of a page is decided" {
  layout = each(Layout.all)
  var sample = Sample(layout, 0x9000 - u64(each(256, 280, 4088)))
  sample.add_table(sample.add_strings(40))
  expect_found(sample)
}

// A table of pointers to strings, and to records whose fields are half a pointer wide.
fn with_small_records(wide: Layout, narrow: Layout, base: u64, strings: Size) -> Sample {
  var sample = Sample(narrow, base)
  var targets = sample.add_strings(strings)
  for _ in 0..40 {
    targets.push(sample.image.size)
    sample.add_word(0xc0de)
    sample.add_word(sample.rng.next() & narrow.max_address)
  }

  sample.pad()
  sample.layout = wide
  sample.add_table(targets)
  sample
}

test "records that only a narrow reading finds don't decide on its width" {
  sample = with_small_records(:le64, :le32, 0x7f12_0040_0000, 30)
  expect ranked(sample).verdict is :width_in_doubt(..)
  expect_found(sample, Search { bits: 64 })
}

test "an upper half that reaches a target itself doesn't make the pointers narrow" {
  expect ranked(with_small_records(:le64, :le32, 0x92e8_0000_9000, 3)).verdict
    is :width_in_doubt(..)
}

test "a base that only records bear out doesn't show that wide words are misaligned" {
  var sample = with_small_records(:be64, :be32, 0xff_0000_9000, 1)
  sample.image.remove_range(0, 2)
  expect ranked(sample).verdict is :width_in_doubt(..)
}

pub type UpToSixty = Size where it <= 60

test "pointers that all have the same upper half are never decided to be narrow" (
  strings: UpToSixty,
  upper: u16,
  cut: Cut,
) {
  (wide, narrow) = each((Layout.le64, Layout.le32), (:be64, :be32), (:le32, :le16), (:be32, :be16))
  var sample = with_small_records(wide, narrow, (u64(upper) << narrow.bits()) + 0x9000, strings)
  sample.image.remove_range(0, cut)
  ranking = ranked(sample)
  expect ranking.verdict is not :decided(..) or ranking.findings[0].layout.bytes == wide.bytes
}

test "a leader without strings has to beat the pointers at every skew, in every layout" (
  leader: Layout,
  rival: Layout,
  skew: Cut,
) {
  var sample = Sample(leader, 0x4000)
  sample.add_table(sample.add_records(40))
  sample.layout = rival
  sample.base = odd_base(rival)
  strings = sample.add_strings(40)
  sample.image.grow_by(skew, 0)
  sample.add_table(strings)

  ranking = ranked(sample)
  expect ranking.verdict is not :decided(..) or ranking.findings[0].base == sample.base
}

test "eight strings don't beat a table of 299 records that fits two bases" {
  var sample = Sample(:be32, 0x0800_0000)
  sample.add_table(sample.add_strings(8))
  sample.base = 0x2000_0000
  sample.add_table(sample.add_records(300)[1..])
  expect ranked(sample).verdict is :close_contest(..)
}

test "a rival with more strings is a close contest, though the leader is close by" {
  var sample = Sample(:be32, 0x0800_0000)
  sample.add_table(sample.add_strings(10))
  sample.add_table(sample.add_records(10))
  sample.base += 0x100
  sample.add_lone_pointers(sample.add_strings(16))
  expect ranked(sample).verdict is :close_contest(..)
}

test "a rival isn't the leader's twin just because its base is within a word of the low half" {
  var sample = Sample(:le64, 0x7f00_0001_0004)
  sample.add_table(sample.add_strings(40))
  sample.layout = :le32
  sample.base = 0x1_0000
  sample.add_table(sample.add_strings(44))
  expect ranked(sample).verdict is :close_contest(..)
}

test "thousands of records are decided without a search of every skew" {
  var sample = Sample(each(Layout.le32, :be32), 0x2000_0000)
  var records = sample.add_records(5000)
  sample.rng.shuffle(edit records)
  if each(false, true) { sample.link(records) } else { sample.add_table(records) }

  ranking = ranked(sample)
  expect ranking.verdict is :decided(..) and ranking.findings[0].base == sample.base
  expect ranking.clues.all(clues => clues.skew % 4 == 0)
}

type Fields = Size where 1 <= it <= 8

// An array of structures, and what the user says about it.
data Structures {
  order: Order,
  other_fields: Fields,
  is_base_given: Bool,
  is_unaligned: Bool,
  seed: u16,
}

// Each pointer has `constant` where its upper half would be. Returns the width that's decided.
fn Structures.decided_bits(self, bits: Int, base: u64, constant: u64) -> Int? {
  layout = Layout.all.first_where(other => other.bits() == bits and other.order == @order)
    else panic("each width comes in both orders")
  var sample = Sample(layout, base, @seed)
  for target in sample.add_strings(30) {
    if @order is :big { sample.add_word(constant) }
    sample.add_pointer(target)
    if @order is :little { sample.add_word(constant) }
    for _ in 0..@other_fields { sample.add_word(u64(sample.rng.below(2000))) }
  }

  search = Search { base: if @is_base_given { base } else { none }, is_unaligned: @is_unaligned }
  :decided(leader) = ranked(sample, search).verdict else return none
  leader.layout.bits()
}

test "32-bit structures are never decided as 64-bit, whatever constant is beside their pointers" (
  structures: Structures,
  constant: u32,
) {
  expect structures.decided_bits(32, 0x0800_0000, constant) != 64
}

test "16-bit structures are never decided as wider, whatever small constant is beside a pointer" (
  structures: Structures,
  constant: u8,
) {
  expect structures.decided_bits(16, 0xc000, constant) is none | some(16)
}

// Adds an array of structures of two words, whose pointers are never side by side.
fn Sample.add_named_ids(edit self, names: [Size]) {
  for id, name in names {
    @add_pointer(name)
    @add_word(u64(id))
  }

  @add_noise(200)
}

test "only a table's or a list's pointers that are side by side decide on the wider reading" {
  (wide, base, narrow, low_half) = each(
    (Layout.le64, u64(0x7f12_8040_0000), Layout.le32, u64(0x8040_0000)),
    (:be64, 0x7f12_8040_0000, :be32, 0x8040_0000),
    (:le32, 0x92_8000, :le16, 0x8000),
    (:be32, 0x92_8000, :be16, 0x8000),
  )

  search = Search { is_unaligned: each(false, true) }
  var sample = Sample(wide, base)
  strings = sample.add_strings(40)
  sample.add_named_ids(strings)
  sample.add_table(strings[..2])  // These are too few to be a table.
  sample.add_noise(200)

  ranking = ranked(sample, search)
  expect ranking.findings[0].layout == wide
  expect ranking.verdict
    == :width_in_doubt(ranking.findings[0], Interpretation { layout: narrow, base: low_half })

  if each(false, true) {
    sample.add_table(strings[..4])
  } else {
    sample.link(sample.add_records(4))
  }

  expect_found(sample, search)
}

type Outcome = decided | width_in_doubt | other

fn on_structures(layout: Layout, base: u64, image_size: Size, search: Search) -> Outcome {
  var sample = Sample(layout, base)
  sample.add_named_ids(sample.add_strings(40))
  sample.image.grow_to(image_size, 0)
  match ranked(sample, search).verdict {
    :decided(..) => :decided
    :width_in_doubt(..) => :width_in_doubt
    else => :other
  }
}

// 64-bit ones are decided only where 32 bits are ruled out.
test on_structures {
  :le64, 0x40_0000, 0x1000, Search { order: :little }          => :width_in_doubt
  :le64, 0x40_0000, 0x1000, Search { bits: 64 }                => :decided
  :le64, 0xffff_f000, 0x1000, Search { base: 0xffff_f000 }     => :width_in_doubt
  :le64, 0xffff_f000, 0x1001, Search { base: 0xffff_f000 }     => :decided
  :le64, 0x1_0040_0000, 0x1000, Search { base: 0x1_0040_0000 } => :decided
  :le64, 0x5_ffff_f000, 0x1000, Search {}                      => :width_in_doubt
  :le64, 0x5_ffff_f000, 0x1001, Search {}                      => :decided
}

// 32-bit ones are decided where 16 bits are ruled out, or would take an upper half of 256 or more.
test on_structures {
  :le32, 0xff_f000, 0x1000, Search {}                => :width_in_doubt
  :be32, 0xff_f000, 0x1000, Search { order: :big }   => :width_in_doubt
  :le32, 0xff_f000, 0x1000, Search { bits: 32 }      => :decided
  :le32, 0xff_f000, 0x1001, Search {}                => :decided
  :le32, 0x100_0000, 0x1000, Search {}               => :decided
  :be32, 0x100_0000, 0x1000, Search {}               => :decided
  :be32, 0xf000, 0x1000, Search { base: 0xf000 }     => :width_in_doubt
  :be32, 0x1_0000, 0x1000, Search { base: 0x1_0000 } => :decided
}

test "a table that's one byte off is a contest between its two readings, the higher score first" {
  (layout, skew, misread_base) = each(
    (Layout.le16, 1, u64(0x4000)),
    (:be16, 1, 0x4000),
    (:le32, 3, 0x4012_8a00),
    (:be32, 1, 0x4012_8a00),
  )

  var sample = Sample(layout, 0x8a12_4000 & layout.max_address)
  strings = sample.add_strings(12, 20, 22)
  sample.image.grow_by(skew, 0)
  sample.add_table(strings)

  // It's the misreading that led, until the true one was examined.
  ranking = ranked(sample)
  expect ranking.verdict == :order_in_doubt(ranking.findings[1], ranking.findings[0])
  expect ranking.findings[..2].map(finding => (finding.layout, finding.base))
    == [(layout, sample.base), (layout.in_other_order(), misread_base)]

  // A base that's given rules out a reading at another.
  expect (ranked(sample, Search { base: misread_base }).verdict is :decided(..))
    == (layout.bytes > 2)
}

test "a table of records isn't doubted for the strings that it would reach at another base" {
  var sample = Sample(:be16, 0xc000)
  strings = sample.add_strings(40, 7, 7)
  sample.add_table(strings[..5] + sample.add_records(30))
  sample.add_lone_pointers(sample.add_strings(40))
  expect_found(sample)
}
