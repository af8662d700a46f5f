// Plants pointers in drawn images, and compares what's decided with what was planted.
import ./layout { Layout, Order }
import ./ranking
import ./samples { Background, Cut, Sample, odd_base }
import ./search { Search }
import ./relocation
import ./selection
import ./survey { Survey }

pub type Place = zero | low | round | odd | top
pub type Shape = table | structures | lone | record_table | list | ring | scattered_list
pub type Count = Size where 30 <= it <= 50

pub data Plan {
  layout: Layout,
  place: Place,
  shape: Shape,
  background: Background,
  cut: Cut,      // how many bytes the dump lacks at its start
  count: Count,  // how many targets each base has
  seed: u32,
}

// The layout and the base that are decided, if any are.
fn answer(sample: Sample, search: Search = Search {}) -> (Layout, u64)? {
  ranked = ranking.rank(Survey(sample.image), search)
  if ranked.verdict is not :decided(..) { return none }
  (ranked.findings[0].layout, ranked.findings[0].base)
}

// Pointers that are never side by side take --width, if they have 64 bits, or 32 and a low base.
fn search_for(sample: Sample, shape: Shape) -> Search {
  could_be_narrower =
    sample.layout.bytes == 8 or (sample.layout.bytes == 4 and sample.base < 0x100_0000)
  if could_be_narrower and shape is :structures | :lone {
    Search { bits: sample.layout.bits() }
  } else {
    Search {}
  }
}

// The plain search, and another if that one may never decide.
fn Plan.searches(self) -> List<Search> {
  var searches: List<Search> = [Search {}]
  searches.push_unique(search_for(Sample(@layout, 0), @shape))
  searches
}

// A rival gets as many pointers as the plan's own base, in the same shape.
pub fn planted(plan: Plan, rival: Place? = none) -> Sample {
  var sample = Sample(plan.layout, 0, plan.seed)
  if rival is some(place) {
    sample.move_to(place)
    sample.plant(plan.shape, plan.count)
  }

  rivals_base = sample.base
  sample.move_to(plan.place)
  if rival is not none and sample.base == rivals_base {
    sample.base = min(sample.base ^ 0x8000, plan.layout.max_address - room + 1)
  }

  sample.plant(plan.shape, plan.count)
  sample.finish(plan.background, plan.cut)
  sample
}

test "whatever holds the pointers, and wherever the base is, no wrong answer is decided" (
  plan: Plan,
) {
  sample = planted(plan)
  for search in plan.searches() {
    expect (answer(sample, search) else (plan.layout, sample.base)) == (plan.layout, sample.base)
  }
}

test "two bases with the same evidence are never decided" (plan: Plan, rival: Place) {
  for search in plan.searches() { expect answer(planted(plan, rival), search) is none }
}

type Entries = Size where 12 <= it <= 60

test "a table of long strings isn't decided in the wrong order, and is decided if it's aligned" (
  layout: Layout,
  skew: Cut,
  count: Entries,
  has_other_fields: Bool,
  seed: u32,
) {
  var sample = Sample(layout, odd_base(layout).round_down(256), seed)
  strings = sample.add_strings(count, 20, 30)
  sample.image.grow_by(skew, 0)
  if has_other_fields { sample.add_structures(strings) } else { sample.add_table(strings) }

  expect answer(sample) is not some((decided, _)) or decided.order == layout.order
  if skew % layout.bytes == 0 and not has_other_fields {
    expect answer(sample) == (layout, sample.base)
  }
}

// Ways for a rival to have plenty of pointers, and little to show for them.
type Handicap = among_records | among_even_strings | near_the_leader | like_a_twin

test "a rival with more pointers than the leader is never ignored, whatever it scores" (
  layout: Layout,
  handicap: Handicap,
  count: Count,
  seed: u32,
) {
  base = odd_base(layout).round_down(256)
  var sample = Sample(layout, base, seed)
  sample.plant(:table, count / 3)
  sample.plant(:record_table, count / 3)

  sample.base = base - 0x8000
  match handicap {
    :among_records => sample.add_table(sample.add_records(count + 2)[1..=count])
    :among_even_strings => sample.add_table(sample.add_strings(count + 2, 15, 15)[1..=count])
    :near_the_leader => {
      sample.base = base + u64(8 * sample.rng.between(1, 32))
      sample.add_lone_pointers(sample.add_strings(2 * count / 3 + 1))
    }
    :like_a_twin => {
      sample.layout = if layout.order is :big { :be16 } else { :le16 }
      sample.base = base % 0x1_0000 - 2
      sample.plant(:table, 2 * count / 3 + 1)
    }
  }

  expect answer(sample) != (layout, base)
}

test "each shape that casts votes is decided at a round base" {
  (layout, place) = (each(Layout.all), each(Place.zero, :round))
  shape = each(Shape.table, :structures, :lone, :record_table, :list, :ring)
  sample = planted(Plan { layout, place, shape, background: :noise, cut: 0, count: 40, seed: 1 })

  // One byte off, this table reads about as well in the other byte order.
  search = if (layout, shape) == (:le16, :record_table) {
    Search { order: :little }
  } else {
    search_for(sample, shape)
  }

  expect answer(sample, search) == (layout, sample.base)
}

test "a map has the planted pointers, and moves them as if they'd been planted there" {
  (layout, shape) = (each(Layout.all), each(Shape.table, :structures, :record_table, :list, :ring))
  var here = Sample(layout, 0x8100), there = Sample(layout, 0xc000)
  here.plant(shape, 40)
  there.plant(shape, 40)

  survey = Survey(here.image)
  map = selection.select(survey, ranking.rank(survey, search_for(here, shape)), false).map
  expect map.words.map(word => word.at) == here.pointers.sorted()
  expect relocation.relocate(here.image, map, there.base) == there.image
}

test "a move leaves a table's strings as they were, though their letters spell addresses" (
  order: Order,
  with_lone: Bool,
  is_unaligned: Bool,
  seed: u32,
) {
  var sample = Sample(if order is :big { :be16 } else { :le16 }, 0x6100, seed)
  strings = sample.add_strings(150, 4, 7)
  text_end = sample.image.size
  sample.add_table(strings)

  survey = Survey(sample.image)
  ranked = ranking.rank(survey, Search { bits: 16, order, base: sample.base, is_unaligned })
  map = selection.select(survey, ranked, with_lone).map
  expect relocation.relocate(sample.image, map, 0x8000)[..text_end] == sample.image[..text_end]
}

type OneToFive = Size where 1 <= it <= 5

// Slots of a table that name the same few targets again and again.
data Reserved { targets: OneToFive, times: OneToFive }

// Returns the offsets of the other words that move too.
fn expect_whole_table_moves(
  layout: Layout,
  runs: [Reserved; 3],
  has_records: Bool,
  seed: u32,
) -> List<Size> {
  [here, there] = [u64(0x8100), 0xc000].map(base => {
    var sample = Sample(layout, base, seed), entries = List<Size>()
    for i, run in runs {
      if i > 0 { entries.append(sample.add_strings(15)) }
      spares = if has_records { sample.add_records(8) } else { sample.add_strings(8) }
      entries.extend(spares[..run.targets].repeat(run.times))
    }

    sample.add_table(entries)
    sample
  }) else panic("there are two bases")

  survey = Survey(here.image)
  ranked =
    ranking.rank(survey, Search { bits: layout.bits(), order: layout.order, base: here.base })

  // A record's random field can be a target's address by luck, and pass for part of a table.
  lucky = ranked.cite(survey, ranked.findings[0])
    .filter(pointer => pointer.at < here.pointers[0] and pointer.support is :table)
  var expected = copy there.image
  for pointer in lucky {
    layout.store(edit expected, pointer.at, there.base + u64(pointer.target))
  }

  map = selection.select(survey, ranked, false).map
  others = lucky.map(pointer => pointer.at)
  expect map.words.map(word => word.at) == others + here.pointers
  expect relocation.relocate(here.image, map, there.base) == expected
  others
}

test "a whole table moves, whatever it repeats at its start, in its middle and at its end" (
  layout: Layout,
  runs: [Reserved; 3],
  has_records: Bool,
  seed: u32,
) {
  _ = expect_whole_table_moves(layout, runs, has_records, seed)
}

test "a large number that passes for a table's entry moves with it" {
  expect expect_whole_table_moves(
    :le16,
    [Reserved { targets: 1, times: 1 }; 3],
    true,
    1_037_462_845,
  ) == [854]
}

fn is_decided(
  layout: Layout,
  places: (Place, Place?),
  shape: Shape,
  background: Background,
  cut: Cut,
  count: Count,
  seed: u32,
) -> Bool {
  plan = Plan { layout, place: places.0, shape, background, cut, count, seed }
  answer(planted(plan, places.1)) is not none
}

// These were drawn, and wrongly decided: a rival that small numbers crowded out of the vote, a
// round base with only a table, and 16-bit pointers that were read in the other byte order.
test is_decided {
  :be32, (:round, :zero), :record_table, :small_numbers, 0, 46, 1_000_052 => false
  :be64, (:low, :zero), :record_table, :filler, 0, 49, 1_019_365          => false
  :be16, (:zero, none), :list, :noise, 7, 40, 1_027_598                   => false
}

test "links with printable bytes aren't the strings that bear out a base a word too low" {
  expect not is_decided(:be64, (:odd, none), :scattered_list, :noise, 0, 31, 243_376)
}

test "pieces of pointers to records decide nothing, in a dump that's cut at an odd byte" {
  expect not is_decided(:le64, (:round, none), :record_table, :noise, 1, 31, 4592)
  expect not is_decided(:be16, (:odd, none), :ring, :small_numbers, 7, 31, 235_218)
}

test "a table of records is a rival, though a stray number costs it all its points" {
  expect not is_decided(:be16, (:low, :zero), :record_table, :zeros, 0, 35, 44_253)
  expect not is_decided(:be32, (:top, :low), :record_table, :small_numbers, 0, 36, 175_555)
  expect not is_decided(:be16, (:zero, none), :record_table, :small_numbers, 7, 37, 398_788)
}

// Each image is smaller than this.
const room: u64 = 0x4000

fn Sample.move_to(edit self, place: Place) {
  @base = match place {
    :zero => 0
    :low => u64(8 * @rng.between(1, 512))
    :round => (@rng.next() % (@layout.max_address - room)).round_down(256)
    :odd => (@rng.next() % (@layout.max_address - room)).round_down(8)
    :top => @layout.max_address - room + 1
  }
}

fn Sample.plant(edit self, shape: Shape, count: Size) {
  var targets = match shape {
    :table | :structures | :lone => @add_strings(count)
    :record_table | :list | :ring => @add_records(count)
    :scattered_list => @add_scattered_records(count)
  }

  @rng.shuffle(edit targets)
  match shape {
    :table | :record_table => @add_table(targets)
    :structures => @add_structures(targets)
    :lone => for target in targets {
      @add_pointer(target)
      @add_noise(@rng.below(60))
    }
    :list | :scattered_list => @link(targets)
    :ring => @link(targets, is_ring: true)
  }
}

fn Sample.add_scattered_records(edit self, count: Size) -> List<Size> {
  var starts = List<Size>()
  for _ in 0..count {
    starts.append(@add_records(1))
    @add_noise(@rng.below(60))
  }

  starts
}

// Each structure has a pointer, an id and up to three small numbers.
fn Sample.add_structures(edit self, targets: [Size]) {
  numbers = @rng.below(4)
  for id, target in targets {
    @add_pointer(target)
    @add_word(u64(id))
    for _ in 0..numbers { @add_word(u64(@rng.below(4))) }
  }

  @pad()
}
