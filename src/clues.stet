// What an image offers under one layout: the values that might be addresses, and the offsets that
// they might be addresses of.
import bitset { BitSet }
import sorted/numbers
import ./layout { Layout }
import ./records { starts_record }
import ./survey { Survey }

// What starts at a target. A node is known only by its links, and so only once there's a base.
pub type Kind = string | record | node

// A set of offsets, kept both in order and for quick lookup.
pub type Targets { pub readonly offsets: List<Size>, members: BitSet }
  claim every i in 1..@offsets.size { @offsets[i - 1] < @offsets[i] }
  claim every offset: Size { @members.has(offset) == @offsets.has(offset) }

pub fn Targets.new(take offsets: List<Size>) -> Targets {
  require every i in 1..offsets.size { offsets[i - 1] < offsets[i] }
  claim result.offsets == old offsets

  members = BitSet.of(offsets)
  Targets { offsets, members }
}

pub fn Targets.has(self, offset: Int) -> Bool { @members.has(offset) }

pub fn Targets.near(self, offset: Size, distance: Size) -> [Size] {
  rest = @offsets[@offsets.partition_point(other => other < offset - distance)..]
  rest[..rest.partition_point(other => other <= offset + distance)]
}

// Which offsets words are read at.
pub type Grid =
  | every_byte
  | aligned(skew: Size)  // one word after another, from this offset on

pub type Clues {
  pub readonly layout: Layout,
  pub readonly skew: Size,         // the offset of the first word that's tried
  pub readonly step: Size,         // the distance from one word that's tried to the next
  pub readonly values: List<u64>,  // in order, and each only once, however often it's stored
  pub readonly strings: Targets,
  pub readonly records: Targets,  // without those that start with a string
} where step == layout.bytes or (step == 1 and skew == 0)

// Whether all that can vote or be voted for is more than zeros and filler in this image.
pub spec fn Clues.are_from(self, survey: Survey) -> Bool {
  (every value in @values { is_stored(survey, @layout, value) })
    and @strings.offsets == survey.strings
    and every start in @records.offsets { starts_record(survey, start) }
}

// Whether some word that counts as evidence spells this value.
pub spec fn is_stored(survey: Survey, layout: Layout, value: Int) -> Bool {
  opaque
  any at in 0..survey.image.size {
    survey.is_evidence(at, layout.bytes) and layout.spelled(survey.image, at) == value
  }
}

pub fn Clues.new(survey: Survey, layout: Layout, grid: Grid = :aligned(0)) -> Clues {
  claim result.layout == layout
  claim result.are_from(survey)

  (skew, step) = match grid {
    :every_byte => (0, 1)
    :aligned(first) => (first, layout.bytes)
  }

  var values = List<u64>()
  for at in skew..=survey.image.size - layout.bytes by step {
    invariant every value in values { is_stored(survey, layout, value) }

    if survey.has_evidence_at(at, layout.bytes) { values.push(layout.load(survey.image, at)) }
  }

  numbers.sort_u64s(edit values)
  values.dedup()

  strings = Targets(survey.strings)
  starts = records.find(survey, layout.bytes, skew)
  records = Targets(starts.filter(start => not strings.has(start)))
  Clues { layout, skew, step, values, strings, records }
}

// Whether the word at `at` is one of those that are tried.
pub spec fn Clues.reads(self, at: Int) -> Bool { at >= @skew and (at - @skew) % @step == 0 }

pub proof fn Clues.next_read_is_a_step_on(self, at: Int) {
  require @reads(at)
  claim every other in at + 1..at + @step { not @reads(other) }
}

pub fn Clues.kind_at(self, offset: Int) -> Kind? {
  claim (result is not none) == any start in @strings.offsets + @records.offsets { start == offset }

  if @strings.has(offset) { :string } else if @records.has(offset) { :record } else { none }
}

pub fn Clues.has_value(self, value: u64) -> Bool {
  @values.get(@values.partition_point(other => other < value)) == value
}

// The values that are addresses of the `size` bytes from `base` on.
pub fn Clues.values_inside(self, base: u64, size: Size) -> [u64] {
  rest = @values[@values.partition_point(value => value < base)..]
  rest[..rest.partition_point(value => value - base < u64(size))]
}
