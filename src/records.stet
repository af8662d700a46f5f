// Finds arrays of records by a field that stays the same from one record to the next, such as a
// tag, a flag or the upper part of a pointer.
//
// Words are cut into lanes of 16 bits, or of 8 on a 16-bit machine, so that a field need only be
// steady in part. Byte order doesn't matter.
import ./survey { Survey }

const min_records = 6
const max_record_bytes = 256

// Stands for a lane that says nothing, because it's zero, all ones, filler or text.
const blank: u16 = 0

type Lanes { values: List<u16>, bytes: Size, per_word: Size }
  where bytes is 1 | 2, per_word is 2 | 4

// Whether a record could start here. Its first fields may be zeros or filler, but it has one that
// isn't, and the record before or after it has the same bytes there.
pub spec fn starts_record(survey: Survey, start: Int) -> Bool {
  opaque
  any size in 1..257 {
    any field in start..start + size { is_steady_field(survey, field, size) }
  }
}

spec fn is_steady_field(survey: Survey, at: Int, record_size: Int) -> Bool {
  (survey.is_evidence(at, 1) or survey.is_evidence(at, 2))
    and (survey.image.get(at - record_size) == survey.image[at]
      or survey.image.get(at + record_size) == survey.image[at])
}

// Returns where each record starts, in order. That's a guess, since a record's first fields may
// look like whatever comes before the array. The first word is at the offset `skew`.
pub fn find(survey: Survey, word_bytes: Size, skew: Size = 0) -> List<Size> {
  claim every start in result { starts_record(survey, start) }

  lanes = Lanes(survey, word_bytes, skew)
  var starts = List<Size>()
  var lane: Size = 0
  var taken: Size = 0  // The words before this lane belong to earlier arrays.
  while lane < lanes.values.size {
    invariant every start in starts { starts_record(survey, start) }

    // A lane just before an array can match at a multiple of the array's own spacing.
    if lanes.spacing(lane) is not some(spacing)
        or lanes.spacing(lane + spacing) is some(next) and next < spacing {
      lane += 1
      continue
    }

    count = lanes.repeats(lane, spacing)
    var first = lane - lane % lanes.per_word

    // Records of one word are just a table.
    if spacing > lanes.per_word {
      earliest = max(taken, first + lanes.per_word - spacing)
      while first > earliest and lanes.is_number_field(first - lanes.per_word, spacing, count) {
        invariant lane - spacing < first <= lane and first % lanes.per_word == 0

        first -= lanes.per_word
      }

      for record in 0..count {
        spec field = lane + record * spacing
        prove lanes.values.get(field) == lanes.values[lane]
        prove record == 0 or lanes.values.get(lane + (record - 1) * spacing) == lanes.values[lane]
        proof lanes.steady_lane_makes_record(survey, skew, first + record * spacing, field, spacing)
        starts.push(skew + (first + record * spacing) * lanes.bytes)
      }
    }

    taken = first + count * spacing
    lane = taken
  }

  starts
}

fn Lanes.new(survey: Survey, word_bytes: Size, skew: Size) -> Lanes {
  claim result.are_from(survey, skew)

  bytes = if word_bytes == 2 { 1 } else { 2 }
  per_word = word_bytes / bytes
  words = max(survey.image.size - skew, 0) / word_bytes
  values = List.filled_by(words * per_word, lane => {
    at = skew + lane * bytes
    value = if bytes == 1 { u16(survey.image[at]) } else { survey.image.load_le16(at) }
    if survey.has_evidence_at(at, bytes) { value } else { blank }
  })

  Lanes { values, bytes, per_word }
}

// The shortest whole number of words, counted in lanes, at which this lane repeats often enough.
fn Lanes.spacing(self, lane: Size) -> Size? {
  claim if result is some(spacing) {
    @values[lane] != blank
      and @values.get(lane + spacing) == @values[lane]
      and 0 < spacing <= max_record_bytes / @bytes
      and spacing % @per_word == 0
  }

  value = @values[lane]
  if value == blank { return none }

  ahead = @values[lane..].first_items(max_record_bytes / @bytes + 1)
  if not has_lane(ahead[1..], value) { return none }

  var spacing: Size = 0
  loop {
    spacing += 1 + try ahead[spacing + 1..].find_unit(value)
    if spacing % @per_word == 0
        and every record in 2..min_records { @values.get(lane + record * spacing) == value } {
      return spacing
    }
  }
}

// Most lanes have no match nearby, and this finds that out a whole vector at a time.
simd fn has_lane(lanes: [u16], value: u16) -> Bool {
  var found: u16 = 0
  for lane in lanes { found |= u16(lane == value) }
  found != 0
}

fn Lanes.repeats(self, lane: Size, spacing: Size) -> Size {
  claim every record in 0..result { @values.get(lane + record * spacing) == @values[lane] }

  var count: Size = 1
  while @values.get(lane + count * spacing) == @values[lane] { count += 1 }
  count
}

// Whether the word at this lane is a small number in every record, as an id is. The first one has
// to say something, or it could as well be the padding before the array.
fn Lanes.is_number_field(self, lane: Size, spacing: Size, count: Size) -> Bool {
  @lanes_in_use(lane) == 1
    and every record in 1..count { @lanes_in_use(lane + record * spacing) <= 1 }
}

fn Lanes.lanes_in_use(self, lane: Size) -> Int {
  @values[lane..lane + @per_word].count(value => value != blank)
}

spec fn Lanes.are_from(self, survey: Survey, skew: Int) -> Bool {
  every lane, value in @values {
    value == blank
      or (survey.is_evidence(skew + lane * @bytes, @bytes)
        and survey.image[skew + lane * @bytes] == value % 256)
  }
}

proof fn Lanes.steady_lane_makes_record(
  self,
  survey: Survey,
  skew: Int,
  first: Int,
  field: Int,
  spacing: Int,
) {
  require @are_from(survey, skew), first <= field < first + spacing, spacing <= 256 / @bytes
  require 0 <= field < @values.size, @values[field] != blank
  require @values.get(field - spacing) == @values[field]
    or @values.get(field + spacing) == @values[field]
  claim starts_record(survey, skew + first * @bytes)

  prove is_steady_field(survey, skew + field * @bytes, spacing * @bytes)
}
