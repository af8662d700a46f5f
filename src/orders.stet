// A table can be read in either byte order. One byte off, each word has the low byte of one pointer
// and the upper bytes of its neighbor, which is a good address whenever the two are close. But such
// a misreading loses a string at one end of the table, and wherever the upper bytes change.
import bitset { BitSet }
import sorted/numbers
import ./clues { Clues, Targets }
import ./finding { Finding, examine, is_promising }
import ./layout { Layout }
import ./nominees { vote_budget }
import ./pointers { Pointer }
import ./search { Search }
import ./survey { Survey }
import ./tables { max_spacing_words, min_targets }
import ./tally
import ./votes

// What a misreading lost isn't cited, so a table is followed this many entries past those that are.
const margin = 8

// The reading that puts the leader's byte order in doubt, if there is one. `cited` are the leader's
// pointers. If its table isn't aligned, the leader may be reading it one byte off. But an aligned
// table reads nearly as well that way too, so the other reading has to reach more strings.
pub fn other_reading(
  survey: Survey,
  search: Search,
  leader: Finding,
  cited: [Pointer],
) -> Finding? {
  if search.order is not none { return none }

  table = Reread(survey, leader.layout, cited)
  nominated: List<u64> = if search.base is some(base) { [base] } else { table.nominate(survey) }
  bases = nominated.filter(base => table.reaches_more(survey, base))
  if bases.is_empty() { return none }

  // A few words reach a few strings at some base by chance, but that base scores next to nothing.
  skew = (leader.skew + table.shift).floor_mod(leader.layout.bytes)
  clues = Clues(survey, table.layout, search.grid(skew))
  found = bases.map(base => examine(survey, clues, base))
  found.filter(rival => is_promising(rival.score())).max_by(rival => rival.score())
}

// The leader's table, as it reads one byte off in the other byte order.
type Reread {
  layout: Layout,
  shift: Int,             // how far each of its words is from the leader's with the same low byte
  values: List<u64>,      // in order, and each only once
  leaders_strings: Size,  // how many different strings the leader's words reach
}

// `layout` and `cited` are the leader's.
fn Reread.new(survey: Survey, layout: Layout, cited: [Pointer]) -> Reread {
  (other, bytes) = (layout.in_other_order(), layout.bytes)
  shift = if layout.order is :big { bytes - 1 } else { 1 - bytes }

  // A pointer to a record counts for neither side, though it would reach a string at some base.
  var slots = table_slots(cited, bytes)
  for pointer in cited {
    if pointer.kind is not :string { slots.remove(pointer.at) }
  }

  var values = List<u64>()
  for slot in slots.iter() {
    at = slot + shift
    if 0 <= at <= survey.image.size - bytes and survey.has_evidence_at(at, bytes) {
      values.push(other.load(survey.image, at))
    }
  }

  numbers.sort_u64s(edit values)
  values.dedup()
  reached = cited.filter(pointer => slots.has(pointer.at)).map(pointer => pointer.target)
  Reread { layout: other, shift, values, leaders_strings: BitSet.of(reached).count() }
}

// The offsets of the tables' pointers to strings, and of the entries around them.
fn table_slots(cited: [Pointer], bytes: Size) -> BitSet {
  entries = cited
    .filter(pointer => pointer.support is :table and pointer.kind is :string)
    .map(pointer => pointer.at)
  var slots = BitSet()
  if entries.size < min_targets { return slots }

  spacing = usual_spacing(entries, bytes)
  for entry in entries {
    for at in entry - margin * spacing..=entry + margin * spacing by spacing {
      if at >= 0 { slots.add(at) }
    }
  }

  slots
}

// About as many entries are any multiple of a table's spacing apart, so this takes the shortest.
fn usual_spacing(entries: [Size], bytes: Size) -> Size {
  is_entry = BitSet.of(entries)
  pairs =
    List.filled_by(max_spacing_words, i => entries.count(at => is_entry.has(at + (i + 1) * bytes)))
  shortest = pairs.find_where(count => pairs.all(other => 2 * count >= other))
    else panic("some spacing has the most pairs")
  (shortest + 1) * bytes
}

// The bases at which the table does best.
fn Reread.nominate(self, survey: Survey) -> List<u64> {
  // If a wide table was read rightly, too few of these values are close enough to share a base.
  could_reach_more = any i in @leaders_strings..@values.size {
    @values[i] - @values[i - @leaders_strings] < u64(survey.image.size)
  }

  if not could_reach_more { return [] }
  max_base = @layout.max_address - u64(survey.image.size - 1)
  tally.run(@values, survey.strings, max_base, vote_budget, _ => true).most_voted
}

fn Reread.reaches_more(self, survey: Survey, base: u64) -> Bool {
  votes.weigh(@values, base, Targets(survey.strings)).count > @leaders_strings
}
