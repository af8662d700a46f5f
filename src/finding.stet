// Scores one interpretation of an image.
import ./clues { Clues, Targets }
import ./layout { Layout }
import ./nominees { page_size, round_base }
import ./pointers
import ./survey { Survey, min_terminated_string }
import ./votes { Votes }

// Bases that are wrong by luck seldom score this much.
pub const min_score = 12

// Pointers to this many strings, beyond those that chance would give, fix a base to the byte.
const anchoring_strings = 4

// The most words that are expected before a string's text, such as its length and a count of uses.
const max_header_words = 2

// A name may be this far into its structure. Only a base just short of a page is doubted for that,
// since every base is within this much of a round one.
const max_name_offset = 255

pub data Interpretation { layout: Layout, base: u64 }

// An interpretation, and what speaks for it.
pub data Finding {
  layout: Layout,
  skew: Size,  // the offset of the first word that was tried
  base: u64,
  is_misaligned: Bool = false,  // whether its words should have aligned addresses, and don't
  strings: Votes,
  records: Votes,
  table_entries: Size,
  pinned_by_tables: Size,
  list_links: Size,
  list_nodes: Size,
}

pub fn examine(survey: Survey, clues: Clues, base: u64) -> Finding {
  require clues.layout.fits(base, survey.image.size)
  proved require clues.are_from(survey)
  claim result.layout == clues.layout and result.skew == clues.skew and result.base == base
  claim result.strings.points
    <= result.strings.count
    <= clues.values.count(value => votes.is_address(value, base, clues.strings))
  claim result.records.points
    <= result.records.count
    <= clues.values.count(value => votes.is_address(value, base, clues.records))

  evidence = pointers.follow(survey, clues, base)
  strings =
    Targets(clues.strings.offsets.filter(start => not is_in_an_address(survey, clues, base, start)))
  Finding {
    layout: clues.layout,
    skew: clues.skew,
    base,
    is_misaligned: clues.step > 1 and clues.skew != clues.layout.aligned_skew(base),
    strings: votes.weigh(clues.values, base, strings),
    records: votes.weigh(clues.values, base, clues.records),
    table_entries: evidence.pointers.count(pointer => pointer.support is :table),
    pinned_by_tables: evidence.pinned_by_tables,
    list_links: evidence.pointers.count(pointer => pointer.support is :list),
    list_nodes: evidence.list_nodes,
  }
}

// Whether the first bytes of a string are all in one word that points into the image. Then it's a
// pointer that happens to be printable, and says nothing of where an object starts.
fn is_in_an_address(survey: Survey, clues: Clues, base: u64, start: Size) -> Bool {
  layout = clues.layout
  first = max(start + min_terminated_string - layout.bytes, clues.skew)
  any at in first..min(start, survey.image.size - layout.bytes) + 1 {
    (at - clues.skew) % clues.step == 0
      and 0 <= i128(layout.load(survey.image, at)) - base < survey.image.size
  }
}

pub fn Finding.interpretation(self) -> Interpretation {
  Interpretation { layout: @layout, base: @base }
}

// The clues that it was examined under.
pub fn Finding.clues_among(self, all: [Clues]) -> read Clues {
  all.first_where(clues => clues.layout == @layout and clues.skew == @skew)
    else panic("a finding comes from one of the ranking's sets of clues")
}

pub fn Finding.score(self) -> Size {
  claim result >= @strings.points
  claim (result == 0) == (@strings.points + @records.points + @pinned_by_tables + @list_nodes == 0)

  // Where a record starts is less certain than where a string does.
  for_votes = @strings.points + @records.points.ceil_div(2)
  for_votes + check_points(@pinned_by_tables) + check_points(@list_nodes)
}

// Random bytes hardly ever give a base this much.
pub fn is_promising(score: Size) -> Bool { 3 * score >= min_score }

// What a check is worth, when it has passed for this many targets. A structure is one piece of
// evidence however long it is, so each doubling adds only three points.
fn check_points(targets: Size) -> Size {
  if targets == 0 { 0 } else { 3 * u64(targets).bit_width() - 1 }
}

// Whether the base can be trusted to the byte. If targets start earlier than they seem to, it's
// too low by as much, and a mistake like that would hardly make it round. Where a record starts is
// always a guess, and a string may start with its length, or be one field of a structure.
pub fn Finding.is_anchored(self) -> Bool {
  if @rests_on_lists() or @rests_on_tables() { return false }
  if page_size - @base % page_size <= max_name_offset { return false }

  past_round = @base % round_base
  max_header = u64(max_header_words * @layout.bytes)
  past_round == 0 or (@has_strings() and past_round < round_base - max_header)
}

pub fn Finding.has_strings(self) -> Bool { @strings.beyond_chance >= anchoring_strings }

// A list holds together under bases that are some bytes off too, with its nodes starting in the
// padding before them. So it can only confirm a base that the vote has found.
fn Finding.rests_on_lists(self) -> Bool {
  @strings.points < anchoring_strings
    and 2 * (@strings.beyond_chance + @records.beyond_chance) < @list_nodes
}

// If no vote sets a base apart, it was nominated for being round, and a rival that has just as good
// a table may not have been.
fn Finding.rests_on_tables(self) -> Bool { @strings.points + @records.points + @list_nodes == 0 }
