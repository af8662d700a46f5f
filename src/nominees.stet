// Picks the bases that are worth a closer look under one layout.
import parallel
import ./clues { Clues }
import ./gaps
import ./links
import ./survey { Survey }
import ./tally

// A base that's a multiple of this is taken to be no accident.
pub const round_base: u64 = 256

pub const page_size: u64 = 4096

// About a second's work, for each layout and kind of target.
pub const vote_budget = 500_000_000

pub data Nominees {
  bases: List<u64>,  // which may repeat
  alignment: Size,   // every base that's a multiple of this was in the vote
}

// A base that's already known, and so takes no vote.
pub fn only(base: u64) -> Nominees { Nominees { bases: [base], alignment: 1 } }

// `budget` is roughly how many votes each kind of target may be given.
pub fn pick(survey: Survey, clues: Clues, budget: Int) -> Nominees {
  require survey.image.size > 0, clues.layout.fits(0, survey.image.size)
  proved require clues.are_from(survey)
  claim before gaps.nominate(values, targets, _) {
    values == clues.values and targets == clues.strings.offsets
  }

  image_size = survey.image.size

  // The two kinds vote apart, so that a mass of records can't drown out a few strings.
  max_base = clues.layout.max_address - u64(image_size - 1)
  (by_strings, by_records) = parallel.both_complete(
    () => vote(clues, clues.strings.offsets, image_size, max_base, budget),
    () => vote(clues, clues.records.offsets, image_size, max_base, budget),
  )

  // The bases around one array can take all the places by votes, so each peak gets one too.
  var bases = by_strings.nominees() + by_records.nominees() + by_records.peaks
  if by_strings.shift > 0 {
    bases.append(
      gaps.nominate(
        clues.values,
        clues.strings.offsets,
        base => base <= max_base and is_plausible(base, image_size),
      )
    )
  }

  bases.append(
    links.nominate(survey, clues, base => base <= max_base and is_plausible(base, image_size))
  )

  // Pointers into the middle of an array tie for more bases than can be nominated. Real bases tend
  // to be round, so the round ones among them get a hearing too.
  for base in by_records.most_voted {
    for step in [round_base, page_size] {
      if base.checked_add(step / 2) is some(above) and above.round_down(step) <= max_base {
        bases.push(above.round_down(step))
      }
    }
  }

  Nominees { bases, alignment: 1 << max(by_strings.shift, by_records.shift) }
}

fn vote(clues: Clues, starts: [Size], image_size: Size, max_base: u64, budget: Int) -> tally.Tally {
  proved require starts == clues.strings.offsets or starts == clues.records.offsets

  // Only the clues are in the vote, so zeros and filler aren't.
  claim before tally.run(values, targets, _, _, _) { values == clues.values and targets == starts }

  tally.run(clues.values, starts, max_base, budget, base => is_plausible(base, image_size))
}

// Symbol tables and the like hold 32-bit offsets into a pool of strings. Read together with the
// field beside it, such an offset passes for a 64-bit pointer, under a base that's short of a
// multiple of 4 GiB by the pool's own offset. A real image that crosses such a line is rare, and
// would start on a page.
fn is_plausible(base: u64, image_size: Size) -> Bool {
  base % page_size == 0 or Int(base % (1 << 32)) + image_size <= 1 << 32
}
