// Finds filler: erased flash, cleared memory and patterns such as DEADBEEF that pad an image.

// Filler repeats a pattern of up to `max_period` bytes at least `min_repeats` times, and is at
// least `min_length` bytes long. Its last repeat may be cut short.
const max_period = 256  // as long as a record, or a pattern could pass for an array of them
const min_repeats = 3
const min_length = 8

// Whether the bytes in `start..end` are a stretch of filler, whose pattern has `period` bytes.
spec fn is_stretch(image: [u8], start: Int, end: Int, period: Int) -> Bool {
  1 <= period <= 256
    and 0 <= start
    and start + max(3 * period, 8) <= end <= image.size
    and every i in start..end - period { image[i] == image[i + period] }
}

spec fn is_in_stretch(image: [u8], at: Int, period: Int) -> Bool {
  any start in 0..at + 1 {
    any end in at + 1..image.size + 1 { is_stretch(image, start, end, period) }
  }
}

pub spec fn is_filler(image: [u8], at: Int) -> Bool {
  opaque
  any period in 1..257 { is_in_stretch(image, at, period) }
}

// Says of each byte whether it's filler.
pub fn find(image: [u8]) -> List<Bool> {
  claim result.size == image.size
  claim every at in 0..image.size { result[at] == is_filler(image, at) }

  var marks = List.filled(image.size, false)
  for period in 1..min(max_period, image.size) + 1 {
    invariant every at in 0..image.size {
      marks[at] == any shorter in 1..period { is_in_stretch(image, at, shorter) }
    }

    mark_period(image, period, edit marks)
  }

  marks
}

fn mark_period(image: [u8], period: Size, edit marks: [Bool]) {
  require 1 <= period <= min(max_period, image.size), marks.size == image.size
  claim every at in 0..image.size {
    marks[at] == ((old marks)[at] or is_in_stretch(image, at, period))
  }

  // Filler has this many bytes in a row that equal the byte one period later, so probes that are
  // this far apart can't miss any.
  needed = max(min_repeats * period, min_length) - period
  early = image[..image.size - period]
  late = image[period..]
  var probe = 0
  while probe < early.size {
    invariant every at in 0..image.size {
      if (old marks)[at] { marks[at] }
    }

    invariant every at in 0..image.size {
      if marks[at] { (old marks)[at] or is_in_stretch(image, at, period) }
    }

    // A stretch that the next probe would pass over lies among the matches around this one.
    invariant has_marked(image, period, marks, probe)

    if early[probe] == late[probe] {
      (start, end) = matches_around(image, period, probe)
      if end - start >= needed {
        prove is_stretch(image, start, end + period, period)
        marks[start..end + period].fill(true)
      }

      probe = end
    }

    probe += needed
  }
}

// The longest range around `probe` in which each byte equals the one a period later.
inline fn matches_around(image: [u8], period: Size, probe: Size) -> (Size, Size) {
  require probe + period < image.size
  claim result.0 <= probe <= result.1 <= image.size - period
  claim every i in result.0..result.1 { image[i] == image[i + period] }
  claim not is_match(image, period, result.0 - 1), not is_match(image, period, result.1)

  early = image[..image.size - period]
  late = image[period..]
  start = probe - early[..probe].common_suffix(late[..probe]).size
  (start, probe + early[probe..].common_prefix(late[probe..]).size)
}

spec fn is_match(image: [u8], period: Size, at: Int) -> Bool {
  0 <= at < image.size - period and image[at] == image[at + period]
}

// Whether each stretch is marked, unless it has a match at `probe` or later.
spec fn has_marked(image: [u8], period: Size, marks: [Bool], probe: Int) -> Bool {
  marks.size == image.size and every start in 0..image.size {
    every end in 0..probe + period + 1 {
      if is_stretch(image, start, end, period) {
        every at in start..end { marks[at] }
      }
    }
  }
}
