// Finds filler: erased flash, cleared memory and patterns such as DEADBEEF that pad an image.

// Filler repeats a pattern of up to `max_period` bytes at least `min_repeats` times, and is at
// least `min_length` bytes long. Its last repeat may be cut short.
const max_period = 64
const min_repeats = 3
const min_length = 8

// Says of each byte whether it's filler.
pub fn find(image: [u8]) -> List<Bool> {
  claim result.size == image.size

  var is_filler = List.filled(image.size, false)
  for period in 1..=min(max_period, image.size) { mark_period(image, period, edit is_filler) }
  is_filler
}

fn mark_period(image: [u8], period: Size, edit is_filler: [Bool]) {
  require 1 <= period <= min(max_period, image.size), is_filler.size == image.size

  // Filler has this many bytes in a row that equal the byte one period later, so probes that are
  // this far apart can't miss any.
  needed = max(min_repeats * period, min_length) - period
  early = image[..image.size - period]
  late = image[period..]
  var probe = 0
  while probe < early.size {
    if early[probe] == late[probe] {
      start = probe - early[..probe].common_suffix(late[..probe]).size
      probe += early[probe..].common_prefix(late[probe..]).size
      if probe - start >= needed { is_filler[start..probe + period].fill(true) }
    }

    probe += needed
  }
}
