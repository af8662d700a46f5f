// Moves an image to a new base by rewriting the pointers that a map lists.
//
// A map holds offsets and no addresses, so the same one serves at every base. That's what makes
// the way back exact. A second search might not find the same pointers: a number that meant
// nothing at the old base can look like a pointer at the new one.
import ./checksum
import ./layout { Layout }
import ./pointers { Word, reaches }

pub data PointerMap { layout: Layout, image_size: Size, words: List<Word> }
  where words.size > 0
    and (every word in words {
      word.at + layout.bytes <= image_size and word.target < image_size
    })
    and (every i in 1..words.size { words[i - 1].at + layout.bytes <= words[i].at })

pub type Refusal =
  | wrong_size
  | wrong_pointer(Size)  // the word at this offset doesn't give the same base as the others
  | no_room              // the image would run past the last address
  | misplaced_checksum   // the checksum isn't an aligned word inside the image
  | overwrites(Size)     // setting the checksum would change the pointer at this offset
  | wrong_checksum       // it's wrong before the move, so no move back could restore it

// Whether the image is at `base`, going by every pointer in the map.
spec fn is_at(image: [u8], map: PointerMap, base: Int) -> Bool {
  image.size == map.image_size
    and 0 <= base
    and base + image.size <= 1 << (8 * map.layout.bytes)
    and every word in map.words { reaches(image, map.layout, base, word.at, word.target) }
}

spec fn is_in_a_pointer(map: PointerMap, offset: Int) -> Bool {
  any word in map.words { word.at <= offset < word.at + map.layout.bytes }
}

// Returns the base that the image is at now, and refuses an image that the map doesn't describe.
pub fn current_base(image: [u8], map: PointerMap) -> u64 fails Refusal {
  claim if succeeds { is_at(image, map, result) }
  claim every base: u64 {
    if is_at(image, map, base) { succeeds and result == base }
  }

  if image.size != map.image_size { fail :wrong_size }
  first = map.words[0]
  base = map.layout.load(image, first.at).checked_sub(u64(first.target))
    else fail :wrong_pointer(first.at)
  if not map.layout.fits(base, image.size) { fail :wrong_pointer(first.at) }
  for word in map.words {
    if map.layout.load(image, word.at) != base + u64(word.target) { fail :wrong_pointer(word.at) }
  }

  base
}

pub fn relocate(image: [u8], map: PointerMap, to: u64) -> List<u8> fails Refusal {
  claim if succeeds { is_at(result, map, to) }
  claim if succeeds {
    every i in 0..image.size { is_in_a_pointer(map, i) or result[i] == image[i] }
  }

  claim every base: u64 {
    if is_at(image, map, base) and to + image.size <= 1 << (8 * map.layout.bytes) { succeeds }
  }

  _ = current_base(image, map)
  if not map.layout.fits(to, image.size) { fail :no_room }

  var moved = image.list()
  for word in map.words { map.layout.store(edit moved, word.at, to + u64(word.target)) }
  moved
}

// Whether `moved` is the image at `to`, with a right checksum at `at`, and no other change.
spec fn is_moved_with_checksum(
  moved: [u8],
  image: [u8],
  map: PointerMap,
  to: Int,
  at: Int,
) -> Bool {
  moved.size == image.size
    and is_at(moved, map, to)
    and checksum.is_right(moved, map.layout, at)
    and every i in 0..image.size {
      is_in_a_pointer(map, i) or at <= i < at + map.layout.bytes or moved[i] == image[i]
    }
}

proof fn same_base_same_pointers(a: [u8], b: [u8], map: PointerMap, base: Int) {
  require is_at(a, map, base), is_at(b, map, base)
  claim every i in 0..a.size {
    if is_in_a_pointer(map, i) { a[i] == b[i] }
  }

  prove every word in map.words {
    every i in word.at..word.at + map.layout.bytes { a[i] == b[i] }
  } by {
    map.layout.same_number_same_bytes(a, b, word.at)
  }
}

// Relocates, and then sets the checksum at `offset`.
pub fn relocate_with_checksum(image: [u8], map: PointerMap, to: u64, offset: u64) -> List<u8>
    fails Refusal {
  claim if succeeds { is_moved_with_checksum(result, image, map, to, offset) }

  claim if succeeds {
    is_at(image, map, to) or checksum.is_right(image, map.layout, offset)
  }

  // It's refused only if no image would do, or a wrong checksum would be lost in the move.
  claim every base: u64, wanted: List<u8> {
    if is_at(image, map, base)
        and (base == to or checksum.is_right(image, map.layout, offset))
        and is_moved_with_checksum(wanted, image, map, to, offset) {
      succeeds and result == wanted
    }
  }

  layout = map.layout
  from = current_base(image, map)
  var moved = relocate(image, map, to)

  at = Size.of(offset) else fail :misplaced_checksum
  if at % layout.bytes != 0 or at + layout.bytes > image.size { fail :misplaced_checksum }

  spec unsummed = moved
  checksum.set(edit moved, layout, at)
  prove every wanted: List<u8> {
    if is_moved_with_checksum(wanted, image, map, to, at) { moved == wanted }
  } by {
    if is_moved_with_checksum(wanted, image, map, to, at) {
      same_base_same_pointers(unsummed, wanted, map, to)
      checksum.only_one_is_right(moved, wanted, layout, at)
    }
  }

  for word in map.words {
    if layout.load(moved, word.at) != to + u64(word.target) { fail :overwrites(word.at) }
  }

  // An image that stays at its base has no way back to keep, so its checksum may be corrected.
  if to != from and not checksum.verify(image, layout, at) { fail :wrong_checksum }

  moved
}

// Nothing calls this. It's here for its claim: whenever an image can be moved, it can be moved back
// to where it was, and that restores every byte.
pub fn moving_back_restores(image: [u8], map: PointerMap, to: u64) -> Bool {
  claim result

  from = current_base(image, map) catch _ { return true }
  moved = relocate(image, map, to) catch _ { return true }
  back = relocate(moved, map, from) catch _ { return false }
  prove every word in map.words {
    every i in word.at..word.at + map.layout.bytes { back[i] == image[i] }
  } by {
    map.layout.same_number_same_bytes(back, image, word.at)
  }

  back == image
}

// The same with a checksum, for a move to another base.
pub fn moving_back_restores_checksum(image: [u8], map: PointerMap, to: u64, offset: u64) -> Bool {
  claim result

  from = current_base(image, map) catch _ { return true }
  if to == from { return true }
  moved = relocate_with_checksum(image, map, to, offset) catch _ { return true }
  back = relocate_with_checksum(moved, map, from, offset) catch _ { return false }
  back == image
}
