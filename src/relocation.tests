import random

const two_pointers = PointerMap {
  layout: :be16,
  image_size: 8,
  words: [Word { at: 1, target: 7 }, Word { at: 4, target: 0 }],
}

const at_0x1000: List<u8> = [9, 0x10, 7, 9, 0x10, 0, 0x10, 3]

test "only the listed pointers move" {
  expect current_base(at_0x1000, two_pointers) == 0x1000
  expect relocate(at_0x1000, two_pointers, 0x20fc) == [9, 0x21, 3, 9, 0x20, 0xfc, 0x10, 3]
}

test "an image may move to either end of the address space, and no further" {
  expect relocate(at_0x1000, two_pointers, 0) == [9, 0, 7, 9, 0, 0, 0x10, 3]
  expect relocate(at_0x1000, two_pointers, 0xfff8) == [9, 0xff, 0xff, 9, 0xff, 0xf8, 0x10, 3]
  expect relocate(at_0x1000, two_pointers, each(0xfff9, u64.max_value())) fails :no_room
}

test "an image that the map doesn't describe is refused" {
  expect relocate(at_0x1000[..7], two_pointers, 0) fails :wrong_size
  expect relocate([9, 0x10, 7, 9, 0x10, 1, 0, 0], two_pointers, 0) fails :wrong_pointer(4)

  // These would put the image's start below 0, and its end past the last address.
  expect relocate([9, 0, 6, 9, 0, 0, 0, 0], two_pointers, 0) fails :wrong_pointer(1)
  one_pointer = PointerMap { ..two_pointers, words: [Word { at: 0, target: 0 }] }
  expect relocate([0xff, 0xf9, 0, 0, 0, 0, 0, 0], one_pointer, 0) fails :wrong_pointer(0)
}

test "there and back" (layout: Layout, from: u64, to: u64, seed: u16) {
  var rng = random.new(seed)
  var image = rng.bytes(100)
  words = List.filled_by(10, i => Word { at: 9 * i + rng.below(2), target: rng.below(100) })
  last_base = layout.max_address - 99
  for word in words {
    layout.store(edit image, word.at, min(from, last_base) + u64(word.target))
  }

  map = PointerMap { layout, image_size: 100, words }
  moved = relocate(image, map, min(to, last_base))
  expect relocate(moved, map, min(from, last_base)) == image
}

// The word at 6 is a checksum: 0x0910 + 0x0709 + 0x1000 + 0xdfe7 is 0x10000.
const summed: List<u8> = [9, 0x10, 7, 9, 0x10, 0, 0xdf, 0xe7]

test "the checksum covers the moved pointers, aligned or not" {
  expect relocate_with_checksum(summed, two_pointers, 0x20fc, 6)
    == [9, 0x21, 3, 9, 0x20, 0xfc, 0xd2, 0xda]
}

test "a checksum has to be an aligned word inside the image" {
  offset: u64 = each(1, 7, 8, 1 << 56, 1 << 63, u64.max_value() - 1)
  expect relocate_with_checksum(summed, two_pointers, 0, offset) fails :misplaced_checksum
}

test "refusals about the map and the base come before the checksum's" {
  expect relocate_with_checksum(summed[..7], two_pointers, 0, 1) fails :wrong_size
  expect relocate_with_checksum(
    [9, 0x10, 7, 9, 0x10, 1, 0, 0],
    two_pointers,
    0,
    1,
  ) fails :wrong_pointer(4)
  expect relocate_with_checksum(summed, two_pointers, 0xfff9, 1) fails :no_room
}

test "a wrong checksum is corrected where the image is, and refused for a move" {
  expect relocate_with_checksum(at_0x1000, two_pointers, 0x1000, 6) == summed
  expect relocate_with_checksum(at_0x1000, two_pointers, 0x2000, 6) fails :wrong_checksum
}

test "a checksum may share bytes with a pointer, but can't change them" {
  // The checksum at 2 is right, and its first byte is the first pointer's last.
  image: List<u8> = [0xf8, 0x10, 7, 0xf0, 0x10, 0, 0, 0]
  expect relocate_with_checksum(image, two_pointers, 0x2000, 2)
    == [0xf8, 0x20, 7, 0xe0, 0x20, 0, 0, 0]
  expect relocate_with_checksum(image, two_pointers, 0x2001, 2) fails :overwrites(1)
  expect relocate_with_checksum(image, two_pointers, 0x1000, 4) fails :overwrites(4)
}

// Sets a checksum a byte at a time, as it's done on paper.
fn with_plain_checksum(image: [u8], layout: Layout, at: Size) -> List<u8> {
  var result = image.list(), carry = 0
  for place in 0..layout.bytes {
    lane = if layout.order is :little { place } else { layout.bytes - 1 - place }
    for i in lane..at by layout.bytes { carry += image[i] }
    digit = (-carry).floor_mod(256)
    result[at + lane] = u8(digit)
    carry = (carry + digit) / 256
  }

  result
}

test "there and back, with a checksum at any word" (layout: Layout, from: u64, to: u64, seed: u16) {
  var rng = random.new(seed)
  var image = rng.bytes(100)
  words = List.filled_by(5, i => Word { at: 20 * i + rng.below(12), target: rng.below(100) })
  (start, end) = (min(from, layout.max_address - 99), min(to, layout.max_address - 99))
  map = PointerMap { layout, image_size: 100, words }
  for word in words { layout.store(edit image, word.at, start + u64(word.target)) }

  for at in 0..=100 - layout.bytes by layout.bytes {
    expected = with_plain_checksum(relocate(image, map, end), layout, at)
    if words.first_where(word => layout.load(expected, word.at) != end + u64(word.target))
        is some(lost) {
      expect relocate_with_checksum(image, map, end, u64(at)) fails :overwrites(lost.at)
      continue
    }

    original = with_plain_checksum(image, layout, at)
    if start == end or original == image {
      expect relocate_with_checksum(image, map, end, u64(at)) == expected
    } else {
      expect relocate_with_checksum(image, map, end, u64(at)) fails :wrong_checksum
    }

    if words.all(word => layout.load(original, word.at) == start + u64(word.target)) {
      expect relocate_with_checksum(original, map, end, u64(at)) == expected
      expect relocate_with_checksum(expected, map, start, u64(at)) == original
    }
  }
}
