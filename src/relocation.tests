import random

const two_pointers = PointerMap {
  layout: :be16,
  image_size: 8,
  words: [Word { at: 1, target: 7 }, Word { at: 4, target: 0 }],
}

const at_0x1000: List<u8> = [9, 0x10, 7, 9, 0x10, 0, 0x10, 3]

test "only the listed pointers move" {
  expect current_base(at_0x1000, two_pointers) == 0x1000
  expect relocate(at_0x1000, two_pointers, 0x20fc) == [9, 0x21, 3, 9, 0x20, 0xfc, 0x10, 3]
}

test "an image may move to either end of the address space, and no further" {
  expect relocate(at_0x1000, two_pointers, 0) == [9, 0, 7, 9, 0, 0, 0x10, 3]
  expect relocate(at_0x1000, two_pointers, 0xfff8) == [9, 0xff, 0xff, 9, 0xff, 0xf8, 0x10, 3]
  expect relocate(at_0x1000, two_pointers, each(0xfff9, u64.max_value())) fails :no_room
}

test "an image that the map doesn't describe is refused" {
  expect relocate(at_0x1000[..7], two_pointers, 0) fails :wrong_size
  expect relocate([9, 0x10, 7, 9, 0x10, 1, 0, 0], two_pointers, 0) fails :wrong_pointer(4)

  // These would put the image's start below 0, and its end past the last address.
  expect relocate([9, 0, 6, 9, 0, 0, 0, 0], two_pointers, 0) fails :wrong_pointer(1)
  one_pointer = PointerMap { ..two_pointers, words: [Word { at: 0, target: 0 }] }
  expect relocate([0xff, 0xf9, 0, 0, 0, 0, 0, 0], one_pointer, 0) fails :wrong_pointer(0)
}

test "there and back" (layout: Layout, from: u64, to: u64, seed: u16) {
  var rng = random.new(seed)
  var image = rng.bytes(100)
  words = List.filled_by(10, i => Word { at: 9 * i + rng.below(2), target: rng.below(100) })
  last_base = layout.max_address - 99
  for word in words {
    layout.store(edit image, word.at, min(from, last_base) + u64(word.target))
  }

  map = PointerMap { layout, image_size: 100, words }
  moved = relocate(image, map, min(to, last_base))
  expect relocate(moved, map, min(from, last_base)) == image
}
