test "each layout reads the same bytes in its own way" {
  image: List<u8> = [0, 1, 2, 3, 4, 5, 6, 7, 0xf8]
  expect Layout.all.map(layout => layout.load(image, 1))
    == [0x0201, 0x0102, 0x0403_0201, 0x0102_0304, 0xf807_0605_0403_0201, 0x0102_0304_0506_07f8]
}

test "a stored word reads back" (layout: Layout, number: u64) {
  var image = List.filled(10, u8(0xaa))
  value = number & layout.max_address
  layout.store(edit image, 1, value)
  expect layout.load(image, 1) == value
  expect image[0] == 0xaa and image[1 + layout.bytes] == 0xaa
}

test "an image may end at the last address, but not past it" {
  layout = each(Layout.all)
  expect layout.fits(layout.max_address - 255, 256)
  expect not layout.fits(layout.max_address - 255, 257)
}

expect Layout.be32.label() == "32-bit big-endian"
expect Layout.le32.address_text(0x800_0000) == "0x08000000"
