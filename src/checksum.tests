test "the words before a checksum are read in the layout's width and byte order" {
  image: List<u8> = [1, 2, 3, 4, 5, 6, 7, 8, 0xaa, 0xaa]
  expect Layout.all.map(layout => needed(image, layout, 8))
    == [0xebf0, 0xefec, 0xf3f5_f7fa, 0xf9f7_f5f4, 0xf7f8_f9fa_fbfc_fdff, 0xfefd_fcfb_faf9_f8f8]
}

test "the sum wraps at the width" {
  layout = each(Layout.all)
  expect needed(List.filled(24, u8(0xff)), layout, 3 * layout.bytes) == 3
}

test "a checksum with nothing or only zeros before it is zero" {
  layout = each(Layout.all)
  expect needed([1; 8], layout, 0) == 0
  expect needed([0; 16], layout, 8) == 0
}
