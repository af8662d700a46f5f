fn strings_in(image: Str) -> List<Size> { Survey(image.bytes).strings }

test strings_in {
  ""                               => []
  "boot\0ok\0halt\0"               => [0, 8]
  "\u{1}line one\n\0"              => [1]
  "eleven here\u{1}twelve here!"   => [12]
  "PAD!\0PAD!\0PAD!\0"             => []
  "UUUUUUUUUUUUUUUU\0"             => []
  "UUUUUUUUUUUUUUUUafter filler\0" => [16]
}

fn could_point_at(image: [u8], at: Size) -> Bool { Survey(image).could_point(at, 4) }

test "zeros, filler and text aren't pointers" {
  expect not could_point_at([0, 0, 0, 0], 0)
  expect not could_point_at([0xff, 0xff, 0xff, 0xff], 0)
  expect not could_point_at([u8(0xef), 0xbe, 0xad, 0xde].repeat(3), 4)
  expect not could_point_at([0xcc, 0xcc, 0xcc, 0xcc], 0)
  expect not could_point_at("some text\0", 4)
}

test "a pointer may begin or end in the zeros beside it, and may be printable" {
  zeros = List.filled(8, u8(0))
  expect could_point_at(zeros + [0, 0, 0, 8], 8)
  expect could_point_at([8, 0, 0, 0] + zeros, 0)
  expect could_point_at("@ABC\0", 0)
}

test "a 16-bit pointer may have two equal bytes" {
  expect Survey([0x40, 0x40]).could_point(0, 2)
  expect not Survey([u8(each(0, 0xff)); 2]).could_point(0, 2)
}

test "a table of printable pointers isn't text" {
  expect Survey("0@8@H@P@X@\0".bytes).could_point(2, 2)
  expect Survey("0ABC8ABCHABC\0".bytes).could_point(4, 4)
}

test "filler may hide a pointer, unless it's zeros or all ones" {
  byte = u8(each(0, 0x88, 0xff))
  expect Survey(List.filled(16, byte)).is_hidden_by_filler(8, each(2, 4, 8)) == (byte == 0x88)
}

fn ends_string_at(image: Str, at: Size) -> Bool { Survey(image.bytes).only_ends_string(at, 4) }

test ends_string_at {
  "fail\0", 1        => true
  "fail\0\0\0", 3    => true
  "fail\0\0\0\0", 4  => false
  "fail\0x", 2       => false
  "ail\0", 0         => false
  "il\0\0\0", 1      => false
  "sensor\0", 2      => false
  "--------ail\0", 8 => false
}

expect not Survey("fail\0\0\0\0".bytes).only_ends_string(0, 8)
