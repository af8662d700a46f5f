fn strings_in(image: Str) -> List<Size> { Survey(image.bytes).strings }

test strings_in {
  ""                               => []
  "boot\0ok\0halt\0"               => [0, 8]
  "\u{1}line one\n\0"              => [1]
  "eleven here\u{1}twelve here!"   => [12]
  "PAD!\0PAD!\0PAD!\0"             => []
  "UUUUUUUUUUUUUUUU\0"             => []
  "UUUUUUUUUUUUUUUUafter filler\0" => [16]
}

fn is_evidence_in(image: [u8], at: Size) -> Bool { Survey(image).has_evidence_at(at, 4) }

test "zeros, filler and text aren't pointers" {
  expect not is_evidence_in([0, 0, 0, 0], 0)
  expect not is_evidence_in([0xff, 0xff, 0xff, 0xff], 0)
  expect not is_evidence_in([u8(0xef), 0xbe, 0xad, 0xde].repeat(3), 4)
  expect not is_evidence_in([0xcc, 0xcc, 0xcc, 0xcc], 0)
  expect not is_evidence_in("some text\0", 4)
}

test "a pointer may begin or end in the zeros beside it, and may be printable" {
  zeros = List.filled(8, u8(0))
  expect is_evidence_in(zeros + [0, 0, 0, 8], 8)
  expect is_evidence_in([8, 0, 0, 0] + zeros, 0)
  expect is_evidence_in("@ABC\0", 0)
}

test "a 16-bit pointer may have two equal bytes" {
  expect Survey([0x40, 0x40]).has_evidence_at(0, 2)
  expect not Survey([u8(each(0, 0xff)); 2]).has_evidence_at(0, 2)
}

test "a table of printable pointers isn't text" {
  expect Survey("0@8@H@P@X@\0".bytes).has_evidence_at(2, 2)
  expect Survey("0ABC8ABCHABC\0".bytes).has_evidence_at(4, 4)
}

test "filler may hide a pointer, unless it's zeros or all ones" {
  byte = u8(each(0, 0x88, 0xff))
  expect Survey(List.filled(16, byte)).has_filler_word_at(8, each(2, 4, 8)) == (byte == 0x88)
}

fn is_string_tail_in(image: Str, at: Size) -> Bool { Survey(image.bytes).has_string_tail_at(at, 4) }

test is_string_tail_in {
  "fail\0", 1        => true
  "fail\0\0\0", 3    => true
  "fail\0\0\0\0", 4  => false
  "fail\0x", 2       => false
  "ail\0", 0         => false
  "il\0\0\0", 1      => false
  "sensor\0", 2      => false
  "--------ail\0", 8 => false
}

expect not Survey("fail\0\0\0\0".bytes).has_string_tail_at(0, 8)
