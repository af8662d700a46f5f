// An address or an offset as people write it.

pub data Address { value: u64 }

// The number that a text stands for. Claims use this, and the code uses `parse`.
pub spec fn number(text: [u8]) -> Int? {
  is_hex = text.size >= 2 and text[0] == '0' and text[1] == 'x'
  (digits, radix) = if is_hex { (text[2..], 16) } else { (text, 10) }
  if digits.size == 0 or any c in digits { digit_of(c) >= radix } { return none }
  if not is_hex and digits.size > 1 and digits[0] == '0' { return none }
  value_of_digits(digits, radix)
}

// Writes a number in hexadecimal, with at least `width` digits.
pub fn hex(value: u64, width: Size) -> Text {
  require width <= 16
  claim number(result) == some(value)
  claim every c in result.bytes { c is '0'..='9' | 'a'..='z' }

  digits = value.hex(width)
  text = "0x{digits}"
  text
}

// Reads hexadecimal after 0x, or else decimal. A decimal number can't begin with 0, since
// 08000000 was surely meant as hexadecimal.
pub fn parse(text: Str) -> u64? {
  claim if result is some(value) { number(text) == some(value) }
  claim if number(text) is some(value) and value < 1 << 64 { result is not none }

  if text.strip_prefix("0x") is some(digits) { return digits.parse_digits_u64(16) }
  if text.size > 1 and text.starts_with("0") { none } else { text.parse_digits_u64(10) }
}

pub Address is Shown {
  fn text(self) -> Text { "0x{@value.hex(1)}" }
}

pub Address is FromText {
  misfit = "has to be an address, such as 0x08000000"

  fn read(text: Str) -> Address? { Address { value: try parse(text) } }
}

test parse {
  "0"                   => 0
  "4096"                => 4096
  "0x0800aBcD"          => 0x0800_abcd
  "0xffffffffffffffff"  => 0xffff_ffff_ffff_ffff
  "0x10000000000000000" => none
  "08000000"            => none
  "0x"                  => none
  "-1"                  => none
}
