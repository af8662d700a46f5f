// An address or an offset as people write it.

pub data Address { value: u64 }

// Reads hexadecimal after 0x, or else decimal. A decimal number can't begin with 0, since
// 08000000 was surely meant as hexadecimal.
pub fn parse(text: Str) -> u64? {
  if text.strip_prefix("0x") is some(digits) { return digits.parse_digits_u64(16) }
  if text.size > 1 and text.starts_with("0") { none } else { text.parse_digits_u64(10) }
}

pub Address is Shown {
  fn text(self) -> Text { "0x{@value.hex(1)}" }
}

pub Address is FromText {
  misfit = "has to be an address, such as 0x08000000"

  fn read(text: Str) -> Address? { Address { value: try parse(text) } }
}

test parse {
  "0"                   => 0
  "4096"                => 4096
  "0x0800aBcD"          => 0x0800_abcd
  "0xffffffffffffffff"  => 0xffff_ffff_ffff_ffff
  "0x10000000000000000" => none
  "08000000"            => none
  "0x"                  => none
  "-1"                  => none
}
