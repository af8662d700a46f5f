// How a machine stores a pointer: its width and its byte order.

// The words of the command line are these cases' names, as in `--order little`.
pub type Order = little | big

pub type Bits = Int where it is 16 | 32 | 64, "has to be 16, 32 or 64"

pub table Layout | bytes: Size | order: Order | max_address: u64 {
  le16           | 2           | :little      | 0xffff
  be16           | 2           | :big         | 0xffff
  le32           | 4           | :little      | 0xffff_ffff
  be32           | 4           | :big         | 0xffff_ffff
  le64           | 8           | :little      | 0xffff_ffff_ffff_ffff
  be64           | 8           | :big         | 0xffff_ffff_ffff_ffff
}

pub fn Layout.bits(self) -> Int { 8 * @bytes }

pub fn Layout.in_other_order(self) -> Layout {
  Layout.all.first_where(other => other.bytes == @bytes and other.order != @order)
    else panic("each width comes in both orders")
}

pub fn Layout.label(self) -> Text { "{@bits()}-bit {@order.name}-endian" }

pub fn Layout.address_text(self, address: u64) -> Text { "0x{address.hex(2 * @bytes)}" }

// Whether every byte of an image would have an address, if it started at `base`.
pub fn Layout.fits(self, base: u64, image_size: Size) -> Bool {
  claim result == (base + image_size <= 1 << (8 * @bytes))

  i128(base) + image_size <= i128(@max_address) + 1
}

// The offset of the first word that has an aligned address, in an image that starts at `base`.
pub fn Layout.aligned_skew(self, base: u64) -> Size { Size((u64(0) -% base) % u64(@bytes)) }

// The number that a word's bytes spell. Claims use this, and the code uses `load`.
pub spec fn Layout.spelled(self, image: [u8], at: Int) -> Int {
  word = image[at..at + @bytes]
  match @order {
    :little => little_endian(word)
    :big => big_endian(word)
  }
}

pub proof fn Layout.same_number_same_bytes(self, a: [u8], b: [u8], at: Int) {
  require 0 <= at, at + @bytes <= a.size, at + @bytes <= b.size, @spelled(a, at) == @spelled(b, at)
  claim every i in at..at + @bytes { a[i] == b[i] }

  little_endian_same(a[at..at + @bytes], b[at..at + @bytes])
  big_endian_order(a[at..at + @bytes], b[at..at + @bytes])
}

pub inline fn Layout.load(self, image: [u8], at: Size) -> u64 {
  require at + @bytes <= image.size
  claim result == @spelled(image, at)

  match self {
    :le16 => u64(image.load_le16(at))
    :be16 => u64(image.load_be16(at))
    :le32 => u64(image.load_le32(at))
    :be32 => u64(image.load_be32(at))
    :le64 => image.load_le64(at)
    :be64 => image.load_be64(at)
  }
}

pub fn Layout.store(self, edit image: [u8], at: Size, value: u64) {
  require at + @bytes <= image.size, value <= @max_address
  claim @spelled(image, at) == value
  claim every i in 0..image.size { at <= i < at + @bytes or image[i] == (old image)[i] }

  match self {
    :le16 => image.store_le16(at, u16(value))
    :be16 => image.store_be16(at, u16(value))
    :le32 => image.store_le32(at, u32(value))
    :be32 => image.store_be32(at, u32(value))
    :le64 => image.store_le64(at, value)
    :be64 => image.store_be64(at, value)
  }
}
