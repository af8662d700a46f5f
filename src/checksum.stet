// A checksum is a word that makes the words from an image's start, up to and including it, add up
// to zero. The sum wraps at the words' width.
import ./layout { Layout }

// The checksum that belongs at `at`, going by the words before it.
pub fn needed(image: [u8], layout: Layout, at: Size) -> u64 {
  require at % layout.bytes == 0, at <= image.size

  var checksum = u64(0)
  for i in 0..at / layout.bytes {
    checksum = (checksum -% layout.load(image, i * layout.bytes)) & layout.max_address
  }

  checksum
}
