// Draws filler as # and other bytes as dots.
fn drawn(image: Str) -> Text {
  find(image).map(is_filler => if is_filler { "#" } else { "." }).join("")
}

test drawn {
  ""                 => ""
  "a0000000b"        => "........."
  "a00000000b"       => ".########."
  "xDEADDEADDEAx"    => "............."
  "xDEADDEADDEADDEx" => ".##############."
  "0000000011111111" => "################"
}

test "the longest pattern that counts has 256 bytes" {
  period = each(256, 257)
  image = List.filled_by(3 * period, i => u8.wrap(i % period))
  expect find(image) == List.filled(image.size, period == 256)
}

// Tries every pattern's length at every offset.
fn find_plainly(image: [u8]) -> List<Bool> {
  var is_filler = List.filled(image.size, false)
  for period in 1..=256 {
    length = max(3 * period, 8)
    for start in 0..=image.size - length {
      if image[start..start + length - period] == image[start + period..start + length] {
        is_filler[start..start + length].fill(true)
      }
    }
  }

  is_filler
}

type Bit = u8 where it < 2
data Stretch { pattern: List<Bit>, length: u8 }
type Stretches = List<Stretch> where it.size <= 6

test "probing finds all that a plain search does" (stretches: Stretches) {
  var image = List<u8>()
  for stretch in stretches {
    if stretch.pattern.is_empty() { continue }
    for i in 0..Int(stretch.length) { image.push(stretch.pattern[i % stretch.pattern.size]) }
  }

  expect find(image) == find_plainly(image)
}
