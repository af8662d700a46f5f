import ./pointers { Support }

fn protected_bytes(image: Str, target: Size, support: Support) -> List<Size> {
  find([Pointer { at: 32, target, kind: :string, support }], Survey(image.bytes), 1).list()
}

test protected_bytes {
  "boot\0halt\0\0", 5, :table         => [5, 6, 7, 8, 9]
  "boot\0halt\0\0", 0, :list          => [0, 1, 2, 3, 4]
  "boot\0halt\0\0", 0, :lone          => []
  "boot\0halt\0\0", 0, :repeat        => []
  "boot\0halt\0\0", 1, :table         => []
  "twelve here!", 0, :table           => [0, 1, 2, 3, 4, 5, 6, 7, 8, 9, 10, 11]
  "twelve here!\u{1}\0", 0, :table    => [0, 1, 2, 3, 4, 5, 6, 7, 8, 9, 10, 11]
  "twelve here!--------\0", 0, :table => [0, 1, 2, 3, 4, 5, 6, 7, 8, 9, 10, 11]
}

test "a word is protected even if the string is in its middle, or starts the image" {
  cited = [Pointer { at: 32, target: 2, kind: :string, support: :table }]
  expect find(cited, Survey("\0\0boot\0\0\0".bytes), 8).list() == [0, 1, 2, 3, 4, 5, 6]
}
