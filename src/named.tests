import ./pointers { Support }

fn named_in(image: Str, target: Size, support: Support) -> List<Size> {
  find([Pointer { at: 0, target, kind: :string, support }], Survey(image.bytes)).list()
}

test named_in {
  "boot\0halt\0\0", 5, :table         => [5, 6, 7, 8, 9]
  "boot\0halt\0\0", 0, :list          => [0, 1, 2, 3, 4]
  "boot\0halt\0\0", 0, :lone          => []
  "boot\0halt\0\0", 0, :repeat        => []
  "boot\0halt\0\0", 1, :table         => []
  "twelve here!", 0, :table           => [0, 1, 2, 3, 4, 5, 6, 7, 8, 9, 10, 11]
  "twelve here!\u{1}\0", 0, :table    => [0, 1, 2, 3, 4, 5, 6, 7, 8, 9, 10, 11]
  "twelve here!--------\0", 0, :table => [0, 1, 2, 3, 4, 5, 6, 7, 8, 9, 10, 11]
}
