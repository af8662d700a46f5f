import ./samples { Sample }

test "a value counts once, and zeros and filler not at all" {
  var sample = Sample(:be32, 0)
  for value in [u64(0x2000), 0x1000, 0, 0x2000, 0xffff_ffff] { sample.add_word(value) }
  for _ in 0..3 { sample.add_word(0xdead_beef) }
  clues = Clues(Survey(sample.image), :be32)
  expect clues.values == [0x1000, 0x2000]
  expect clues.values_inside(0x1000, 0x1000) == [0x1000]
  expect clues.values_inside(0x1001, 0x1000) == [0x2000]
}

test "unaligned words are read only on request" {
  survey = Survey([1, 2, 3, 4, 5])
  expect Clues(survey, :be16).values == [0x0102, 0x0304]
  expect Clues(survey, :be16, :every_byte).values == [0x0102, 0x0203, 0x0304, 0x0405]
  expect Clues(survey, :be16, :aligned(1)).values == [0x0203, 0x0405]
  expect Clues(survey, :be64, :every_byte).values == []
}

expect Targets([1, 4, 5, 6, 9]).near(5, 1) == [4, 5, 6]
