import ./samples { Sample }

type Printable = u8 where ' ' <= it <= '~'

test "a pointer draws no votes as a string, whatever its bytes spell" (
  layout: Layout,
  upper: [Printable; 7],
) {
  var sample = Sample(layout, 0)
  for byte in upper[..layout.bytes - 1] { sample.base = (sample.base + byte) << 8 }
  for target in 0x20..0x40 { sample.add_table([target]) }
  sample.add_table(sample.pointers.list())

  survey = Survey(sample.image)
  expect examine(survey, Clues(survey, layout), sample.base).strings.count == 0
}
