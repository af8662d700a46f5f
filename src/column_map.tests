import ./pointers { Pointer, Support }
import ./samples { Sample }

test "an address isn't added if it shares bytes with a candidate, even a lone one" {
  var sample = Sample(:le32, 0x0800_0000)
  sample.add_table([1, 2, 3, 4])
  survey = Survey(sample.image)
  support = each(Support.all)
  at = each(12, 13)
  other = Pointer { at, target: 0, kind: :string, support }

  candidates = Candidates { layout: :le32, base: sample.base, pointers: [other] }
  choice = add_to([], candidates, survey, Clues(survey, :le32))
  blocked = Int(at == 13)
  expect choice.words.map(word => word.at) == sample.pointers[blocked..]
  expect choice.remarks.unsaved.map(word => word.at) == sample.pointers[..blocked]
  expect choice.left_out == 1 + blocked
}

test "addresses that share bytes keep each other out only if both are in columns" {
  // Each pointer's last byte is the first of another address, which runs on into the next word.
  var sample = Sample(:le32, 0x0800_0000)
  others = each(3, 4)
  for i in 0..4 {
    sample.add_pointer(i + 1)
    sample.add_word(if i < others { 0x7708_0000 + u64(i) } else { 7 })
  }

  sample.image.grow_to(0x400, 0xff)
  survey = Survey(sample.image)
  candidates = Candidates { layout: :le32, base: sample.base, pointers: [] }
  choice = add_to([], candidates, survey, Clues(survey, :le32, :every_byte))
  expect choice.words.map(word => word.at) == if others == 3 { sample.pointers } else { [] }
  expect (choice.left_out, choice.remarks.unsaved.size) == if others == 3 { (0, 3) } else { (8, 8) }
}
