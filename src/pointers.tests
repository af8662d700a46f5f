import ./samples { Sample, odd_base }

fn cited_in(sample: Sample) -> List<Pointer> {
  survey = Survey(sample.image)
  follow(survey, Clues(survey, sample.layout), sample.base).pointers
}

test "a pointer to a string's start is cited, and one a byte off isn't" {
  layout = each(Layout.all)
  var sample = Sample(layout, odd_base(layout))
  [first, second] = sample.add_strings(2) else panic("two were added")
  sample.add_table([first, second + 1])
  expect cited_in(sample)
    == [Pointer { at: sample.pointers[0], target: first, kind: :string, support: :lone }]
}

test "zeros aren't cited, though a string is at address 0" {
  var sample = Sample(each(Layout.all), 0)
  sample.image = concat(["a string", [0, 1, 2, 3, 4, 5, 6, 7], [0; 8], [9, 10]])
  expect cited_in(sample) == []
}

test "filler isn't cited, though it spells a string's address" {
  layout = each(Layout.all)
  var sample = Sample(layout, odd_base(layout))
  sample.add_table(sample.add_strings(1).repeat(4))
  expect cited_in(sample) == []
}

test "a fill that counts from 0 to 255 again and again has no pointers and no targets" {
  var sample = Sample(:le16, 0x8170)
  _ = sample.add_strings(1)  // Its address is 0x8180, which the fill spells.
  fill_start = sample.image.size
  sample.image.extend(List.filled_by(256, i => u8(i)).repeat(8))
  sample.add_table(List.filled_by(8, i => Size(fill_start + 256 * i)))
  expect cited_in(sample) == []
}
