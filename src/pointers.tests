import ./samples { Sample, odd_base }

fn cited_in(sample: Sample) -> List<Pointer> {
  survey = Survey(sample.image)
  follow(survey, Clues(survey, sample.layout), sample.base).pointers
}

test "a pointer to a string's start is cited, and one a byte off isn't" {
  layout = each(Layout.all)
  var sample = Sample(layout, odd_base(layout))
  [first, second] = sample.add_strings(2) else panic("two were added")
  sample.add_table([first, second + 1])
  expect cited_in(sample)
    == [Pointer { at: sample.pointers[0], target: first, kind: :string, support: :lone }]
}

test "zeros aren't cited, though a string is at address 0" {
  var sample = Sample(each(Layout.all), 0)
  sample.image = concat(["a string", [0, 1, 2, 3, 4, 5, 6, 7], [0; 8], [9, 10]])
  expect cited_in(sample) == []
}

test "filler isn't cited, though it spells a string's address" {
  layout = each(Layout.all)
  var sample = Sample(layout, odd_base(layout))
  sample.add_table(sample.add_strings(1).repeat(4))
  expect cited_in(sample) == []
}
