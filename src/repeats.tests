import ./layout { Layout }
import ./samples { Sample, odd_base }

fn repeats_in(sample: Sample) -> List<Size> {
  survey = Survey(sample.image)
  clues = Clues(survey, sample.layout)
  add_to(pointers.follow(survey, clues, sample.base).pointers, survey, clues, sample.base)
    .filter(pointer => pointer.support is :repeat)
    .map(pointer => pointer.at)
}

test "a row ends at filler that reaches no target" {
  layout = each(Layout.all)
  var sample = Sample(layout, odd_base(layout))
  strings = sample.add_strings(10)
  sample.add_table(strings[2..] + [strings[0], Size(strings[1] + 1)].repeat(4))
  expect repeats_in(sample) == [sample.pointers[8]]
}

test "filler beside a lone pointer or a link is no repeated entry" {
  var sample = Sample(:be32, 0x0800_0000)
  strings = sample.add_strings(2)
  sample.add_table([strings[0], strings[1], strings[1], strings[1]])
  sample.add_noise(200)

  nodes = sample.add_records(4)
  sample.link(nodes)
  sample.image.truncate(nodes[3] + 12)
  sample.add_table([strings[1]; 3])
  expect repeats_in(sample) == []
}

test "a row may run to either end of the image" {
  var sample = Sample(each(Layout.le32, :be32), 0x0800_0000)
  sample.image.grow_to(64, 0)
  strings = sample.add_strings(10)
  for slot in 0..8 {
    sample.layout.store(edit sample.image, 4 * slot, sample.base + u64(strings[max(slot - 2, 0)]))
  }

  for slot in 0..8 { sample.add_pointer(strings[min(slot + 4, 9)]) }
  expect repeats_in(sample) == [0, 4, 8] + sample.pointers[5..]
}

test "zeros after a table aren't its entries, though a string is at address 0" {
  var sample = Sample(each(Layout.all), 0)
  sample.image = concat(["a string", [0; 8]])
  sample.add_table(sample.add_strings(10))
  expect repeats_in(sample) == []
}
