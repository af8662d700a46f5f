import ./clues { Grid }
import ./samples { Sample }

test is_among_numbers {
  :le32, 0, 1                          => true
  :le32, 0xf_ffff, 0x1000              => true
  :le32, 0x10_0000, 0x1000             => false
  :be32, 0xffef_f000, 0x1000           => false
  :be32, 0xffef_f000, 0x1001           => true
  :le64, 0xffef_f000, 0x1001           => false
  :le64, 0xffff_ffff_ffef_f000, 0x1000 => false
  :le64, 0xffff_ffff_ffef_f000, 0x1001 => true
  :be16, 0x8000, 16                    => true
}

fn addresses_in(sample: Sample, grid: Grid = :aligned(0)) -> List<Size> {
  survey = Survey(sample.image)
  find_addresses(survey, Clues(survey, sample.layout, grid), sample.base).map(word => word.at)
}

test "an address is of any byte in the image, even a zero" {
  var sample = Sample(each(Layout.le32, :be32, :le64, :be64), 0x0800_0000)
  sample.add_word(sample.base - 1)
  sample.add_word(sample.base + 200)
  sample.add_table([0, 199])
  sample.image.grow_to(200, 0)
  expect addresses_in(sample) == sample.pointers
}

test "a word is read if its offset or its address is aligned, whatever the leader's skew" {
  var sample = Sample(:be32, 0x0812_3401)
  for at in [16, 33, 50, 67] {
    sample.image.grow_to(at, 0)
    sample.add_pointer(at)
  }

  expect addresses_in(sample, :aligned(each(0..4))) == [16, 67]
  expect addresses_in(sample, :every_byte) == [16, 33, 50, 67]
}

test "filler can be an address, unless it's one repeated byte" {
  var sample = Sample(:le32, 0x0808_0800)
  times = each(1, 4)
  sample.add_table(List.filled(times, Size(7)))
  sample.add_table(List.filled(times, Size(8)))
  expect addresses_in(sample) == sample.pointers[..times]
}

test "text is no address, even where it runs into zeros" {
  var sample = Sample(:le32, 0)
  sample.image.extend("low battery")
  sample.pad()
  value = sample.layout.load(sample.image, each(20, 24))
  sample.base = value.round_down(4)
  sample.add_pointer(Size(value - sample.base))
  expect addresses_in(sample) == sample.pointers
}
