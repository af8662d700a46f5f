import ./layout { Layout }
import ./samples { Sample, odd_base }

fn nominated(sample: Sample, is_possible: fn(u64) -> Bool) -> List<u64> {
  survey = Survey(sample.image)
  nominate(survey, Clues(survey, sample.layout), is_possible)
}

fn with_list(layout: Layout, records: Size) -> Sample {
  var sample = Sample(layout, odd_base(layout))
  var nodes = sample.add_records(records)[5..records - 5].list()
  sample.rng.shuffle(edit nodes)
  sample.link(nodes)
  sample
}

test "a list in the middle of an array gives its base away" {
  sample = with_list(each(Layout.all), 40)
  expect nominated(sample, _ => true).first() == sample.base
  expect not nominated(sample, base => base != sample.base).has(sample.base)
}

test "a sample of a long list's links is enough" {
  sample = with_list(:le32, max_records + 100)
  expect nominated(sample, _ => true).first() == sample.base
}
