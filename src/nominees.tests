import ./layout { Layout }
import ./samples { Sample, odd_base }
import ./survey { Survey }

fn picked(sample: Sample, budget: Int) -> Nominees {
  survey = Survey(sample.image)
  pick(survey, Clues(survey, sample.layout), budget)
}

test "a base that isn't aligned is picked even if there's no time for a full vote" {
  layout = each(Layout.all)
  var sample = Sample(layout, odd_base(layout))
  sample.add_table(sample.add_strings(30))
  nominees = picked(sample, 0)
  expect sample.base % u64(nominees.alignment) != 0 and nominees.bases.has(sample.base)
}

test "a table of offsets into a pool of strings doesn't give a base" {
  var sample = Sample(:le64, 0)
  strings = sample.add_strings(30)
  for string in strings {
    sample.add_word((u64(0x12) << 32) + u64(string - strings[0]))
  }

  expect not picked(sample, each(0, 1_000_000)).bases.has((u64(0x12) << 32) - u64(strings[0]))
}

test "an image that starts on a page may cross a multiple of 4 GiB" {
  var sample = Sample(:le64, 0xffff_f000)
  sample.add_table(sample.add_strings(300))
  expect sample.image.size > 0x1000 and picked(sample, 1_000_000).bases.has(sample.base)
}
