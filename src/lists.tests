import ./layout { Layout }
import ./pointers
import ./samples { Sample, odd_base }
import ./survey { Survey }

// The offsets of the words that are cited as links, and the number of nodes.
fn checked(sample: Sample, base: u64) -> (List<Size>, Size) {
  survey = Survey(sample.image)
  evidence = pointers.follow(survey, Clues(survey, sample.layout), base)
  links = evidence.pointers.filter(pointer => pointer.support is :list)
  (links.map(pointer => pointer.at), evidence.list_nodes)
}

test "every link of a list or a ring is found" {
  layout = each(Layout.all)
  var sample = Sample(layout, odd_base(layout))
  nodes = sample.add_records(each(4, 30))
  sample.link(nodes, is_ring: each(false, true))
  expect checked(sample, sample.base) == (sample.pointers.sorted(), nodes.size)
}

test "nodes may be anywhere, and in any order" (seed: u16) {
  var sample = Sample(:be32, 0x4000_0000, seed)
  var nodes = List<Size>()
  for _ in 0..8 {
    nodes.append(sample.add_records(1))
    sample.add_noise(sample.rng.below(100))
  }

  sample.rng.shuffle(edit nodes)
  sample.link(nodes)
  expect checked(sample, sample.base) == (sample.pointers.sorted(), 8)
}

test "three nodes are too few" {
  var sample = Sample(:le32, 0x4000_0000)
  sample.link(sample.add_records(3), is_ring: each(false, true))
  expect checked(sample, sample.base) == ([], 0)
}

test "links that only go one way aren't mutual" {
  var sample = Sample(:le32, 0x4000_0000)
  nodes = sample.add_records(5)
  sample.link(nodes)
  for node in nodes { sample.layout.store(edit sample.image, node + 8, 0) }
  expect checked(sample, sample.base) == ([], 0)
}

test "a list fails under a base that's a whole node off" {
  var sample = Sample(:le32, 0x4000_0000)
  sample.link(sample.add_records(20))
  expect checked(sample, each(sample.base - 16, sample.base + 16)) == ([], 0)
}
