import random
import ./layout { Layout }

fn starts_among(layout: Layout, words: [u64]) -> List<Size> {
  var image = List.filled(words.size * layout.bytes, u8(0))
  for i, word in words { layout.store(edit image, i * layout.bytes, word) }
  find(Survey(image), layout.bytes).map(start => start / layout.bytes)
}

const tag: u64 = 0xc0de

// A field that fills two bytes, and differs in both from one record to the next.
fn payload(record: Int) -> u64 { u64(0x8191 + record * 0x0203) }

fn tagged(count: Size) -> List<u64> {
  List.filled_by(count, i => [tag, payload(i), payload(i + 20)].list()).flatten()
}

test "records that start with a tag are found in every layout" {
  layout = each(Layout.all)
  expect starts_among(layout, [0, 0] + tagged(6)) == [2, 5, 8, 11, 14, 17]
}

test "five records are too few" { expect starts_among(:le32, tagged(5)) == [] }

test "an id before the tag is part of the record" {
  words = List.filled_by(6, i => [u64(i + 1), tag, payload(i)].list()).flatten()
  expect starts_among(each(Layout.all), [0, 0] + words) == [2, 5, 8, 11, 14, 17]
}

test "a stray tag before an array doesn't hide its records" {
  words = [tag, 0, 0, 0, 0, 0] + tagged(12)
  expect starts_among(:be32, words) == List.filled_by(12, i => 6 + 3 * i)
}

test "a table of pointers isn't an array of records" {
  expect starts_among(:le32, List.filled_by(40, i => u64(0x0800_0100 + 12 * i))) == []
}

test "identical records are filler" { expect starts_among(:le32, [tag, 1, 2].repeat(20)) == [] }

test "a repeated pattern is never an array of records of its own length" {
  var rng = random.new(1)
  for period in 1..=600 {
    survey = Survey(rng.bytes(period).repeat(8))
    expect find(survey, 4).is_empty() and find(survey, 8).is_empty()

    // A longer pattern isn't filler, and its two halves may share a byte, which is a field here.
    starts = find(survey, 2)
    expect starts.is_empty()
      or (period > max_record_bytes and 2 * (starts[1] - starts[0]) == period)
  }
}

type Few = u8 where it < 4

test "starts are in order, aligned and inside the image" (image: List<Few>, layout: Layout) {
  starts = find(Survey(image.map(byte => u8(byte))), layout.bytes)
  expect starts.all(start => start % layout.bytes == 0 and start + layout.bytes <= image.size)
  expect every i in 1..starts.size { starts[i - 1] < starts[i] }
}
