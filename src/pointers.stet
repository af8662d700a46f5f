// Follows an image's words under one interpretation, and cites those that reach a target.
import ./clues { Clues }
import ./layout { Layout }
import ./survey { Survey }

pub type Kind = string | record

// A word, by its offset, and the offset that it's the address of.
pub data Word { at: Size, target: Size }

pub data Pointer { at: Size, target: Size, kind: Kind }

// Whether the word at `at` is exactly the address of `target`, with both inside the image.
pub spec fn reaches(image: [u8], layout: Layout, base: Int, at: Int, target: Int) -> Bool {
  0 <= at
    and at + layout.bytes <= image.size
    and 0 <= target < image.size
    and layout.spelled(image, at) == base + target
}

// Whether the word at `at` is more than zeros, one repeated byte, filler or text.
spec fn is_evidence(survey: Survey, layout: Layout, at: Int) -> Bool {
  0 <= at
    and at + layout.bytes <= survey.image.size
    and (any i in at..at + layout.bytes { survey.image[i] != survey.image[at] })
    and (any i in at..at + layout.bytes { survey.contents[i] is :other })
}

// Returns the pointers in the order that they're stored.
pub fn cite(survey: Survey, clues: Clues, base: u64) -> List<Pointer> {
  claim every pointer in result {
    reaches(survey.image, clues.layout, base, pointer.at, pointer.target)
      and is_evidence(survey, clues.layout, pointer.at)
  }

  var cited = List<Pointer>()
  for word in words_inside(survey, clues, base) {
    kind = if clues.strings.has(word.target) {
      Kind.string
    } else if clues.records.has(word.target) {
      Kind.record
    } else {
      continue
    }

    cited.push(Pointer { at: word.at, target: word.target, kind })
  }

  cited
}

// Every word that could be a pointer and is an address inside the image, in order.
fn words_inside(survey: Survey, clues: Clues, base: u64) -> List<Word> {
  claim every word in result {
    reaches(survey.image, clues.layout, base, word.at, word.target)
      and is_evidence(survey, clues.layout, word.at)
  }

  layout = clues.layout
  image = survey.image[..]
  var words = List<Word>()
  for at in 0..=image.size - layout.bytes by clues.step {
    value = layout.load(image, at)
    if (value >= base) & (value -% base < u64(image.size))
        and survey.could_point(at, layout.bytes) {
      words.push(Word { at, target: Size(value - base) })
    }
  }

  words
}
