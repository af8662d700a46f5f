// Finds the bases under which records are mutually linked. The vote can miss those, since links
// into an array hit about as many records under a base that's several records off.
//
// If two records point at each other, then each link's value plus its own record's offset is the
// same sum, whatever the base is.
import ./clues { Clues, is_stored }
import ./lists { max_link_words }
import ./survey { Survey }
import ./tally

// With more records than this, only a sample of the sums is kept.
const max_records = 1 << 15

data Link { sum: u64, record: Size, value: u64 }

pub fn nominate(survey: Survey, clues: Clues, is_possible: fn(u64) -> Bool) -> List<u64> {
  var links = possible_links(survey, clues, u64(clues.records.offsets.size / max_records + 1))
  links.sort_by(link => link.sum)

  var votes = List<u64>()
  for i in 1..links.size {
    if links[i - 1].sum == links[i].sum
        and links[i - 1].record != links[i].record
        and links[i - 1].value.checked_sub(u64(links[i].record)) is some(base)
        and is_possible(base) {
      votes.push(base)
    }
  }

  tally.most_common(votes)
}

// Draws by the sum, so that a pair's links are kept or dropped together.
fn possible_links(survey: Survey, clues: Clues, one_in: u64) -> List<Link> {
  claim every link in result {
    is_stored(survey, clues.layout, link.value) and clues.records.offsets.has(link.record)
  }

  bytes = clues.layout.bytes
  var links = List<Link>()
  for i, record in clues.records.offsets {
    next = clues.records.offsets.get(i + 1) else survey.image.size
    for at in record..=min(record + max_link_words * bytes, next) - bytes by bytes {
      value = clues.layout.load(survey.image, at)
      sum = value +% u64(record)
      if tally.is_drawn(sum, one_in) and survey.has_evidence_at(at, bytes) {
        links.push(Link { sum, record, value })
      }
    }
  }

  links
}
