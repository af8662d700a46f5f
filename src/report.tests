import codec
import ./layout { Layout }
import ./planted { Plan, planted }
import ./ranking { UpToSixty, rank, with_limited_vote }
import ./samples { Sample, odd_base }
import ./search { Search }
import ./verdict { nth_finding }

test "of two byte orders, the one with the higher score is named first, or the leader in a tie" {
  score = each(19, 20, 21)
  (leader, rival) = (nth_finding(0, 20, 0), Finding { ..nth_finding(0, score, 0), layout: :be32 })
  (first, second) = if score == 21 { ("big", "little") } else { ("little", "big") }
  expect headline(:order_in_doubt(leader, rival))
    == "Undecided: a close contest between 32-bit {first}-endian at 0x01000000"
      + " and 32-bit {second}-endian at 0x01000000."
}

test "an undecided report says if the vote left some bases out" {
  survey = Survey([])
  ranked = with_limited_vote(rank(survey, Search {}), 4096)
  expect write(survey, ranked, 5, 10).contains("only multiples of 4096 were sure")
}

test "whatever the verdict, a limited vote adds its warning as the second line, and only that" (
  layout: Layout,
  table_sizes: [UpToSixty; 2],
  top: UpToSixty,
  cite: UpToSixty,
) {
  var sample = Sample(layout, odd_base(layout))
  for size in table_sizes {
    sample.add_table(sample.add_strings(size))
    sample.base += 0x2000
  }

  survey = Survey(sample.image)
  ranked = rank(survey, Search {})
  (first_line, some(rest)) =
    write(survey, ranked, top, cite).cut('\n') else panic("a report has a headline")
  expect not rest.contains("The image is large")

  for alignment in [2, 4096] {
    expect write(survey, with_limited_vote(ranked, alignment), top, cite)
      == "{first_line}\nThe image is large, so only multiples of {alignment} were sure to be tried"
        + " as the base. --base tries any other.\n{rest}"
  }
}

fn hex_in(field: Str) -> u64 {
  field.trim_prefix("0x").parse_digits_u64(16) else panic("the report's numbers are hexadecimal")
}

test "each pointer that's printed reaches its target, going by the printed interpretation" (
  plan: Plan,
  is_unaligned: Bool,
) {
  survey = Survey(planted(plan).image)
  text = write(survey, rank(survey, Search { is_unaligned }), 1, 1000)
  rows = text.lines().map(line => line.words().list())
  [_, bits, order, base, ..] = (rows.first_where(row => row.first() == "1") else return)
    else panic("a finding has more columns")
  bytes = (bits.trim_suffix("-bit").to_int() else panic("a layout begins with its width")) / 8
  for row in rows {
    [at, value, target, ..] = row else continue
    if not at.starts_with("0x") { continue }

    var word = survey.image[Int(hex_in(at))..][..bytes].list()
    if order == "little-endian" { word.reverse() }
    expect value == "0x{codec.hex(word)}" and hex_in(value) == hex_in(base) + hex_in(target)
  }
}
