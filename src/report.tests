import ./verdict { nth_finding }

test "of two byte orders, the one with the higher score is named first, or the leader in a tie" {
  score = each(19, 20, 21)
  (leader, rival) = (nth_finding(0, 20, 0), Finding { ..nth_finding(0, score, 0), layout: :be32 })
  (first, second) = if score == 21 { ("big", "little") } else { ("little", "big") }
  expect headline(:order_in_doubt(leader, rival))
    == "Undecided: a close contest between 32-bit {first}-endian at 0x01000000"
      + " and 32-bit {second}-endian at 0x01000000."
}
