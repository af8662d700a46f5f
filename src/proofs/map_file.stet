// How the lines that `write` adds are split into rows.
part of map_file

spec fn is_field(text: [u8]) -> Bool {
  text.size > 0 and every c in text { c is '0'..='9' | 'a'..='z' }
}

proof fn rows_with_line(text: [u8], line: [u8]) {
  require text.size == 0 or text.last() == '\n', not line.has('\n')
  decreases text.size
  claim rows(text + line + ['\n']) == rows(text) + row(line)

  cut_is(text, '\n')
  if text.cut('\n').1 is some(rest) {
    cut_join(text.cut('\n').0, '\n', rest + line + ['\n'])
    rows_with_line(rest, line)
  } else {
    cut_join(line, '\n', [])
  }
}

proof fn words_after_field(first: [u8], rest: [u8]) {
  require is_field(first)
  claim first.word_list() == [first]
  claim (first + [' '] + rest).word_list() == [first] + rest.word_list()
}

proof fn row_of_two(first: [u8], second: [u8]) {
  require is_field(first), is_field(second)
  claim row(first + [' '] + second) == [[first, second]]

  cut_join(first + [' '] + second, '#', [])
  words_after_field(first, second)
  words_after_field(second, [])
}

proof fn rows_of_first_line() {
  claim rows("dumpbase map 1\n") == [["dumpbase".bytes, "map".bytes, "1".bytes]]

  rows_with_line([], "dumpbase map 1")
  words_after_field("dumpbase", "map 1")
  words_after_field("map", "1")
  words_after_field("1", [])
}
