// How the lines that `write` adds are split into rows.
part of map_file

spec fn is_field(text: [u8]) -> Bool {
  text.size > 0 and every c in text { c is '0'..='9' | 'a'..='z' }
}

proof fn rows_with_line(text: [u8], line: [u8]) {
  require text.size == 0 or text.last() == '\n', not line.has('\n')
  decreases text.size
  claim rows(text + line + ['\n']) == rows(text) + row(line)

  if text.cut('\n').1 is some(rest) {
    cut_join(text.cut('\n').0, '\n', rest + line + ['\n'])
    rows_with_line(rest, line)
  }
}

proof fn rows_of_first_line() {
  claim rows("dumpbase map 1\n") == [["dumpbase".bytes, "map".bytes, "1".bytes]]
}
