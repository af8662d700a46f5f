// Words a ranking for the person at the terminal.
import unicode
import ./finding { Finding, Interpretation, min_score }
import ./pointers { Pointer }
import ./ranking { Ranking }
import ./survey { Survey }
import ./verdict { Verdict }

const max_quoted_bytes = 40

pub fn write(survey: Survey, ranking: Ranking, max_findings: Size, max_pointers: Size) -> Text {
  proved require ranking.is_of(survey)

  var report = "{headline(ranking.verdict)}\n"
  if ranking.alignment > 1 {
    report.add("The image is large, so only multiples of {ranking.alignment} were sure to be ")
    report.add("tried as the base. --base tries any other.\n")
  }

  leader = ranking.findings.first() else return report
  if max_findings > 0 {
    report.add("\n{findings_table(ranking.findings.first_items(max_findings))}")
  }

  if max_pointers > 0 {
    cited = ranking.cite(survey, leader)
    shown = cited.first_items(max_pointers)
    report.add("\nPointers under interpretation 1 ({shown.size} of {cited.size}):\n")
    report.add(pointers_table(survey, leader, shown))
  }

  report
}

fn headline(verdict: Verdict) -> Text {
  match verdict {
    :decided(leader) => "Decided: {describe(leader.interpretation())}."
    :too_weak => "Undecided: no interpretation has the {min_score} points that it takes."
    :order_in_doubt(leader, rival) if rival.score() > leader.score() =>
      contest(rival, leader.interpretation())
    :order_in_doubt(leader, rival) | :close_contest(leader, rival) =>
      contest(leader, rival.interpretation())
    :width_in_doubt(leader, twin) =>
      "{contest(leader, twin)} They differ only in width, which --width settles."
    :unanchored(leader) => {
      answer = describe(leader.interpretation())
      "Undecided: {answer} leads, but may be a few bytes off. --base confirms it."
    }
  }
}

fn contest(first: Finding, second: Interpretation) -> Text {
  "Undecided: a close contest between {describe(first.interpretation())} and {describe(second)}."
}

fn describe(interpretation: Interpretation) -> Text {
  Interpretation { layout, base } = interpretation
  "{layout.label()} at {layout.address_text(base)}"
}

fn findings_table(findings: [Finding]) -> Text {
  var rows: List<List<Text>> = [
    ["rank", "layout", "base", "score", "strings", "records", "in tables", "in lists"],
  ]
  for i, finding in findings {
    rows.push([
      "{i + 1}",
      finding.layout.label(),
      finding.layout.address_text(finding.base),
      "{finding.score()}",
      "{finding.strings.count}",
      "{finding.records.count}",
      "{finding.table_entries}",
      "{finding.list_links}",
    ])
  }

  unicode.format_table(rows, [])
}

fn pointers_table(survey: Survey, finding: Finding, cited: [Pointer]) -> Text {
  var rows: List<List<Text>> = [["offset", "value", "target", "support", "found there"]]
  for pointer in cited {
    rows.push([
      "0x{pointer.at.hex(6)}",
      finding.layout.address_text(finding.layout.load(survey.image, pointer.at)),
      "0x{pointer.target.hex(6)}",
      pointer.support.name,
      match pointer.kind {
        :string => "string {quoted(survey.image[pointer.target..])}"
        :record => "record"
        :node => "list node"
      },
    ])
  }

  unicode.format_table(rows, [])
}

// Quotes the string that these bytes start with. Nothing but printable ASCII comes out.
fn quoted(bytes: [u8]) -> Text {
  var text = "\""
  for i, byte in bytes {
    piece: Text = match byte {
      '\t' => `\t`
      '\n' => `\n`
      '\r' => `\r`
      '"' | '\\' => "\\{Char(byte)}"
      ' '..='~' => "{Char(byte)}"
      else => break
    }

    if i == max_quoted_bytes { return "{text}\"..." }
    text.add(piece)
  }

  "{text}\""
}

expect quoted("say \"hi\"\n\u{1b}[2J") == `"say \"hi\"\n"`
expect quoted("a".repeat(40) + "\0") == "\"{"a".repeat(40)}\""
expect quoted("a".repeat(41)) == "\"{"a".repeat(40)}\"..."
expect quoted("a\tb\r") == `"a\tb\r"`
