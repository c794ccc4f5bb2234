test "blank lines and comments are ignored, but counted" {
  expect parse("\u{feff}# Agreed\r\n\r\n \t\n  # skip /a\n\tskip  /b#c \r\nskip /d/*") == [
    Correction { line: 5, pattern: "/b#c", action: :skip },
    Correction { line: 6, pattern: "/d/*", action: :skip },
  ]
  expect parse("") == []
}

test "a move has two patterns" {
  expect parse("move under  under\t/b*")
    == [Correction { line: 1, pattern: "under", action: :move(under: "/b*") }]
  expect parse(
    each("move /a", "move /a /b", "move /a under", "move /a to /b", "move /a under /b /c")
  ) fails Refusal { line: 1, reason: :unknown_form }
}

test "a leaf has one pattern" {
  expect parse(" leaf\t/sale* ") == [Correction { line: 1, pattern: "/sale*", action: :leaf }]
  expect parse(each("leaf", "leaf /a /b", "Leaf /a")) fails Refusal {
    line: 1,
    reason: :unknown_form,
  }
}

test "a design is named by the rest of its line" {
  expect parse(" design\tdesign  design  #2 * \r\n")
    == [Correction { line: 1, pattern: "design", action: :design(name: "design  #2 *") }]
  expect parse(each("design", "design /a", "design /a \t")) fails Refusal {
    line: 1,
    reason: :unknown_form,
  }
}

test "a line that's none of the four corrections is refused" {
  line = each("skip", "skip /a /b", "skip /a # old", "Skip /a", "skip/a", "/a", "drop /a")
  expect parse("skip /x\n{line}\n") fails Refusal { line: 2, reason: :unknown_form }
}

test "a CR can't hide a correction in a comment, and nor can bytes that aren't UTF-8" {
  expect parse("\n# Agreed\rskip /a\r") fails Refusal { line: 2, reason: :lone_cr }
  expect parse(concat(["skip /é\n\nskip /caf", [u8(0xe9)], "\n"])) fails Refusal {
    line: 3,
    reason: :not_utf8,
  }
}
