test "an indented list gives each page its title and its links in order" {
  text = "\u{feff}# A comment\r\n/  Our   home\r\n  /a /b\r\n\r\n\t#top /a\r\n/a\r\n"
  expect parse(text) == [
    CrawledPage { line: 2, address: "/", title: "Our home", links: ["/a", "/b", "#top", "/a"] },
    CrawledPage { line: 6, address: "/a" },
  ]
}

test "a list that can't be read is refused" {
  expect parse("\n  /a\n/") fails :link_before_page(line: 2)
  expect parse("/\r\n/a\r") fails :lone_cr(line: 2)
  expect parse("/\n\r\r\n/a") fails :lone_cr(line: 2)
  expect parse([0xff]) fails :not_utf8
}

test "a crawler's CSV has a row for each link" {
  text = """
    Type;Source;Destination;Title
    a;/;/a;"Home;  sweet home"
    a;/a;;
    ;;;
    a;/; /b ;Ignored
    """
  expect parse(text) == [
    CrawledPage { line: 2, address: "/", title: "Home; sweet home", links: ["/a", "/b"] },
    CrawledPage { line: 3, address: "/a" },
  ]
}

test "a CSV needs both columns, and whole rows" {
  expect parse("page,anchor\n/,Home") fails :unknown_format
  expect parse("example.com/about") fails :unknown_format
  expect parse("page,link\n/,/a\n/a") fails :bad_csv(csv.ParseError { line: 3, .. })
}

test is_csv_row {
  "/,/a"              => true
  "/ ; https://a.org" => true
  "/a,b,/c"           => true
  "/\t/a\tTitle"      => true
  "/ /a"              => false
  "/a,b"              => false
  "/a,"               => false
  "/a About, /more"   => false
  "/a\tAbout\t/more"  => false
}

table Ending | text: Str | is_refused: Bool {
  lf         | "\n"      | false
  crlf       | "\r\n"    | false
  cr         | "\r"      | true
  doubled_cr | "\r\r\n"  | true
}

test "however its lines end, a list is read the same or is refused at its first lone CR" (
  endings: [Ending; 6],
) {
  lines = ["# Pages", "/ Home", "  /a", "#/old", "  /b", "/a"]
  text = List.filled_by(6, at => "{lines[at]}{endings[at].text}").join("")
  if endings.find_where(ending => ending.is_refused) is some(at) {
    _ = parse(text) catch problem {
      expect problem.message().starts_with("line {at + 1}: a CR ")
      return
    }

    panic("a list with a lone CR was read")
  }

  expect parse(text) == parse(lines.join("\n"))
}
