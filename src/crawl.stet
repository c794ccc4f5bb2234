// Reads the crawl, which is the user's list of pages and links, without interpreting any address.
import csv
import ./address

// One page as it was written in the list. Its links are in page order, and may repeat.
pub data CrawledPage { line: Int, address: Text, title: Text = "", links: List<Text> = [] }

pub type InvalidList =
  | not_utf8
  | lone_cr(line: Int)
  | link_before_page(line: Int)
  | csv_without_header(line: Int)
  | unknown_format
  | bad_csv(csv.ParseError)

pub fn InvalidList.message(self) -> Text {
  match self {
    :not_utf8 => "the list isn't UTF-8 text"
    :lone_cr(line) => "line {line}: a CR isn't followed by an LF, so save the list with lines that end in LF or CRLF"
    :link_before_page(line) => "line {line}: an indented link needs a page above it"
    :csv_without_header(line) =>
      "line {line}: this looks like a CSV, which needs a header, such as page,link"
    :unknown_format => "the list has to begin with a page's address, such as /, or with a CSV header, such as page,link"
    :bad_csv(error) => "{error}"
  }
}

pub fn parse(input: [u8]) -> List<CrawledPage> {
  text = input.utf8() else fail InvalidList.not_utf8
  body = text.trim_prefix("\u{feff}")
  if is_indented_list(body) { return parse_indented(body) }
  parse_csv(body) catch csv.ParseError(error) { fail InvalidList.bad_csv(error) }
}

fn is_indented_list(text: Str) -> Bool {
  start = text.trim_start()
  start.is_empty() or start.starts_with("#") or starts_with_address(start)
}

fn starts_with_address(text: Str) -> Bool { address.is_page_address(text.first_bytes(8)) }

// A line at the margin has a page's address and title. The indented lines below have its links.
// A comment is one line, unless it's a page's line, which takes its links with it.
fn parse_indented(text: Str) -> List<CrawledPage> {
  var pages = List<CrawledPage>(), is_commented_out = false
  lines = text.lines()
  for index, line in lines {
    if line.has('\r') { fail InvalidList.lone_cr(line: index + 1) }
    words = line.words().map(word => "{word}")
    [first, ..] = words else continue
    if line.strip_prefix("#") is some(comment) {
      if starts_with_address(comment.trim_prefix(" ")) { is_commented_out = true }
    } else if line[0].is_space() {
      if is_commented_out { continue }
      edit page = pages.last() else fail InvalidList.link_before_page(line: index + 1)
      page.links.append(words)
    } else {
      is_commented_out = false
      pages.push(CrawledPage { line: index + 1, address: first, title: words[1..].join(" ") })
    }
  }

  if pages.all(page => page.links.is_empty()) {
    for page in pages {
      if is_csv_row(lines[page.line - 1]) { fail InvalidList.csv_without_header(line: page.line) }
    }
  }

  pages
}

const separators = ascii_set(",;\t")

// Says whether a page's line goes on from its address to another, with a separator between them.
fn is_csv_row(line: Str) -> Bool {
  first_word = line.words().first() else return false
  title_start = line.size - line.trim_prefix(first_word).trim_start().size
  var cell_start = 0
  for cell in line.split_in(separators) {
    if cell_start > 0 and starts_with_address(cell.trim_start()) { return true }

    // Any later separator is part of a title.
    if cell_start + cell.size > title_start { break }
    cell_start += cell.size + 1
  }

  false
}

// What crawlers call each column. The earliest name that a file has is used.
const page_columns: List<Text> = ["page", "source", "from", "address", "url"]
const link_columns: List<Text> = ["link", "destination", "target", "to"]

// Each row has a page and one of its links, or none. A page's rows needn't be next to each other.
fn parse_csv(text: Str) -> List<CrawledPage> {
  var rows = csv.named_reader(text, csv.guess_separator(text))
  names = rows.names.map(name => name.trim().lower_ascii())
  page_column = find_column(names, page_columns) else fail InvalidList.unknown_format
  link_column = find_column(names, link_columns) else fail InvalidList.unknown_format
  title_column = find_column(names, ["title"])

  var runs = List<CrawledPage>()
  while rows.next() {
    if rows.row.all(cell => cell.is_blank()) { continue }
    (page, link) = (rows.row[page_column].trim(), rows.row[link_column].trim())
    if runs.last()?.address != page { runs.push(CrawledPage { line: rows.line, address: page }) }
    edit entry = runs[runs.size - 1]
    if not link.is_empty() { entry.links.push(link) }
    if entry.title.is_empty() and title_column is some(column) {
      entry.title = rows.row[column].words().list().join(" ")
    }
  }

  joined(runs)
}

// Joins each page's runs of rows. One that begins as its page did is the page listed again, as when
// two crawls overlap.
fn joined(take runs: List<CrawledPage>) -> List<CrawledPage> {
  var pages = List<CrawledPage>(), latest = Map<Text, Size>()
  for run in take runs {
    if latest.get(run.address) is some(at) and not run.repeats_start_of(pages[at]) {
      pages[at].links.append(run.links)
      if pages[at].title.is_empty() { pages[at].title = run.title }
    } else {
      latest[run.address] = pages.size
      pages.push(run)
    }
  }

  pages
}

// One link alone shows nothing, since a logo and a menu often both lead to the home page.
fn CrawledPage.repeats_start_of(self, earlier: CrawledPage) -> Bool {
  @links.size >= 2 and @links.first_items(2) == earlier.links.first_items(2)
}

fn find_column(names: [Text], wanted: [Text]) -> Size? {
  wanted.filter_map(name => names.find(name)).first()
}
