// Reads the freelancer's list of pages and links, without interpreting any address.

// One page as it was written in the list. Its links are in page order, and may repeat.
pub data Listing { line: Int, address: Text, title: Text = "", links: List<Text> = [] }

pub type InvalidList = not_utf8 | link_before_page(line: Int)

pub fn InvalidList.message(self) -> Text {
  match self {
    :not_utf8 => "the list isn't UTF-8 text"
    :link_before_page(line) => "line {line}: an indented link needs a page above it"
  }
}

pub fn parse(input: [u8]) -> List<Listing> {
  text = input.utf8() else fail InvalidList.not_utf8
  parse_indented(text.trim_prefix("\u{feff}"))
}

// A line at the margin has a page's address and title. The indented lines below have its links.
fn parse_indented(text: Str) -> List<Listing> {
  var listings = List<Listing>()
  for index, line in text.lines() {
    words = line.words().map(word => "{word}")
    [first, ..] = words else continue
    if line.starts_with("#") { continue }

    if line[0].is_space() {
      edit page = listings.last() else fail InvalidList.link_before_page(line: index + 1)
      page.links.append(words)
    } else {
      listings.push(Listing { line: index + 1, address: first, title: words[1..].join(" ") })
    }
  }

  listings
}
