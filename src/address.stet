// Web addresses, reduced to the parts that tell one page from another.
import url

// The host is empty if the list gives only paths.
pub data Address { host: Text, segments: List<Text> = [], query: Text = "" }

// Stands in for an empty host while a link is resolved. No real site can have this name.
const unnamed_host = "unnamed.invalid"

const index_names: List<Text> = ["index.html", "index.htm", "index.php"]
const tracking_names: List<Text> = ["fbclid", "gclid", "msclkid"]

// Says whether text can name a page by itself, with no other page to be relative to.
pub fn is_page_address(text: Str) -> Bool {
  lower = text.lower_ascii()
  lower.starts_with("/") or lower.starts_with("http://") or lower.starts_with("https://")
}

// Says whether the # part names a page of its own, as in /#/about or /#!about. An Address drops it.
pub fn is_routed_by_hash(text: Str) -> Bool {
  fragment = text.cut('#').1 else return false
  fragment.size > 1 and fragment[0] is '/' | '!'
}

// Returns the whole URL of a page that's listed by its URL, or by its path on `host`.
pub fn page_url(text: Str, host: Str) -> Text? {
  if not is_page_address(text) { return none }
  join("https://{if host.is_empty() { unnamed_host } else { host }}/", text)
}

// Returns where a link on the page at `base` leads, or none if that isn't a web page.
pub fn follow(base: Str, link: Str) -> Address? { Address.of(try join(base, link)) }

fn join(base: Str, link: Str) -> Text? { url.resolve_as_written(base, link.replace(" ", "%20")) }

// Reads a whole URL. Spellings that nearly always mean one page give the same Address.
pub fn Address.of(whole_url: Str) -> Address? {
  parts = try Url.raw_parts(whole_url)
  if (try parts.scheme).lower_ascii() is not "http" | "https" { return none }

  var host: Text = (try parts.host).lower_ascii()
  while host.starts_with("www.") { host = host.trim_prefix("www.") }
  if host == unnamed_host { host = "" }
  if parts.port is some(port) and port != 80 and port != 443 { host.add(":{port}") }

  var segments = parts.path.split('/').filter(part => not part.is_empty()).map(decoded)
  if segments.last() is some(name) and index_names.has(name) { _ = segments.pop() }

  pairs = (parts.query else "").split('&').filter(pair => not pair.is_empty())
  query = pairs.filter(names_content).map(decoded_pair).sorted().join("&")
  Address { host, segments, query }
}

// Decodes all but the escapes that are needed to tell texts apart: those of bytes that aren't
// UTF-8, and of a % that would itself pass for an escape.
fn decoded(text: Str) -> Text {
  if not text.has('%') { return text }

  bytes = unescaped(text)
  var shown = "", at = 0
  while at < bytes.size {
    if bytes.decode_char(at) is some((c, size)) and escape_at(bytes, at) is none {
      shown.push_char(c)
      at += size
    } else {
      shown.add(bytes[at..at + 1].percent_encode())
      at += 1
    }
  }

  shown
}

// Browsers accept a stray %, so that stands for itself.
fn unescaped(text: [u8]) -> List<u8> {
  var bytes = List<u8>(), at = 0
  while at < text.size {
    escaped = escape_at(text, at)
    bytes.push(escaped else text[at])
    at += if escaped is none { 1 } else { 3 }
  }

  bytes
}

fn escape_at(text: [u8], at: Int) -> u8? {
  if text[at] != '%' { return none }
  (try (try text.slice(at, at + 3)).percent_decode()).first()
}

fn decoded_pair(query_pair: Str) -> Text { decoded(query_pair).replace("&", "%26") }

fn names_content(query_pair: Str) -> Bool {
  (name, _) = query_pair.cut('=')
  not name.starts_with("utm_") and not tracking_names.has(name)
}

// A query counts as one more step, so /shop?page=2 is below /shop.
pub fn Address.depth(self) -> Int {
  @segments.size + if @query.is_empty() { 0 } else { 1 }
}

// Returns the address one step up. A site's root is its own folder.
pub fn Address.folder(self) -> Address {
  var segments = copy @segments
  if @query.is_empty() { _ = segments.pop() }
  Address { host: @host, segments }
}

// Returns the folder with its numbers blanked, so that posts of all dates are on one shelf.
pub fn Address.shelf(self) -> Address {
  var shelf = @folder()
  for edit name in shelf.segments {
    if is_number(name) { name = "" }
  }

  shelf
}

// Says whether two addresses have the same shelf, without the cost of making it.
pub fn Address.shares_shelf(self, other: Address) -> Bool {
  steps = max(@depth() - 1, 0)
  if @host != other.host or steps != max(other.depth() - 1, 0) { return false }
  for at, name in @segments[..steps] {
    other_name = other.segments[at]
    if name != other_name and not (is_number(name) and is_number(other_name)) { return false }
  }

  true
}

// For one page of a long list, such as /blog/page/2 or /blog?page=2, returns the list's address.
pub fn Address.paged_list(self) -> Address? { (try @numbering()).0 }

// The same, with the page's number.
pub fn Address.numbering(self) -> (Address, Text)? {
  if @segments.last_items(2) is ["page", number] and is_number(number) {
    return (Address { ..self, segments: @segments[..@segments.size - 2] }, number)
  }

  pairs = @query.split('&').list()
  number = try pairs.filter_map(page_number).first()
  (Address { ..self, query: pairs.filter(pair => page_number(pair) is none).join("&") }, number)
}

fn page_number(query_pair: Str) -> Str? {
  if query_pair.cut('=') is ("page" | "paged", some(n)) and is_number(n) { n } else { none }
}

// For a list in another order, such as /shop?sort=name, returns its address in the usual one.
pub fn Address.unsorted(self) -> Address? {
  pairs = @query.split('&').list()
  if not pairs.any(names_order) { return none }
  Address { ..self, query: pairs.filter(pair => not names_order(pair)).join("&") }
}

fn names_order(query_pair: Str) -> Bool {
  name = query_pair.cut('=').0.lower_ascii()
  name.starts_with("sort") or name.starts_with("order") or name is "by" | "dir"
}

fn is_number(text: Str) -> Bool {
  not text.is_empty() and text.bytes.all(byte => byte.is_digit())
}

// Returns how many leading steps two addresses share, counting the host as the first.
pub fn Address.shared_steps(self, other: Address) -> Int {
  if @host != other.host { return 0 }

  var shared = 0
  while @segments.get(shared) is some(name) and other.segments.get(shared) == name { shared += 1 }
  1 + shared
}

pub fn Address.is_above(self, other: Address) -> Bool {
  @query.is_empty() and @depth() < other.depth() and @shared_steps(other) == 1 + @segments.size
}

// Returns the address as a person would write it on the site at `home_host`. No two addresses give
// the same text, so whatever could be misread is escaped.
pub fn Address.text(self, home_host: Str) -> Text {
  host: Text = match @host {
    _ if @host == home_host => ""
    "" => unnamed_host
    else => @host.replace("%", "%25")  // Unlike the rest, it was never decoded.
  }

  steps = @segments.map(name => name.replace("/", "%2F").replace("?", "%3F"))
  query: Text = if @query.is_empty() { "" } else { "?{@query}" }
  with_unseen_escaped("{host}/{steps.join("/")}{query}")
}

// Escapes the characters that can't be printed or drawn, and a space that's last or follows
// another.
fn with_unseen_escaped(text: Str) -> Text {
  var shown = "", at = 0
  for c in text.chars {
    end = at + c.utf8_size()
    is_lost_space = c == ' ' and (end == text.size or text[..at].ends_with(" "))
    if is_lost_space or c.is_unsafe_to_print() or c is '\u{fffe}' | '\u{ffff}' {
      shown.add(text[at..end].percent_encode())
    } else {
      shown.push_char(c)
    }

    at = end
  }

  shown
}

// Returns a pattern that covers both addresses, with * for whatever differs.
pub fn Address.generalized(self, other: Address) -> Address {
  var segments = List<Text>()
  for at, name in @segments.first_items(other.segments.size) {
    segments.push(either(name, other.segments[at]))
  }

  if @segments.size != other.segments.size and segments.last() != "*" { segments.push("*") }
  Address { host: either(@host, other.host), segments, query: either(@query, other.query) }
}

fn either(a: Str, b: Str) -> Text {
  if a == b { a } else { "*" }
}
