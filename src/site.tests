import random
import ./generators/random_sites { Spurts, random_list }

fn read_site(text: Str, home: Str? = none) -> Site { Site.of(crawl.parse(text), home) }

test "links keep their order and repeats, and only lead to other listed pages" {
  site = read_site("""
    https://example.com/
      b/ /a #top https://other.org/ mailto:a@example.com /missing /b
    /a
    http://www.example.com/b/
      ../a c
    """)
  expect site.pages.map(page => page.links) == [[2, 1, 2], [], [1]]
  expect site.unlisted.map(place => place.text("example.com")) == ["/missing", "/b/c"]
}

test "a page that's listed twice is one page, with the links of both" {
  site = read_site("/\n  /a\n/a\n/b\n/index.html Welcome\n  /a /b")
  expect site.pages.size == 3
  expect site.pages[0].title == "Welcome" and site.pages[0].links == [1, 2]
}

test "the home page is the first with the shortest address, unless one is chosen" {
  expect read_site("/a\n/?page=2\n/").home == 2
  expect read_site("/en/a\n/en\n/fr").home == 1
  expect read_site("https://example.com/en\n/fr", home: "/fr/").home == 1
}

test "a list that names no site is refused" {
  expect read_site("") fails InvalidSite.no_pages
  expect read_site("/\nabout") fails InvalidSite.bad_address(line: 2, address: "about")
  expect read_site("/", home: "/a") fails InvalidSite.unknown_home("/a")
}

fn one_of(edit rng: random.Rng, choices: [Str]) -> Text {
  rng.choice(choices) else panic("there's a choice")
}

// Writes an address in one of the ways that NOTES.md calls the same page.
fn respelled(edit rng: random.Rng, address: Str) -> Text {
  (path, query) = address.cut('?')
  origin = one_of(edit rng, [
    "", "http://example.com:80", "HTTPS://WWW.Example.com", "https://example.com:443",
  ])
  steps = path.trim_suffix("/").replace("p", one_of(edit rng, ["p", "%70"]))
  ending =
    one_of(edit rng, [if steps.is_empty() { "/" } else { "" }, "/", "/index.html", "/index.php"])
  var pairs = (query else "").split('&').map(pair => "{pair}")
  pairs.push(one_of(edit rng, ["", "utm_source=x", "gclid=1"]))
  rng.shuffle(edit pairs)
  "{origin}{steps}{ending}?{pairs.join("&")}{one_of(edit rng, ["", "#top"])}"
}

// The proofs start from a Site, so they can't see a page that's read twice or a link that's lost.
test "however its addresses are spelled, a list gives each page once, with its own links" (
  seed: u32,
  spurts: Spurts,
) {
  list = random_list(seed, spurts)
  var rng = random.new(seed), text: Text = "https://example.com{list[0].address}\n"
  for entry in list + list.first_items(3) {
    text.add("{respelled(edit rng, entry.address)}\n  mailto:a@example.com")
    for link in entry.links { text.add(" {respelled(edit rng, link)}") }
    text.add("\n")
  }

  site = read_site("{text}https://example.com/")
  expect site.pages.size == list.size and site.path(site.home) == "/" and site.unlisted == []
  for page, entry in list {
    expect site.path(page) == entry.address
    expect site.pages[page].links.map(to => site.path(to))
      == entry.links.filter(link => link != entry.address)
  }
}

test "a page that's listed by its path is on the first host, whatever that's called" {
  expect read_site("https://www.www.example/\n  /a\n/a").pages[0].links == [1]
}

test "a page that a CSV has twice doesn't get its links twice" {
  site = read_site("page,link\n/,/a\n/,/terms\n/a,/\n/terms,/\n/,/a\n/,/terms\n")
  expect site.pages[0].links == [1, 2]
}

fn csv_rows(entries: [CrawledPage]) -> Text {
  entries
    .flat_map(entry => {
      links: List<Text> = if entry.links.is_empty() { [""] } else { entry.links }
      links.map(link => "{entry.address},{link},{entry.title}\n")
    })
    .join("")
}

test "a CSV gives its site, though pages are split up or crawled again" (
  seed: u32,
  spurts: Spurts,
) {
  list = random_list(seed, spurts)
  if list.size < 3 { return }

  // The rest of each page's rows come later, as if the content had been exported separately.
  var rng = random.new(seed), starts = List<CrawledPage>(), rests = List<CrawledPage>()
  for entry in list {
    cut = if rng.chance(0.3) { 1 + rng.below(entry.links.size + 1) } else { entry.links.size }
    start = entry.links.first_items(cut)
    rest = entry.links[start.size..]

    // Rows that begin as their page did are the sign of another crawl.
    is_whole = rest.is_empty() or rest[0] == start[0]
    starts.push(CrawledPage { ..entry, links: if is_whole { entry.links[..] } else { start } })
    if not is_whole { rests.push(CrawledPage { ..entry, links: rest }) }
  }

  (first, again) = (list.first_items(1), list[1..].filter(entry => entry.links.size > 1))
  text: Text = "page,link,title\n{csv_rows(starts)}{csv_rows(rests)}"
  expect read_site(text) == Site.of(list)
  expect read_site("{text}{first[0].address},,\n{csv_rows(again)}") == Site.of(list)
}

test "a commented-out page is as good as deleted, and any other comment is one line" (
  seed: u32,
  spurts: Spurts,
) {
  var rng = random.new(seed), commented = "", deleted = ""
  for entry in random_list(seed, spurts) {
    origin = one_of(edit rng, ["", "http://example.com", "HTTPS://example.com"])
    is_kept = entry.address == "/" or rng.chance(0.7)
    if is_kept {
      commented.add("{entry.address} {entry.title}\n")
      deleted.add("{entry.address} {entry.title}\n")
    } else {
      commented.add("{one_of(edit rng, ["#", "# "])}{origin}{entry.address} {entry.title}\n")
    }

    for link in entry.links {
      aside = one_of(edit rng, ["", "", "\n", "#\n", "# see /a\n", "#  /a\n", "#\t/a\n", "##/a\n"])
      commented.add("{aside}  {link}\n")
      if is_kept { deleted.add("  {link}\n") }
    }
  }

  expect read_site(commented) == read_site(deleted)
}

table Origin   | text: Str                 | is_shop: Bool {
  by_path      | ""                        | false
  main         | "https://example.com"     | false
  shop         | "HTTP://shop.example.com" | true
  shop_by_host | "//shop.example.com"      | true
}

data Mention { origin: Origin, is_home: Bool }

fn Mention.address(self) -> Text { "{@origin.text}{if @is_home { "/" } else { "/a" }}" }

// Either way, the first page is on line 2.
fn written_list(addresses: [Text], is_csv: Bool) -> Text {
  if is_csv { "page,link\n{addresses.join(",\n")},\n" } else { "# Pages\n{addresses.join("\n")}\n" }
}

// Returns the number of pages, or the message's start, which names the line.
fn count_or_line(text: Str) -> Text {
  site = Site.of(crawl.parse(text) catch _ { panic("a valid list") }) catch problem {
    return problem.message().cut(':').0
  }

  "{site.pages.size} pages"
}

test "each host's pages are counted, or the list is refused where its paths become unclear" (
  first: Mention,
  later: List<Mention>,
  is_csv: Bool,
) {
  mentions = [first] + later
  pages = Set.of(mentions.map(each => {
    ((if each.origin == :by_path { first } else { each }).origin.is_shop, each.is_home)
  }))

  expected: Text = match mentions.find_where(each => each.origin != :by_path) {
    some(at) if at > 0 => "line {at + 2}"
    else => "{pages.size} pages"
  }

  expect count_or_line(written_list(mentions.map(each => each.address()), is_csv)) == expected
}

table Fragment | text: Str | is_route: Bool {
  absent       | ""        | false
  empty        | "#"       | false
  anchor       | "#top"    | false
  inner_slash  | "#a/b#/c" | false
  bare_slash   | "#/"      | false
  bare_bang    | "#!"      | false
  slash        | "#/a"     | true
  bang         | "#!a"     | true
  bang_slash   | "#!/"     | true
}

test "pages that differ in a # part are one page, unless it's a route, which is refused" (
  first: Fragment,
  later: List<Fragment>,
  is_csv: Bool,
) {
  fragments = [first] + later
  expected: Text = match fragments.find_where(each => each.is_route) {
    some(at) => "line {at + 2}"
    none => "1 pages"
  }

  for page in ["/", "https://example.com/app?lang=en"] {
    expect count_or_line(written_list(fragments.map(each => "{page}{each.text}"), is_csv))
      == expected
  }
}

test "a link's # part is dropped, even if it's a route" (fragment: Fragment) {
  expect read_site("/\n  /a{fragment.text} {fragment.text}\n/a") == read_site("/\n  /a\n/a")
}

// Returns the start of the message, which names the line, or none if the list is read.
fn refused_line(text: Str) -> Text? {
  _ = crawl.parse(text) catch problem { return problem.message().cut(':').0 }
  none
}

test "a CSV's rows are refused without their header, but are pages if the list has links" (
  seed: u32,
  spurts: Spurts,
) {
  var rng = random.new(seed), text = "", first_line: Text? = none
  (separator, origin) = (one_of(edit rng, [",", ";", "\t"]), one_of(edit rng, ["", "HTTP://a.org"]))
  for entry in random_list(seed, spurts) {
    page: Text = "{origin}{entry.address}{one_of(edit rng, ["", "", "@1,2"])}"
    gap: Text = "{one_of(edit rng, ["", "  "])}{separator}{one_of(edit rng, ["", " "])}"
    if entry.links.is_empty() or rng.chance(0.5) {
      text.add("{page}{gap}{one_of(edit rng, ["", "A title, /more"])}\n")
    } else {
      if first_line is none { first_line = "line {text.count("\n") + 1}" }
      for link in entry.links { text.add("{page}{gap}{origin}{link}\n") }
    }
  }

  expect refused_line(text) == first_line
  expect refused_line("{text}#/old\n  /a\n") == first_line
  expect refused_line("{text}  /a\n") is none
}

test "a page's links to itself keep their places when other links are dropped" {
  var page = copy read_site("/\n  / /a /b #top / /a /\n/a\n/b").pages[0]
  expect page.links == [1, 2, 1] and page.self_links == [0, 2, 3]
  page.drop_links(to => to == 1)
  expect page.links == [2] and page.self_links == [0, 1, 1]
}
