import random

fn followed(link: Str) -> Text? {
  (try follow("https://example.com/blog/first", link)).text("example.com")
}

fn at(path: Str) -> Address {
  follow("https://example.com/", path) else panic("a valid path")
}

test followed {
  "second"                           => "/blog/second"
  "../about/"                        => "/about"
  "#comments"                        => "/blog/first"
  "HTTP://WWW.Example.com:80/a//b"   => "/a/b"
  "/docs/index.html"                 => "/docs"
  "/shop?utm_source=x&page=2&by=new" => "/shop?by=new&page=2"
  "/caf%C3%A9"                       => "/café"
  "/café au lait"                    => "/café au lait"
  "/a%2fb%3fc?d=%2f%3f"              => "/a%2Fb%3Fc?d=/?"
  "/a%1b%20%20b%20"                  => "/a%1B %20b%20"
  "/50%-off"                         => "/50%-off"
  "//shop.example.com"               => "shop.example.com/"
  "https://example.com:8080/a"       => "example.com:8080/a"
  "https://münchen.de/a"             => "münchen.de/a"
  "mailto:ann@example.com"           => none
  "javascript:void(0)"               => none
  "https://"                         => none
}

test "a page is listed by a path or a whole URL" {
  expect page_url("/a", "example.com") == "https://example.com/a"
  expect page_url("http://other.org/a", "example.com") == "http://other.org/a"
  expect page_url("a.html", "example.com") is none
  expect Address.of(page_url("/a", "") else "") == Address { host: "", segments: ["a"] }
}

test "one address is above another by whole steps" {
  expect at("/").is_above(at("/a")) and at("/a").is_above(at("/a/b/c"))
  expect at("/a").is_above(at("/a?page=2"))
  expect not at("/a").is_above(at("/a")) and not at("/a").is_above(at("/ab/c"))
  expect not at("/a?page=2").is_above(at("/a/b/c"))
  expect not at("/a").is_above(at("https://other.org/a/b"))
}

test "a folder is one step up" {
  expect at("/a/b").folder() == at("/a") and at("/a?id=3").folder() == at("/a")
  expect at("/").folder() == at("/")
}

fn pattern_of(a: Str, b: Str) -> Text { at(a).generalized(at(b)).text("example.com") }

test pattern_of {
  "/a/x/more", "/a/y/more" => "/a/*/more"
  "/a/x", "/a/y/z"         => "/a/*"
  "/a", "/a/y"             => "/a/*"
  "/a?id=1", "/a?id=2"     => "/a?*"
}

test "folders that differ only in their numbers are one shelf" {
  expect at("/2025/01/a").shelf() == at("/2026/12/b").shelf()
  expect at("/2025/01/a").shelf() != at("/2025/news/a").shelf()
}

test "addresses share a shelf just if their shelves are equal" {
  paths = "/ /?a /a /b /a?b /a/b /a/b?c /1/a /22/b /1?a /1/2/a /1/x/a //b.example/ //b.example/a/b"
  places = paths.words().map(at)
  for a in places {
    for b in places { expect a.shares_shelf(b) == (a.shelf() == b.shelf()) }
  }
}

fn paged_list(path: Str) -> Text? { (try at(path).paged_list()).text("example.com") }

test paged_list {
  "/blog/page/2"        => "/blog"
  "/shop?page=2&by=new" => "/shop?by=new"
  "/?paged=3"           => "/"
  "/node/2"             => none
  "/?page=about"        => none
}

fn unsorted(path: Str) -> Text? { (try at(path).unsorted()).text("example.com") }

test unsorted {
  "/shop?sort=name"                => "/shop"
  "/shop?page=2&orderby=price"     => "/shop?page=2"
  "/list?cat=3&SortBy=age&dir=asc" => "/list?cat=3"
  "/hotels?resort=alps"            => none
  "/sort"                          => none
}

test "escapes neither split a page nor merge two" {
  expect at("/caf%e9") == at("/caf%E9")
  expect at("/50%-café") == at("/50%-caf%C3%A9")
  expect at("/s?a=1%26b=2") != at("/s?a=1&b=2")
}

// What a name is made of, each with the ways in which a link may write it.
table Letter | spellings: Str {
  digit      | "9 %39"
  hex_letter | "E %45"
  percent    | "%25"
  stray      | "%- %25- %25%2d"
  ampersand  | "%26"
  accented   | "é %C3%A9 %c3%a9"
  latin_1    | "%E9 %e9"
}

fn spelled(edit rng: random.Rng, name: [Letter]) -> Text {
  var text = "x"
  for letter in name {
    text.add(rng.choice(letter.spellings.words().list()) else panic("it has a spelling"))
  }

  text
}

test "addresses are equal just if their escapes stand for the same bytes" (
  name: List<Letter>,
  seed: u32,
) {
  var rng = random.new(seed)
  for start in ["/", "/s?q="] {
    (one, other) = (spelled(edit rng, name), spelled(edit rng, name))
    expect at("{start}{one}") == at("{start}{other}")

    // Escaping a second time makes another name, and so does parting a query at its &.
    expect at("{start}{one}%E9") != at("{start}{other}%25E9")
    expect at("{start}{one}%41") != at("{start}{other}%2541")
  }

  expect at("/s?a={spelled(edit rng, name)}%26b") != at("/s?a={spelled(edit rng, name)}&b")
}
