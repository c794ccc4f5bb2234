import ./crawl
import ./helpers/samples { paths }

fn found(list: Str, pattern: Str, home: Str? = none) -> Text {
  whole = Site.of(crawl.parse(list.replace(" ", "\n")), home)
  paths(whole, Finder.of(whole).pages(pattern))
}

const shop = "https://example.com/ /p /p/red /p/red/big /p?a=1&b=2 /caf%C3%A9 //shop.example.com/p"

test "an address stands for its page in any spelling" {
  for spelling in ["/p", "/p/", "/p/index.html#top", "http://WWW.example.com/p", "example.com/p"] {
    expect found(shop, spelling) == "/p"
  }

  expect found(shop, "/p?b=2&utm_id=7&a=1") == "/p?a=1&b=2"
  expect found(shop, each("/café", "/caf%c3%a9")) == "/café"
  expect found(shop, each("shop.example.com/p", "https://shop.example.com/p/"))
    == "shop.example.com/p"
  expect found(shop, each("/P", "/q", "p", "https://other.example/p", "mailto:p", "[")) == ""
  expect found("/ /p", each("p", "?", "#top", ".", "www.", "https://example.com/p")) == ""
}

test "a star stands for any characters or none, in a whole address as the outline shows it" {
  expect found(shop, "/p/*") == "/p/red /p/red/big"
  expect found(shop, "/p*") == "/p /p/red /p/red/big /p?a=1&b=2"
  expect found(shop, "*/p") == "/p shop.example.com/p"
  expect found(shop, "/p?*") == "/p?a=1&b=2"
  expect found(shop, "/*é") == "/café"
  expect found(shop, each("/p/*/", "p/*", "https://example.com/*", "/caf%C3*", "/p*p")) == ""
}

test "a path is on the home page's host, or else on the first page's" {
  expect found(shop, "/p/", home: "//shop.example.com/p") == "/p"
  expect found(shop, "/p/red", home: "//shop.example.com/p") == "example.com/p/red"
}

test "an address that's shown with its escapes decoded can be copied from the outline" {
  expect found("/ /c /c%23", "/c#") == "/c#" and found("/ /c /c%23", "/c#top") == "/c"
  expect found("/ /a%1Bb", "/a%1B*") == "/a%1Bb"

  for (list, page) in [("/\n/a/b\n/a%2Fb", 1), ("/\n/a%2Fb\n/a/b", 2)] {
    whole = Site.of(crawl.parse(list))
    expect Finder.of(whole).pages("/a/b") == [page]
    expect Finder.of(whole).pages(each("/a%2Fb", "/a%2fb", "/a%2F*")) == [3 - page]
  }
}

fn fits_slowly(text: Str, pattern: Str) -> Bool {
  if pattern.is_empty() { return text.is_empty() }
  if pattern[0] != '*' {
    return text.get(0) == pattern[0] and fits_slowly(text[1..], pattern[1..])
  }

  fits_slowly(text, pattern[1..]) or (not text.is_empty() and fits_slowly(text[1..], pattern))
}

type Letter = a | b | star
type Word = List<Letter> where it.size <= 7

fn spelled_out(word: Word) -> Text {
  word.map(letter => letter.name).join("").replace("star", "*")
}

test "stars match as they would if every place were tried" (name: Word, start: Word, end: Word) {
  text: Text = "/{spelled_out(name)}"
  pattern: Text = "/{spelled_out(start)}*{spelled_out(end)}"
  expect found(text, pattern) == if fits_slowly(text, pattern) { text } else { "" }
}

test "many stars take no longer than a few" {
  expect found("/{"a".repeat(5000)}", "/{"*a".repeat(50)}*b") == ""
}
