import ./listing
import ./samples { site_of }
import ./site { Site }

test "a chain that's too deep to indent names its parents" {
  chain = List.filled_by(9, n => "/p{n}: /p{n + 1}").join("\n")
  lines = write(SiteMap.of(site_of(chain))).lines().map(line => "{line}")
  expect lines[8..11]
    == ["            /p6", "            /p7  [under /p6]", "            /p8  [under /p7]"]
}

test "an address or a title can't add a line or control the terminal" {
  text = write(SiteMap.of(Site.of(listing.parse("/a%0Ab Red\u{1b}[31m"))))
  expect text.lines().size == 3 and not text.contains("\u{1b}")
}
