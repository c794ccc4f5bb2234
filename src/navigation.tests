import ./samples { framed_site, page_at, paths, site_of }

fn described(site: Site) -> List<Text> {
  Navigation.of(site).bars.map(bar => {
    "{bar_name(bar.kind, bar.is_site_wide)} on {bar.page_count}: {paths(site, bar.targets)}"
  })
}

fn kind_of(site: Site, from: Str, to: Str) -> LinkKind? {
  Navigation.of(site).links[page_at(site, from)].first_where(link => site.path(link.to) == to)?.kind
}

const company = """
  /: /news
  /about: /team /jobs
  /contact
  /news
  /team
  /jobs
  /privacy
  """

test "links before the content are the menu, and those after it are the footer" {
  site = framed_site("/ /about /contact", "/contact /jobs /privacy", company)
  expect described(site) == ["Main menu on 7: / /about /contact", "Footer on 7: /jobs /privacy"]
  expect kind_of(site, "/", "/news") == :content
}

test "a link that's in both the menu and the footer is a menu link" {
  site = framed_site("/ /about /contact", "/contact /jobs /privacy", company)
  expect kind_of(site, "/news", "/contact") == :menu
}

test "a footer's page is content where the text links to it too" {
  site = framed_site("/ /about /contact", "/jobs /privacy", company)
  expect kind_of(site, "/about", "/jobs") == :content
  expect kind_of(site, "/", "/jobs") == :footer
}

test "that's noticed even if the list leaves out repeats" {
  site = site_of("""
    /: /about /news /jobs /privacy
    /about: / /jobs /team /privacy
    /news: / /about /team /jobs /privacy
    /team: / /about /jobs /privacy
    /jobs: / /about /privacy
    /privacy: / /about /jobs
    """)
  expect kind_of(site, "/about", "/jobs") == :content
  expect kind_of(site, "/team", "/jobs") == :footer
}

test "with no content to divide them, recurring links are all a menu" {
  site = framed_site("/ /a /b", "/c", "/\n/a\n/b\n/c")
  expect described(site) == ["Main menu on 4: / /a /b /c"]
}

test "a sidebar after the content isn't a footer" {
  posts = List.filled_by(20, n => "/post{n}: /post{(n + 1) % 20} /news /tips").join("\n")
  site = framed_site("/ /blog", "/legal", "/\n/legal\n/news\n/tips\n/blog: /post0\n{posts}")
  expect described(site)
    == ["Main menu on 25: / /blog", "Footer on 25: /legal", "Section menu on 20: /news /tips"]
}

test "each language can have a menu and a footer of its own" {
  var lines: List<Text> = ["/: /en /fr"]
  for root in ["/en", "/fr"] {
    for page in ["", "/a", "/b", "/c", "/legal", "/terms"] {
      content: Text = if page == "/a" { "{root}/c" } else { "" }
      lines.push("{root}{page}: {root} {root}/a {root}/b {content} {root}/legal {root}/terms")
    }
  }

  site = site_of(lines.join("\n"))
  expect kind_of(site, "/fr", "/fr/a") == :menu and kind_of(site, "/fr", "/fr/legal") == :footer
}
