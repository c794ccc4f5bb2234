import ./crawl { CrawledPage }
import ./generators/brochures { Brochure, Style }
import ./generators/planted_footers { Plan, Planted }
import ./helpers/samples { framed_site, page_at, paths, site_from, site_of }
import ./phrases { bar_name }

fn described(site: Site) -> List<Text> {
  Navigation.of(site).bars.map(bar => {
    "{bar_name(bar.kind, bar.is_site_wide)} on {bar.page_count}: {paths(site, bar.targets)}"
  })
}

// Where on its page a link was found. related.tests checks which of a menu's links are related
// ones.
type Kind = content | menu | footer

table kind_for(role: Role) -> Kind {
  :text                                         => :content
  :related or :section_menu(_) or :main_menu(_) => :menu
  :footer(_)                                    => :footer
}

fn kind_of(site: Site, from: Str, to: Str) -> Kind? {
  links = Navigation.of(site).links[page_at(site, from)]
  kind_for((try links.first_where(link => site.path(link.to) == to)).role)
}

const company = """
  /: /news
  /about: /team /jobs
  /contact
  /news
  /team
  /jobs
  /privacy
  """

test "links before the content are the menu, and those after it are the footer" {
  site = framed_site("/ /about /contact", "/contact /jobs /privacy", company)
  expect described(site) == ["Main menu on 7: / /about /contact", "Footer on 7: /jobs /privacy"]
  expect kind_of(site, "/", "/news") == :content
}

test "a link that's in both the menu and the footer is a menu link" {
  site = framed_site("/ /about /contact", "/contact /jobs /privacy", company)
  expect kind_of(site, "/news", "/contact") == :menu
}

test "a footer's page is content where the text links to it too" {
  site = framed_site("/ /about /contact", "/jobs /privacy", company)
  expect kind_of(site, "/about", "/jobs") == :content
  expect kind_of(site, "/", "/jobs") == :footer
}

test "a mention of a footer's page is content even if the list leaves out repeats" {
  site = site_of("""
    /: /about /news /jobs /privacy
    /about: / /jobs /team /privacy
    /news: / /about /team /jobs /privacy
    /team: / /about /jobs /privacy
    /jobs: / /about /privacy
    /privacy: / /about /jobs
    """)
  expect kind_of(site, "/about", "/jobs") == :content
  expect kind_of(site, "/team", "/jobs") == :footer
}

test "a mention of a footer's page is content on a landing page that has no footer" {
  framed = ["/: /about /offer /jobs /privacy", "/about: / /team /jobs /privacy"]
  rest = "/offer: /jobs /team\n/team: / /about /jobs /privacy\n/jobs: / /about /privacy"
  site = site_of("{framed.join("\n")}\n{rest}\n/privacy: / /about /jobs")
  expect kind_of(site, "/offer", "/jobs") == :content and kind_of(site, "/", "/jobs") == :footer
}

test "a footer is still one on a page that has a link of its own below it" {
  site = framed_site(
    "/ /about /contact",
    "/jobs /privacy",
    company.replace("/: /news", "/: /news /offer\n/offer"),
  )
  var pages = copy site.pages
  pages[page_at(site, "/news")].links.push(page_at(site, "/team"))
  expect kind_of(Site { ..site, pages }, "/news", "/privacy") == :footer
}

test "one long page that mentions a footer's page doesn't move it to the menu" {
  posts = List.filled_by(30, n => "/p{n}")
  site = site_of("""
    /: /about /news /jobs /privacy
    /about: / /team /jobs /privacy
    /news: / /about /jobs {posts.join(" ")} /privacy
    /team: / /about /jobs /privacy
    /jobs\n/privacy\n{posts.join("\n")}
    """)
  expect described(site) == ["Main menu on 4: / /about", "Footer on 4: /jobs /privacy"]
  expect kind_of(site, "/news", "/jobs") == :content
}

test "a language switch above the menu is outweighed by more content below it" {
  posts = List.filled_by(9, n => "/p{n}")
  lines = posts.map(post => "{post}: /fr{post} / /blog /legal\n/fr{post}")
  index = "/blog: / {posts.join(" ")} /legal"
  site = site_of("/: /blog {posts.join(" ")} /fr/p0 /legal\n{index}\n/legal\n{lines.join("\n")}")
  expect kind_of(site, "/p2", "/blog") == :menu and kind_of(site, "/p2", "/legal") == :footer
}

test "with no content to divide them, recurring links are all a menu" {
  site = framed_site("/ /a /b", "/c", "/\n/a\n/b\n/c")
  expect described(site) == ["Main menu on 4: / /a /b /c"]
}

test "a sidebar after the content isn't a footer" {
  posts = List.filled_by(20, n => "/post{n}: /post{(n + 1) % 20} /news /tips").join("\n")
  site = framed_site("/ /blog", "/legal", "/\n/legal\n/news\n/tips\n/blog: /post0\n{posts}")
  expect described(site)
    == ["Main menu on 25: / /blog", "Footer on 25: /legal", "Section menu on 20: /news /tips"]
}

test "each language can have a menu and a footer of its own" {
  var lines: List<Text> = ["/: /en /fr"]
  for root in ["/en", "/fr"] {
    for page in ["", "/a", "/b", "/c", "/legal", "/terms"] {
      content: Text = if page == "/a" { "{root}/c" } else { "" }
      lines.push("{root}{page}: {root} {root}/a {root}/b {content} {root}/legal {root}/terms")
    }
  }

  site = site_of(lines.join("\n"))
  expect kind_of(site, "/fr", "/fr/a") == :menu and kind_of(site, "/fr", "/fr/legal") == :footer
}

test "a planted footer is found, and is told from each link to it in a page's text" (plan: Plan) {
  truth = Planted.of(plan)
  found = Navigation.of(site_from(truth.list))
  expect found.main_menu == Set.of(truth.menu)
  expect found.bars.filter(bar => bar.kind == :footer).map(bar => bar.targets.sorted())
    == [truth.footer]

  for from, links in found.links {
    for link in links {
      is_in_footer = truth.footer.has(link.to) and not truth.mentions.has((from, link.to))
      expect (link.role is :footer(_)) == is_in_footer
    }
  }
}

test "a footer's page is content on the products that mention it, though they're most of the site" {
  products = List.filled_by(9, n => "/p{n}")
  lines = products.map(product => "{product}: /delivery")
  pages = "/\n/shop: {products.join(" ")}\n/delivery\n/privacy\n{lines.join("\n")}"
  site = framed_site("/ /shop", "/privacy /delivery", pages)
  expect kind_of(site, "/p0", "/delivery") == :content
    and kind_of(site, "/", "/delivery") == :footer
}

// `line` has each page's links, where SWITCH is one to its translation and TEXT is its own.
fn site_with_switch(line: Str) -> Site {
  lines = ["/", "/about", "/team", "/terms"].map(page => {
    text = if page == "/about" { "/team" } else { "" }
    "{page}: {line.replace("SWITCH", "/fr{page}").replace("TEXT", text)}\n/fr{page}"
  })

  site_of(lines.join("\n"))
}

test "a language switch above the menu or below the footer changes neither" {
  line = each("SWITCH / /about TEXT /terms", "/ /about TEXT /terms SWITCH")
  expect described(site_with_switch(line)) == ["Main menu on 4: / /about", "Footer on 4: /terms"]
}

test "a link that follows a mention on most pages isn't taken for a switch" {
  products = List.filled_by(9, n => "/p{n}")
  lines = List.filled_by(9, n => "/p{n}: / /shop /terms /p{(n + 1) % 9}").join("\n")
  site = site_of("/: /shop /terms\n/shop: / {products.join(" ")} /terms\n/terms: / /shop\n{lines}")
  expect kind_of(site, "/p0", "/terms") == :content and kind_of(site, "/", "/terms") == :footer
}

test "each language's footer is still one if it ends with a choice of language" {
  var lines = List<Text>()
  for root in ["/en", "/fr"] {
    for page in ["", "/a", "/b", "/legal", "/terms"] {
      text: Text = if page == "/a" { "{root}/b" } else { "" }
      lines.push("{root}{page}: {root} {root}/a {text} {root}/legal {root}/terms /en /fr")
    }
  }

  expect kind_of(site_of(lines.join("\n")), "/fr", "/fr/legal") == :footer
}

// Returns a site and its twin under /de, whose pages link to their twins or to both home pages.
fn in_two_languages(
  list: [CrawledPage],
  leads_to_twin: Bool,
  is_choice_last: Bool,
) -> List<CrawledPage> {
  ["", "/de"].flat_map(root => list.map(entry => {
    links = entry.links.map(link => "{root}{link}")
    twin: Text = "{if root.is_empty() { "/de" } else { "" }}{entry.address}"
    choice: List<Text> = if leads_to_twin { [twin] } else { ["/", "/de"] }
    framed = if is_choice_last { links + choice } else { choice + links }
    CrawledPage { ..entry, address: "{root}{entry.address}", links: framed }
  }))
}

test "a planted footer is found in each of two languages, wherever they're chosen" (
  seed: u32,
  leads_to_twin: Bool,
  is_choice_last: Bool,
) {
  truth = Planted.of(Plan { seed })
  found = Navigation.of(site_from(in_two_languages(truth.list, leads_to_twin, is_choice_last)))
  size = truth.list.size
  for from, links in found.links {
    // Links to the home pages and to twins are part of the choice.
    for link in links.filter(link => link.to % size != 0 and link.to % size != from % size) {
      (page, to) = (from % size, link.to % size)
      expect (link.role is :footer(_))
        == (truth.footer.has(to) and not truth.mentions.has((page, to)))
    }
  }
}

test "without repeats, a mention that ends a page's text shows in the footer's order" {
  site = site_of("""
    /: /about /shop /jobs /terms
    /about: / /shop /team /jobs /terms
    /shop: / /about /terms /jobs
    /team: / /about /shop /jobs /terms
    /jobs: / /about /shop /terms
    /terms: / /about /shop /jobs
    """)
  expect kind_of(site, "/shop", "/terms") == :content and kind_of(site, "/shop", "/jobs") == :footer
}

test "a switch to a page of another language's menu or footer changes neither" {
  line = each("SWITCH ROOT ROOT/a TEXT ROOT/terms", "ROOT ROOT/a TEXT ROOT/terms SWITCH")
  var lines = List<Text>()
  for (root, other) in [("/en", "/fr"), ("/fr", "/en")] {
    for page in ["", "/a", "/b", "/c", "/d", "/terms"] {
      own = line
        .replace("SWITCH", "{other}{page}")
        .replace("TEXT", if page == "/a" { "ROOT/b" } else { "" })
      lines.push("{root}{page}: {own.replace("ROOT", root)}")
    }
  }

  site = site_of(lines.join("\n"))
  expect kind_of(site, "/fr", "/fr/a") == :menu and kind_of(site, "/fr", "/fr/terms") == :footer
}

test "a brochure's menu and footer are found, as far as its list shows them" (style: Style) {
  truth = Brochure.of(style)
  site = site_from(truth.list())
  found = Navigation.of(site)
  expect truth.menu.all(to => found.main_menu.has(page_at(site, to)))

  footer = truth.clear_footer()
  for from, links in found.links {
    for link in links {
      to = site.path(link.to)
      if not footer.has(to) { continue }
      expect kind_for(link.role)
        == if truth.texts[site.path(from)].has(to) { :content } else { :footer }
    }
  }
}

test "no mention, anywhere in any page's text, moves a footer's page to the menu" (style: Style) {
  plain = Brochure.of(style)
  for from, text in plain.texts {
    for to in plain.clear_footer().filter(to => to != from and plain.has_few_mentions(to)) {
      for at in 0..=text.size {
        var changed = copy plain
        changed.texts[from].insert(at, to)
        if not changed.clear_footer().has(to) { continue }

        site = site_from(changed.list())
        expect not Navigation.of(site).main_menu.has(page_at(site, to))
        expect kind_of(site, from, to) == :content
      }
    }
  }
}

const small_shop = """
  /: /shop /about /privacy /mugs /cups /terms /privacy
  /shop: /shop /about /terms /privacy
  /about: /shop /about /terms /privacy
  /terms: /shop /about /terms /privacy
  /privacy: /shop /about /terms /privacy
  /mugs\n/cups\n/offer
  """

test "a page's link above its menu or below its footer doesn't hide where the menu ends" {
  var lines: List<Text> = small_shop.lines().map(line => "{line}")
  (at, to) = (each(0, 1), each("/offer", "/privacy"))
  lines[at] = each(lines[at].replace(":", ": {to}"), "{lines[at]} {to}")
  site = site_of(lines.join("\n"))
  expect kind_of(site, "/about", "/terms") == :footer
    and kind_of(site, "/about", "/privacy") == :footer
}

test "a page's extra link above its menu doesn't show a footer that isn't there" {
  site = site_of("/: / /a /b /c\n/a: / /a /b /c\n/b: / / /a /b /c\n/c: / /a /b /c")
  expect described(site) == ["Main menu on 4: / /a /b /c"]
}

test "a site with no menu keeps a mentioned page in its footer" {
  text: Text = "/mugs {each("/terms", "/privacy")}"
  site = framed_site("", "/terms /privacy", "/: {text}\n/mugs\n/terms\n/privacy")
  expect Navigation.of(site).main_menu.is_empty()
}

test "a notice above any one page's menu or below its footer moves no link to the other" (
  style: Style,
  is_above: Bool,
) {
  // Two links' own pages can't show their order, so of four pages it would be one against one.
  truth = Brochure.of(style)
  if truth.texts.size < 5 { return }

  for page in 0..truth.texts.size {
    for to in truth.clear_footer().filter(to => truth.has_few_mentions(to)) {
      var list = truth.list()
      list[page].links.insert(if is_above { 0 } else { list[page].links.size }, to)
      site = site_from(list)
      main_menu = Navigation.of(site).main_menu
      expect truth.menu.all(link => main_menu.has(page_at(site, link)))
      expect not main_menu.has(page_at(site, to))
    }
  }
}

test "a menu of two links isn't taken for a banner where the text repeats one" {
  site = framed_site("/ /shop", "/terms /privacy", "/: /shop\n/shop\n/terms\n/privacy")
  expect described(site) == ["Main menu on 4: / /shop", "Footer on 4: /terms /privacy"]
}

test "a brochure's footer page is content on the pages that mention it, though they're most" {
  site = framed_site(
    "/ /a /b",
    "/terms /privacy /cookies",
    """
      /: /privacy
      /a: /privacy
      /b: /privacy
      /terms: /privacy
      /privacy
      /cookies
      /extra
      """,
  )
  expect kind_of(site, "/a", "/privacy") == :content
    and kind_of(site, "/cookies", "/privacy") == :footer
}

test "a page that all mention stays in the footer, if only some begin their text with it" {
  site = framed_site(
    "/ /a /b",
    "/privacy",
    """
      /: /a /privacy /b
      /a: /privacy /b
      /b: /privacy /a
      /privacy
      /extra: /a /privacy /b
      """,
  )
  expect described(site) == ["Main menu on 5: / /a /b", "Footer on 5: /privacy"]
}

test "a checkout page with just the footer doesn't take the menu's links out of the menu" {
  var site = framed_site("/ /a /b", "/a /b /terms", "/: /pay\n/a\n/b\n/terms\n/pay")
  site.pages[page_at(site, "/pay")].links.remove_range(1, 3)
  expect described(site) == ["Main menu on 5: / /a /b", "Footer on 5: /terms"]
}

test "the footer's first page can be the one that shows where the menu ends" {
  pages = each(
    "/\n/about\n/contact\n/terms: /privacy\n/privacy",
    "/\n/about\n/contact: /terms\n/terms: /contact\n/privacy",
  )
  expect described(framed_site("/ /about /contact", "/terms /privacy", pages))
    == ["Main menu on 5: / /about /contact", "Footer on 5: /terms /privacy"]
}

test "links to places on the page itself show nothing" {
  pages = ["/", "/a", "/b", "/terms"].map(page => {
    frame: Text = "#main / /a /b {if page == "/a" { "/" } else { "" }} /terms"
    "{page}: {frame.words().filter(to => to != page).join(" ")}"
  })

  expect described(site_of(pages.join("\n"))) == ["Main menu on 4: / /a /b", "Footer on 4: /terms"]
}

test "a page that each of the menu's pages mentions shows by its own link that it's in the footer" {
  site = framed_site("/ /a", "/terms /privacy /a", "/: /privacy\n/a: /privacy\n/terms\n/privacy")
  expect kind_of(site, "/terms", "/privacy") == :footer
}

test "a link to the page itself in its text doesn't hide a footer or make one up" {
  site = framed_site("/ /a /b", "/terms", "/\n/a\n/b\n/terms: /a /terms /b")
  expect described(site) == ["Main menu on 4: / /a /b", "Footer on 4: /terms"]

  no_footer = site_of("/: /a /b /c\n/a: / /b /c\n/b: / /a /c\n/c: / /a /b /a /c")
  expect described(no_footer) == ["Main menu on 4: / /a /b /c"]
}

test "a link to itself that every page has, as in a language switch, doesn't hide a footer" {
  lines = ["/", "/a", "/b", "/terms"].map(page => {
    "{page}: {page} / /a /b {if page == "/a" { "/" } else { "" }} /terms"
  })

  expect described(site_of(lines.join("\n"))) == ["Main menu on 4: / /a /b", "Footer on 4: /terms"]
}

// The two lists are the same, so one rule has to do for both.
test "a link that could as well end the menu as begin the footer stays in the menu" {
  rest = "/\n/a\n/terms\n/mugs"
  site = each(
    framed_site("/ /shop /a", "/terms", "{rest}\n/shop: /mugs /a"),
    framed_site("/ /shop", "/a /terms", "{rest}\n/shop: /a /mugs"),
  )
  expect described(site) == ["Main menu on 5: / /shop /a", "Footer on 5: /terms"]
}

test "if pages disagree, a link is in the footer if they have more text above it than below" {
  rest = "/b: / /a /b /terms\n/terms: / /a /b /terms\n/x: / /a /b /terms\n/: / /a /b /a /a /terms"
  expect kind_of(site_of("{rest}\n/a: / /a /b /terms /x"), "/b", "/terms") == :footer
  expect kind_of(site_of("{rest}\n/a: / /a /b /terms /x /x"), "/b", "/terms") == :menu
}
